// Takes the built server through the largest round that it allows: 50 sketches with the longest
// titles and links, and a share of every pair, each with the longest comment.
import exec
import json { Json }
import settings
import web

data Posted is Json { id: Text }
data Rounds is Json { rounds: List<Posted> }
data Invited is Json { code: Text }
data NewSketch is Json { title: Text, link: Text }
data Sketch { id: Int }
data Offer { left: Sketch, right: Sketch }
data Progress is Json { pair: Offer? }
data Standing { sketch: Sketch, rank: Int, wins: Int, losses: Int }
data Ranking is Json { groups: List<List<Standing>> }
data Comment { text: Text }
data Comments is Json { comments: List<Comment>, next: Text? }

const password = "a long password"
const form_type = "application/x-www-form-urlencoded"

fn start() -> exec.Child {
  program = settings.program("PROGRAM") else panic("PROGRAM isn't set")
  options = exec.Start {
    output: :pipe,
    env: [
      exec.Variable { name: "DESIGNER_NAME", value: "dee" },
      exec.Variable { name: "DESIGNER_PASSWORD", value: password },
    ],
    overrides: exec.any_environment(),
  }

  :started(server) = exec.start(program, options) else panic("the server didn't start")
  if Exec.stream(server, :output)?.next() is none { panic("the server never became ready") }
  server
}

fn log_in(guest: web.Client, name: Str) -> web.Client {
  login = json.object().put("name", name).put("password", password).finish()
  reply = guest.post("/api/login", :json(login))
  cookie = reply.header("set-cookie") else panic("no session began")
  web.Client { ..guest, auth: web.header_from_secret("cookie", cookie.cut(';').0, server_url()) }
}

fn server_url() -> Url { settings.url("URL") else panic("URL isn't set") }

// A page of long comments ends before its limit.
fn all_comments(designer: web.Client, id: Str) -> List<Comment> {
  var comments = List<Comment>(), cursor = ""
  loop {
    page = designer.get_json<Comments>("/api/rounds/{id}/comments?limit=200&from={cursor}")
    comments.extend(page.comments)
    cursor = page.next else return comments
  }
}

fn post_form(client: web.Client, path: Url, form: Str) -> web.Response {
  client.request(path, web.Request {
    method: "POST",
    body: :bytes(form_type, form),
    max_redirects: 2,
  })
}

// Posts the longest form that's allowed, and returns how many rounds there then are.
fn post_longest_form(designer: web.Client) -> Int {
  lines = List.filled_by(50, at => {
    "{"🎨".repeat(at)}{"🦊".repeat(200 - at)} https://example.com/{"🎨".repeat(at)}{"🦊".repeat(495 - at)}"
  })

  (title, sketches) = ("🎨".repeat(200).percent_encode(), lines.join("\r\n").percent_encode())
  _ = post_form(designer, "/new-round", "visit=1&title={title}&share=1225&sketches={sketches}")
  designer.get_json<Rounds>("/api/rounds").rounds.size
}

fn check_most_bad_lines(designer: web.Client) {
  form = "title=Logo&sketches={"a\n".repeat(524_000)}"
  request = web.Request { method: "POST", body: :bytes(form_type, form), max_body: 100 << 20 }
  :response(page) = designer.send("/new-round", request) else panic("the form got no reply")
  if page.status != 400 or not page.body.contains("Line 524000: ") {
    panic("a bad line wasn't explained")
  }
}

// The designer withdraws each sketch that Ann turns down, until two are left.
fn check_most_withdrawals(designer: web.Client, ann: web.Client, id: Str) {
  var withdrawn = Set<Int>()
  while ann.post_json<Progress>("/api/rounds/{id}/pair", `{}`).pair is some(Offer { left, right }) {
    if withdrawn.has(left.id) or withdrawn.has(right.id) { panic("a withdrawn sketch was offered") }
    answer = json.object().put("winner", left.id).put("loser", right.id).finish()
    _ = ann.post("/api/rounds/{id}/choices", :json(answer))
    if withdrawn.size == 48 { continue }
    _ = post_form(designer, "/rounds/{id}/sketches/{right.id}/withdraw", "")
    withdrawn.add(right.id)
  }

  page = ann.get("/rounds/{id}/ranking").body.utf8_lossy()
  if page.count(">withdrawn<") != 48 { panic("the withdrawn sketches aren't marked") }
}

fn main() {
  var server = start()
  guest = web.Client { site: web.site(server_url()) }
  dee = log_in(guest, "dee")
  code = dee.post_json<Invited>("/api/colleagues", `{"name":"ann","department":"sales"}`).code
  _ = guest.post(
    "/api/join",
    :json(json.object().put("code", code).put("password", password).finish()),
  )
  ann = log_in(guest, "ann")

  (title, comment) = ("🎨".repeat(200), "🎨".repeat(2_000))
  sketches = List.filled(50, NewSketch { title, link: "https://example.com/".pad_end(2_000, 'a') })
  id = dee.post_json<Posted>(
    "/api/rounds",
    json.object().put("title", title).put("sketches", sketches).put("share", 1_225).finish(),
  ).id

  // Ann always prefers the earlier sketch, and then tries to change her mind on the page.
  var asked = Set<(Int, Int)>(), progress = ann.post_json<Progress>("/api/rounds/{id}/pair", `{}`)
  while progress.pair is some(Offer { left, right }) {
    (winner, loser) = (min(left.id, right.id), max(left.id, right.id))
    if not asked.add((winner, loser)) { panic("a pair was offered twice") }
    answer = json.object().put("winner", winner).put("loser", loser).put("comment", comment)
    progress = ann.post_json<Progress>("/api/rounds/{id}/choices", answer.finish())

    form = "left={left.id}&right={right.id}&winner={loser}&comment={comment.percent_encode()}"
    page = post_form(ann, "/rounds/{id}/choices", form)
    if not page.body.contains("Your first answer stands.") { panic("a repeat wasn't explained") }
  }

  check_most_bad_lines(dee)
  if post_longest_form(dee) != 2 { panic("the form posted no round") }
  check_most_withdrawals(dee, ann, dee.get_json<Rounds>("/api/rounds").rounds[0].id)
  _ = exec.stop(server, :kill, 0s)
  server = start()
  if post_longest_form(dee) != 2 { panic("the form posted a second round") }

  expected = List.filled_by(50, at => Standing {
    sketch: Sketch { id: at },
    rank: at + 1,
    wins: 49 - at,
    losses: at,
  })

  if ann.get_json<Ranking>("/api/rounds/{id}/ranking").groups != [expected] {
    panic("the ranking is wrong")
  }

  if all_comments(dee, id) != List.filled(1_225, Comment { text: comment }) {
    panic("comments are lost")
  }

  _ = dee.get("/api/rounds/{id}/report")
  _ = dee.get("/rounds/{id}/ranking?limit=200")
  closed = post_form(dee, "/rounds/{id}/close", "").body
  if not closed.contains("This round is closed.") { panic("the round didn't close") }
  if not closed.contains("<td>sales<td>1<td>0<td>1") { panic("the turnout is wrong") }
  if exec.stop(server, :term, 10s) is not :exited(0) { panic("the server didn't stop cleanly") }
}
