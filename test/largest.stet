// Takes the built server through the largest round that it allows: 50 sketches with the longest
// titles and links, and a share of every pair, each with the longest comment.
import exec
import json { Json }
import settings
import web

data Posted is Json { id: Text }
data Invited is Json { code: Text }
data NewSketch is Json { title: Text, link: Text }
data Sketch { id: Int }
data Offer { left: Sketch, right: Sketch }
data Progress is Json { pair: Offer? }
data Standing { sketch: Sketch, rank: Int, wins: Int, losses: Int }
data Ranking is Json { groups: List<List<Standing>> }
data Comment { text: Text }
data Comments is Json { comments: List<Comment>, next: Text? }

const password = "a long password"

fn start() -> exec.Child {
  program = settings.program("PROGRAM") else panic("PROGRAM isn't set")
  options = exec.Start {
    output: :pipe,
    env: [
      exec.Variable { name: "DESIGNER_NAME", value: "dee" },
      exec.Variable { name: "DESIGNER_PASSWORD", value: password },
    ],
    overrides: exec.any_environment(),
  }

  :started(server) = exec.start(program, options) else panic("the server didn't start")
  if Exec.stream(server, :output)?.next() is none { panic("the server never became ready") }
  server
}

fn log_in(guest: web.Client, name: Str) -> web.Client {
  login = json.object().put("name", name).put("password", password).finish()
  reply = guest.post("/api/login", :json(login))
  cookie = reply.header("set-cookie") else panic("no session began")
  web.Client { ..guest, auth: web.header_from_secret("cookie", cookie.cut(';').0, server_url()) }
}

fn server_url() -> Url { settings.url("URL") else panic("URL isn't set") }

// A page of long comments ends before its limit.
fn all_comments(designer: web.Client, id: Str) -> List<Comment> {
  var comments = List<Comment>(), cursor = ""
  loop {
    page = designer.get_json<Comments>("/api/rounds/{id}/comments?limit=200&from={cursor}")
    comments.extend(page.comments)
    cursor = page.next else return comments
  }
}

fn main() {
  var server = start()
  guest = web.Client { site: web.site(server_url()) }
  dee = log_in(guest, "dee")
  code = dee.post_json<Invited>("/api/colleagues", `{"name":"ann","department":"sales"}`).code
  _ = guest.post(
    "/api/join",
    :json(json.object().put("code", code).put("password", password).finish()),
  )
  ann = log_in(guest, "ann")

  (title, comment) = ("🎨".repeat(200), "🎨".repeat(2_000))
  sketches = List.filled(50, NewSketch { title, link: "https://example.com/".pad_end(2_000, 'a') })
  id = dee.post_json<Posted>(
    "/api/rounds",
    json.object().put("title", title).put("sketches", sketches).put("share", 1_225).finish(),
  ).id

  // Ann always prefers the earlier sketch, and then tries to change her mind on the page.
  var asked = Set<(Int, Int)>(), progress = ann.post_json<Progress>("/api/rounds/{id}/pair", `{}`)
  while progress.pair is some(Offer { left, right }) {
    (winner, loser) = (min(left.id, right.id), max(left.id, right.id))
    if not asked.add((winner, loser)) { panic("a pair was offered twice") }
    answer = json.object().put("winner", winner).put("loser", loser).put("comment", comment)
    progress = ann.post_json<Progress>("/api/rounds/{id}/choices", answer.finish())

    form = "left={left.id}&right={right.id}&winner={loser}&comment={comment.percent_encode()}"
    page = ann.request("/rounds/{id}/choices", web.Request {
      method: "POST",
      body: :bytes("application/x-www-form-urlencoded", form),
      max_redirects: 2,
    })

    if not page.body.contains("Your first answer stands.") { panic("a repeat wasn't explained") }
  }

  _ = exec.stop(server, :kill, 0s)
  server = start()
  expected = List.filled_by(50, at => Standing {
    sketch: Sketch { id: at },
    rank: at + 1,
    wins: 49 - at,
    losses: at,
  })

  if ann.get_json<Ranking>("/api/rounds/{id}/ranking").groups != [expected] {
    panic("the ranking is wrong")
  }

  if all_comments(dee, id) != List.filled(1_225, Comment { text: comment }) {
    panic("comments are lost")
  }

  _ = dee.get("/api/rounds/{id}/report")
  _ = dee.get("/rounds/{id}/ranking?limit=200")
  if exec.stop(server, :term, 10s) is not :exited(0) { panic("the server didn't stop cleanly") }
}
