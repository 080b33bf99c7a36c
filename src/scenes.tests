// Steps that the scenes share. They run the real server on a simulated network, disk and clock.
import json
import server/scenarios { BrowserClient, Reply, TestClient, anonymous, as_user }
import ./main
import ./pages/reader
import ./results { TurnoutView }
import ./sketches { Sketch }

pub const designer_settings: List<Text> = ["DESIGNER_NAME=dee", "DESIGNER_PASSWORD=dee password"]

pub fn with_server(scene: fn()) { scenarios.run(main.main, settings: designer_settings, scene) }

pub fn send_login(name: Str, password: Str) -> Reply {
  anonymous().post("/api/login", json.object().put("name", name).put("password", password).finish())
}

pub fn log_in(name: Str) -> TestClient {
  as_user(name).with_login(send_login(name, "{name} password"))
}

pub fn browser_of(name: Str) -> BrowserClient {
  var browser = anonymous().with_cookies()
  expect browser.post("/login", "name={name}&password={name}+password").contains("<h1>Rounds")
  browser
}

pub fn invite(designer: TestClient, name: Str, department: Str = "sales") -> Reply {
  designer.post(
    "/api/colleagues",
    json.object().put("name", name).put("department", department).finish(),
  )
}

pub fn join(name: Str, invitation: Reply) -> Reply {
  body = json.object().put("code", invitation.text_at("code")).put("password", "{name} password")
  anonymous().post("/api/join", body.finish())
}

pub fn new_colleague(designer: TestClient, name: Str, department: Str = "sales") -> TestClient {
  expect join(name, invite(designer, name, department)).status() == 204
  log_in(name)
}

// Ann joins Sales, and Bob and Cat join Engineering. Returns the designer.
pub fn set_up_team() -> TestClient {
  dee = log_in("dee")
  for (name, department) in [("ann", "Sales"), ("bob", "Engineering"), ("cat", "Engineering")] {
    _ = new_colleague(dee, name, department)
  }

  dee
}

pub fn colleague_id(designer: TestClient, name: Str) -> Text {
  listed = json.parse(designer.get("/api/colleagues").body)
  for colleague in listed.at("colleagues").items() {
    if colleague.at("name").text() == name { return colleague.at("id").text() }
  }

  panic("there's no such colleague")
}

// Sends just the fields that are given.
pub fn update_colleague(
  designer: TestClient,
  name: Str,
  department: Str? = none,
  has_left: Bool? = none,
  expected_status: Int = 200,
) -> Reply {
  var changes = json.object()
  if department is some(typed) { changes = changes.put("department", typed) }
  if has_left is some(value) { changes = changes.put("has_left", value) }
  reply = designer.patch("/api/colleagues/{colleague_id(designer, name)}", changes.finish())
  expect reply.status() == expected_status
  reply
}

pub fn round_json(sketch_count: Size, share: Int? = none, title: Str = "Logo") -> Text {
  posted = List.filled_by(sketch_count, id => {
    Sketch { title: "{title} {id}", link: "https://example.com/{id}" }
  })

  body = json.object().put("title", title).put("sketches", posted)
  if share is some(size) { body.put("share", size).finish() } else { body.finish() }
}

// A round's path in the API, and the path of its page.
pub data PostedRound { api: Text, page: Text }

pub fn PostedRound.new(id: Str) -> PostedRound {
  PostedRound { api: "/api/rounds/{id}", page: "/rounds/{id}" }
}

pub const no_such_round = PostedRound("nothing")

pub fn post_round(
  designer: TestClient,
  sketch_count: Size,
  share: Int? = none,
  title: Str = "Logo",
) -> PostedRound {
  PostedRound(designer.post("/api/rounds", round_json(sketch_count, share, title)).text_at("id"))
}

pub const logo_titles: List<Text> = ["Fox", "Owl", "Wave", "Hare", "Moon", "Leaf"]

// Posts the first of `logo_titles`.
pub fn post_logo(designer: TestClient, sketch_count: Size = 3, share: Int = 3) -> PostedRound {
  var body = round_json(sketch_count, share)
  for id, title in logo_titles { body = body.replace("Logo {id}", title) }
  PostedRound(designer.post("/api/rounds", body).text_at("id"))
}

// What the form on /new-round sends for two sketches.
pub const two_sketches = "Fox https://example.com/fox\nOwl https://example.com/owl".percent_encode()

pub fn withdraw(designer: TestClient, round: PostedRound, sketch: Int) -> Reply {
  designer.post("{round.api}/sketches/{sketch}/withdraw", "")
}

pub fn withdraw_by_form(designer: TestClient, round: PostedRound, sketch: Int) -> Reply {
  designer.post("{round.page}/sketches/{sketch}/withdraw", "", :form)
}

// Returns the ids of the pair that the colleague is offered, with the lower first.
pub fn offered(colleague: TestClient, round: PostedRound) -> (Int, Int) {
  reply = colleague.post("{round.api}/pair", "")
  (left, right) = (reply.int_at("pair.left.id"), reply.int_at("pair.right.id"))
  (min(left, right), max(left, right))
}

pub fn choose(
  colleague: TestClient,
  round: PostedRound,
  winner: Int,
  loser: Int,
  comment: Str = "",
) -> Reply {
  body = json.object().put("winner", winner).put("loser", loser).put("comment", comment)
  colleague.post("{round.api}/choices", body.finish())
}

// Answers that many pairs, as someone who always prefers the later sketch.
pub fn answer_pairs(colleague: TestClient, round: PostedRound, count: Int) {
  for _ in 0..count {
    (low, high) = offered(colleague, round)
    expect choose(colleague, round, high, low).status() == 201
  }
}

// Each row as "department finished partway people". The API and the ranked page have to agree.
pub fn turnout_rows(designer: TestClient, round: PostedRound) -> List<Text> {
  view = json.decode<TurnoutView>(designer.get("{round.api}/turnout").body)
  rows = view.departments.map(it => "{it.department} {it.finished} {it.partway} {it.people}")
  expect reader.turnout_on(designer.get("{round.page}/ranking")) == rows
  rows
}
