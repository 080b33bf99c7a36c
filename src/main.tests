import tasks
import server/access_test { Customer }
import server/request_search
import server/scenarios { TestClient, anonymous }
import server/two_worlds
import ./scenes {
  answer_pairs, choose, colleague_id, invite, join, log_in, new_colleague, offered, post_round,
  PostedRound, round_json, update_colleague, with_server, withdraw, withdraw_by_form,
}

with scenarios

// ## Pages

test "a colleague joins, logs in and chooses in a browser" {
  with_server(() => {
    dee = log_in("dee")
    (code, round) = (invite(dee, "ann").text_at("code"), post_round(dee, 2))
    var ann = anonymous().with_cookies()
    expect ann.get(round.page).contains("<h1>Log in")
    expect ann.get("/join?code={code}").contains(code)
    expect ann.post("/join", "code=guess&password=ann+password").contains("ask the designer")
    expect ann.post("/join", "code={code}&password=short").contains("at least 8 characters")
    expect ann.post("/join", "code={code}&password=ann+password").contains("<h1>Log in")
    expect ann.post("/login", "name=ann&password=wrong+password").contains("password is wrong")
    expect ann.post("/login", "name=ann&password=ann+password").contains("waiting for your")

    expect ann.get(round.page).contains("asked about 1 pair,")
    expect ann.post("{round.page}/pair", "").contains("Pair 1 of 1")
    answer = "left=0&right=1&winner=1&comment=Bolder"
    expect ann.post_cross_site("{round.page}/choices", answer).status() == 403
    expect ann.post("{round.page}/choices", answer).contains("<th>Strength")
    expect dee.get("{round.api}/comments").json_at("comments")
      == `[{"winner":1,"loser":0,"department":"sales","text":"Bolder"}]`

    _ = ann.post("/logout", "")
    expect ann.get("/").contains("<h1>Log in")
  })
}

// ## Every route
// `access_test`, `request_search` and `two_worlds` find the routes by themselves, including any
// that are added later.

const two_sketches = "Fox https://example.com/fox\nOwl https://example.com/owl".percent_encode()

fn set_up_company(name: Str) -> Customer {
  dee = log_in("dee")
  (colleague, finished, begun) =
    (new_colleague(dee, name), post_round(dee, 2, title: name), post_round(dee, 3, 2, name))
  _ = offered(colleague, finished)
  _ = choose(colleague, finished, 0, 1, "{name} likes it")
  (low, high) = offered(colleague, begun)
  _ = colleague.post("{begun.page}/choices", "left={low}&right={high}&winner={low}", :form)
  code = invite(dee, "{name}2").text_at("code")
  _ = anonymous().post("/join", "code={code}&password={name}+password", :form)
  form = "visit={name}&title={name}&share=1&sketches={two_sketches}"
  expect dee.post("/new-round", form, :form).status() == 303
  reduced = post_round(dee, 5, title: name)
  expect withdraw(dee, reduced, 0).status() == 200
  expect withdraw_by_form(dee, reduced, 1).status() == 303
  designer_routes = [
    "/api/colleagues/*",
    "POST /api/rounds",
    "POST /api/rounds/:id/close",
    "POST /api/rounds/:id/sketches/:sketch/withdraw",
    "GET /api/rounds/:id/report",
    "GET /api/rounds/:id/comments",
    "GET /api/rounds/:id/turnout",
    "/rounds/:id/close",
    "/rounds/:id/sketches/:sketch/withdraw",
    "/new-round",
    "/colleagues/*",
  ]
  Customer {
    people: [dee, colleague],
    refused: designer_routes.map(route => (colleague, copy route)),
  }
}

test "strangers see nothing, and colleagues are refused the designer's routes" {
  set_time_limit(5m)
  access_test.run(with_server, set_up_company, [:shared("/*")])
}

test "a colleague can't do the designer's work" {
  with_server(() => {
    ann = new_colleague(log_in("dee"), "ann")
    expect invite(ann, "bo").status() == 403
    expect ann.get("/api/colleagues").status() == 403
    expect ann.post("/api/rounds", round_json(2)).status() == 403
  })
}

// `access_test` lets anyone who has a round's id read it, since colleagues share every round.
test "a round's address shows nothing to a stranger, or to someone who has left" {
  with_server(() => {
    dee = log_in("dee")
    (ann, unused, round) = (new_colleague(dee, "ann"), invite(dee, "bo"), post_round(dee, 2))
    answer_pairs(ann, round, 1)
    for name in ["ann", "bo"] { _ = update_colleague(dee, name, has_left: true) }

    expect join("bo", unused).text_at("error") == "bad_code"
    login = `{"name":"ann","password":"ann password"}`
    expect anonymous().post("/api/login", login).text_at("error") == "shut_out"

    for outsider in [anonymous(), ann] {
      for path in [
        round.api,
        "{round.api}/ranking",
        "{round.api}/report",
        "{round.api}/comments",
        "/api/feed",
      ] {
        expect outsider.get(path).status() == 401
      }

      for path in ["/", round.page, "{round.page}/ranking"] {
        expect outsider.get(path).header("location") == "/login"
      }
    }
  })
}

test "no sequence of requests breaks a rule" (seed: request_search.Seed) {
  request_search.run(with_server, seed, set_up_company)
}

test "someone who hasn't finished can't tell which sketch is ahead" {
  // By choosing, Bo finishes his share, and then he may see the ranking.
  finishing: List<Text> = ["POST /api/rounds/:id/choices", "POST /rounds/:id/choices"]
  two_worlds.run(with_server, worlds => {
    dee = log_in("dee")
    (ann, bo, round) = (new_colleague(dee, "ann"), new_colleague(dee, "bo"), post_round(dee, 2))
    _ = offered(ann, round)
    _ = worlds.secretly_either(
      ann,
      [bo, anonymous()],
      () => choose(ann, round, 0, 1),
      () => choose(ann, round, 1, 0),
    )
    _ = offered(bo, round)
    ann_id = colleague_id(dee, "ann")
    for outsider in [bo, anonymous()] {
      _ = outsider.patch("/api/colleagues/{ann_id}", `{"department":"it"}`)
      for action in ["department", "left", "back"] {
        _ = outsider.post("/colleagues/{ann_id}/{action}", "department=it", :form)
      }

      _ = outsider.post("/new-round", "title=Logo&sketches={two_sketches}", :form)
      _ = withdraw(outsider, round, 0)
      _ = withdraw_by_form(outsider, round, 0)
      _ = outsider.post("{round.api}/close", "")
      _ = outsider.post("{round.page}/close", "", :form)
      _ = outsider.post("/join", "code=guess&password=a+long+password", :form)
    }
  }, except: finishing)
}

// `two_worlds` tries every other write by itself, but finds no arguments for these.
fn try_forms(outsider: TestClient, round: PostedRound) {
  _ = outsider.post("/join", "code=guess&password=a+long+password", :form)
  _ = outsider.post("{round.page}/choices", "left=0&right=1&winner=0", :form)
  _ = withdraw(outsider, round, 0)
  _ = withdraw_by_form(outsider, round, 0)
  _ = outsider.post("/new-round", "title=Logo&sketches={two_sketches}", :form)
}

test "someone who has finished can't tell what another wrote" {
  two_worlds.run(with_server, worlds => {
    dee = log_in("dee")
    (ann, bo, round) = (new_colleague(dee, "ann"), new_colleague(dee, "bo"), post_round(dee, 2))
    answer_pairs(bo, round, 1)
    _ = offered(ann, round)
    _ = worlds.secretly_either(
      dee,
      [bo],
      () => choose(ann, round, 0, 1, "Bolder"),
      () => choose(ann, round, 0, 1),
    )
    try_forms(bo, round)
  })
}

test "the designer can't tell who in a department chose or wrote something" {
  two_worlds.run(with_server, worlds => {
    dee = log_in("dee")
    (ann, bo, round) = (new_colleague(dee, "ann"), new_colleague(dee, "bo"), post_round(dee, 2))
    cy = new_colleague(dee, "cy", "it")
    for colleague in [ann, bo, cy] { _ = offered(colleague, round) }
    _ = choose(cy, round, 1, 0, "Clearer")
    _ = worlds.secretly_either(
      ann,
      [dee],
      () => choose(ann, round, 0, 1, "Bolder"),
      () => choose(bo, round, 0, 1, "Bolder"),
    )
    worlds.also_get(["{round.api}/comments?limit=1", "{round.page}/ranking?limit=1"])
    try_forms(dee, round)
  })
}
