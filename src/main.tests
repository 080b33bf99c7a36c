import tasks
import server/access_test { Customer }
import server/request_search
import server/scenarios { TestClient, anonymous }
import server/two_worlds
import ./scenes {
  answer_pairs, choose, colleague_id, invite, join, log_in, new_colleague, offered, post_round,
  PostedRound, round_json, update_colleague, with_server, withdraw, withdraw_by_form,
}

with scenarios

// ## The ranking

test "a colleague sees the ranking only after finishing their share of that round" {
  with_server(() => {
    dee = log_in("dee")
    (ann, bo) = (new_colleague(dee, "ann"), new_colleague(dee, "bo"))
    (round, other) = (post_round(dee, 3), post_round(dee, 3))
    for _ in 0..3 {
      expect ann.get("{round.api}/ranking").text_at("error") == "share_unfinished"
      answer_pairs(ann, round, 1)
    }

    ranking = ann.get("{round.api}/ranking")
    expect ranking.body == dee.get("{round.api}/ranking").body
    for place in 0..3 {
      expect ranking.text_at("groups.0.{place}.sketch.title") == "Logo {2 - place}"
      expect ranking.int_at("groups.0.{place}.rank") == place + 1
      expect ranking.int_at("groups.0.{place}.wins") == 2 - place
      expect ranking.int_at("groups.0.{place}.losses") == place
    }

    expect ann.get("{other.api}/ranking").status() == 403
    _ = dee.post("{round.api}/close", "")
    expect bo.get("{round.api}/ranking").status() == 403
    expect ann.get("{round.api}/ranking").status() == 200
  })
}

test "sketches are not yet comparable until a chain of choices joins them" {
  with_server(() => {
    dee = log_in("dee")
    (ann, bo, round) = (new_colleague(dee, "ann"), new_colleague(dee, "bo"), post_round(dee, 4))
    empty = dee.get("{round.api}/ranking")
    expect empty.int_at("groups.size") == 0 and empty.int_at("unranked.size") == 4
    expect empty.int_at("not_yet_comparable.size") == 6

    expect offered(ann, round) == (0, 1) and offered(bo, round) == (2, 3)
    for colleague in [ann, bo] { answer_pairs(colleague, round, 1) }
    apart = dee.get("{round.api}/ranking")
    expect apart.int_at("groups.size") == 2 and apart.int_at("unranked.size") == 0
    expect apart.json_at("not_yet_comparable") == "[[0,2],[1,2],[0,3],[1,3]]"
    page = dee.get("{round.page}/ranking").body
    expect page.count("<th>Rank") == 2 and page.contains("not yet comparable")

    answer_pairs(bo, round, 1)
    joined = dee.get("{round.api}/ranking")
    expect joined.int_at("groups.0.size") == 4 and joined.int_at("not_yet_comparable.size") == 0
  })
}

// ## The designer's report

test "only the designer sees circular preferences" {
  with_server(() => {
    dee = log_in("dee")
    (ann, round) = (new_colleague(dee, "ann"), post_round(dee, 3))
    for _ in 0..3 {
      (low, high) = offered(ann, round)
      _ = if high - low == 1 {
        choose(ann, round, low, high)
      } else {
        choose(ann, round, high, low)
      }
    }

    report = dee.get("{round.api}/report")
    expect report.int_at("circles.size") == 1
    expect report.json_at("circles.0.2") == `{"winner":2,"loser":0,"votes_for":1,"votes_against":0}`
    expect ann.get("{round.api}/report").status() == 403
  })
}

test "departments disagree by where their people worked when they chose" {
  with_server(() => {
    dee = log_in("dee")
    round = post_round(dee, 2)
    for (name, department, winner) in [("ann", "Sales", 0), ("bo", "sales ", 0), ("cy", "IT", 1)] {
      colleague = new_colleague(dee, name, department)
      _ = offered(colleague, round)
      expect choose(colleague, round, winner, 1 - winner).status() == 201
    }

    _ = update_colleague(dee, "cy", department: "sales", has_left: true)
    report = dee.get("{round.api}/report")
    expect report.int_at("disagreements.size") == 1
    expect report.json_at("disagreements.0.first")
      == `{"sketch":0,"preferred_by":[{"department":"sales","votes_for":2,"votes_against":0}]}`
    expect report.json_at("disagreements.0.second")
      == `{"sketch":1,"preferred_by":[{"department":"it","votes_for":1,"votes_against":0}]}`
  })
}

test "only the designer reads comments, and nothing in them says who wrote one" {
  with_server(() => {
    dee = log_in("dee")
    round = post_round(dee, 2)
    for (name, comment) in [("ann", "Bolder"), ("bo", " "), ("cy", "Clearer")] {
      colleague = new_colleague(dee, name)
      _ = offered(colleague, round)
      expect choose(colleague, round, 1, 0, comment).status() == 201
      expect colleague.get("{round.api}/comments").status() == 403
    }

    first = dee.get("{round.api}/comments?limit=1")
    expect first.json_at("comments")
      == `[{"winner":1,"loser":0,"department":"sales","text":"Clearer"}]`
    rest = dee.get("{round.api}/comments?from={first.text_at("next")}")
    expect rest.int_at("comments.size") == 1 and rest.text_at("comments.0.text") == "Bolder"
    expect dee.get("{post_round(dee, 2).api}/comments").int_at("comments.size") == 0
  })
}

// ## Pages

test "a colleague joins, logs in and chooses in a browser" {
  with_server(() => {
    dee = log_in("dee")
    (code, round) = (invite(dee, "ann").text_at("code"), post_round(dee, 2))
    var ann = anonymous().with_cookies()
    expect ann.get(round.page).contains("<h1>Log in")
    expect ann.get("/join?code={code}").contains(code)
    expect ann.post("/join", "code=guess&password=ann+password").contains("ask the designer")
    expect ann.post("/join", "code={code}&password=short").contains("at least 8 characters")
    expect ann.post("/join", "code={code}&password=ann+password").contains("<h1>Log in")
    expect ann.post("/login", "name=ann&password=wrong+password").contains("password is wrong")
    expect ann.post("/login", "name=ann&password=ann+password").contains("waiting for your")

    expect ann.get(round.page).contains("asked about 1 pair,")
    expect ann.post("{round.page}/pair", "").contains("Pair 1 of 1")
    answer = "left=0&right=1&winner=1&comment=Bolder"
    expect ann.post_cross_site("{round.page}/choices", answer).status() == 403
    expect ann.post("{round.page}/choices", answer).contains("<th>Strength")
    expect dee.get("{round.api}/comments").json_at("comments")
      == `[{"winner":1,"loser":0,"department":"sales","text":"Bolder"}]`

    _ = ann.post("/logout", "")
    expect ann.get("/").contains("<h1>Log in")
  })
}

test "the ranked page waits for a finished share, and only the designer's has the report" {
  with_server(() => {
    dee = log_in("dee")
    (ann, bo) = (new_colleague(dee, "ann"), new_colleague(dee, "bo", "<i>it"))
    round = post_round(dee, 2, title: "<i>Logo")
    page = "{round.page}/ranking"
    expect dee.get(page).contains("Not yet comparable") and not dee.get(page).contains("<th>Rank")
    for winner, colleague in [ann, bo] {
      _ = offered(colleague, round)
      expect colleague.get(page).status() == 403
      _ = choose(colleague, round, winner, 1 - winner, "<i>Bolder")
    }

    expect ann.get(page).contains("<td>1<td>1<td>50% likely")
    for private in ["Bolder", "wins in sales (1–0)", "Circular preferences"] {
      expect dee.get(page).contains(private) and not ann.get(page).contains(private)
    }

    expect not dee.get(page).body.contains("<i>")
  })
}

// ## Every route
// `access_test`, `request_search` and `two_worlds` find the routes by themselves, including any
// that are added later.

const two_sketches = "Fox https://example.com/fox\nOwl https://example.com/owl".percent_encode()

fn set_up_company(name: Str) -> Customer {
  dee = log_in("dee")
  (colleague, finished, begun) =
    (new_colleague(dee, name), post_round(dee, 2, title: name), post_round(dee, 3, 2, name))
  _ = offered(colleague, finished)
  _ = choose(colleague, finished, 0, 1, "{name} likes it")
  (low, high) = offered(colleague, begun)
  _ = colleague.post("{begun.page}/choices", "left={low}&right={high}&winner={low}", :form)
  code = invite(dee, "{name}2").text_at("code")
  _ = anonymous().post("/join", "code={code}&password={name}+password", :form)
  form = "visit={name}&title={name}&share=1&sketches={two_sketches}"
  expect dee.post("/new-round", form, :form).status() == 303
  reduced = post_round(dee, 5, title: name)
  expect withdraw(dee, reduced, 0).status() == 200
  expect withdraw_by_form(dee, reduced, 1).status() == 303
  designer_routes = [
    "/api/colleagues/*",
    "POST /api/rounds",
    "POST /api/rounds/:id/close",
    "POST /api/rounds/:id/sketches/:sketch/withdraw",
    "GET /api/rounds/:id/report",
    "GET /api/rounds/:id/comments",
    "GET /api/rounds/:id/turnout",
    "/rounds/:id/close",
    "/rounds/:id/sketches/:sketch/withdraw",
    "/new-round",
    "/colleagues/*",
  ]
  Customer {
    people: [dee, colleague],
    refused: designer_routes.map(route => (colleague, copy route)),
  }
}

test "strangers see nothing, and colleagues are refused the designer's routes" {
  set_time_limit(5m)
  access_test.run(with_server, set_up_company, [:shared("/*")])
}

test "a colleague can't do the designer's work" {
  with_server(() => {
    ann = new_colleague(log_in("dee"), "ann")
    expect invite(ann, "bo").status() == 403
    expect ann.get("/api/colleagues").status() == 403
    expect ann.post("/api/rounds", round_json(2)).status() == 403
  })
}

// `access_test` lets anyone who has a round's id read it, since colleagues share every round.
test "a round's address shows nothing to a stranger, or to someone who has left" {
  with_server(() => {
    dee = log_in("dee")
    (ann, unused, round) = (new_colleague(dee, "ann"), invite(dee, "bo"), post_round(dee, 2))
    answer_pairs(ann, round, 1)
    for name in ["ann", "bo"] { _ = update_colleague(dee, name, has_left: true) }

    expect join("bo", unused).text_at("error") == "bad_code"
    login = `{"name":"ann","password":"ann password"}`
    expect anonymous().post("/api/login", login).text_at("error") == "shut_out"

    for outsider in [anonymous(), ann] {
      for path in [
        round.api,
        "{round.api}/ranking",
        "{round.api}/report",
        "{round.api}/comments",
        "/api/feed",
      ] {
        expect outsider.get(path).status() == 401
      }

      for path in ["/", round.page, "{round.page}/ranking"] {
        expect outsider.get(path).header("location") == "/login"
      }
    }
  })
}

test "no sequence of requests breaks a rule" (seed: request_search.Seed) {
  request_search.run(with_server, seed, set_up_company)
}

test "someone who hasn't finished can't tell which sketch is ahead" {
  // By choosing, Bo finishes his share, and then he may see the ranking.
  finishing: List<Text> = ["POST /api/rounds/:id/choices", "POST /rounds/:id/choices"]
  two_worlds.run(with_server, worlds => {
    dee = log_in("dee")
    (ann, bo, round) = (new_colleague(dee, "ann"), new_colleague(dee, "bo"), post_round(dee, 2))
    _ = offered(ann, round)
    _ = worlds.secretly_either(
      ann,
      [bo, anonymous()],
      () => choose(ann, round, 0, 1),
      () => choose(ann, round, 1, 0),
    )
    _ = offered(bo, round)
    ann_id = colleague_id(dee, "ann")
    for outsider in [bo, anonymous()] {
      _ = outsider.patch("/api/colleagues/{ann_id}", `{"department":"it"}`)
      for action in ["department", "left", "back"] {
        _ = outsider.post("/colleagues/{ann_id}/{action}", "department=it", :form)
      }

      _ = outsider.post("/new-round", "title=Logo&sketches={two_sketches}", :form)
      _ = withdraw(outsider, round, 0)
      _ = withdraw_by_form(outsider, round, 0)
      _ = outsider.post("{round.api}/close", "")
      _ = outsider.post("{round.page}/close", "", :form)
      _ = outsider.post("/join", "code=guess&password=a+long+password", :form)
    }
  }, except: finishing)
}

// `two_worlds` tries every other write by itself, but finds no arguments for these.
fn try_forms(outsider: TestClient, round: PostedRound) {
  _ = outsider.post("/join", "code=guess&password=a+long+password", :form)
  _ = outsider.post("{round.page}/choices", "left=0&right=1&winner=0", :form)
  _ = withdraw(outsider, round, 0)
  _ = withdraw_by_form(outsider, round, 0)
  _ = outsider.post("/new-round", "title=Logo&sketches={two_sketches}", :form)
}

test "someone who has finished can't tell what another wrote" {
  two_worlds.run(with_server, worlds => {
    dee = log_in("dee")
    (ann, bo, round) = (new_colleague(dee, "ann"), new_colleague(dee, "bo"), post_round(dee, 2))
    answer_pairs(bo, round, 1)
    _ = offered(ann, round)
    _ = worlds.secretly_either(
      dee,
      [bo],
      () => choose(ann, round, 0, 1, "Bolder"),
      () => choose(ann, round, 0, 1),
    )
    try_forms(bo, round)
  })
}

test "the designer can't tell who in a department chose or wrote something" {
  two_worlds.run(with_server, worlds => {
    dee = log_in("dee")
    (ann, bo, round) = (new_colleague(dee, "ann"), new_colleague(dee, "bo"), post_round(dee, 2))
    cy = new_colleague(dee, "cy", "it")
    for colleague in [ann, bo, cy] { _ = offered(colleague, round) }
    _ = choose(cy, round, 1, 0, "Clearer")
    _ = worlds.secretly_either(
      ann,
      [dee],
      () => choose(ann, round, 0, 1, "Bolder"),
      () => choose(bo, round, 0, 1, "Bolder"),
    )
    worlds.also_get(["{round.api}/comments?limit=1", "{round.page}/ranking?limit=1"])
    try_forms(dee, round)
  })
}
