// Who may use each route. `access_test` and `request_search` find the routes by themselves,
// including any that are added later.
import server/access_test { Customer }
import server/request_search
import server/scenarios { anonymous }
import ./scenes {
  answer_pairs, choose, invite, join, log_in, new_colleague, offered, post_round, round_json,
  two_sketches, update_colleague, with_server, withdraw, withdraw_by_form,
}

with scenarios

fn set_up_company(name: Str) -> Customer {
  dee = log_in("dee")
  (colleague, finished, begun) =
    (new_colleague(dee, name), post_round(dee, 2, title: name), post_round(dee, 3, 2, name))
  _ = offered(colleague, finished)
  _ = choose(colleague, finished, 0, 1, "{name} likes it")
  (low, high) = offered(colleague, begun)
  _ = colleague.post("{begun.page}/choices", "left={low}&right={high}&winner={low}", :form)
  code = invite(dee, "{name}2").text_at("code")
  _ = anonymous().post("/join", "code={code}&password={name}+password", :form)
  form = "visit={name}&title={name}&share=1&sketches={two_sketches}"
  expect dee.post("/new-round", form, :form).status() == 303
  reduced = post_round(dee, 5, title: name)
  expect withdraw(dee, reduced, 0).status() == 200
  expect withdraw_by_form(dee, reduced, 1).status() == 303
  designer_routes = [
    "/api/colleagues/*",
    "POST /api/rounds",
    "POST /api/rounds/:id/close",
    "POST /api/rounds/:id/sketches/:sketch/withdraw",
    "GET /api/rounds/:id/report",
    "GET /api/rounds/:id/comments",
    "GET /api/rounds/:id/turnout",
    "/rounds/:id/close",
    "/rounds/:id/sketches/:sketch/withdraw",
    "/new-round",
    "/colleagues/*",
  ]
  Customer {
    people: [dee, colleague],
    refused: designer_routes.map(route => (colleague, copy route)),
  }
}

test "strangers see nothing, and colleagues are refused the designer's routes" {
  set_time_limit(5m)
  access_test.run(with_server, set_up_company, [:shared("/*")])
}

test "a colleague can't do the designer's work" {
  with_server(() => {
    ann = new_colleague(log_in("dee"), "ann")
    expect invite(ann, "bo").status() == 403
    expect ann.get("/api/colleagues").status() == 403
    expect ann.post("/api/rounds", round_json(2)).status() == 403
  })
}

// `access_test` lets anyone who has a round's id read it, since colleagues share every round.
test "a round's address shows nothing to a stranger, or to someone who has left" {
  with_server(() => {
    dee = log_in("dee")
    (ann, unused, round) = (new_colleague(dee, "ann"), invite(dee, "bo"), post_round(dee, 2))
    answer_pairs(ann, round, 1)
    for name in ["ann", "bo"] { _ = update_colleague(dee, name, has_left: true) }

    expect join("bo", unused).text_at("error") == "bad_code"
    login = `{"name":"ann","password":"ann password"}`
    expect anonymous().post("/api/login", login).text_at("error") == "shut_out"

    for outsider in [anonymous(), ann] {
      for path in [
        round.api,
        "{round.api}/ranking",
        "{round.api}/report",
        "{round.api}/comments",
        "/api/feed",
      ] {
        expect outsider.get(path).status() == 401
      }

      for path in ["/", round.page, "{round.page}/ranking"] {
        expect outsider.get(path).header("location") == "/login"
      }
    }
  })
}

test "no sequence of requests breaks a rule" (seed: request_search.Seed) {
  request_search.run(with_server, seed, set_up_company)
}
