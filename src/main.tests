// The server as a whole. Each subject has its own tests, beside the file that it's about.
import server/scenarios { anonymous, kill, run_command, start }
import ./scenes { invite, log_in, post_round, send_login, with_server }

with scenarios

test "a colleague joins, logs in and chooses in a browser" {
  with_server(() => {
    dee = log_in("dee")
    (code, round) = (invite(dee, "ann").text_at("code"), post_round(dee, 2))
    var ann = anonymous().with_cookies()
    expect ann.get(round.page).contains("<h1>Log in")
    expect ann.get("/join?code={code}").contains(code)
    expect ann.post("/join", "code=guess&password=ann+password").contains("ask the designer")
    expect ann.post("/join", "code={code}&password=short").contains("at least 8 characters")
    expect ann.post("/join", "code={code}&password=ann+password").contains("<h1>Log in")
    expect ann.post("/login", "name=ann&password=wrong+password").contains("password is wrong")
    expect ann.post("/login", "name=ann&password=ann+password").contains("waiting for your")

    expect ann.get(round.page).contains("asked about 1 pair,")
    expect ann.post("{round.page}/pair", "").contains("Pair 1 of 1")
    answer = "left=0&right=1&winner=1&comment=Bolder"
    expect ann.post_cross_site("{round.page}/choices", answer).status() == 403
    expect ann.post("{round.page}/choices", answer).contains("<th>Strength")
    expect dee.get("{round.api}/comments").json_at("comments")
      == `[{"winner":1,"loser":0,"department":"sales","text":"Bolder"}]`

    _ = ann.post("/logout", "")
    expect ann.get("/").contains("<h1>Log in")
  })
}

// ## Settings

test "a new DESIGNER_PASSWORD changes nothing, and a new DESIGNER_NAME adds a designer" {
  with_server(() => {
    start(["DESIGNER_PASSWORD=eve password"])
    expect send_login("dee", "dee password").status() == 200
    expect send_login("dee", "eve password").status() == 401

    start(["DESIGNER_NAME=eve"])
    for name in ["dee", "eve"] {
      expect log_in(name).get("/api/colleagues").json_at("colleagues") == "[]"
    }
  })
}

test "another host name is served once it's in HOSTS, which needs STET_BEHIND_PROXY" {
  with_server(() => {
    visitor = anonymous().with_host("sketches.office.example")
    expect visitor.get("/login").status() == 421

    kill()
    refusal = run_command("HOSTS=sketches.office.example")
    expect refusal.exit_code == 2 and refusal.stderr.contains("STET_BEHIND_PROXY")

    start(["HOSTS=sketches.office.example", "STET_BEHIND_PROXY=none"])
    expect visitor.get("/login").status() == 200
  })
}
