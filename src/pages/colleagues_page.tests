import server/scenarios { BrowserClient, Reply, anonymous, count_writes_containing }
import ./reader { colleagues_on, fill, FilledForm, follow, lines, links, notices_on, press, send }
import /src/scenes { browser_of, log_in, set_up_team, with_server }

with scenarios

fn type_invitation(page: Reply, name: Str, department: Str) -> FilledForm {
  fill(page, "Invite", [("name", name), ("department", department)])
}

fn send_invitation(edit dee: BrowserClient, name: Str, department: Str) -> Reply {
  send(edit dee, type_invitation(dee.get("/colleagues"), name, department))
}

fn join_by_link(name: Str, invitation: Reply) -> Reply {
  var guest = anonymous().with_cookies()
  press(edit guest, guest.get(links(invitation)[1].1), "Join", [("password", "{name} password")])
}

test "the designer invites someone, who joins by a link that's shown once" {
  with_server(() => {
    _ = set_up_team()
    var dee = browser_of("dee")
    reply = send_invitation(edit dee, "dan", " SALES ")
    page = follow(edit dee, dee.get("/"), "Colleagues")
    expect colleagues_on(page) == [
      "ann sales joined",
      "bob engineering joined",
      "cat engineering joined",
      "dan sales invited",
    ]
    expect colleagues_on(reply) == colleagues_on(page) and not page.contains("/join")

    expect join_by_link("dan", reply).contains("<h1>Log in")
    expect colleagues_on(dee.get("/colleagues"))[3] == "dan sales joined"
  })
}

test "colleagues are in order of name, whatever its case" {
  with_server(() => {
    var dee = browser_of("dee")
    for name in ["Zoe", "ann", "<i>"] { _ = send_invitation(edit dee, name, "<i>R&D") }
    expect colleagues_on(dee.get("/colleagues"))
      == ["<i> <i>r&d invited", "ann <i>r&d invited", "Zoe <i>r&d invited"]
  })
}

test "inviting someone again before they've joined replaces their link" {
  with_server(() => {
    var dee = browser_of("dee")
    first = send_invitation(edit dee, "dan", "Sales")
    second = send_invitation(edit dee, "dan", "Ops")
    expect join_by_link("dan", first).status() == 403
      and join_by_link("dan", second).status() == 200
    expect colleagues_on(dee.get("/colleagues")) == ["dan ops joined"]
  })
}

test "a join link has the address at which the designer reached the site" {
  with_server(() => {
    dee = log_in("dee")
    by_proxy =
      dee.with_header("origin", "https://example.com").with_header("sec-fetch-site", "same-origin")
    for (client, site) in [(dee, "http://127.0.0.1:8090"), (by_proxy, "https://example.com")] {
      (words, address) = links(client.post("/colleagues", "name=dan&department=ops", :form))[1]
      expect words == site + address
    }
  })
}

test "a join link isn't cached or saved, even for a repeat of its request" {
  with_server(() => {
    dee = log_in("dee").with_header("idempotency-key", "invite-dan")
    reply = dee.post("/colleagues", "name=dan&department=support", :form)
    code = links(reply)[1].1.trim_prefix("/join?code=")
    expect reply.header("cache-control").contains("no-store")
    expect not dee.post("/colleagues", "name=dan&department=support", :form).contains("/join")
    expect count_writes_containing("support") > 0 and count_writes_containing(code) == 0
  })
}

test "a refused invitation has the API's status, with the reason and what she typed" {
  with_server(() => {
    api = set_up_team()
    var dee = browser_of("dee")
    before = dee.get("/colleagues")
    for (name, department, status, reason) in [
      ("ann", "Ops", 409, "That name is already taken."),
      ("Dee", "Ops", 409, "That name is already taken."),
      ("", "Ops", 400, "That isn't a valid name."),
      (`"><i> `, `"<i>`, 400, "That isn't a valid name."),
      ("dan", " ", 400, "A department must have 1 to 60 characters."),
      ("dan", "é".repeat(61), 400, "A department must have 1 to 60 characters."),
      ("ann", "a".repeat(65_000), 400, "A department must have 1 to 60 characters."),
    ] {
      form = type_invitation(before, name, department)
      page = send(edit dee, form)
      expect page.status() == status and scenes.invite(api, name, department).status() == status
      expect notices_on(page)[0].starts_with(reason) and fill(page, "Invite") == form
      expect colleagues_on(page) == colleagues_on(before) and not page.contains("/join")
    }

    expect colleagues_on(dee.get("/colleagues"))[0] == "ann sales joined"
  })
}

fn press_for(edit dee: BrowserClient, name: Str, button: Str) -> Reply {
  press(edit dee, dee.get("/colleagues"), button, row: name)
}

test "someone who is marked as left can't log in until they're marked as back" {
  with_server(() => {
    _ = set_up_team()
    var dee = browser_of("dee")
    _ = join_by_link("dan", send_invitation(edit dee, "dan", " SALES "))
    (dan, login) = (log_in("dan"), `{"name":"dan","password":"dan password"}`)
    before = dee.get("/colleagues")

    // A double click mustn't undo it.
    for _ in 0..2 {
      page = press(edit dee, before, "Mark as left", row: "dan")
      expect colleagues_on(page)[3] == "dan sales left"
        and colleagues_on(page)[..3] == colleagues_on(before)[..3]
    }

    expect anonymous().post("/api/login", login).status() == 403
    expect dan.get("/api/rounds").status() == 401
    expect colleagues_on(press_for(edit dee, "dan", "Mark as back")) == colleagues_on(before)
    expect anonymous().post("/api/login", login).status() == 200
  })
}

test "someone who never joined can be marked as left, and is invited when they're back" {
  with_server(() => {
    var dee = browser_of("dee")
    invitation = send_invitation(edit dee, "dan", "Ops")
    expect colleagues_on(press_for(edit dee, "dan", "Mark as left")) == ["dan ops left"]
    expect join_by_link("dan", invitation).status() == 403
    expect send_invitation(edit dee, "dan", "Ops").status() == 409
    expect colleagues_on(press_for(edit dee, "dan", "Mark as back")) == ["dan ops invited"]
    expect join_by_link("dan", send_invitation(edit dee, "dan", "Ops")).status() == 200
  })
}

test "a change of department moves just that colleague, and doesn't bring them back" {
  with_server(() => {
    _ = set_up_team()
    var dee = browser_of("dee")
    page = press_for(edit dee, "bob", "Mark as left")
    moved = press(edit dee, page, "Change department", [("department", " OPS ")], "bob")
    expect dee.path == "/colleagues"
    expect colleagues_on(moved) == ["ann sales joined", "bob ops left", "cat engineering joined"]
  })
}

test "a refused department stays in that colleague's field alone" {
  typed: Text = each("", " \u{200b}", `"<i>`.repeat(16))
  with_server(() => {
    _ = set_up_team()
    var dee = browser_of("dee")
    (before, button) = (dee.get("/colleagues"), "Change department")
    form = fill(before, button, [("department", typed[..])], "bob")
    page = send(edit dee, form)
    expect page.status() == 400
      and notices_on(page) == ["A department must have 1 to 60 characters."]
    expect fill(page, button, row: "bob") == form and colleagues_on(page) == colleagues_on(before)
    expect fill(page, button, row: "cat") == fill(before, button, row: "cat")
  })
}

test "the forms can't change the designer, or someone who isn't there" {
  with_server(() => {
    login = anonymous().post("/api/login", `{"name":"dee","password":"dee password"}`)
    var dee = browser_of("dee")
    for id in [login.text_at("id"), "nobody"] {
      for (action, ending) in [("department", " to move to ops"), ("left", ""), ("back", "")] {
        page = dee.post("/colleagues/{id}/{action}", "department=ops")
        expect page.status() == 404 and lines(page)[0] == "Colleagues"
        expect notices_on(page) == ["There's no such colleague{ending}."]
      }
    }
  })
}
