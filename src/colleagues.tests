// Inviting, moving and shutting out colleagues through the API.
import server/scenarios { count_writes_containing, day, move_clock }
import ./scenes { colleague_id, join, log_in, new_colleague, update_colleague, with_server }

with scenarios

test "an invitation works once, within a week, unless a newer one replaces it" {
  with_server(() => {
    dee = log_in("dee")
    (replaced, newest, late) =
      (scenes.invite(dee, "ann"), scenes.invite(dee, "ann"), scenes.invite(dee, "bo"))
    expect join("ann", replaced).status() == 403
    expect join("ann", newest).status() == 204
    expect join("thief", newest).status() == 403
    expect scenes.invite(dee, "Ann").status() == 409
    expect scenes.invite(dee, "dee").status() == 409

    move_clock(day * 8)
    expect join("bo", late).status() == 403
    listed = dee.get("/api/colleagues")
    expect listed.int_at("colleagues.size") == 2
    expect listed.json_at("colleagues.0.has_joined") == "true"
    expect listed.json_at("colleagues.1.has_joined") == "false"
  })
}

test "an invitation's code isn't saved, even for a repeat of its request" {
  with_server(() => {
    dee = log_in("dee").with_header("idempotency-key", "invite-ann")
    code = scenes.invite(dee, "ann", "support").text_at("code")
    expect scenes.invite(dee, "ann", "support").text_at("error") == "already_done"
    expect count_writes_containing("support") > 0 and count_writes_containing(code) == 0
  })
}

test "a colleague's name is taken in any case, but a doubled space makes another" {
  with_server(() => {
    dee = log_in("dee")
    _ = new_colleague(dee, "Ann Lee")
    expect scenes.invite(dee, "ann lee").status() == 409
    expect scenes.invite(dee, "Ann  Lee").status() == 201
    expect colleague_id(dee, "Ann  Lee") != colleague_id(dee, "Ann Lee")
  })
}

test "the designer moves a colleague, shuts them out and lets them back" {
  with_server(() => {
    dee = log_in("dee")
    ann = new_colleague(dee, "ann")
    expect update_colleague(dee, "ann", department: " Support ").text_at("department") == "support"
    expect update_colleague(dee, "ann", has_left: true).text_at("department") == "support"
    expect ann.post("/api/logout", "").status() == 401
    expect update_colleague(dee, "ann", has_left: false).json_at("has_left") == "false"
    expect log_in("ann").post("/api/logout", "").status() == 204
  })
}

test "a change with a bad department is refused whole, and an empty one changes nothing" {
  with_server(() => {
    dee = log_in("dee")
    bob = new_colleague(dee, "bob", "Ops")
    before = dee.get("/api/colleagues").body
    refusal = update_colleague(dee, "bob", department: " ", has_left: true, expected_status: 400)
    expect refusal.text_at("field") == "department"
    expect dee.get("/api/colleagues").body == before and bob.get("/api/feed").status() == 200

    unchanged = update_colleague(dee, "bob")
    expect unchanged.text_at("department") == "ops" and unchanged.json_at("has_left") == "false"
    expect dee.get("/api/colleagues").body == before and bob.get("/api/feed").status() == 200
  })
}

test "a bad department is reported before an unknown colleague" {
  with_server(() => {
    dee = log_in("dee")
    expect dee.patch("/api/colleagues/nobody", `{"department":" "}`).status() == 400
    expect dee.patch("/api/colleagues/nobody", `{"department":"Ops"}`).status() == 404
  })
}
