import tasks
import server/scenarios { Reply, anonymous, day, kill, move_clock, start }
import ./reader { buttons, lines, links, press }
import /src/scenes { browser_of, invite, post_logo, set_up_team, with_server }

with scenarios

test "someone joins, logs in and logs out by the pages' own forms" {
  with_server(() => {
    code = invite(scenes.log_in("dee"), "Ann Lée").text_at("code")
    var ann = anonymous().with_cookies()
    invitation = ann.get("/join?code={code}")
    login = press(edit ann, invitation, "Join", [("password", "a long password")])
    home = press(edit ann, login, "Log in", [("name", "Ann Lée"), ("password", "a long password")])
    expect home.contains("<h1>Rounds")

    var thief = copy ann
    expect press(edit ann, home, "Log out").contains("<h1>Log in")
    expect ann.get("/").contains("<h1>Log in") and thief.get("/").contains("<h1>Log in")
  })
}

test "a form that's sent after logging out is refused, and its pair is still waiting" {
  with_server(() => {
    round = post_logo(set_up_team())
    var ann = browser_of("ann")
    pair = press(edit ann, ann.get(round.page), "Start")
    _ = press(edit ann, ann.get("/"), "Log out")
    refusal = press(edit ann, pair, buttons(pair)[0])
    expect refusal.status() == 401 and lines(refusal).has("sign in to do this")

    login = ann.get(round.page)
    expect ann.path == "/login"
    home = press(edit ann, login, "Log in", [("name", "ann"), ("password", "ann password")])
    expect ann.path == "/" and lines(home)[0] == "Rounds"
    reopened = ann.get(round.page)
    expect reopened.contains("Pair 1 of 3") and reopened.body == pair.body
  })
}

fn send_join(code: Str, password: Str) -> Reply {
  anonymous()
    .post("/join", "code={code.percent_encode()}&password={password.percent_encode()}", :form)
}

fn can_log_in(name: Str, password: Str) -> Bool {
  anonymous().post("/login", "name={name}&password={password.percent_encode()}", :form).status()
    == 303
}

fn expect_way_to_log_in(page: Reply) {
  expect page.status() == 403
  expect lines(page)[1]
    == "That invitation has been used or has expired. "
      + "If you've already chosen a password, log in. Otherwise ask the designer for another."
  expect links(page).has(("Log in", "/login"))
  expect not page.contains("try again") and not page.contains("set-cookie")
}

test "someone who sends the join form twice is told to log in, with their first password" {
  with_server(() => {
    code = invite(scenes.log_in("dee"), "cat").text_at("code")
    expect send_join(code, "first password").header("location") == "/login"
    again = send_join(code, "second password")
    expect_way_to_log_in(again)
    expect can_log_in("cat", "first password") and not can_log_in("cat", "second password")
    expect send_join("made-up", "second password").body == again.body
    expect links(anonymous().get("/join?code={code}")).has(("Already joined? Log in.", "/login"))
  })
}

type Ending =
  | used
  | used_by_api
  | used_before_restart
  | replaced
  | expired
  | has_left
  | mistyped(Char)

test "any code that doesn't work leads to logging in, and sets no password" (
  ending: Ending,
  typed: Text,
) {
  set_time_limit(120s)
  with_server(() => {
    dee = scenes.log_in("dee")
    invitation = invite(dee, "cat")
    var code = invitation.text_at("code")
    match ending {
      :used => expect send_join(code, "cat password").status() == 303
      :used_by_api => expect scenes.join("cat", invitation).status() == 204
      :used_before_restart => {
        expect send_join(code, "cat password").status() == 303
        kill()
        start([])
      }
      :replaced => expect invite(dee, "cat").status() == 201
      :expired => move_clock(day * 8)
      :has_left => _ = scenes.update_colleague(dee, "cat", has_left: true)
      :mistyped(extra) => code.push_char(extra)
    }

    expect_way_to_log_in(send_join(code, "other{typed}"))
    expect not can_log_in("cat", "other{typed}")
    expect can_log_in("cat", "cat password")
      == (ending is :used | :used_by_api | :used_before_restart)
  })
}

test "a code that's empty or has a NUL gets the same page" {
  with_server(() => {
    for code in ["", "a\u{0}"] { expect_way_to_log_in(send_join(code, "cat password")) }
  })
}

test "of two join forms at once, one sets the password and the other leads to logging in" {
  with_server(() => {
    code = invite(scenes.log_in("dee"), "cat").text_at("code")
    replies =
      simulate(only: [], () => tasks.map_index(2, at => send_join(code, "cat password {at}")))
    expect replies.count(reply => reply.status() == 303) == 1
    for at, reply in replies {
      expect can_log_in("cat", "cat password {at}") == (reply.status() == 303)
      if reply.status() != 303 { expect_way_to_log_in(reply) }
    }
  })
}
