import server/scenarios { anonymous }
import ./reader { press }
import /src/scenes { invite, with_server }

with scenarios

test "someone joins, logs in and logs out by the pages' own forms" {
  with_server(() => {
    code = invite(scenes.log_in("dee"), "Ann Lée").text_at("code")
    var ann = anonymous().with_cookies()
    invitation = ann.get("/join?code={code}")
    login = press(edit ann, invitation, "Join", ["a long password"])
    home = press(edit ann, login, "Log in", ["Ann Lée", "a long password"])
    expect home.contains("<h1>Rounds")

    var thief = copy ann
    expect press(edit ann, home, "Log out").contains("<h1>Log in")
    expect ann.get("/").contains("<h1>Log in") and thief.get("/").contains("<h1>Log in")
  })
}
