// The designer's pages and forms work for her alone, and only from this site.
import server/scenarios { TestClient, anonymous }
import ./reader { fill, FilledForm, lines, links }
import /src/scenes {
  answer_pairs, browser_of, log_in, post_logo, PostedRound, set_up_team, update_colleague,
  with_server,
}

with scenarios

// Bob has finished the round, and Cat has left.
data Studio { dee: TestClient, bob: TestClient, round: PostedRound }

fn set_up_studio() -> Studio {
  dee = set_up_team()
  (bob, round) = (log_in("bob"), post_logo(dee))
  answer_pairs(bob, round, 3)
  _ = update_colleague(dee, "cat", has_left: true)
  Studio { dee, bob, round }
}

fn Studio.pages(self) -> List<Text> {
  ["/new-round", "/colleagues", "{@round.page}/sketches/0/withdraw", "{@round.page}/close"]
}

fn Studio.forms(self) -> List<FilledForm> {
  colleagues = @dee.get("/colleagues")
  sketches = "Fox https://example.com/fox\nOwl https://example.com/owl"
  [
    fill(@dee.get("/new-round"), "Post round", [("title", "Icon"), ("sketches", sketches)]),
    fill(colleagues, "Invite", [("name", "dan"), ("department", "Ops")]),
    fill(colleagues, "Change department", [("department", "Ops")], "bob"),
    fill(colleagues, "Mark as left", row: "ann"),
    fill(colleagues, "Mark as back", row: "cat"),
    fill(@dee.get("{@round.page}/sketches/0/withdraw"), "Confirm and withdraw"),
    fill(@dee.get("{@round.page}/close"), "Confirm and close"),
  ]
}

// All that those forms can change.
fn Studio.snapshot(self) -> Text {
  @dee.get("/api/rounds").body + @dee.get(@round.api).body + @dee.get("/api/colleagues").body
}

test "a colleague who has finished sees no turnout, and no link to the designer's pages" {
  with_server(() => {
    Studio { bob, round, .. } = set_up_studio()
    ranked = bob.get("{round.page}/ranking")
    expect ranked.status() == 200
    for words in ["Turnout", "engineering", "Close round", "/close", "Withdraw", "/withdraw"] {
      expect not ranked.contains(words)
    }

    expect links(bob.get("/")).map(link => link.1) == ["/", round.page]
  })
}

test "a colleague or someone signed out is refused each page and form, and nothing changes" {
  with_server(() => {
    studio = set_up_studio()
    before = studio.snapshot()
    for page in studio.pages() {
      expect studio.bob.get(page).status() == 403
      expect anonymous().get(page).header("location") == "/login"
    }

    for FilledForm { action, body } in studio.forms() {
      refusal = studio.bob.post(action, body, :form)
      expect refusal.status() == 403 and lines(refusal)[0] == "That didn't work"
      expect anonymous().post(action, body, :form).status() == 401
    }

    expect studio.snapshot() == before
  })
}

test "a form changes nothing if it's opened as an address, or sent from another site" {
  with_server(() => {
    studio = set_up_studio()
    var dee = browser_of("dee")
    for FilledForm { action, body } in studio.forms() {
      before = studio.snapshot()
      _ = dee.get("{action}?{body}")
      expect dee.post_cross_site(action, body).status() == 403
      expect studio.snapshot() == before
      expect dee.post(action, body).status() == 200 and studio.snapshot() != before
    }
  })
}
