import tasks
import server/scenarios { Reply, TestClient, day, kill, move_clock, start }
import ./reader { fill, FilledForm, follow, notices_on, send }
import /src/scenes { browser_of, log_in, PostedRound, with_server }

with scenarios

const logo_lines = """
  Red fox https://example.com/fox

    Owl   https://example.com/owl
  Wave https://example.com/go?to=https://example.com/wave
  """

fn type_round(page: Reply, title: Str, share: Str = "", sketches: Str = logo_lines) -> FilledForm {
  fill(page, "Post round", [("title", title), ("share", share), ("sketches", sketches)])
}

fn round_count() -> Int { log_in("dee").get("/api/rounds").int_at("rounds.size") }

fn round_ranked_at(path: Str) -> PostedRound {
  PostedRound(path.trim_prefix("/rounds/").trim_suffix("/ranking"))
}

test "the designer posts a round from her list, and lands on its ranked page" {
  with_server(() => {
    var dee = browser_of("dee")
    page = follow(edit dee, dee.get("/"), "New round")
    expect send(edit dee, type_round(page, "Logo")).status() == 200
    expect dee.path.ends_with("/ranking")

    round = dee.get(round_ranked_at(dee.path).api)
    expect round.text_at("title") == "Logo" and round.int_at("share") == 3
    expect round.json_at("sketches")
      == `[{"id":0,"title":"Red fox","link":"https://example.com/fox"},`
        + `{"id":1,"title":"Owl","link":"https://example.com/owl"},`
        + `{"id":2,"title":"Wave","link":"https://example.com/go?to=https://example.com/wave"}]`
  })
}

// Sends a form that has to be refused, and shown again just as it was.
fn refused(title: Str, share: Str, sketches: Str) -> Reply {
  var dee = browser_of("dee")
  form = type_round(dee.get("/new-round"), title, share, sketches)
  page = send(edit dee, form)
  expect page.status() == 400 and fill(page, "Post round") == form and round_count() == 0
  page
}

test "a refusal explains every bad line, counting the blank ones" {
  with_server(() => {
    page = refused(
      "Logo",
      "2",
      """
        Fox https://example.com/fox

        Owl
        https://example.com/wave
        Fox https://example.com/fox2
        Hare https://example.com/fox
        """,
    )
    expect notices_on(page) == [
      "Line 3: It has no link that starts with http:// or https://.",
      "Line 4: It has no title before its link.",
      "Line 5: It has the same title as line 1.",
      "Line 6: It has the same link as line 1.",
    ]
  })
}

test "a link with words after it or brackets around it is refused" {
  with_server(() => {
    for line in [
      "Fox https://example.com/1 (the red one)",
      "[Fox](https://example.com/1)",
      "Fox <https://example.com/1>",
      "Fox [https://example.com/1]",
      "Fox https://example.com/1\u{2028}https://example.com/3",
    ] {
      expect notices_on(refused("Logo", "", "{line}\nOwl https://example.com/2"))
        == ["Line 1: Put its link last, with no spaces in it or brackets around it."]
    }
  })
}

test "a link keeps its own brackets, and the API still takes one with a space" {
  with_server(() => {
    var dee = browser_of("dee")
    (fox, owl) = ("https://example.com/Fox_(red)", "https://example.com/barn%20owl?v[]=2")
    _ = send(
      edit dee,
      type_round(dee.get("/new-round"), "Logo", "", "Fox (red) {fox}\nOwl {owl}  "),
    )
    round = dee.get(round_ranked_at(dee.path).api)
    for at, (title, link) in [("Fox (red)", fox), ("Owl", owl)] {
      expect round.text_at("sketches.{at}.title") == title
      expect round.text_at("sketches.{at}.link") == link
    }

    spaced = scenes.round_json(2).replace("https://example.com/1", "https://example.com/a b")
    expect log_in("dee").post("/api/rounds", spaced).text_at("sketches.1.link")
      == "https://example.com/a b"
  })
}

test "titles that only look alike aren't repeats, and are posted as typed" {
  titles = ["Red fox", "Red  fox", "Café", "Cafe\u{301}"]
  typed = List.filled_by(titles.size, at => "{titles[at]} https://example.com/{at}").join("\n")
  with_server(() => {
    var dee = browser_of("dee")
    expect send(edit dee, type_round(dee.get("/new-round"), "Logo", "", typed)).status() == 200
    round = dee.get(round_ranked_at(dee.path).api)
    expect round.int_at("sketches.size") == 4
    for at, title in titles { expect round.text_at("sketches.{at}.title") == title }
  })
}

fn longest_lines(count: Size) -> Text {
  typed = List.filled_by(count, id => {
    "{"狐".repeat(id)}{"波".repeat(200 - id)} {"https://example.com/{id}".pad_end(2_000, '/')}"
  })

  typed.join("\n")
}

test "a bad share, or too few or too many sketches, gets the filled form too" {
  with_server(() => {
    for share in ["4", "many"] {
      expect refused("Logo", share, logo_lines).contains("from 1 to 3")
    }

    for count in [1, 51] {
      expect refused("Logo", "", longest_lines(count)).contains("2 to 50")
    }
  })
}

test "a refused form keeps markup, quotes and blank first lines as they were typed" {
  with_server(() => {
    page = refused(`"><i>'s &amp; `, `"<i>`, "\n\n</textarea><i>&lt;\n")
    expect page.contains("Line 3: ") and not page.body.contains("<i>")
  })
}

test "fifty of the longest lines are accepted" {
  with_server(() => {
    var dee = browser_of("dee")
    _ = send(edit dee, type_round(dee.get("/new-round"), "Logo", "7", longest_lines(50)))
    round = dee.get(round_ranked_at(dee.path).api)
    expect round.int_at("sketches.size") == 50 and round.int_at("share") == 7
  })
}

// ## Sending a form again

fn post_form(designer: TestClient, form: FilledForm) -> Reply {
  designer.post(form.action, form.body, :form)
}

test "a form posts one round, in a race or after a restart, unless it's changed or opened afresh" {
  with_server(() => {
    dee = log_in("dee")
    page = dee.get("/new-round")
    form = type_round(page, "Logo")
    replies = simulate(only: [], () => tasks.map_index(2, _ => post_form(dee, form)))
    ranked = replies[0].header("location")
    expect replies[1].header("location") == ranked
    kill()
    start([])
    expect post_form(dee, form).header("location") == ranked and round_count() == 1

    expect post_form(dee, type_round(page, "Logo 2")).header("location") != ranked
    expect round_count() == 2
    expect post_form(dee, type_round(dee.get("/new-round"), "Logo")).header("location") != ranked
    expect round_count() == 3
  })
}

test "a browser may keep the form to go back to, but has to fetch one that's opened afresh" {
  with_server(() => {
    expect log_in("dee").get("/new-round").header("cache-control") == "private, no-cache"
  })
}

test "a form still leads to its round a year after that was closed" {
  with_server(() => {
    dee = log_in("dee")
    form = type_round(dee.get("/new-round"), "Logo")
    ranked = post_form(dee, form).header("location")
    expect dee.post("{round_ranked_at(ranked).page}/close", "", :form).status() == 303
    move_clock(day * 365)
    expect post_form(log_in("dee"), form).header("location") == ranked and round_count() == 1
    expect log_in("dee").get(ranked).contains("This round is closed.")
  })
}

test "each version of a form posts its own round, once" {
  with_server(() => {
    dee = log_in("dee")
    page = dee.get("/new-round")
    versions = [
      type_round(page, "Logo"),
      type_round(page, "Logo3"),
      type_round(page, "Logo", "3"),
      type_round(page, "Logo", "", logo_lines + "2"),
    ]
    first = versions.map(form => post_form(dee, form).header("location"))
    expect versions.map(form => post_form(dee, form).header("location")) == first

    refusal = post_form(dee, type_round(page, "Logo", "many"))
    expect post_form(dee, type_round(refusal, "Logo")).header("location") == first[0]
    expect Set.of(first).size == 4 and round_count() == 4
  })
}

test "whatever fails, a form that's sent again has posted one round" {
  with_server(() => {
    dee = log_in("dee")
    form = type_round(dee.get("/new-round"), "Logo")
    replies = simulate(() => tasks.map_index(2, _ => post_form(dee, form)))
    ranked = post_form(dee, form).header("location")
    for reply in replies {
      if reply.end is :status(303) { expect reply.header("location") == ranked }
    }

    expect round_count() == 1
  })
}
