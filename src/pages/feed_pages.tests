import server/scenarios { BrowserClient, anonymous }
import ./reader { attributes, buttons, links, press }
import /src/scenes { log_in, new_colleague, post_round, with_server }

with scenarios

fn browser_of(name: Str) -> BrowserClient {
  var browser = anonymous().with_cookies()
  expect browser.post("/login", "name={name}&password={name}+password").contains("<h1>Rounds")
  browser
}

test "the button that names a sketch chooses it, whichever side it's on" {
  side = each(0, 1)
  with_server(() => {
    dee = log_in("dee")
    (_, round) = (new_colleague(dee, "ann"), post_round(dee, 6, 15))
    var ann = browser_of("ann"), sides_of_lower = Set<Bool>()
    var page = press(edit ann, ann.get(round.trim_prefix("/api")), "Start")
    for number in 1..=15 {
      expect page.contains("Pair {number} of 15.")
      shown = links(page).filter(link => link.0.starts_with("Logo"))
      ids = shown.map(link => link.0.trim_prefix("Logo "))
      expect shown.map(link => link.1) == ids.map(id => "https://example.com/{id}")
      expect buttons(page) == ids.map(id => "Choose Logo {id}")
      sides_of_lower.add(ids[0] < ids[1])

      next = press(edit ann, page, "Choose Logo {ids[side]}", ["100% & bolder"])
      saved = dee.get("{round}/comments")
      expect saved.json_at("comments.0.winner") == ids[side]
      expect saved.json_at("comments.0.loser") == ids[1 - side]
      expect saved.text_at("comments.0.text") == "100% & bolder"
      page = next
    }

    expect sides_of_lower.size == 2
    expect ann.path == "{round.trim_prefix("/api")}/ranking"
  })
}

test "a sketch opens in another tab, and its site isn't told where from" {
  with_server(() => {
    dee = log_in("dee")
    (_, round) = (new_colleague(dee, "ann"), post_round(dee, 2))
    var ann = browser_of("ann")
    page = press(edit ann, ann.get(round.trim_prefix("/api")), "Start")
    expect attributes(page, "a", "target") == ["_blank", "_blank"]
    expect attributes(page, "a", "rel") == ["noreferrer", "noreferrer"]
  })
}

test "the longest comment that the page lets someone type is accepted, line breaks and all" {
  with_server(() => {
    dee = log_in("dee")
    (_, round) = (new_colleague(dee, "ann"), post_round(dee, 2))
    var ann = browser_of("ann")
    page = press(edit ann, ann.get(round.trim_prefix("/api")), "Start")
    expect attributes(page, "textarea", "maxlength") == ["2000"]

    longest = "Bold\n".repeat(400)
    too_long = press(edit ann, page, "Choose Logo 0", [longest + "!"])
    expect too_long.status() == 400
    expect press(edit ann, page, "Choose Logo 0", [longest]).status() == 200
    expect dee.get("{round}/comments").text_at("comments.0.text") == longest
    expect too_long.contains("at most 2,000 characters")
  })
}

test "a page that was left open, or a forged form, chooses nothing" {
  with_server(() => {
    dee = log_in("dee")
    (_, round) = (new_colleague(dee, "ann"), post_round(dee, 3))
    path = round.trim_prefix("/api")
    var ann = browser_of("ann")
    page = press(edit ann, ann.get(path), "Start")
    expect ann.post("{path}/choices", "left=1&right=1&winner=0").status() == 400
    expect press(edit ann, page, buttons(page)[0]).status() == 200
    for button in buttons(page) { expect press(edit ann, page, button).status() == 409 }
    expect ann.get(path).contains("Pair 2 of 3.")
  })
}

test "the home page marks just the rounds that wait for choices" {
  with_server(() => {
    dee = log_in("dee")
    _ = new_colleague(dee, "ann")
    var ann = browser_of("ann")
    expect ann.get("/").contains("Nothing has been posted")
    (older, closed) = (post_round(dee, 2, title: "Icon"), post_round(dee, 2))
    _ = dee.post("{closed}/close", "")

    first = ann.get("/?limit=1")
    expect links(first)[1] == ("Logo", closed.trim_prefix("/api")) and not first.contains("waiting")
    second = ann.get(links(first)[2].1)
    expect links(second)[1] == ("Icon", older.trim_prefix("/api")) and second.contains("waiting")
  })
}
