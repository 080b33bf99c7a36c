import json
import tasks
import server/scenarios { BrowserClient, Reply, TestClient }
import ./reader { attributes, buttons, lines, links, notices_on, press }
import /src/results { RankingView }
import /src/scenes {
  browser_of, log_in, new_colleague, post_logo, post_round, PostedRound, set_up_team, with_server,
}

with scenarios

test "the button that names a sketch chooses it, whichever side it's on" {
  side = each(0, 1)
  with_server(() => {
    dee = log_in("dee")
    (_, round) = (new_colleague(dee, "ann"), post_round(dee, 6, 15))
    var ann = browser_of("ann"), sides_of_lower = Set<Bool>()
    var page = press(edit ann, ann.get(round.page), "Start")
    for number in 1..=15 {
      expect page.contains("Pair {number} of 15.")
      shown = links(page).filter(link => link.0.starts_with("Logo"))
      ids = shown.map(link => link.0.trim_prefix("Logo "))
      expect shown.map(link => link.1) == ids.map(id => "https://example.com/{id}")
      expect buttons(page) == ids.map(id => "Choose Logo {id}")
      sides_of_lower.add(ids[0] < ids[1])

      next = press(edit ann, page, "Choose Logo {ids[side]}", [("comment", "100% & bolder")])
      saved = dee.get("{round.api}/comments")
      expect saved.json_at("comments.0.winner") == ids[side]
      expect saved.json_at("comments.0.loser") == ids[1 - side]
      expect saved.text_at("comments.0.text") == "100% & bolder"
      page = next
    }

    expect sides_of_lower.size == 2
    expect ann.path == "{round.page}/ranking"
  })
}

test "a sketch opens in another tab, and its site isn't told where from" {
  with_server(() => {
    dee = log_in("dee")
    (_, round) = (new_colleague(dee, "ann"), post_round(dee, 2))
    var ann = browser_of("ann")
    page = press(edit ann, ann.get(round.page), "Start")
    expect attributes(page, "a", "target") == ["_blank", "_blank"]
    expect attributes(page, "a", "rel") == ["noreferrer", "noreferrer"]
  })
}

test "the longest comment that the page lets someone type is accepted, line breaks and all" {
  with_server(() => {
    dee = log_in("dee")
    (_, round) = (new_colleague(dee, "ann"), post_round(dee, 2))
    var ann = browser_of("ann")
    page = press(edit ann, ann.get(round.page), "Start")
    expect attributes(page, "textarea", "maxlength") == ["2000"]

    longest = "Bold\n".repeat(400)
    too_long = press(edit ann, page, "Choose Logo 0", [("comment", longest + "!")])
    expect too_long.status() == 400
    expect press(edit ann, page, "Choose Logo 0", [("comment", longest)]).status() == 200
    expect dee.get("{round.api}/comments").text_at("comments.0.text") == longest
    expect too_long.contains("at most 2,000 characters")
  })
}

test "a page that was left open, or a forged form, chooses nothing" {
  with_server(() => {
    dee = log_in("dee")
    (_, round) = (new_colleague(dee, "ann"), post_round(dee, 3))
    var ann = browser_of("ann")
    page = press(edit ann, ann.get(round.page), "Start")
    expect ann.post("{round.page}/choices", "left=1&right=1&winner=0").status() == 400
    expect press(edit ann, page, buttons(page)[0]).status() == 200
    (winner, loser) = titles_on(page)
    for button in buttons(page) {
      again = press(edit ann, page, button)
      expect again.status() == 200 and lines(again).has(first_answer_stands(winner, loser))
    }

    expect ann.get(round.page).contains("Pair 2 of 3.")
  })
}

test "the home page marks just the rounds that wait for choices" {
  with_server(() => {
    dee = log_in("dee")
    _ = new_colleague(dee, "ann")
    var ann = browser_of("ann")
    expect ann.get("/").contains("Nothing has been posted")
    (older, closed) = (post_round(dee, 2, title: "Icon"), post_round(dee, 2))
    _ = dee.post("{closed.api}/close", "")

    first = ann.get("/?limit=1")
    expect links(first)[1] == ("Logo", closed.page) and not first.contains("waiting")
    second = ann.get(links(first)[2].1)
    expect links(second)[1] == ("Icon", older.page) and second.contains("waiting")
  })
}

// ## Sending a form again

// The round has Fox, Owl and Wave, and a share of 3.
data Logo { dee: TestClient, round: PostedRound }

fn set_up_logo() -> Logo {
  dee = set_up_team()
  Logo { dee, round: post_logo(dee) }
}

// Starts the round, answers that many pairs, and returns the page that follows.
fn Logo.answer(self, edit browser: BrowserClient, count: Int) -> Reply {
  var page = press(edit browser, browser.get(@round.page), "Start")
  for _ in 0..count { page = press(edit browser, page, buttons(page)[0]) }
  page
}

// The title, wins and losses of each sketch that the designer sees ranked, from the top.
fn Logo.scores(self) -> List<(Text, Int, Int)> {
  ranking = json.decode<RankingView>(@dee.get("{@round.api}/ranking").body)
  ranking.groups.flat_map(group => group.map(it => (it.sketch.title, it.wins, it.losses)))
}

fn Logo.comment_count(self) -> Int { @dee.get("{@round.api}/comments").int_at("comments.size") }

fn titles_on(page: Reply) -> (Text, Text) {
  (buttons(page)[0].trim_prefix("Choose "), buttons(page)[1].trim_prefix("Choose "))
}

fn first_answer_stands(winner: Str, loser: Str) -> Text {
  "You had already chosen {winner} over {loser}. Your first answer stands."
}

test "a double click leads to the next pair, and counts once" {
  with_server(() => {
    logo = set_up_logo()
    var ann = browser_of("ann")
    page = logo.answer(edit ann, 0)
    (a, b) = titles_on(page)
    first = press(edit ann, page, "Choose {a}", [("comment", "bolder")])
    second = press(edit ann, page, "Choose {a}", [("comment", "bolder")])
    expect first.contains("Pair 2 of 3") and not first.contains("already")
    expect second.status() == 200 and second.contains("Pair 2 of 3")
    expect buttons(second) == buttons(first) and lines(second).has(first_answer_stands(a, b))
    expect logo.scores() == [(a, 1, 0), (b, 0, 1)] and logo.comment_count() == 1
  })
}

test "of two forms that are sent at the same moment, one counts and the other is told so" {
  second_button = each(0, 1)
  with_server(() => {
    logo = set_up_logo()
    var ann = browser_of("ann")
    page = logo.answer(edit ann, 0)
    pressed = [0, second_button]
    replies = simulate(only: [], () => tasks.map_index(2, i => {
      var tab = copy ann
      press(edit tab, page, buttons(page)[pressed[i]], [("comment", "bolder")])
    }))

    expect replies.all(it => it.contains("Pair 2 of 3") and not it.contains("That didn't work"))
    accepted = replies.find_where(it => not it.contains("already")) else panic("neither counted")
    (a, b) = titles_on(page)
    (winner, loser) = if pressed[accepted] == 0 { (a, b) } else { (b, a) }
    expect lines(replies[1 - accepted]).has(first_answer_stands(winner, loser))
    expect logo.scores() == [(winner, 1, 0), (loser, 0, 1)] and logo.comment_count() == 1
  })
}

test "second thoughts change nothing, and only the page that follows them says so" {
  comment = "second thoughts".repeat(each(1, 200))  // The longer is too long for a first answer.
  with_server(() => {
    logo = set_up_logo()
    var ann = browser_of("ann")
    page = logo.answer(edit ann, 0)
    (a, b) = titles_on(page)
    next = press(edit ann, page, "Choose {a}")
    again = press(edit ann, page, "Choose {b}", [("comment", comment)])
    expect again.contains("Pair 2 of 3") and lines(again).has(first_answer_stands(a, b))
    expect logo.scores() == [(a, 1, 0), (b, 0, 1)] and logo.comment_count() == 0
    from_list = links(ann.get("/"))[1].1
    expect ann.get(from_list).body == next.body
  })
}

test "the last pair's form, sent again, leads to the ranking" {
  with_server(() => {
    logo = set_up_logo()
    var ann = browser_of("ann")
    page = logo.answer(edit ann, 2)
    (a, b) = titles_on(page)
    _ = press(edit ann, page, "Choose {a}")
    again = press(edit ann, page, "Choose {a}")
    expect again.contains("<th>Strength") and lines(again).has(first_answer_stands(a, b))
    expect logo.scores().sum(it => it.1) == 3
  })
}

test "a form that's sent again stores nothing, under the same idempotency key or a new one" {
  with_server(() => {
    (round, ann) = (set_up_logo().round, log_in("ann"))
    (low, high) = scenes.offered(ann, round)
    form = "left={low}&right={high}&winner={low}"
    first =
      ann.with_header("idempotency-key", "attempt-0").post("{round.page}/choices", form, :form)
    row_count = scenarios.stored_rows().size
    for attempt in 0..5 {
      with_key = ann.with_header("idempotency-key", "attempt-{attempt}")
      again = with_key.post("{round.page}/choices", form, :form)
      expect ann.get(again.header("location")).contains("Your first answer stands.")
    }

    expect first.status() == 303 and scenarios.stored_rows().size == row_count
  })
}

test "a made-up address tells someone just their own choice, in that round" {
  with_server(() => {
    logo = set_up_logo()
    (ann, bob) = (log_in("ann"), log_in("bob"))
    round = post_round(logo.dee, 2, title: "<i>Icon")
    scenes.answer_pairs(ann, round, 1)
    expect scenes.offered(bob, round) == (0, 1) and scenes.offered(ann, logo.round) == (0, 1)
    for query in ["repeated=0&repeated=1", "repeated=1&repeated=0"] {
      expect lines(ann.get("{round.page}/ranking?{query}"))[1]
        == first_answer_stands("<i>Icon 1", "<i>Icon 0")
      for (reader, page) in [
        (ann, logo.round.page),
        (bob, round.page),
        (logo.dee, "{round.page}/ranking"),
      ] {
        expect reader.get("{page}?{query}").body == reader.get(page).body
      }
    }

    for ids in ["1", "1 1", "0 2", "0 1 0", "-1 {Int.max_value()}"] {
      query = ids.words().map(id => "repeated={id}").join("&")
      expect ann.get("{round.page}/ranking?{query}").body == ann.get("{round.page}/ranking").body
    }
  })
}

// ## A closed round

const too_late = "Your last choice came too late, and wasn't saved."

fn Logo.close(self) { expect @dee.post("{@round.api}/close", "").status() == 200 }

fn closed_after(answered: Int) -> Text {
  "This round is closed. You answered {answered} of 3 pairs, and the ranking is only for those who finished."
}

test "a closed round tells those who didn't finish how far they got" {
  suffix = each("", "/ranking")
  with_server(() => {
    logo = set_up_logo()
    var ann = browser_of("ann"), bob = browser_of("bob"), cat = browser_of("cat")
    _ = logo.answer(edit ann, 1)
    ranking = logo.answer(edit bob, 3)
    logo.close()

    path = logo.round.page + suffix
    for (page, answered) in [(ann.get(path), 1), (cat.get(path), 0)] {
      expect page.status() == 403
      expect lines(page) == ["Logo", closed_after(answered), "See all rounds"]
      expect links(page).last() == ("See all rounds", "/")
    }

    expect bob.get(path).body == ranking.body
  })
}

test "a choice after the close is called too late, unless it was saved before" {
  with_server(() => {
    logo = set_up_logo()
    var ann = browser_of("ann")
    first = logo.answer(edit ann, 0)
    (a, b) = titles_on(first)
    second = press(edit ann, first, "Choose {a}")
    logo.close()

    late = press(edit ann, second, buttons(second)[0], [("comment", "bolder")])
    expect late.status() == 409
    expect lines(late) == ["Logo", too_late, closed_after(1), "See all rounds"]
    again = press(edit ann, first, "Choose {a}")
    expect again.status() == 403
    expect lines(again) == ["Logo", first_answer_stands(a, b), closed_after(1), "See all rounds"]
    expect logo.scores() == [(a, 1, 0), (b, 0, 1)] and logo.comment_count() == 0
  })
}

test "pressing Start after the close says that the round is closed" {
  with_server(() => {
    logo = set_up_logo()
    var cat = browser_of("cat")
    page = cat.get(logo.round.page)
    logo.close()
    late = press(edit cat, page, "Start")
    expect late.status() == 409 and lines(late) == ["Logo", closed_after(0), "See all rounds"]
  })
}

test "an old Start button leads someone who has finished to the ranking, even after the close" {
  with_server(() => {
    logo = set_up_logo()
    var bob = browser_of("bob")
    page = bob.get(logo.round.page)
    ranking = logo.answer(edit bob, 3)
    logo.close()
    expect press(edit bob, page, "Start").body == ranking.body
  })
}

test "the designer is never told that she missed a round" {
  with_server(() => {
    logo = set_up_logo()
    logo.close()
    expect logo.dee.get("{logo.round.page}/ranking").status() == 200
    for action in ["pair", "choices"] {
      reply = logo.dee.post("{logo.round.page}/{action}", "left=0&right=1&winner=0", :form)
      expect reply.status() == 403 and reply.contains("only colleagues choose")
    }
  })
}

// ## A dropped pair

const not_saved = "A sketch in that pair was withdrawn, so your answer wasn't saved."

fn Logo.withdraw(self, title: Str) {
  sketch = scenes.logo_titles.find(title) else panic("there's no such sketch")
  expect scenes.withdraw(@dee, @round, sketch).status() == 200
}

test "a dropped pair's form stores nothing, and the page that follows says why" {
  comment = "bolder".repeat(each(1, 400))  // The longer is too long for an answer.
  with_server(() => {
    dee = set_up_team()
    logo = Logo { dee, round: post_logo(dee, 6) }
    var ann = browser_of("ann")
    page = logo.answer(edit ann, 0)
    (left, right) = titles_on(page)
    logo.withdraw(left)
    opened = ann.get(logo.round.page)
    expect buttons(opened) == ["Start"] and notices_on(opened).is_empty()

    stored = scenarios.stored_rows()
    told = press(edit ann, page, "Choose {right}", [("comment", comment)])
    expect told.status() == 200 and notices_on(told) == [not_saved]
    expect lines(told).filter(line => line != not_saved) == lines(opened)
    expect scenarios.stored_rows() == stored

    next = press(edit ann, told, "Start")
    expect next.contains("Pair 1 of 3") and not next.contains(left) and notices_on(next).is_empty()
    again = press(edit ann, page, "Choose {left}", [("comment", comment)])
    expect notices_on(again) == [not_saved] and buttons(again) == buttons(next)
    expect logo.scores().is_empty() and logo.comment_count() == 0
  })
}

test "a first answer stands, and isn't called unsaved, once its sketch is withdrawn" {
  with_server(() => {
    logo = set_up_logo()
    var ann = browser_of("ann")
    first = logo.answer(edit ann, 0)
    (a, b) = titles_on(first)
    second = press(edit ann, first, "Choose {a}")
    logo.withdraw(if second.contains(a) { a } else { b })
    expect lines(press(edit ann, first, "Choose {b}")) == [
      "Logo",
      first_answer_stands(a, b),
      "You've answered 1 of 2 pairs. You'll be asked about the rest, and then you'll see the ranking. Start",
    ]
    expect notices_on(ann.get("{logo.round.page}?dropped=0&dropped=1")).is_empty()
  })
}

test "a dropped pair's form leads to the ranking if no pair is left, or to the closed page" {
  with_server(() => {
    logo = set_up_logo()
    var ann = browser_of("ann"), bob = browser_of("bob")
    (her_page, his_page) = (logo.answer(edit ann, 1), logo.answer(edit bob, 0))
    logo.withdraw("Wave")
    ranked = press(edit ann, her_page, "Choose Wave")
    expect notices_on(ranked) == [not_saved] and ranked.contains("<th>Strength")

    logo.close()
    closed = press(edit bob, his_page, "Choose Wave")
    expect closed.status() == 403 and notices_on(closed) == [not_saved]
    expect closed.contains("You answered 0 of 1 pair,")
    expect press(edit ann, her_page, "Choose Wave").body == ranked.body
  })
}

test "a made-up address or form isn't called dropped unless its pair has a withdrawn sketch" {
  with_server(() => {
    logo = set_up_logo()
    (ann, round) = (log_in("ann"), logo.round)
    logo.withdraw("Fox")
    for (left, right) in [(1, 2), (0, 0), (0, 3), (-1, 0)] {
      expect ann.get("{round.page}?dropped={left}&dropped={right}").body == ann.get(round.page).body
      form = "left={left}&right={right}&winner={left}"
      expect ann.post("{round.page}/choices", form, :form).status() == 409
    }

    expect logo.dee.post("{round.page}/choices", "left=0&right=1&winner=0", :form).status() == 403
  })
}
