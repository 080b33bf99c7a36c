import server/scenarios { Reply }
import ./reader { follow, lines, links, notices_on, press }
import /src/scenes {
  answer_pairs, browser_of, log_in, logo_titles, no_such_round, post_logo, post_round, set_up_team,
  with_server, withdraw,
}

with scenarios

// The title of each sketch that has "Withdraw" beside it, and where that leads.
fn withdraw_links(page: Reply) -> Map<Text, Text> {
  shown = links(page)
  var found = Map<Text, Text>()
  for at, (words, address) in shown {
    if words == "Withdraw" { found[shown[at - 1].0] = address }
  }

  found
}

test "a sketch is withdrawn only when the designer confirms, and confirming again does no harm" {
  with_server(() => {
    round = post_logo(set_up_team(), 6)
    var dee = browser_of("dee")
    address = withdraw_links(dee.get(round.page)).get("Fox") else panic("Fox can't be withdrawn")
    warning = dee.get(address)
    expect lines(warning)[0] == "Withdraw Fox from Logo?"
    expect notices_on(warning) == ["Withdrawing can't be undone."]
    expect not follow(edit dee, warning, "Keep it in").contains("withdrawn")
    expect dee.get(round.api).json_at("withdrawn") == "[]"

    for _ in 0..2 {
      ranked = press(edit dee, warning, "Confirm and withdraw")
      expect ranked.status() == 200 and dee.path == "{round.page}/ranking"
      expect lines(ranked).filter(line => line.contains("withdrawn")) == ["Fox withdrawn"]
      expect withdraw_links(ranked).keys() == logo_titles[1..]
      expect dee.get(round.api).json_at("withdrawn") == "[0]"
    }

    expect dee.get(address).status() == 200 and dee.path == "{round.page}/ranking"
  })
}

test "each sketch has its own Withdraw, ranked or not, until the round is closed" {
  with_server(() => {
    dee = set_up_team()
    round = post_logo(dee, 6)
    page = "{round.page}/ranking"
    answer_pairs(log_in("ann"), round, 2)
    offered = withdraw_links(dee.get(page))
    expect offered.keys().sorted() == logo_titles.sorted()
    for title, address in offered {
      expect lines(dee.get(address))[0] == "Withdraw {title} from Logo?"
    }

    expect withdraw(dee, round, 0).status() == 200
      and dee.post("{round.api}/close", "").status() == 200
    expect not dee.get(page).contains("Withdraw") and dee.get(page).body.count("withdrawn") == 1
  })
}

test "a colleague sees a withdrawn sketch marked, with the same place and numbers" {
  with_server(() => {
    dee = set_up_team()
    (ann, round) = (log_in("ann"), post_logo(dee, 6))
    page = "{round.page}/ranking"
    answer_pairs(ann, round, 3)
    before = lines(ann.get(page))
    expect before.any(line => line.starts_with("| 1 | Owl |"))
    expect withdraw(dee, round, 1).status() == 200
    expect lines(ann.get(page)) == before.map(line => line.replace("Owl", "Owl withdrawn"))
    expect not ann.get(page).contains("Withdraw")
  })
}

test "the page and its form refuse what the API does, and say why" {
  with_server(() => {
    dee = log_in("dee")
    (closed, of_two) = (post_logo(dee), post_round(dee, 2))
    expect dee.post("{closed.api}/close", "").status() == 200
    for (round, sketch, status) in [
      (closed, 0, 409),
      (of_two, 1, 409),
      (of_two, 2, 404),
      (no_such_round, 0, 404),
    ] {
      address = "{round.page}/sketches/{sketch}/withdraw"
      reason = withdraw(dee, round, sketch).text_at("message")
      for page in [dee.get(address), dee.post(address, "", :form)] {
        expect page.status() == status and lines(page).has(reason)
      }
    }
  })
}
