import tasks
import server/scenarios
import ./reader { follow, lines, press, turnout_on }
import /src/scenes {
  answer_pairs, browser_of, choose, log_in, offered, post_logo, post_round, set_up_team,
  turnout_rows, with_server,
}

with scenarios

test "a round closes only when the designer confirms, and confirming again does no harm" {
  with_server(() => {
    round = post_logo(set_up_team())
    ann = log_in("ann")
    answer_pairs(ann, round, 1)

    var dee = browser_of("dee")
    warning = follow(edit dee, dee.get(round.page), "Close round")
    expect lines(warning).any(
      line => line.starts_with(
        "Closing can't be undone. Those who haven't finished will never see the ranking."
      )
    )
    expect turnout_on(warning) == ["engineering 0 0 2", "sales 0 1 1"]
    expect not follow(edit dee, warning, "Keep it open").contains("closed")
    answer_pairs(ann, round, 1)

    for _ in 0..2 {
      ranked = press(edit dee, warning, "Confirm and close")
      expect ranked.status() == 200 and dee.path == "{round.page}/ranking"
      expect lines(ranked).has("This round is closed.") and not ranked.contains("Close round")
      expect turnout_on(ranked) == turnout_on(warning)
    }

    expect dee.get("{round.page}/close").status() == 200 and dee.path == "{round.page}/ranking"
    expect lines(ann.get("{round.page}/ranking")).has(
      "This round is closed. You answered 2 of 3 pairs, and the ranking is only for those who finished."
    )
  })
}

test "the designer's list marks just the closed rounds" {
  with_server(() => {
    dee = set_up_team()
    (logo, _) = (post_logo(dee), post_round(dee, 2, title: "Icon"))
    expect dee.post("{logo.page}/close", "", :form).status() == 303
    listed = lines(dee.get("/"))
    expect listed.has("Icon") and listed.any(line => line.starts_with("Logo closed"))
    expect not log_in("ann").get("/").contains("closed")
  })
}

test "a round that isn't there can't be closed" {
  with_server(() => {
    dee = log_in("dee")
    expect dee.get("/rounds/nothing/close").status() == 404
    expect dee.post("/rounds/nothing/close", "", :form).status() == 404
  })
}

test "a choice that races with the close is in the turnout just if it was accepted" {
  with_server(() => {
    dee = set_up_team()
    (ann, round) = (log_in("ann"), post_round(dee, 2))
    _ = offered(ann, round)
    statuses = simulate(only: [], () => tasks.map_index(3, i => {
      if i == 1 { return choose(ann, round, 0, 1).status() }
      dee.post("{round.page}/close", "", :form).status()
    }))

    expect statuses == [303, 201, 303] or statuses == [303, 409, 303]
    expect turnout_rows(dee, round)[1] == "sales {Int(statuses[1] == 201)} 0 1"
  })
}
