import server/scenarios { anonymous }
import ./scenes {
  answer_pairs, invite, log_in, offered, post_logo, set_up_team, turnout_rows, update_colleague,
  with_server,
}

test "someone counts where they chose most, or in the first by name on a tie" {
  expect participant(["support", "sales", "support"], 3).department == "support"
  expect participant(["support", "sales"], 3).department == "sales"
  expect participant(["sales", "ops", "it", "ops", "sales"], 9).department == "ops"
}

test "turnout counts answers where they were made, and people where they are now" with scenarios {
  with_server(() => {
    dee = set_up_team()
    round = post_logo(dee)
    answer_pairs(log_in("ann"), round, 3)
    answer_pairs(log_in("bob"), round, 1)
    _ = offered(log_in("cat"), round)
    expect invite(dee, "dan", "Ops").status() == 201
    expect turnout_rows(dee, round) == ["engineering 0 1 2", "sales 1 0 1"]
    expect dee.get("{round}/turnout").json_at("departments.1")
      == `{"department":"sales","finished":1,"partway":0,"people":1}`

    update_colleague(dee, "ann", `{"has_left":true}`)
    update_colleague(dee, "bob", `{"department":"Ops"}`)
    expect turnout_rows(dee, round) == ["engineering 0 1 1", "ops 0 0 1", "sales 1 0 0"]
    expect turnout_rows(dee, post_logo(dee)) == ["engineering 0 0 1", "ops 0 0 1"]
  })
}

test "someone who is moved partway through counts once" with scenarios {
  with_server(() => {
    dee = set_up_team()
    (ann, round) = (log_in("ann"), post_logo(dee))
    answer_pairs(ann, round, 1)
    update_colleague(dee, "ann", `{"department":"Support"}`)
    answer_pairs(ann, round, 1)
    expect turnout_rows(dee, round) == ["engineering 0 0 2", "sales 0 1 0", "support 0 0 1"]
    answer_pairs(ann, round, 1)
    expect turnout_rows(dee, round) == ["engineering 0 0 2", "support 1 0 1"]
  })
}

test "the API gives turnout to the designer alone, even once a colleague has finished"
    with scenarios {
  with_server(() => {
    dee = set_up_team()
    (bob, round) = (log_in("bob"), post_logo(dee))
    answer_pairs(bob, round, 3)
    expect bob.get("{round}/turnout").status() == 403
    expect anonymous().get("{round}/turnout").status() == 401
    expect dee.get("/api/rounds/nothing/turnout").status() == 404
  })
}
