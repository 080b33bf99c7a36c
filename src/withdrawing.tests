// Withdrawing a sketch through the API.
import tasks
import server/scenarios { TestClient, anonymous, kill, start }
import ./scenes {
  answer_pairs, choose, log_in, no_such_round, offered, post_logo, post_round, PostedRound,
  set_up_team, turnout_rows, with_server, withdraw,
}

with scenarios

test "withdrawn sketches are listed in order, for good, and nobody is asked about them" {
  with_server(() => {
    dee = set_up_team()
    (ann, round) = (log_in("ann"), post_logo(dee, 6))
    posted = dee.get(round.api)
    expect posted.json_at("withdrawn") == "[]"
    expect withdraw(dee, round, 4).status() == 200
    second = withdraw(dee, round, 1)
    expect second.status() == 200 and second.json_at("withdrawn") == "[1,4]"
    expect second.body == posted.body.replace("[]", "[1,4]")
    again = withdraw(dee, round, 1)
    expect again.status() == 200 and again.body == second.body
    kill()
    start([])
    expect ann.get(round.api).body == second.body

    for _ in 0..3 {
      (low, high) = offered(ann, round)
      expect not [1, 4].has(low) and not [1, 4].has(high)
      expect choose(ann, round, low, high).status() == 201
    }

    expect ann.get("{round.api}/ranking").status() == 200
  })
}

test "a withdrawal needs the designer, a sketch, an open round and two sketches to leave" {
  with_server(() => {
    dee = set_up_team()
    round = post_logo(dee, 6)
    expect withdraw(log_in("bob"), round, 2).status() == 403
    expect withdraw(anonymous(), round, 2).status() == 401
    expect withdraw(dee, no_such_round, 0).status() == 404
    for unknown in ["6", "-1", "fox", "99999999999999999999"] {
      expect dee.post("{round.api}/sketches/{unknown}/withdraw", "").status() == 404
    }

    expect withdraw(dee, round, 0).status() == 200
    expect dee.post("{round.api}/close", "").json_at("withdrawn") == "[0]"
    expect [1, 0, 6].map(sketch => withdraw(dee, round, sketch).status()) == [409, 200, 404]
    expect dee.get(round.api).json_at("withdrawn") == "[0]"

    (of_two, of_three) = (post_round(dee, 2), post_round(dee, 3))
    expect [0, 1].map(sketch => withdraw(dee, of_two, sketch).status()) == [409, 409]
    expect [2, 2, 0].map(sketch => withdraw(dee, of_three, sketch).status()) == [200, 200, 409]
  })
}

test "a waiting pair with the sketch is dropped, and its colleague goes on with another" {
  side = each("left", "right")
  with_server(() => {
    dee = set_up_team()
    (ann, round) = (log_in("ann"), post_logo(dee, 6))
    sketch = ann.post("{round.api}/pair", "").int_at("pair.{side}.id")
    (low, high) = offered(ann, round)
    expect withdraw(dee, round, sketch).status() == 200
    expect ann.get("/api/feed").json_at("rounds.0.pair") == "null"
    expect choose(ann, round, low, high, "bolder").status() == 409

    next = ann.post("{round.api}/pair", "")
    expect next.int_at("answered") == 0 and next.int_at("share") == 3
    expect next.int_at("pair.left.id") != sketch and next.int_at("pair.right.id") != sketch
    expect choose(ann, round, high, low, "bolder").status() == 409
    expect dee.get("{round.api}/ranking").json_at("groups") == "[]"
    expect dee.get("{round.api}/comments").json_at("comments") == "[]"
  })
}

test "a waiting pair stays if the sketch isn't in it, or is another round's" {
  with_server(() => {
    dee = set_up_team()
    (ann, round) = (log_in("ann"), post_logo(dee, 6))
    first = ann.post("{round.api}/pair", "")
    expect offered(ann, round) == (0, 1)
    expect withdraw(dee, round, 2).status() == 200
    expect withdraw(dee, post_logo(dee, 6), 0).status() == 200
    expect ann.get("/api/feed").json_at("rounds.0") == first.body
    expect ann.post("{round.api}/pair", "").body == first.body
    expect choose(ann, round, 0, 1).status() == 201
  })
}

test "a dropped pair doesn't keep others from the sketch that's still in" {
  with_server(() => {
    dee = set_up_team()
    (bob, round, untouched) = (log_in("bob"), post_logo(dee, 6), post_logo(dee, 6))
    expect offered(log_in("ann"), round) == (0, 1)
    for posted in [round, untouched] { expect withdraw(dee, posted, 0).status() == 200 }
    expect offered(bob, round) == offered(bob, untouched)
  })
}

fn results_of(designer: TestClient, round: PostedRound) -> List<Text> {
  ["ranking", "report", "comments", "turnout"].map(name => designer.get("{round.api}/{name}").body)
}

test "withdrawing changes none of the results" {
  with_server(() => {
    dee = set_up_team()
    (ann, round) = (log_in("ann"), post_logo(dee, 6))
    (winner, loser) = offered(ann, round)
    expect choose(ann, round, winner, loser, "bolder").status() == 201
    answer_pairs(ann, round, 2)
    before = results_of(dee, round)
    expect withdraw(dee, round, winner).status() == 200
    expect results_of(dee, round) == before
  })
}

test "a choice that has a withdrawn sketch still counts toward its maker's share" {
  with_server(() => {
    dee = set_up_team()
    (bob, round) = (log_in("bob"), post_logo(dee, 6))
    (winner, loser) = offered(bob, round)
    expect choose(bob, round, winner, loser).status() == 201
    expect withdraw(dee, round, loser).status() == 200
    feed = bob.get("/api/feed")
    expect feed.int_at("rounds.0.answered") == 1 and feed.int_at("rounds.0.share") == 3
    for _ in 0..2 {
      expect bob.get("{round.api}/ranking").status() == 403
      answer_pairs(bob, round, 1)
    }

    expect bob.get("{round.api}/ranking").status() == 200
  })
}

// ## Too few pairs for the posted share

test "someone who runs out of pairs has finished, though the round's share stays as posted" {
  with_server(() => {
    dee = set_up_team()
    (ann, round) = (log_in("ann"), post_logo(dee))
    expect withdraw(dee, round, 1).int_at("share") == 3
    expect ann.get(round.page).contains("asked about 1 pair,")
    expect offered(ann, round) == (0, 2) and ann.get(round.page).contains("Pair 1 of 1.")
    expect ann.get("{round.api}/ranking").status() == 403

    last = choose(ann, round, 0, 2)
    expect ["answered", "share", "pair"].map(name => last.json_at(name)) == ["1", "1", "null"]
    expect ann.get("{round.api}/ranking").status() == 200
    expect ann.get("/api/feed").json_at("rounds") == "[]"
    expect turnout_rows(dee, round)[1] == "sales 1 0 1"
  })
}

test "a withdrawal finishes the share of just those whom it leaves no pair" {
  with_server(() => {
    dee = set_up_team()
    (ann, bob, round) = (log_in("ann"), log_in("bob"), post_logo(dee))
    expect offered(ann, round) == (0, 1) and offered(bob, round).1 == 2
    for colleague in [ann, bob] { answer_pairs(colleague, round, 1) }
    expect withdraw(dee, round, 2).status() == 200
    expect bob.get("/api/feed").int_at("rounds.0.share") == 2
    for _ in 0..2 {
      expect [ann, bob].map(it => it.get("{round.api}/ranking").status()) == [200, 403]
      expect turnout_rows(dee, round) == ["engineering 0 1 2", "sales 1 0 1"]
      expect dee.post("{round.api}/close", "").status() == 200
    }

    expect bob.get("{round.page}/ranking").contains("You answered 1 of 2 pairs")
  })
}

// ## Races and faults

test "of withdrawals at the same moment, just those that leave two sketches succeed" {
  with_server(() => {
    dee = log_in("dee")
    round = post_round(dee, 4)
    statuses = simulate(only: [], () => tasks.map_index(4, i => withdraw(dee, round, i).status()))
    expect statuses.sorted() == [200, 200, 409, 409]
    accepted = [0, 1, 2, 3].filter(sketch => statuses[sketch] == 200)
    expect dee.get(round.api).json_at("withdrawn") == "[{accepted[0]},{accepted[1]}]"
  })
}

test "a choice that races with a withdrawal counts just if it was accepted" {
  with_server(() => {
    dee = set_up_team()
    (ann, bob, round) = (log_in("ann"), log_in("bob"), post_logo(dee))
    expect offered(ann, round) == (0, 1)
    statuses = simulate(only: [], () => tasks.map_index(3, i => match i {
      0 => choose(ann, round, 0, 1, "bolder").status()
      1 => withdraw(dee, round, 0).status()
      else => bob.post("{round.api}/pair", "").status()
    }))

    expect statuses == [201, 200, 200] or statuses == [409, 200, 200]
    saved = Int(statuses[0] == 201)
    expect ann.get("/api/feed").int_at("rounds.0.answered") == saved
    expect dee.get("{round.api}/comments").int_at("comments.size") == saved
    expect offered(ann, round) == (1, 2) and offered(bob, round) == (1, 2)
  })
}

test "whatever fails, an accepted withdrawal is kept, and its pairs are dropped with it" {
  with_server(() => {
    dee = set_up_team()
    (ann, round) = (log_in("ann"), post_logo(dee))
    expect offered(ann, round) == (0, 1)
    reply = simulate(() => withdraw(dee, round, 0))
    was_saved = dee.get(round.api).json_at("withdrawn") == "[0]"
    if reply.end is :status(200) { expect was_saved }
    expect choose(ann, round, 0, 1).status() == if was_saved { 409 } else { 201 }
  })
}
