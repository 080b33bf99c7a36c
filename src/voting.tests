// Asking for pairs and answering them through the API.
import tasks
import server/scenarios { kill, start }
import ./scenes {
  answer_pairs, choose, log_in, new_colleague, offered, post_logo, post_round, set_up_team,
  with_server,
}

with scenarios

// ## Which pair is offered

test "a colleague keeps their pair, even through a crash, and the next person gets another" {
  with_server(() => {
    dee = log_in("dee")
    (ann, bo, round) = (new_colleague(dee, "ann"), new_colleague(dee, "bo"), post_round(dee, 4))
    first = ann.post("{round.api}/pair", "")
    expect offered(bo, round) != offered(ann, round)
    kill()
    start([])
    expect ann.post("{round.api}/pair", "").body == first.body
    expect dee.post("{round.api}/pair", "").text_at("error") == "not_a_colleague"
    expect ann.post("/api/rounds/nothing/pair", "").status() == 404
  })
}

test "asking again for a pair stores nothing more, even under new idempotency keys" {
  by_api = each(true, false)
  with_server(() => {
    dee = log_in("dee")
    (ann, round) = (new_colleague(dee, "ann"), post_round(dee, 2))
    (path, status) = if by_api { (round.api, 200) } else { (round.page, 303) }
    _ = offered(ann, round)
    row_count = scenarios.stored_rows().size
    for attempt in 0..10 {
      with_key = ann.with_header("idempotency-key", "attempt-{attempt}")
      expect with_key.post("{path}/pair", "").status() == status
    }

    expect scenarios.stored_rows().size == row_count
  })
}

test "a newcomer is asked about the pair that the others have split on" {
  favorite = each(0..3)
  with_server(() => {
    dee = log_in("dee")
    round = post_round(dee, 3)
    for at, name in ["ann", "bo", "cy", "di"] {
      colleague = new_colleague(dee, name)
      for _ in 0..3 {
        (low, high) = offered(colleague, round)
        winner = if low == favorite or (high != favorite and at % 2 == 0) { low } else { high }
        expect choose(colleague, round, winner, low + high - winner).status() == 201
      }
    }

    (low, high) = offered(new_colleague(dee, "ed"), round)
    expect low != favorite and high != favorite
  })
}

test "people who come one after another join up the sketches in the fewest choices" {
  with_server(() => {
    dee = log_in("dee")
    round = post_round(dee, 5, 1)
    for name in ["ann", "bo", "cy", "di"] { answer_pairs(new_colleague(dee, name), round, 1) }
    expect dee.get("{round.api}/ranking").json_at("not_yet_comparable") == "[]"
  })
}

test "either sketch may be on the left" {
  with_server(() => {
    dee = log_in("dee")
    ann = new_colleague(dee, "ann")
    on_left =
      List.filled_by(30, _ => ann.post("{post_round(dee, 2).api}/pair", "").int_at("pair.left.id"))
    expect on_left.has(0) and on_left.has(1)
  })
}

test "a colleague is asked about exactly their share, and about no pair twice" {
  share = each(1, 4, 10)
  with_server(() => {
    dee = log_in("dee")
    (ann, round) = (new_colleague(dee, "ann"), post_round(dee, 5, share))
    var asked = Set<(Int, Int)>()
    for answered in 1..=share {
      (low, high) = offered(ann, round)
      expect asked.add((low, high))
      reply = choose(ann, round, high, low)
      expect reply.status() == 201 and reply.int_at("answered") == answered
      expect (reply.json_at("pair") == "null") == (answered == share)
    }

    expect ann.post("{round.api}/pair", "").json_at("pair") == "null"
  })
}

// ## Answering

test "only the pair that was offered can be answered, and only once" {
  with_server(() => {
    dee = log_in("dee")
    (ann, round) = (new_colleague(dee, "ann"), post_round(dee, 3))
    expect choose(ann, round, 0, 1).text_at("error") == "not_offered"
    (low, high) = offered(ann, round)
    for other in [low, 3 - low - high, -1, 3, Int.max_value()] {
      expect choose(ann, round, low, other).text_at("error") == "not_offered"
    }

    expect choose(ann, round, low, high, "é".repeat(2_001)).status() == 400
    expect choose(ann, round, low, high, "é".repeat(2_000)).status() == 201
    expect choose(ann, round, high, low).text_at("error") == "not_offered"
  })
}

test "the API refuses a choice that's sent again" {
  with_server(() => {
    (round, ann) = (post_logo(set_up_team()), log_in("ann"))
    (low, high) = offered(ann, round)
    expect choose(ann, round, low, high).status() == 201
    again = choose(ann, round, low, high)
    expect again.status() == 409 and again.text_at("error") == "not_offered"
  })
}

// ## Races and faults

test "when everyone asks and answers twice at once, each has one pair and one choice" {
  with_server(() => {
    dee = log_in("dee")
    (people, round) = ([new_colleague(dee, "ann"), new_colleague(dee, "bo")], post_round(dee, 2))
    statuses = simulate(only: [], () => tasks.map_index(4, i => {
      expect people[i / 2].post("{round.api}/pair", "").status() == 200
      choose(people[i / 2], round, i % 2, 1 - i % 2).status()
    }))

    expect statuses[..2].sorted() == [201, 409] and statuses[2..].sorted() == [201, 409]
    ranking = dee.get("{round.api}/ranking")
    top = ranking.int_at("groups.0.0.sketch.id")
    wins = [statuses[top], statuses[2 + top]].count(status => status == 201)
    expect ranking.int_at("groups.0.0.wins") == wins
      and ranking.int_at("groups.0.0.losses") == 2 - wins
  })
}

test "whatever fails, an accepted choice is kept, and a retry isn't counted twice" {
  with_server(() => {
    dee = log_in("dee")
    (people, round) = ([new_colleague(dee, "ann"), new_colleague(dee, "bo")], post_round(dee, 2))
    for person in people { _ = offered(person, round) }
    replies = simulate(() => tasks.map_index(2, i => choose(people[i], round, 1, 0, "Bolder")))

    for i, reply in replies {
      was_saved = people[i].get("/api/feed").int_at("rounds.size") == 0
      if reply.end is :status(201) { expect was_saved }
      expect choose(people[i], round, 1, 0, "Bolder").status() == if was_saved { 409 } else { 201 }
    }

    expect dee.get("{round.api}/ranking").int_at("groups.0.0.wins") == 2
    expect dee.get("{round.api}/comments").int_at("comments.size") == 2
  })
}
