import server/scenarios { TestClient, anonymous }
import ./scenes {
  answer_pairs, invite, log_in, offered, post_logo, PostedRound, set_up_team, turnout_rows,
  update_colleague, with_server, withdraw,
}

test "someone counts where they chose most, or in the first by name on a tie" {
  expect commonest_department(["support", "sales", "support"]) == "support"
  expect commonest_department(["support", "sales"]) == "sales"
  expect commonest_department(["sales", "ops", "it", "ops", "sales"]) == "ops"
}

test "turnout counts answers where they were made, and people where they are now" with scenarios {
  with_server(() => {
    dee = set_up_team()
    round = post_logo(dee)
    answer_pairs(log_in("ann"), round, 3)
    answer_pairs(log_in("bob"), round, 1)
    _ = offered(log_in("cat"), round)
    expect invite(dee, "dan", "Ops").status() == 201
    expect turnout_rows(dee, round) == ["engineering 0 1 2", "sales 1 0 1"]
    expect dee.get("{round.api}/turnout").json_at("departments.1")
      == `{"department":"sales","finished":1,"partway":0,"people":1}`

    _ = update_colleague(dee, "ann", has_left: true)
    _ = update_colleague(dee, "bob", department: "Ops")
    expect turnout_rows(dee, round) == ["engineering 0 1 1", "ops 0 0 1", "sales 1 0 0"]
    expect turnout_rows(dee, post_logo(dee)) == ["engineering 0 0 1", "ops 0 0 1"]
  })
}

test "someone who is moved partway through counts once" with scenarios {
  with_server(() => {
    dee = set_up_team()
    (ann, round) = (log_in("ann"), post_logo(dee))
    answer_pairs(ann, round, 1)
    _ = update_colleague(dee, "ann", department: "Support")
    answer_pairs(ann, round, 1)
    expect turnout_rows(dee, round) == ["engineering 0 0 2", "sales 0 1 0", "support 0 0 1"]
    answer_pairs(ann, round, 1)
    expect turnout_rows(dee, round) == ["engineering 0 0 2", "support 1 0 1"]
  })
}

test "the API gives turnout to the designer alone, even once a colleague has finished"
    with scenarios {
  with_server(() => {
    dee = set_up_team()
    (bob, round) = (log_in("bob"), post_logo(dee))
    answer_pairs(bob, round, 3)
    expect bob.get("{round.api}/turnout").status() == 403
    expect anonymous().get("{round.api}/turnout").status() == 401
    expect dee.get("/api/rounds/nothing/turnout").status() == 404
  })
}

// ## Against a plain list

type Person = ann | bob | cat
type Department = engineering | ops | sales  // in order of name
type SketchId = Int where 0 <= it <= 2

type Step =
  | answer(Person)
  | start(Person)
  | move(Person, Department)
  | leave_or_return(Person)
  | withdraw(SketchId)

type Steps = List<Step> where it.size <= 16

type Worker {
  name: Text,
  department: Department,
  has_left: Bool = false,
  chosen_in: List<Department> = [],
  pairs_left: List<(Int, Int)> = [(0, 1), (0, 2), (1, 2)],  // The share is every pair.
}

fn team() -> List<Worker> {
  Person.all.map(person => Worker {
    name: person.name,
    department: if person == :ann { :sales } else { :engineering },
  })
}

fn take_step(edit workers: List<Worker>, dee: TestClient, round: PostedRound, step: Step) {
  match step {
    :answer(person) => {
      edit worker = workers[Int(person)]
      if worker.has_left or worker.pairs_left.is_empty() { return }
      client = log_in(worker.name)
      pair = offered(client, round)
      answer_pairs(client, round, 1)
      worker.pairs_left.retain(it => it != pair)
      worker.chosen_in.push(worker.department)
    }
    :start(person) => if not workers[Int(person)].has_left {
      expect log_in(person.name).post("{round.api}/pair", "").status() == 200
    }
    :move(person, department) => {
      workers[Int(person)].department = department
      _ = update_colleague(dee, person.name, department: department.name)
    }
    :withdraw(sketch) => if withdraw(dee, round, sketch).status() != 409 {
      for edit worker in workers {
        worker.pairs_left.retain(it => it.0 != sketch and it.1 != sketch)
      }
    }
    :leave_or_return(person) => {
      edit worker = workers[Int(person)]
      worker.has_left = not worker.has_left
      _ = update_colleague(dee, worker.name, has_left: worker.has_left)
    }
  }
}

fn Worker.counted_in(self) -> Department? {
  var best: Department? = none, most = 0
  for department in Department.all {
    made = @chosen_in.count(it => it == department)
    if made > most { (best, most) = (department, made) }
  }

  best
}

fn expected_rows(workers: [Worker]) -> List<Text> {
  rows = Department.all.map(department => {
    finished = workers.count(it => it.counted_in() == department and it.pairs_left.is_empty())
    partway = workers.count(it => it.counted_in() == department and not it.pairs_left.is_empty())
    people = workers.count(it => it.department == department and not it.has_left)
    "{department.name} {finished} {partway} {people}"
  })

  rows.filter(row => not row.ends_with(" 0 0 0"))
}

test "turnout agrees with a plain list as people answer, move, leave and come back" (steps: Steps)
    with scenarios {
  set_time_limit(120s)
  with_server(() => {
    dee = set_up_team()
    (earlier, round, later) = (post_logo(dee), post_logo(dee), post_logo(dee))
    for other in [earlier, later] { answer_pairs(log_in("ann"), other, 2) }

    var workers = team()
    for step in steps {
      take_step(edit workers, dee, round, step)
      expect turnout_rows(dee, round) == expected_rows(workers)
    }
  })
}

test "turnout is the same if two people swap their answers, even once one moves or leaves"
    with scenarios {
  (more, fewer) = each((1, 0), (2, 1), (3, 0), (3, 2))
  with_server(() => {
    dee = set_up_team()
    (bob, cat, round, swapped) = (log_in("bob"), log_in("cat"), post_logo(dee), post_logo(dee))
    for (one, other, answered) in [(bob, cat, more), (cat, bob, fewer)] {
      answer_pairs(one, round, answered)
      answer_pairs(other, swapped, answered)
    }

    expect turnout_rows(dee, round) == turnout_rows(dee, swapped)
    changes: List<(Str?, Bool?)> = [(none, true), ("ops", none), (none, false)]
    for name in ["bob", "cat"] {
      for (department, has_left) in changes {
        _ = update_colleague(dee, name, department, has_left)
        expect turnout_rows(dee, round) == turnout_rows(dee, swapped)
      }
    }
  })
}
