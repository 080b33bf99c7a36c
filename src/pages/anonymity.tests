// What the choosing page tells a colleague that the designer can see.
import server/scenarios { Reply, TestClient }
import ./reader { labels, press }
import /src/scenes {
  browser_of, invite, join, log_in, post_logo, post_round, PostedRound, set_up_team,
  update_colleague, with_server,
}

with scenarios

test "the choosing page names the department, and warns whoever is alone in it" {
  with_server(() => {
    dee = set_up_team()
    round = post_logo(dee)
    var ann = browser_of("ann"), bob = browser_of("bob")
    in_sales = "Why? The designer sees this with your department, sales, but not your name."
    warning = " You're the only one in sales, so she can tell that it's you."
    expect labels(press(edit ann, ann.get(round.page), "Start")) == [in_sales + warning]
    expect labels(press(edit bob, bob.get(round.page), "Start"))
      == [in_sales.replace("sales", "engineering")]

    invitation = invite(dee, "dan", "Sales")
    expect labels(ann.get(round.page)) == [in_sales + warning]
    expect join("dan", invitation).status() == 204
    expect labels(ann.get(round.page)) == [in_sales]

    _ = update_colleague(dee, "cat", has_left: true)
    expect labels(bob.get(round.page)) == [(in_sales + warning).replace("sales", "engineering")]
  })
}

// ## Against a plain list
// Has people join, move, leave and come back, and compares what the choosing page promises each of
// them with a plain list of who works where.

type Person = ann | bo | cy

table Department | typed: Str | shown: Str {
  sales          | "sales"    | "sales"
  sales_retyped  | " SALES"   | "sales"
  research       | "<R&D>"    | "<r&d>"
}

type Change = join(Person) | move(Person, Department) | leave_or_return(Person)
type Changes = List<Change> where it.size <= 12

type Worker {
  name: Text,
  invitation: Reply,
  department: Department,
  has_joined: Bool = false,
  has_left: Bool = false,
}

fn Worker.is_present(self) -> Bool { @has_joined and not @has_left }

fn apply(edit workers: List<Worker>, designer: TestClient, change: Change) {
  match change {
    :join(person) => {
      edit worker = workers[Int(person)]
      if join(worker.name, worker.invitation).status() == 204 { worker.has_joined = true }
    }
    :move(person, department) => {
      edit worker = workers[Int(person)]
      worker.department = department
      _ = update_colleague(designer, worker.name, worker.department.typed, worker.has_left)
    }
    :leave_or_return(person) => {
      edit worker = workers[Int(person)]
      worker.has_left = not worker.has_left
      _ = update_colleague(designer, worker.name, worker.department.typed, worker.has_left)
    }
  }
}

fn expect_promises(workers: [Worker], round: PostedRound) {
  present = workers.filter(it => it.is_present())
  for worker in present {
    department = worker.department.shown
    var expected =
      "Why? The designer sees this with your department, {department}, but not your name."
    if present.count(it => it.department.shown == department) == 1 {
      expected.add(" You're the only one in {department}, so she can tell that it's you.")
    }

    var browser = browser_of(worker.name)
    expect labels(browser.post("{round.page}/pair", "")) == [expected]
  }
}

test "whoever comes, goes or moves, just those who are alone in a department are warned" (
  departments: [Department; 3],
  changes: Changes,
) {
  set_time_limit(120s)
  with_server(() => {
    dee = log_in("dee")
    round = post_round(dee, 2)
    var workers = Person.all.map(person => {
      department = departments[Int(person)]
      Worker {
        name: person.name,
        invitation: invite(dee, person.name, department.typed),
        department,
      }
    })

    // Nobody can be shown a page until someone has joined.
    apply(edit workers, dee, :join(:bo))
    for change in changes {
      apply(edit workers, dee, change)
      expect_promises(workers, round)
    }
  })
}
