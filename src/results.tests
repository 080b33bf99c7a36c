// A round's ranking, report and comments, through the API.
import server/scenarios { TestClient, power_loss, start }
import ./scenes {
  answer_pairs, choose, log_in, new_colleague, offered, post_round, PostedRound, update_colleague,
  with_server, withdraw,
}

with scenarios

// ## The ranking

test "a colleague sees the ranking only after finishing their share of that round" {
  with_server(() => {
    dee = log_in("dee")
    (ann, bo) = (new_colleague(dee, "ann"), new_colleague(dee, "bo"))
    (round, other) = (post_round(dee, 3), post_round(dee, 3))
    for _ in 0..3 {
      expect ann.get("{round.api}/ranking").text_at("error") == "share_unfinished"
      answer_pairs(ann, round, 1)
    }

    ranking = ann.get("{round.api}/ranking")
    expect ranking.body == dee.get("{round.api}/ranking").body
    for place in 0..3 {
      expect ranking.text_at("groups.0.{place}.sketch.title") == "Logo {2 - place}"
      expect ranking.int_at("groups.0.{place}.rank") == place + 1
      expect ranking.int_at("groups.0.{place}.wins") == 2 - place
      expect ranking.int_at("groups.0.{place}.losses") == place
    }

    expect ann.get("{other.api}/ranking").status() == 403
    _ = dee.post("{round.api}/close", "")
    expect bo.get("{round.api}/ranking").status() == 403
    expect ann.get("{round.api}/ranking").status() == 200
  })
}

test "sketches are not yet comparable until a chain of choices joins them" {
  with_server(() => {
    dee = log_in("dee")
    (ann, bo, round) = (new_colleague(dee, "ann"), new_colleague(dee, "bo"), post_round(dee, 4))
    empty = dee.get("{round.api}/ranking")
    expect empty.int_at("groups.size") == 0 and empty.int_at("unranked.size") == 4
    expect empty.int_at("not_yet_comparable.size") == 6

    expect offered(ann, round) == (0, 1) and offered(bo, round) == (2, 3)
    for colleague in [ann, bo] { answer_pairs(colleague, round, 1) }
    apart = dee.get("{round.api}/ranking")
    expect apart.int_at("groups.size") == 2 and apart.int_at("unranked.size") == 0
    expect apart.json_at("not_yet_comparable") == "[[0,2],[1,2],[0,3],[1,3]]"
    page = dee.get("{round.page}/ranking").body
    expect page.count("<th>Rank") == 2 and page.contains("not yet comparable")

    answer_pairs(bo, round, 1)
    joined = dee.get("{round.api}/ranking")
    expect joined.int_at("groups.0.size") == 4 and joined.int_at("not_yet_comparable.size") == 0
  })
}

// ## The designer's report

test "only the designer sees circular preferences" {
  with_server(() => {
    dee = log_in("dee")
    (ann, round) = (new_colleague(dee, "ann"), post_round(dee, 3))
    for _ in 0..3 {
      (low, high) = offered(ann, round)
      _ = if high - low == 1 {
        choose(ann, round, low, high)
      } else {
        choose(ann, round, high, low)
      }
    }

    report = dee.get("{round.api}/report")
    expect report.int_at("circles.size") == 1
    expect report.json_at("circles.0.2") == `{"winner":2,"loser":0,"votes_for":1,"votes_against":0}`
    expect ann.get("{round.api}/report").status() == 403
  })
}

test "departments disagree by where their people worked when they chose" {
  with_server(() => {
    dee = log_in("dee")
    round = post_round(dee, 2)
    for (name, department, winner) in [("ann", "Sales", 0), ("bo", "sales ", 0), ("cy", "IT", 1)] {
      colleague = new_colleague(dee, name, department)
      _ = offered(colleague, round)
      expect choose(colleague, round, winner, 1 - winner).status() == 201
    }

    _ = update_colleague(dee, "cy", department: "sales", has_left: true)
    report = dee.get("{round.api}/report")
    expect report.int_at("disagreements.size") == 1
    expect report.json_at("disagreements.0.first")
      == `{"sketch":0,"preferred_by":[{"department":"sales","votes_for":2,"votes_against":0}]}`
    expect report.json_at("disagreements.0.second")
      == `{"sketch":1,"preferred_by":[{"department":"it","votes_for":1,"votes_against":0}]}`
  })
}

test "only the designer reads comments, and nothing in them says who wrote one" {
  with_server(() => {
    dee = log_in("dee")
    round = post_round(dee, 2)
    for (name, comment) in [("ann", "Bolder"), ("bo", " "), ("cy", "Clearer")] {
      colleague = new_colleague(dee, name)
      _ = offered(colleague, round)
      expect choose(colleague, round, 1, 0, comment).status() == 201
      expect colleague.get("{round.api}/comments").status() == 403
    }

    first = dee.get("{round.api}/comments?limit=1")
    expect first.json_at("comments")
      == `[{"winner":1,"loser":0,"department":"sales","text":"Clearer"}]`
    rest = dee.get("{round.api}/comments?from={first.text_at("next")}")
    expect rest.int_at("comments.size") == 1 and rest.text_at("comments.0.text") == "Bolder"
    expect dee.get("{post_round(dee, 2).api}/comments").int_at("comments.size") == 0
  })
}

// ## Against a plain list
// Runs generated actions on the server and on a plain list of choices, and compares what everyone
// is shown after each. The list is counted here, with none of the server's code.

const sketch_count = 4
const share = 3

type Person = ann | bo | cy
type Subject = logo | icon
type Department = it | sales
type SketchId = Int where 0 <= it < sketch_count

data Turn { person: Person, subject: Subject, prefers_lower: Bool, has_comment: Bool }

// `everyone_answers` is there because people have to meet on a pair before they can disagree.
type Action =
  | answer(Turn)
  | everyone_answers([Bool; 3])
  | move(Person, Department)
  | withdraw(Subject, SketchId)
  | close_icon
  | lose_power

type Actions = List<Action> where it.size <= 12

data Made { turn: Turn, winner: Int, loser: Int, department: Department, comment: Text }

type Company {
  designer: TestClient,
  people: List<TestClient>,
  rounds: List<PostedRound>,
  departments: List<Department> = [:it, :sales, :sales],
  is_icon_closed: Bool = false,
  made: List<Made> = [],
  still_in: List<List<Int>> = [[0, 1, 2, 3], [0, 1, 2, 3]],  // by subject
}

fn Company.has_finished(self, person: Person, subject: Subject) -> Bool {
  own = @made.filter(it => it.turn.person == person and it.turn.subject == subject)
  still_in = @still_in[Int(subject)]
  among_those = own.count(it => still_in.has(it.winner) and still_in.has(it.loser))
  own.size == share or among_those == still_in.size * (still_in.size - 1) / 2
}

fn Company.answer(edit self, turn: Turn) {
  Turn { person, subject, prefers_lower, has_comment } = turn
  (client, round) = (copy @people[Int(person)], copy @rounds[Int(subject)])
  if (subject == :icon and @is_icon_closed) or @has_finished(person, subject) {
    expect choose(client, round, 0, 1).status() == 409
    return
  }

  (low, high) = offered(client, round)
  expect [low, high].all(sketch => @still_in[Int(subject)].has(sketch))
  own = @made.filter(it => it.turn.person == person and it.turn.subject == subject)
  expect not own.any(it => [it.winner, it.loser].sorted() == [low, high])

  (winner, loser) = if prefers_lower { (low, high) } else { (high, low) }
  comment: Text = if has_comment { " Reason {@made.size}\n" } else { "" }
  expect choose(client, round, winner, loser, comment).int_at("answered") == own.size + 1
  @made.push(Made { turn, winner, loser, department: @departments[Int(person)], comment })
}

fn Company.act(edit self, action: Action) {
  match action {
    :answer(turn) => @answer(turn)
    :everyone_answers(tastes) => for at, person in Person.all {
      @answer(Turn { person, subject: :logo, prefers_lower: tastes[at], has_comment: false })
    }
    :move(person, department) => {
      _ = update_colleague(@designer, person.name, department: department.name)
      @departments[Int(person)] = department
    }
    :withdraw(subject, sketch) => {
      edit still_in = @still_in[Int(subject)]
      is_refused =
        still_in.has(sketch) and (still_in.size == 2 or (subject == :icon and @is_icon_closed))
      expect withdraw(@designer, @rounds[Int(subject)], sketch).status()
        == if is_refused { 409 } else { 200 }
      if not is_refused { still_in.retain(it => it != sketch) }
    }
    :close_icon => {
      expect @designer.post("{@rounds[Int(Subject.icon)].api}/close", "").status() == 200
      @is_icon_closed = true
    }
    :lose_power => {
      power_loss()
      start([])
    }
  }
}

fn has_chain(made: [Made], from: Int, to: Int) -> Bool {
  var reached = Set.of([from])
  for _ in 0..sketch_count {
    for it in made {
      if reached.has_any(Set.of([it.winner, it.loser])) { reached.extend([it.winner, it.loser]) }
    }
  }

  reached.has(to)
}

fn expect_ranking(ranking: RankingView, made: [Made]) {
  for sketch in 0..sketch_count {
    (wins, losses) = (made.count(it => it.winner == sketch), made.count(it => it.loser == sketch))
    shown = ranking.groups.flat_map(group => group.filter(it => it.sketch.id == sketch))
    expect shown.size == Int(wins + losses > 0)
    expect shown.all(it => it.wins == wins and it.losses == losses)
    expect ranking.unranked.count(it => it.id == sketch) == 1 - shown.size
    for lower in 0..sketch {
      is_together =
        ranking.groups.any(group => group.count(it => [lower, sketch].has(it.sketch.id)) == 2)
      expect is_together == has_chain(made, lower, sketch)
      expect ranking.not_yet_comparable.count(it => it == (lower, sketch)) == Int(not is_together)
    }
  }
}

// Each department in which `sketch` beats `rival`, with the votes for and against.
fn supporters(made: [Made], sketch: Int, rival: Int) -> List<(Text, Int, Int)> {
  Department.all.filter_map(department => {
    votes = made.filter(it => it.department == department).map(it => (it.winner, it.loser))
    (ahead, behind) =
      (votes.count(it => it == (sketch, rival)), votes.count(it => it == (rival, sketch)))
    if ahead > behind { (copy department.name, Int(ahead), Int(behind)) } else { none }
  })
}

fn expect_disagreements(found: [Disagreement], made: [Made]) {
  for high in 0..sketch_count {
    for low in 0..high {
      sides = [supporters(made, low, high), supporters(made, high, low)]
      shown = found
        .filter(it => it.first.sketch == low and it.second.sketch == high)
        .flat_map(it => [it.first, it.second])
        .map(side => side.preferred_by.map(it => (it.department, it.votes_for, it.votes_against)))
      if sides.any(side => side.is_empty()) {
        expect shown.is_empty()
      } else {
        expect shown == sides
      }
    }
  }
}

fn Company.expect_results(self, subject: Subject) {
  (round, made) = (@rounds[Int(subject)], @made.filter(it => it.turn.subject == subject))
  ranking = @designer.get("{round.api}/ranking").body
  expect_ranking(json.decode<RankingView>(ranking), made)
  expect_disagreements(
    json.decode<Report>(@designer.get("{round.api}/report").body).disagreements,
    made,
  )

  comments = made.filter(it => it.turn.has_comment).reversed().map(it => {
    CommentView {
      winner: it.winner,
      loser: it.loser,
      department: it.department.name,
      text: it.comment,
    }
  })

  expect json.decode<CommentList>(@designer.get("{round.api}/comments").body).comments == comments

  for person in Person.all {
    seen = @people[Int(person)].get("{round.api}/ranking")
    if @has_finished(person, subject) {
      expect seen.body == ranking
    } else {
      expect seen.status() == 403
    }
  }
}

test "what everyone is shown agrees with a plain list of the choices" (actions: Actions) {
  set_time_limit(120s)
  with_server(() => {
    dee = log_in("dee")
    var company = Company {
      designer: dee,
      people: [new_colleague(dee, "ann", "it"), new_colleague(dee, "bo"), new_colleague(dee, "cy")],
      rounds: Subject.all.map(_ => post_round(dee, sketch_count, share)),
    }

    for action in actions {
      company.act(action)
      for subject in Subject.all { company.expect_results(subject) }
    }
  })
}
