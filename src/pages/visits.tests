// Sends generated forms in any order, as from pages that were left open, and compares what each
// colleague is told with a plain list of their choices.
import json
import server/scenarios { BrowserClient, Reply, TestClient }
import ./reader { buttons, lines }
import /src/scenes {
  browser_of, log_in, new_colleague, post_round, PostedRound, with_server, withdraw,
}

with scenarios

// Three sketches make three pairs, so each person has one that they're never offered.
const share = 2

type Person = ann | bo
type SketchId = Int where 0 <= it <= 2

table Remark | length: Size {
  blank      | 0
  short      | 5
  too_long   | 2_001
}

data Form { winner: SketchId, loser: SketchId, is_winner_left: Bool, remark: Remark }

// `answer` sends its form for the pair on offer, and `repeat` for one that has been answered. Few
// forms would get that far by chance.
type Action =
  | start(Person)
  | send(Person, Form)
  | answer(Person, Form)
  | repeat(Person, Form)
  | withdraw(SketchId)

type Actions = List<Action> where it.size <= 12

type Visitor {
  browser: BrowserClient,
  own_share: Int = share,
  waiting: (SketchId, SketchId)? = none,
  chosen: List<(SketchId, SketchId)> = [],  // winner and loser
  is_cut_off: Bool = false,                 // by the round closing before they finished
}

type Office {
  designer: TestClient,
  round: PostedRound,
  visitors: List<Visitor>,
  addresses: Set<Text>,  // wherever anyone's browser has been sent
  accepted: List<Form> = [],
  withdrawn: SketchId? = none,
}

fn Form.is_for(self, pair: (SketchId, SketchId)) -> Bool {
  pair == (@winner, @loser) or pair == (@loser, @winner)
}

fn Form.aimed_at(self, pair: (SketchId, SketchId)) -> Form {
  (winner, loser) = if @winner <= @loser { pair } else { (pair.1, pair.0) }
  Form { ..self, winner, loser }
}

fn Form.body(self) -> Text {
  (left, right) = if @is_winner_left { (@winner, @loser) } else { (@loser, @winner) }
  "left={left}&right={right}&winner={@winner}&comment={"a".repeat(@remark.length)}"
}

fn first_answer_stands(choice: (SketchId, SketchId)) -> Text {
  "You had already chosen Logo {choice.0} over Logo {choice.1}. Your first answer stands."
}

fn notices(page: Reply) -> List<Text> {
  lines(page).filter(line => line.contains("already") or line.contains("wasn't saved"))
}

fn Visitor.expect_closed_page(self, page: Reply, status: Int) {
  closed = "This round is closed. You answered {@chosen.size} of {@own_share.with_noun("pair")}, and the ranking is only for those who finished."
  expect page.status() == status and buttons(page).is_empty()
  expect lines(page).filter(line => not notices(page).has(line))
    == ["Logo", closed, "See all rounds"]
}

// Expects the page that opening the round should lead to, whatever notices it has.
fn Visitor.expect_round_page(self, page: Reply) {
  if @is_cut_off { return @expect_closed_page(page, 403) }
  has_finished = @chosen.size == @own_share
  expect page.status() == 200 and lines(page)[0] == "Logo"
  expect page.contains("<table>") == has_finished
  expect page.contains("Pair {@chosen.size + 1} of {@own_share}.") == (@waiting is not none)
  expected: List<Text> = match @waiting {
    some((left, right)) => ["Choose Logo {left}", "Choose Logo {right}"]
    none => if has_finished { [] } else { ["Start"] }
  }

  expect buttons(page) == expected
}

// Which pair comes next is up to the server, so it's read from the page.
fn Visitor.read_next_pair(edit self, page: Reply) {
  shown = buttons(page).filter_map(it => SketchId.of(try it.trim_prefix("Choose Logo ").to_int()))
  @waiting = if @chosen.size < @own_share { (shown[0], shown[1]) } else { none }
}

fn Office.start(edit self, person: Person) {
  edit visitor = @visitors[Int(person)]
  page = visitor.browser.post("{@round.page}/pair", "")
  expect notices(page).is_empty()
  if visitor.is_cut_off { return visitor.expect_closed_page(page, 409) }
  if visitor.waiting is none { visitor.read_next_pair(page) }
  visitor.expect_round_page(page)
}

fn Office.send(edit self, person: Person, form: Form) {
  edit visitor = @visitors[Int(person)]
  page = visitor.browser.post("{@round.page}/choices", form.body())
  if visitor.chosen.first_where(pair => form.is_for(pair)) is some(first) {
    visitor.expect_round_page(page)
    expect notices(page) == [first_answer_stands(first)]
    @addresses.add(visitor.browser.path)
    return
  }

  if (form.winner == @withdrawn) != (form.loser == @withdrawn) {
    expect notices(page) == ["A sketch in that pair was withdrawn, so your answer wasn't saved."]
    return visitor.expect_round_page(page)
  }

  if visitor.is_cut_off {
    expect notices(page) == ["Your last choice came too late, and wasn't saved."]
    return visitor.expect_closed_page(page, 409)
  }

  expect notices(page).is_empty()
  if form.remark == :too_long {
    expect page.status() == 400 and page.contains("at most 2,000 characters")
  } else if visitor.waiting is some(pair) and form.is_for(pair) {
    @accepted.push(form)
    visitor.chosen.push((form.winner, form.loser))
    visitor.read_next_pair(page)
    visitor.expect_round_page(page)
  } else {
    expect page.status() == 409 and lines(page)[0] == "That didn't work"
  }
}

fn Office.withdraw(edit self, sketch: SketchId) {
  if withdraw(@designer, @round, sketch).status() == 409 { return }
  @withdrawn = sketch
  for edit visitor in @visitors {
    if visitor.waiting?.0 == sketch or visitor.waiting?.1 == sketch { visitor.waiting = none }

    // One pair is still in, so it takes an earlier choice with that sketch to make up the share.
    if not visitor.chosen.any(it => it.0 == sketch or it.1 == sketch) { visitor.own_share = 1 }
  }
}

fn Office.close(edit self) {
  expect @designer.post("{@round.api}/close", "").status() == 200
  for edit visitor in @visitors { visitor.is_cut_off = visitor.chosen.size < visitor.own_share }
}

fn Office.act(edit self, action: Action) {
  match action {
    :start(person) => @start(person)
    :send(person, form) => @send(person, form)
    :withdraw(sketch) => @withdraw(sketch)
    :answer(person, form) => {
      @start(person)
      @send(person, form.aimed_at(@visitors[Int(person)].waiting else return))
    }
    :repeat(person, form) => for pair in copy @visitors[Int(person)].chosen {
      @send(person, form.aimed_at(pair))
    }
  }
}

fn Office.expect_just_first_answers_stored(self) {
  ranking = json.parse(@designer.get("{@round.api}/ranking").body)
  var wins = [0; 3]
  for group in ranking.at("groups").items() {
    for it in group.items() { wins[it.at("sketch").at("id").int()] = it.at("wins").int() }
  }

  for sketch, count in wins {
    expect count == @accepted.count(form => form.winner == sketch)
  }

  expect @designer.get("{@round.api}/comments").int_at("comments.size")
    == @accepted.count(form => form.remark != :blank)
}

// An address can be reloaded later, or passed to someone else.
fn Office.expect_every_address_is_truthful(edit self) {
  for edit visitor in @visitors {
    ordinary = visitor.browser.get(@round.page)
    visitor.expect_round_page(ordinary)
    expect notices(ordinary).is_empty()
    for address in @addresses {
      page = visitor.browser.get(address)
      expect notices(page).all(line => visitor.chosen.map(first_answer_stands).has(line))
      expect page.contains("<table>") == (visitor.chosen.size == visitor.own_share)
      if visitor.is_cut_off { visitor.expect_closed_page(page, 403) }
    }
  }
}

fn Office.play(edit self, actions: Actions) {
  for action in actions {
    @act(action)
    @expect_just_first_answers_stored()
    @expect_every_address_is_truthful()
  }
}

test "whatever forms they send, each colleague is told what really happened" (
  while_open: Actions,
  once_closed: Actions,
) {
  set_time_limit(120s)
  with_server(() => {
    dee = log_in("dee")
    for person in Person.all { _ = new_colleague(dee, person.name) }
    round = post_round(dee, 3, share)
    var office = Office {
      designer: dee,
      round,
      visitors: Person.all.map(person => Visitor { browser: browser_of(person.name) }),
      addresses: Set.of(["{round.page}/ranking"]),
    }

    office.play(while_open)
    office.close()
    office.play(once_closed)
  })
}
