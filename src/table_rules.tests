// These tests break each rule in `State.rules` on purpose. The routes never do, so nothing else
// would notice if a rule were weakened or removed.
import ./sketches { Sketch }

const sent_form: FormHash = [1; 32]
const new_form: FormHash = [2; 32]

fn sample_round() -> Round {
  sketch = Sketch { title: "A", link: "https://example.com" }
  Round { title: "Logo", sketches: List.filled(3, sketch), share: 3 }
}

// In round "r", Ann has chosen sketch 1 over 0, and is being asked about 0 and 2. Bo hasn't
// started. In round "finished", she has made the one choice that's her share.
fn sample_state() -> State {
  var state = State {}
  state.rounds.put("r", sample_round())
  state.posted_forms.put(sent_form, "r")
  state.rounds.put("closed", Round { ..sample_round(), is_open: false })
  for name in ["ann", "bo"] {
    state.colleagues.put(name, Colleague { department: "sales" })
  }

  state.rounds.put("finished", Round { ..sample_round(), share: 1 })
  state.choices.put(("finished", "ann", 0, 1), Choice { ..sales_choice(1, 0), round: "finished" })
  state.put_choice("ann", 1, 0)
  state.put_offer("ann", 0, 2)
  state
}

// Returns the rule that refuses this edit of the sample state, if any does. Dee is the designer.
fn broken_rule(user_id: Str, make_edit: fn(edit State)) -> Text? {
  broken_rule_from(sample_state(), user_id, make_edit)
}

fn broken_rule_from(before: State, user_id: Str, make_edit: fn(edit State)) -> Text? {
  role = if user_id == "dee" { designer_role } else { 0 }
  var after = copy before, tx = saved_state.fake_tx(user_id, Moment.epoch(), role)
  make_edit(edit after)
  saved_state.run_rules(before, after, edit tx)
  tx.broken_rule.map(rule => "{rule}")
}

fn State.put_offer(edit self, user_id: Str, low: Int, high: Int, round_id: Str = "r") {
  @offers.put((round_id, user_id), Offer { pair: Pair { low, high }, is_swapped: false })
}

fn sales_choice(winner: Int, loser: Int) -> Choice {
  Choice { round: "r", winner, loser, department: "sales" }
}

fn State.put_choice(edit self, user_id: Str, winner: Int, loser: Int) {
  choice = sales_choice(winner, loser)
  @comments.put(("r", "{winner} over {loser}"), Comment { choice, text: "Bolder" })
  @choices.put(("r", user_id, min(winner, loser), max(winner, loser)), choice)
  @wins.put(("r", winner, loser), 1)
}

fn State.answer_as_ann(edit self) {
  @put_choice("ann", 2, 0)
  @offers.remove(("r", "ann"))
}

fn state_without(sketch: Int) -> State {
  var state = sample_state()
  state.rounds.put("r", Round { ..sample_round(), withdrawn: [sketch] })
  state
}

// ## Colleagues

test "only the designer manages colleagues" {
  expect broken_rule("bo", state => state.colleagues.put("bo", Colleague { department: "it" }))
    == "only the designer manages colleagues"
}

test "a department keeps the spelling that's in use" {
  // Only choices are left in sales.
  var before = sample_state()
  for name in ["ann", "bo"] {
    before.colleagues.put(name, Colleague { department: "straße" })
  }

  id: Text = each("ann", "cy")
  for department in ["strasse", "Sales"] {
    expect broken_rule_from(before, "dee", state => state.colleagues.put(id, Colleague {
      department,
    })) == "a department keeps the spelling that's in use"
  }

  for department in ["straße", "sales", "it"] {
    expect broken_rule_from(before, "dee", state => state.colleagues.put(id, Colleague {
      department,
    })) is none
  }
}

// ## Rounds

test "only the designer manages rounds" {
  rule = "only the designer manages rounds"
  expect broken_rule("dee", state => state.rounds.put("s", sample_round())) is none
  expect broken_rule("ann", state => state.rounds.put("s", sample_round())) == rule
}

test "a posted round can only have sketches withdrawn, and be closed" {
  rule = "a posted round can only have sketches withdrawn, and be closed"
  var retitled = sample_round()
  retitled.sketches[0].title = "B"
  expect broken_rule("dee", state => state.rounds.put("r", retitled)) == rule
  expect broken_rule("dee", state => state.rounds.put("r", Round { ..sample_round(), share: 1 }))
    == rule
  expect broken_rule("dee", state => state.rounds.remove("r")) == rule
  expect broken_rule("dee", state => state.rounds.put("r", Round {
    ..sample_round(),
    title: "Icon",
  })) == rule

  expect broken_rule("dee", state => state.rounds.put("closed", sample_round())) == rule
  expect broken_rule("dee", state => state.rounds.put("r", Round {
    ..sample_round(),
    is_open: false,
  })) is none
}

test "only the designer withdraws a sketch, from an open round, and for good" {
  rule = "a posted round can only have sketches withdrawn, and be closed"
  smaller = Round { ..sample_round(), withdrawn: [1] }
  expect broken_rule("dee", state => state.rounds.put("r", smaller)) is none
  expect broken_rule("ann", state => state.rounds.put("r", smaller))
    == "only the designer manages rounds"
  expect broken_rule_from(state_without(0), "dee", state => state.rounds.put("r", smaller)) == rule

  closed = Round { ..smaller, is_open: false }
  expect broken_rule("dee", state => state.rounds.put("closed", closed)) == rule
}

// ## Offers

test "colleagues take part for themselves, in open rounds" {
  rule = "colleagues take part for themselves, in open rounds"
  expect broken_rule("bo", state => state.put_offer("bo", 0, 1)) is none
  expect broken_rule("ann", state => state.put_offer("bo", 0, 1)) == rule
  expect broken_rule("dee", state => state.put_offer("dee", 0, 1)) == rule
  expect broken_rule("bo", state => state.put_offer("bo", 0, 1, "closed")) == rule
}

test "nobody is asked about the same pair twice" {
  rule = "nobody is asked about the same pair twice"
  expect broken_rule("ann", state => {
    state.answer_as_ann()
    state.put_offer("ann", 1, 2)
  }) is none

  expect broken_rule("ann", state => {
    state.answer_as_ann()
    state.put_offer("ann", 0, 1)
  }) == rule

  // An offer that was forgotten could be made again.
  expect broken_rule("ann", state => state.put_offer("ann", 1, 2)) == rule
  expect broken_rule("ann", state => state.offers.remove(("r", "ann"))) == rule
}

test "an unanswered offer can be replaced just if it has a withdrawn sketch" {
  expect broken_rule_from(state_without(0), "ann", state => state.put_offer("ann", 1, 2)) is none
  expect broken_rule_from(state_without(1), "ann", state => state.offers.remove(("r", "ann")))
    == "nobody is asked about the same pair twice"
}

test "an offer is of the round's sketches, and within the share" {
  rule = "an offer is of the round's sketches, and within the share"
  expect broken_rule("bo", state => state.put_offer("bo", 1, 2)) is none
  expect broken_rule("bo", state => state.put_offer("bo", 1, 3)) == rule
  expect broken_rule("ann", state => state.put_offer("ann", 0, 2, "finished")) == rule
}

test "no new offer has a withdrawn sketch" {
  before = state_without(each(0, 2))
  expect broken_rule_from(before, "bo", state => state.put_offer("bo", 0, 2))
    == "no new offer has a withdrawn sketch"
}

// ## Choices

test "a choice is never changed or removed" {
  rule = "a choice is never changed or removed"
  expect broken_rule("ann", state => state.put_choice("ann", 0, 1)) == rule
  expect broken_rule("dee", state => state.choices.remove(("r", "ann", 0, 1))) == rule
}

test "a choice answers and ends its maker's own offer" {
  rule = "a choice answers and ends its maker's own offer"
  expect broken_rule("ann", state => state.put_choice("ann", 1, 2)) == rule
  expect broken_rule("ann", state => state.put_choice("ann", 2, 0)) == rule
  expect broken_rule("bo", state => state.put_choice("bo", 2, 0)) == rule
  expect broken_rule("ann", state => {
    state.answer_as_ann()
    _ = state.choices.update(("r", "ann", 0, 2), choice => { choice.winner = 1 })
  }) == rule
}

test "a choice counts for its maker's department" {
  expect broken_rule("ann", state => {
    state.answer_as_ann()
    _ = state.choices.update(("r", "ann", 0, 2), choice => { choice.department = "it" })
  }) == "a choice counts for its maker's department"
}

test "no new choice has a withdrawn sketch" {
  before = state_without(each(0, 2))
  expect broken_rule_from(before, "ann", state => state.answer_as_ann())
    == "no new choice has a withdrawn sketch"
  expect broken_rule_from(state_without(1), "ann", state => state.answer_as_ann()) is none
}

// ## Comments

test "a comment is never changed or removed" {
  expect broken_rule("dee", state => state.comments.remove(("r", "1 over 0")))
    == "a comment is never changed or removed"
}

test "a comment is saved with its writer's new choice" {
  rule = "a comment is saved with its writer's new choice"
  (earlier, new) = (sales_choice(1, 0), sales_choice(2, 0))
  for (round_id, choice) in [
    ("r", earlier),
    ("r", sales_choice(0, 2)),
    ("r", Choice { ..new, department: "it" }),
    ("closed", new),
  ] {
    expect broken_rule("ann", state => {
      state.answer_as_ann()
      state.comments.put((round_id, "c"), Comment { choice, text: "Clearer" })
    }) == rule
  }

  forged = Comment { choice: earlier, text: "Clearer" }
  expect broken_rule("dee", state => state.comments.put(("r", "c"), forged)) == rule
}

// ## Posted forms

test "a form always leads to the round that it posted" {
  rule = "a form always leads to the round that it posted"
  for form in [new_form, sent_form] {
    expect broken_rule("dee", state => {
      state.rounds.put("s", sample_round())
      state.posted_forms.put(form, "s")
    }) == if form == sent_form { some(rule) } else { none }
  }

  expect broken_rule("dee", state => state.posted_forms.remove(sent_form)) == rule
  expect broken_rule("dee", state => state.posted_forms.put(new_form, "r")) == rule
  expect broken_rule("dee", state => state.posted_forms.put(new_form, "nothing")) == rule
}

// ## Choices and wins

test "the counts match the recorded choices" {
  rule = "the counts match the recorded choices"
  expect broken_rule("dee", state => state.wins.put(("r", 1, 0), 2)) == rule
  expect broken_rule("ann", state => {
    state.answer_as_ann()
    state.wins.remove(("r", 2, 0))
  }) == rule
}
