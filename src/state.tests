// These tests break each rule in `State.rules` on purpose. The routes never do, so nothing else
// would notice if a rule were weakened or removed.
import ./sketches { Sketch }

fn sample_round() -> Round {
  sketch = Sketch { title: "A", link: "https://example.com" }
  Round { title: "Logo", sketches: List.filled(3, sketch), share: 2 }
}

fn sample_state() -> State {
  var state = State {}
  state.rounds.put("r", sample_round())
  state.rounds.put("closed", Round { ..sample_round(), is_open: false })
  for name in ["ann", "bo"] {
    state.colleagues.put(name, Colleague { department: "sales" })
  }

  state
}

// Returns the rule that refuses this edit of the sample state, if any does. Dee is the designer.
fn broken_rule(user_id: Str, make_edit: fn(edit State)) -> Text? {
  before = sample_state()
  role = if user_id == "dee" { designer_role } else { 0 }
  var after = copy before, tx = saved_state.fake_tx(user_id, Moment.epoch(), role)
  make_edit(edit after)
  saved_state.run_rules(before, after, edit tx)
  tx.broken_rule.map(rule => "{rule}")
}

test "only the designer manages rounds and colleagues" {
  rule = "only the designer manages rounds and colleagues"
  expect broken_rule("dee", state => state.rounds.put("s", sample_round())) is none
  expect broken_rule("ann", state => state.rounds.put("s", sample_round())) == rule
  expect broken_rule("bo", state => state.colleagues.put("bo", Colleague { department: "it" }))
    == rule
}

test "a round keeps its sketches and its share" {
  rule = "a round keeps its sketches and its share"
  var retitled = sample_round()
  retitled.sketches[0].title = "B"
  expect broken_rule("dee", state => state.rounds.put("r", retitled)) == rule
  expect broken_rule("dee", state => state.rounds.put("r", Round { ..sample_round(), share: 1 }))
    == rule
  expect broken_rule("dee", state => state.rounds.remove("r")) == rule
}

fn State.put_offer(edit self, user_id: Str, low: Int, high: Int, round_id: Str = "r") {
  @offers.put((round_id, user_id), Offer { pair: Pair { low, high }, is_swapped: false })
}

test "colleagues take part for themselves, in open rounds" {
  rule = "colleagues take part for themselves, in open rounds"
  expect broken_rule("bo", state => state.put_offer("bo", 0, 1)) is none
  expect broken_rule("ann", state => state.put_offer("bo", 0, 1)) == rule
  expect broken_rule("dee", state => state.put_offer("dee", 0, 1)) == rule
  expect broken_rule("bo", state => state.put_offer("bo", 0, 1, "closed")) == rule
}
