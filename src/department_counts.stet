// Counts a round's choices by department, for the designer's report.
part of state

// What a choice counts toward.
data Vote { department: Text, winner: Int, loser: Int }

spec fn Choice.is_for(self, vote: Vote) -> Bool {
  @department == vote.department and @winner == vote.winner and @loser == vote.loser
}

spec fn choices_for(
  choices: SpecMap<ChoiceKey, Choice>,
  round_id: Str,
  vote: Vote,
) -> SpecMap<ChoiceKey, Choice> {
  choices.filter((key, choice) => round_of(key) == round_id and choice.is_for(vote))
}

spec fn count_in(tally: Tally?, vote: Vote) -> Int {
  tally?.counts.get(vote.winner)?.get(vote.loser) else 0
}

fn State.count_by_department(self, round_id: Str, size: SketchCount) -> Map<Text, Tally> {
  claim every _, counted in result { counted.size == size }
  claim every vote: Vote {
    count_in(result.get(vote.department), vote)
      == choices_for(@choices.contents(), round_id, vote).size()
  }

  claim every key: ChoiceKey {
    if round_of(key) == round_id and @choices.row(key) is some(choice) {
      result.has(choice.department)
    }
  }

  var tallies = Map<Text, Tally>()
  spec var seen = SpecMap<ChoiceKey, Choice>()
  for row in @choices.all().under(round_id) {
    invariant every key: ChoiceKey {
      seen.get(key)
        == if round_of(key) != round_id or _rest.rows_left().has(key) {
          none
        } else {
          @choices.row(key)
        }
    }

    invariant every key: ChoiceKey {
      if seen.get(key) is some(choice) { tallies.has(choice.department) }
    }

    invariant every vote: Vote {
      count_in(tallies.get(vote.department), vote) == choices_for(seen, round_id, vote).size()
    }

    choice = row.value()
    spec more = seen.with_entry(row.key(), choice)
    prove every vote: Vote {
      choices_for(more, round_id, vote).size()
        == choices_for(seen, round_id, vote).size() + Int(choice.is_for(vote))
    } by {
      one_more_choice(seen, row.key(), choice, vote)
    }

    count_choice(edit tallies, size, choice)
    spec seen = more
  }

  spec stored = @choices.contents()
  prove every vote: Vote {
    choices_for(seen, round_id, vote).size() == choices_for(stored, round_id, vote).size()
  } by {
    same_size(choices_for(seen, round_id, vote), choices_for(stored, round_id, vote))
  }

  tallies
}

fn count_choice(edit tallies: Map<Text, Tally>, size: SketchCount, choice: Choice) {
  proved require every _, counted in tallies { counted.size == size }

  claim every _, counted in tallies { counted.size == size }
  claim every department: Text {
    tallies.has(department) == ((old tallies).has(department) or department == choice.department)
  }

  claim every vote: Vote {
    count_in(tallies.get(vote.department), vote)
      == count_in((old tallies).get(vote.department), vote) + Int(choice.is_for(vote))
  }

  edit counted = tallies.get_or_insert_by(choice.department, () => Tally(size))
  counted.counts[choice.winner][choice.loser] += 1
}

proof fn one_more_choice(
  choices: SpecMap<ChoiceKey, Choice>,
  key: ChoiceKey,
  choice: Choice,
  vote: Vote,
) {
  require not choices.has(key)

  claim choices_for(choices.with_entry(key, choice), round_of(key), vote).size()
    == choices_for(choices, round_of(key), vote).size() + Int(choice.is_for(vote))

  before = choices_for(choices, round_of(key), vote)
  after = choices_for(choices.with_entry(key, choice), round_of(key), vote)
  same_size(after, if choice.is_for(vote) { before.with_entry(key, choice) } else { before })
}

// Equal maps may have their entries in different orders, so this takes an induction.
proof fn same_size(a: SpecMap<ChoiceKey, Choice>, b: SpecMap<ChoiceKey, Choice>) {
  require a == b

  claim a.size() == b.size()
  decreases a.size()

  if a.keys().first() is some(key) { same_size(a.without(key), b.without(key)) }
}
