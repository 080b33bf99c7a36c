// Finds those who have chosen in a round, for its turnout.
part of state

// The member ids of those who have made a choice in this round.
fn State.choosers(self, round_id: Str) -> List<Text> {
  claim result.all_distinct(user_id => user_id)
  claim every key: ChoiceKey {
    if round_of(key) == round_id and @choices.has(key) { result.has(chooser_of(key)) }
  }

  claim every user_id in result {
    any key: ChoiceKey {
      round_of(key) == round_id and chooser_of(key) == user_id and @choices.has(key)
    }
  }

  var found = Set<Text>()
  for row in @choices.all().under(round_id) {
    invariant every key: ChoiceKey {
      if round_of(key) == round_id and @choices.has(key) {
        _rest.rows_left().has(key) or found.has(chooser_of(key))
      }
    }

    invariant every user_id in found {
      any key: ChoiceKey {
        round_of(key) == round_id and chooser_of(key) == user_id and @choices.has(key)
      }
    }

    (_, chooser, _, _) = row.key()
    found.add(chooser)
  }

  found.keys()
}

fn State.participant(self, round_id: Str, round: Round, user_id: Str) -> Participant {
  claim result.has_finished == @has_done_all_they_can(round_id, round, user_id)
  claim any key: ChoiceKey {
    round_of(key) == round_id
      and chooser_of(key) == user_id
      and @choices.row(key)?.department == result.department
  }

  made = @choices.all().under((round_id, user_id)).values()
  prove every choice in made {
    any key: ChoiceKey {
      round_of(key) == round_id and chooser_of(key) == user_id and @choices.row(key) == choice
    }
  }

  Participant {
    department: turnout.commonest_department(made.map(choice => choice.department)),
    has_finished: @is_share_done(round_id, round, user_id),
  }
}
