// Finds those who have chosen in a round, for its turnout.
part of state

// The member ids of those who have made a choice in this round.
fn State.choosers(self, round_id: Str) -> List<Text> {
  var found = Set<Text>()
  for row in @choices.all().under(round_id) { found.add(row.key().1) }
  found.keys()
}

fn State.participant(self, round_id: Str, user_id: Str, share: Int) -> Participant {
  made = @choices.all().under((round_id, user_id)).values()
  turnout.participant(made.map(choice => choice.department), share)
}
