// A colleague's own share of a round. It's the posted one, unless withdrawals have left them too
// few pairs for that. Then it ends with their last pair, so that they can still finish.
part of state

// What the claims mean by a finished share. These two use none of the code below, so that they
// can't share its mistakes.
spec fn State.has_done_all_they_can(self, round_id: Str, round: Round, user_id: Str) -> Bool {
  @choices.count_under((round_id, user_id)) >= round.share
    or (not round.withdrawn.is_empty() and every pair: Pair {
      if pair.high < round.sketches.size { not @could_answer(round_id, round, user_id, pair) }
    })
}

spec fn State.could_answer(self, round_id: Str, round: Round, user_id: Str, pair: Pair) -> Bool {
  not round.withdrawn.has(pair.low)
    and not round.withdrawn.has(pair.high)
    and @choices.row((round_id, user_id, pair.low, pair.high)) is none
}

// Whether this colleague can still be asked about this pair.
fn State.is_left_for(self, round_id: Str, round: Round, user_id: Str, pair: Pair) -> Bool {
  not round.has_withdrawn_either(pair.low, pair.high)
    and not @choices.has((round_id, user_id, pair.low, pair.high))
}

fn State.share_of(self, round_id: Str, round: Round, user_id: Str) -> Int {
  spec most = @choices.count_under((round_id, user_id))
    + all_pairs(round.sketches.size).count(pair => @could_answer(round_id, round, user_id, pair))
  claim result == if round.withdrawn.is_empty() { round.share } else { min(round.share, most) }
  claim (@choices.count_under((round_id, user_id)) >= result)
    == @has_done_all_they_can(round_id, round, user_id)

  if round.withdrawn.is_empty() { return round.share }

  left = all_pairs(round.sketches.size).count(pair => @is_left_for(round_id, round, user_id, pair))
  min(round.share, @choices.count_under((round_id, user_id)) + left)
}

// Turnout asks this about everyone, so unlike `share_of`, it stops at the first pair that's left.
fn State.is_share_done(self, round_id: Str, round: Round, user_id: Str) -> Bool {
  claim result == @has_done_all_they_can(round_id, round, user_id)

  if @choices.count_under((round_id, user_id)) >= round.share { return true }

  not round.withdrawn.is_empty()
    and not all_pairs(round.sketches.size).any(pair => @is_left_for(round_id, round, user_id, pair))
}
