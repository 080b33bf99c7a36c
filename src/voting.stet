// Offering pairs to the user whom the change is made for.
part of state

import ./pairing

// Gives the colleague a pair to look at, unless they have one already.
pub fn State.offer_pair(edit self, tx: Tx, round_id: Str) {
  round = @round_to_vote_in(tx.user_id, round_id)
  ballot = (round_id, tx.user_id)
  if @offers.has(ballot) { return }

  waiting = @offers.all().under(round_id).values().map(offer => offer.pair)
  pair = pairing.next_pair(Tally(round.sketches.size), Set(), waiting)
    else panic("a share is at most the number of pairs, so an unfinished one has a pair left")

  // People tend to favor one side, so that's left to chance.
  @offers.insert(ballot, Offer { pair, is_swapped: Random.below(2) == 1 })
}

fn State.round_to_vote_in(self, user_id: Str, round_id: Str) -> Round {
  if not @colleagues.has(user_id) {
    fail error.forbidden("only colleagues choose between sketches", code: "not_a_colleague")
  }

  round = error.found(@rounds.get(round_id))
  if not round.is_open {
    fail error.conflict("this round is closed", code: "round_closed")
  }

  round
}
