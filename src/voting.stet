// Offering pairs and recording choices. Both act for the user whom the change is made for.
part of state

import ./pairing

// Gives the colleague a pair to look at, unless they have one already or have finished their share.
pub fn State.offer_pair(edit self, tx: Tx, round_id: Str) {
  claim succeeds == (@colleagues.has(tx.user_id) and @rounds.row(round_id)?.is_open == true)
  claim if succeeds and @rounds.row(round_id) is some(posted) {
    (@live_offer(round_id, tx.user_id) is not none)
      == ((old self).live_offer(round_id, tx.user_id) is not none
        or not @has_done_all_they_can(round_id, posted, tx.user_id))
  }

  // The rules would let a change answer the colleague's own offer for them.
  claim identical(self, State { ..old self, offers: @offers })

  round = @round_to_vote_in(tx.user_id, round_id)
  if @waiting_offer(round_id, round, tx.user_id) is not none { return }
  if @is_share_done(round_id, round, tx.user_id) { return }

  ruled_out = all_pairs(round.sketches.size)
    .filter(pair => not @is_left_for(round_id, round, tx.user_id, pair))
  waiting = @offers.all().under(round_id).values().filter(offer => not offer.is_dropped(round))
  pair = pairing.next_pair(@tally(round_id, round), Set.of(ruled_out), waiting.map(it => it.pair))
    else panic("a share is at most the number of pairs, so an unfinished one has a pair left")

  // People tend to favor one side, so that's left to chance.
  @offers.put((round_id, tx.user_id), Offer { pair, is_swapped: Random.below(2) == 1 })
}

// The colleague's stored offer, if both of its sketches are still in.
spec fn State.live_offer(self, round_id: Str, user_id: Str) -> Offer? {
  offer = try @offers.row((round_id, user_id))
  round = try @rounds.row(round_id)
  if round.withdrawn.has(offer.pair.low) or round.withdrawn.has(offer.pair.high) { return none }
  offer
}

fn State.waiting_offer(self, round_id: Str, round: Round, user_id: Str) -> Offer? {
  offer = try @offers.get((round_id, user_id))
  if offer.is_dropped(round) { none } else { offer }
}

fn State.round_to_vote_in(self, user_id: Str, round_id: Str) -> Round {
  if not @colleagues.has(user_id) {
    fail error.forbidden("only colleagues choose between sketches", code: "not_a_colleague")
  }

  round = error.found(@rounds.get(round_id))
  if not round.is_open { fail round_closed() }
  round
}

fn State.tally(self, round_id: Str, round: Round) -> Tally {
  claim result.size == round.sketches.size
  claim every winner in 0..result.size {
    every loser in 0..result.size {
      result.counts[winner][loser] == (@wins.row((round_id, winner, loser)) else 0)
    }
  }

  size = round.sketches.size
  counts = List.filled_by(size, winner => {
    List<Size>.filled_by(size, loser => @wins.get((round_id, winner, loser)) else 0)
  })

  Tally { size, counts }
}

// Records the colleague's answer to the pair that they were offered. The answer names both
// sketches, so one that's sent twice can't be taken for an answer to the next pair.
pub fn State.record_choice(
  edit self,
  edit tx: Tx,
  round_id: Str,
  winner: Int,
  loser: Int,
  comment: CommentText,
) {
  // The rules would all hold if every choice were refused, or were saved the wrong way round.
  claim succeeds
    == (old @colleagues.has(tx.user_id)
      and old @rounds.row(round_id)?.is_open == true
      and (old self).live_offer(round_id, tx.user_id) is some(offered)
      and ((offered.pair.low == winner and offered.pair.high == loser)
        or (offered.pair.low == loser and offered.pair.high == winner)))
  claim if succeeds {
    @choices.row((round_id, tx.user_id, min(winner, loser), max(winner, loser))) is some(saved)
      and saved.round == round_id
      and saved.winner == winner
      and saved.loser == loser
      and old @colleagues.row(tx.user_id)?.department == saved.department
  }

  // A comment adds just one row, which has its whole text and this choice.
  claim if comment.is_blank() { identical(@comments, old @comments) }
  claim if succeeds and not comment.is_blank() {
    any id: Text {
      old @comments.row((round_id, id)) is none
        and @comments.differs_only_at(old @comments, (round_id, id))
        and @comments.row((round_id, id)) is some(added)
        and added.text == comment
        and @choices.row((round_id, tx.user_id, min(winner, loser), max(winner, loser)))
          == added.choice
    }
  }

  round = @round_to_vote_in(tx.user_id, round_id)
  ballot = (round_id, tx.user_id)
  offer = @waiting_offer(round_id, round, tx.user_id) else fail not_offered()
  Pair { low, high } = offer.pair
  if min(winner, loser) != low or max(winner, loser) != high { fail not_offered() }

  colleague = @colleagues.get(tx.user_id) else panic("only a colleague may vote")
  choice = Choice { round: round_id, winner, loser, department: colleague.department }
  @offers.remove(ballot)
  @choices.insert((round_id, tx.user_id, low, high), choice)
  @wins.put((round_id, winner, loser), (@wins.get((round_id, winner, loser)) else 0) + 1)
  if not comment.is_blank() {
    @comments.insert((round_id, tx.new_id()), Comment { choice, text: comment })
  }
}

fn round_closed() -> error.Error { error.conflict("this round is closed", code: "round_closed") }

fn not_offered() -> error.Error {
  error.conflict("that isn't the pair that you're being asked about", code: "not_offered")
}
