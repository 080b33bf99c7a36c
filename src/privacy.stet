// Proves that the functions in access.stet give nothing away before a share is finished. Nothing
// calls this code.
part of state

type Counts = given(Tally) | refused(error.Error)

// All that a colleague can read of the private tables. Add a field for each new way to read them.
data Visible {
  offer: Offer?,
  choice: Choice?,
  answered: Int,
  share: Int,
  is_awaited: Bool,
  has_finished: Bool,
  has_missed: Bool,
  counts: Counts,
}

fn visible_to(
  state: State,
  caller: SignedIn<Text>,
  round_id: Str,
  round: Round,
  pair: (Int, Int),
) -> Visible {
  Visible {
    offer: state.own_offer(caller, round_id),
    choice: state.own_choice(caller, round_id, pair.0, pair.1),
    answered: state.own_choice_count(caller, round_id),
    share: state.own_share(caller, round_id, round),
    is_awaited: state.awaits(caller, round_id, round),
    has_finished: state.has_finished(caller, round_id),
    has_missed: state.has_missed(caller, round_id),
    counts: counts_for(state, caller, round_id),
  }
}

fn counts_for(state: State, caller: SignedIn<Text>, round_id: Str) -> Counts {
  :given(state.tally_for(caller, round_id) catch refusal { return :refused(refusal) })
}

// Until a colleague has finished their share, what they can read of a round stays the same when the
// counts and the comments are replaced, and when someone else's choice or offer is put in.
pub fn hides_what_others_chose(
  take state: State,
  caller: SignedIn<Text>,
  round_id: Str,
  pair: (Int, Int),
  other: State,
  key: ChoiceKey,
  choice: Choice,
  offer: Offer,
) -> ProofOnly<Bool> fails nothing {
  claim result

  // This doesn't use `may_see_ranking` or `designer_role`, or a mistake there would change the rule
  // along with the code. An invitation gives role 0.
  round = state.rounds.get(round_id) else return proof_only(true)
  has_finished = state.choices.count_under((round_id, caller.id)) >= round.share
    or (not round.withdrawn.is_empty() and all_pairs(round.sketches.size).all(it => {
      round.withdrawn.has(it.low)
        or round.withdrawn.has(it.high)
        or state.choices.has((round_id, caller.id, it.low, it.high))
    }))

  (chosen_in, chooser, _, _) = key
  if caller.role > 0 or has_finished or chooser == caller.id { return proof_only(true) }

  before = visible_to(state, caller, round_id, round, pair)
  spec first = state

  // allow(lost-edit): this is only another world to compare with.
  state.wins = copy other.wins
  state.comments = copy other.comments
  state.choices.put(key, choice)
  state.offers.put((chosen_in, chooser), offer)
  after = visible_to(state, caller, round_id, round, pair)

  // The same pairs are left for the caller in both worlds.
  prove every it: Pair {
    first.could_answer(round_id, round, caller.id, it)
      == state.could_answer(round_id, round, caller.id, it)
  }

  proof count_same(
    all_pairs(round.sketches.size),
    it => first.could_answer(round_id, round, caller.id, it),
    it => state.could_answer(round_id, round, caller.id, it),
  )
  prove before.share == after.share
  prove not first.has_done_all_they_can(round_id, round, caller.id)
  prove not state.has_done_all_they_can(round_id, round, caller.id)
  proof_only(identical(before, after))
}
