// The rules that every change has to follow, grouped by the table whose rows they bind.
// Each rule is proved for every route, and is also tested before a change is saved.
part of state

pub State is saved_state.Stored {
  keeps_members = true

  // At least one rule has to stay in this function. Otherwise the prover would ask it, and not the
  // routes, to prove the others.
  fn rules(before: State, after: State, edit tx: Tx) {
    // This names every table, so that a new one can't be added without coming here.
    State { choices, wins, colleagues: _, rounds: _, offers: _, comments: _, posted_forms: _ } =
      after

    rules_for_colleagues(before, after, edit tx)
    rules_for_rounds(before, after, edit tx)
    rules_for_offers(before, after, edit tx)
    rules_for_choices(before, after, edit tx)
    rules_for_comments(before, after, edit tx)
    rules_for_posted_forms(before, after, edit tx)

    // This binds `choices` and `wins` together, and is the only rule for `wins`.
    counts_match = choices.totals_match(
      before.choices,
      key: choice => (choice.round, choice.winner, choice.loser),
      amount: _ => 1,
      totals: wins,
      totals_before: before.wins,
      total: count => count,
    )
    kept_counts_match = tx.keeps_rule("the counts match the recorded choices", counts_match)
    proved require kept_counts_match
  }
}

fn rules_for_colleagues(before: State, after: State, edit tx: Tx) {
  State { colleagues, .. } = after

  by_designer =
    tx.role >= designer_role or colleagues.all_changes(before.colleagues, (_, _, _) => false)
  kept_by_designer = tx.keeps_rule("only the designer manages colleagues", by_designer)
  proved require kept_by_designer

  same_spelling = colleagues.all_new_values(
    before.colleagues,
    it => it.department,
    department => {
      (before.spelling_by_name_key(unicode.name_key(department)) else department) == department
    },
  )

  kept_same_spelling = tx.keeps_rule("a department keeps the spelling that's in use", same_spelling)
  proved require kept_same_spelling
}

fn rules_for_rounds(before: State, after: State, edit tx: Tx) {
  State { rounds, .. } = after

  by_designer = tx.role >= designer_role or rounds.all_changes(before.rounds, (_, _, _) => false)
  kept_by_designer = tx.keeps_rule("only the designer manages rounds", by_designer)
  proved require kept_by_designer

  // Choices refer to sketches by position, so an edit would change what people had said.
  rounds_fixed = rounds.all_changes(before.rounds, (_, old_round, new_round) => {
    posted = old_round else return true
    edited = new_round else return false
    if not posted.is_open { return edited == posted }
    edited == Round { ..posted, is_open: edited.is_open, withdrawn: edited.withdrawn }
      and posted.withdrawn.all(sketch => edited.withdrawn.has(sketch))
  })

  kept_rounds_fixed =
    tx.keeps_rule("a posted round can only have sketches withdrawn, and be closed", rounds_fixed)
  proved require kept_rounds_fixed
}

fn rules_for_offers(before: State, after: State, edit tx: Tx) {
  State { colleagues, rounds, offers, choices, .. } = after

  own_offers = offers.all_changes(before.offers, ((round_id, user_id), _, _) => {
    user_id == tx.user_id and colleagues.has(user_id) and rounds.get(round_id)?.is_open == true
  })

  kept_own_offers = tx.keeps_rule("colleagues take part for themselves, in open rounds", own_offers)
  proved require kept_own_offers

  // An offer ends only with its answer, or once it can never be made again. A pair that has an
  // answer is never offered.
  asked_once = offers.all_changes(before.offers, ((round_id, user_id), ended, begun) => {
    if begun?.pair is some(next) and choices.has((round_id, user_id, next.low, next.high)) {
      return false
    }

    pair = ended?.pair else return true
    choices.has((round_id, user_id, pair.low, pair.high))
      or (rounds.get(round_id) is some(round)
        and (round.withdrawn.has(pair.low) or round.withdrawn.has(pair.high)))
  })

  kept_asked_once = tx.keeps_rule("nobody is asked about the same pair twice", asked_once)
  proved require kept_asked_once

  within_share = offers.all_changes(before.offers, ((round_id, user_id), _, begun) => {
    offer = begun else return true
    round = rounds.get(round_id) else return false
    offer.pair.high < round.sketches.size and choices.count_under((round_id, user_id)) < round.share
  })

  kept_within_share =
    tx.keeps_rule("an offer is of the round's sketches, and within the share", within_share)
  proved require kept_within_share

  offers_still_in = offers.all_changes(before.offers, ((round_id, _), _, begun) => {
    pair = begun?.pair else return true
    round = rounds.get(round_id) else return false
    not round.withdrawn.has(pair.low) and not round.withdrawn.has(pair.high)
  })

  kept_offers_still_in = tx.keeps_rule("no new offer has a withdrawn sketch", offers_still_in)
  proved require kept_offers_still_in
}

fn rules_for_choices(before: State, after: State, edit tx: Tx) {
  State { rounds, offers, choices, .. } = after

  are_final = choices.all_old_rows(before.choices, _ => false)
  kept_final = tx.keeps_rule("a choice is never changed or removed", are_final)
  proved require kept_final

  answers_offer = choices.all_changes(
    before.choices,
    ((round_id, user_id, low, high), _, added) => {
      choice = added else return true
      pair = before.offers.get((round_id, user_id))?.pair else return false
      user_id == tx.user_id
        and choice.round == round_id
        and pair.low == low
        and pair.high == high
        and min(choice.winner, choice.loser) == low
        and max(choice.winner, choice.loser) == high
        and offers.get((round_id, user_id))?.pair != pair
    },
  )

  kept_answers_offer =
    tx.keeps_rule("a choice answers and ends its maker's own offer", answers_offer)
  proved require kept_answers_offer

  in_department = choices.all_changes(before.choices, ((_, user_id, _, _), _, added) => {
    choice = added else return true
    before.colleagues.get(user_id)?.department == choice.department
  })

  kept_in_department = tx.keeps_rule("a choice counts for its maker's department", in_department)
  proved require kept_in_department

  choices_still_in = choices.all_changes(before.choices, ((round_id, _, _, _), _, added) => {
    choice = added else return true
    round = rounds.get(round_id) else return false
    not round.withdrawn.has(choice.winner) and not round.withdrawn.has(choice.loser)
  })

  kept_choices_still_in = tx.keeps_rule("no new choice has a withdrawn sketch", choices_still_in)
  proved require kept_choices_still_in
}

fn rules_for_comments(before: State, after: State, edit tx: Tx) {
  State { choices, comments, .. } = after

  are_final = comments.all_old_rows(before.comments, _ => false)
  kept_final = tx.keeps_rule("a comment is never changed or removed", are_final)
  proved require kept_final

  with_choice = comments.all_changes(before.comments, ((round_id, _), _, added) => {
    choice = added?.choice else return true
    (low, high) = (min(choice.winner, choice.loser), max(choice.winner, choice.loser))
    choices.get((round_id, tx.user_id, low, high)) == choice
      and not before.choices.has((round_id, tx.user_id, low, high))
  })

  kept_with_choice = tx.keeps_rule("a comment is saved with its writer's new choice", with_choice)
  proved require kept_with_choice
}

fn rules_for_posted_forms(before: State, after: State, edit tx: Tx) {
  State { rounds, posted_forms, .. } = after

  posts_once = posted_forms.all_changes(before.posted_forms, (_, earlier, added) => {
    earlier is none and added is some(id) and rounds.has(id) and not before.rounds.has(id)
  })

  kept_posts_once = tx.keeps_rule("a form always leads to the round that it posted", posts_once)
  proved require kept_posts_once
}
