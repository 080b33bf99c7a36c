// Posting a round from a form, which may be sent any number of times.
part of state

// Returns the id of the round that this form posts, or has posted before.
pub fn State.post_once(edit self, edit tx: Tx, form: FormHash, round: Round) -> Text {
  claim @posted_forms.row(form) == result
  claim if old @posted_forms.has(form) {
    identical(self, old self)
  } else {
    old @rounds.row(result) is none
      and @rounds.row(result) == round
      and @rounds.differs_only_at(old @rounds, result)
  }

  if @posted_forms.get(form) is some(earlier) { return earlier }

  id = tx.new_id()
  @rounds.insert(id, round)
  @posted_forms.insert(form, id)
  id
}
