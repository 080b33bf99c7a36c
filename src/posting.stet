// Posting a round from a form, which may be sent any number of times.
part of state

// Returns the id of the round that this form posts, or has posted before.
pub fn State.post_once(edit self, edit tx: Tx, form: FormHash, round: Round) -> Text {
  if @posted_forms.get(form) is some(earlier) { return earlier }

  id = tx.new_id()
  @rounds.insert(id, round)
  @posted_forms.insert(form, id)
  id
}
