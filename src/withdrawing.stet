// Withdrawing a sketch from an open round.
part of state

// Fails if a request to withdraw this sketch has to be refused. A repeat never is.
pub fn check_withdrawal(round: Round, sketch: Int) {
  if round.sketches.get(sketch) is none { fail error.not_found() }
  if round.withdrawn.has(sketch) { return }
  if not round.is_open { fail round_closed() }
  if round.sketches.size - round.withdrawn.size <= 2 {
    fail error.conflict("a round has to keep at least two sketches", code: "too_few_sketches")
  }
}

// Returns the round as it is afterward.
pub fn State.withdraw(edit self, round_id: Str, sketch: Int) -> Round {
  var round = error.found(@rounds.get(round_id))
  check_withdrawal(round, sketch)
  if round.withdrawn.has(sketch) { return round }

  round.withdrawn.push(sketch)
  @rounds.put(round_id, round)
  round
}
