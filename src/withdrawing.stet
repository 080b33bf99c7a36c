// Withdrawing a sketch from an open round.
part of state

// Fails if a request to withdraw this sketch has to be refused. A repeat never is.
pub fn check_withdrawal(round: Round, sketch: Int) {
  if round.sketches.get(sketch) is none { fail error.not_found() }
  if round.withdrawn.has(sketch) { return }
  if not round.is_open { fail round_closed() }
  if round.sketches.size - round.withdrawn.size <= 2 {
    fail error.conflict("a round has to keep at least two sketches", code: "too_few_sketches")
  }
}

// Returns the round as it is afterward.
pub fn State.withdraw(edit self, round_id: Str, sketch: Int) -> Round {
  claim succeeds
    == (old @rounds.row(round_id) is some(posted)
      and 0 <= sketch < posted.sketches.size
      and (posted.withdrawn.has(sketch)
        or (posted.is_open and posted.sketches.size - (posted.withdrawn.size + 1) >= 2)))
  claim if succeeds and old @rounds.row(round_id) is some(posted) {
    @rounds.row(round_id) == result
      and if posted.withdrawn.has(sketch) {
        identical(self, old self)
      } else {
        result.withdrawn == posted.withdrawn + [sketch]
          and result == Round { ..posted, withdrawn: result.withdrawn }
      }
  }

  // No choice, count, comment or offer changes, and no other round.
  claim identical(self, State { ..old self, rounds: @rounds })
  claim @rounds.differs_only_at(old @rounds, round_id)

  var round = error.found(@rounds.get(round_id))
  check_withdrawal(round, sketch)
  if round.withdrawn.has(sketch) { return round }

  round.withdrawn.push(sketch)
  @rounds.put(round_id, round)
  round
}
