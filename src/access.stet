// Who may see what. These functions are the only way for other modules to read the private tables.
part of state

import server/http { SignedIn, Staff }
import ./disagreements { DepartmentTally }
import ./turnout { DepartmentTurnout, Participant }

// The pair that the caller is being asked about.
pub fn State.own_offer(self, caller: SignedIn<Text>, round_id: Str) -> Offer? {
  claim result == @live_offer(round_id, caller.id)

  @waiting_offer(round_id, try @rounds.get(round_id), caller.id)
}

// The caller's choice between these two sketches, which may be given in either order.
pub fn State.own_choice(
  self,
  caller: SignedIn<Text>,
  round_id: Str,
  one: Int,
  other: Int,
) -> Choice? {
  claim result == @choices.row((round_id, caller.id, min(one, other), max(one, other)))

  @choices.get((round_id, caller.id, min(one, other), max(one, other)))
}

pub fn State.own_choice_count(self, caller: SignedIn<Text>, round_id: Str) -> Int {
  @choices.count_under((round_id, caller.id))
}

pub fn State.own_share(self, caller: SignedIn<Text>, round_id: Str, round: Round) -> Int {
  @share_of(round_id, round, caller.id)
}

// Whether this round still needs choices from the caller.
pub fn State.awaits(self, caller: SignedIn<Text>, round_id: Str, round: Round) -> Bool {
  // In an open round, a colleague is never left with neither a pair to ask for nor the ranking.
  claim if @rounds.row(round_id) == round and caller.role < designer_role {
    result
      == (round.is_open and @colleagues.has(caller.id) and not @may_see_ranking(caller, round_id))
  }

  round.is_open and @colleagues.has(caller.id) and not @is_share_done(round_id, round, caller.id)
}

pub fn State.has_finished(self, caller: SignedIn<Text>, round_id: Str) -> Bool {
  @rounds.get(round_id) is some(round) and @is_share_done(round_id, round, caller.id)
}

// Whether this round closed before the caller had finished their share.
pub fn State.has_missed(self, caller: SignedIn<Text>, round_id: Str) -> Bool {
  // That's just when a colleague is left with neither a pair to ask for nor the ranking.
  claim if @rounds.row(round_id) is some(posted) and caller.role < designer_role {
    result
      == (@colleagues.has(caller.id)
        and not @awaits(caller, round_id, posted)
        and not @may_see_ranking(caller, round_id))
  }

  @rounds.get(round_id)?.is_open == false
    and @colleagues.has(caller.id)
    and not @has_finished(caller, round_id)
}

// The counts that a ranking is made from.
pub fn State.tally_for(self, caller: SignedIn<Text>, round_id: Str) -> Tally {
  claim succeeds == @may_see_ranking(caller, round_id)
  claim if succeeds { @has_counts(round_id, result) }

  round = error.found(@rounds.get(round_id))
  if caller.role < designer_role and not @is_share_done(round_id, round, caller.id) {
    fail error.forbidden(
      "the ranking is for those who have finished their share",
      code: "share_unfinished",
    )
  }

  @tally(round_id, round)
}

pub spec fn State.may_see_ranking(self, caller: SignedIn<Text>, round_id: Str) -> Bool {
  @rounds.row(round_id) is some(posted)
    and (caller.role >= designer_role or @has_done_all_they_can(round_id, posted, caller.id))
}

spec fn State.has_counts(self, round_id: Str, counted: Tally) -> Bool {
  @rounds.row(round_id)?.sketches.size == counted.size and every winner in 0..counted.size {
    every loser in 0..counted.size {
      counted.counts[winner][loser] == (@wins.row((round_id, winner, loser)) else 0)
    }
  }
}

// Each department's own counts, in order of name.
pub fn State.department_tallies(
  self,
  _designer: Staff<Text>,
  round_id: Str,
) -> List<DepartmentTally> {
  claim succeeds == @rounds.has(round_id)
  claim if succeeds {
    every it in result { @has_department_counts(round_id, it) }
  }

  // Each department that has made a choice is there, once.
  claim if succeeds { result.all_distinct(it => it.department) }
  claim if succeeds {
    every key: ChoiceKey {
      if round_of(key) == round_id and @choices.row(key) is some(choice) {
        any it in result { it.department == choice.department }
      }
    }
  }

  size = error.found(@rounds.get(round_id)).sketches.size
  @count_by_department(round_id, size)
    .map((department, counted) => DepartmentTally { department, tally: counted })
    .sorted_by(it => it.department)
}

spec fn State.has_department_counts(self, round_id: Str, it: DepartmentTally) -> Bool {
  @rounds.row(round_id)?.sketches.size == it.tally.size and every vote: Vote {
    if vote.department == it.department {
      count_in(it.tally, vote) == choices_for(@choices.contents(), round_id, vote).size()
    }
  }
}

// `present` has the department of each colleague who has joined and hasn't left.
pub fn State.turnout_of(
  self,
  _designer: Staff<Text>,
  round_id: Str,
  present: [Text],
) -> List<DepartmentTurnout> {
  claim succeeds == @rounds.has(round_id)
  claim if succeeds {
    result.sum(row => row.finished + row.partway) == @choosers(round_id).size
  }

  round = error.found(@rounds.get(round_id))
  participants = @choosers(round_id).map(user_id => @participant(round_id, round, user_id))
  turnout.by_department(participants, present)
}

// How the department with this name is spelled, if any colleague or stored choice is in it.
pub fn State.spelling_in_use(self, _designer: Staff<Text>, name: Str) -> Text? {
  @spelling_by_name_key(unicode.name_key(name))
}

// A page of a round's comments, newest first.
pub fn State.comments_on(
  self,
  _designer: Staff<Text>,
  round_id: Str,
  cursor: Str,
  limit: Int,
) -> store.Page<Comment> {
  if not @rounds.has(round_id) { fail error.not_found() }
  @comments.all().under(round_id).reversed().page(cursor, limit, (_, comment) => comment)
}
