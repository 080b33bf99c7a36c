// How many people in each department have answered a round. Nothing here is told who they are.

// Someone who has made at least one choice in the round.
pub data Participant { department: Text, has_finished: Bool }

pub data DepartmentTurnout { department: Text, finished: Int, partway: Int, people: Int }

// Where someone is counted, given the department in which they made each of their choices.
pub fn commonest_department(chosen_in: [Text]) -> Text {
  claim chosen_in.has(result)
  claim every other in chosen_in {
    here = chosen_in.count(it => it == result)
    there = chosen_in.count(it => it == other)
    here > there or (here == there and result <= other)
  }

  names = Set.of(chosen_in).keys()
  names.min_by(name => (-chosen_in.count(it => it == name), name[..]))
    else panic("a participant has made a choice")
}

// `present` has the department of each colleague who has joined and hasn't left.
pub fn by_department(participants: [Participant], present: [Text]) -> List<DepartmentTurnout> {
  // Everyone is counted exactly once.
  claim result.sum(row => row.finished + row.partway) == participants.size
  claim every name in present {
    any row in result { row.department == name }
  }

  claim every row in result {
    row.finished == participants.count(it => it.department == row.department and it.has_finished)
      and row.partway
        == participants.count(it => it.department == row.department and not it.has_finished)
      and row.people == present.count(it => it == row.department)
      and row.finished + row.partway + row.people > 0
  }

  claim every at in 1..result.size { result[at - 1].department < result[at].department }

  var rows = Map<Text, DepartmentTurnout>()
  for at, Participant { department, has_finished } in participants {
    invariant has_counted(rows, participants[..at], [])
    invariant rows.values().sum(it => it.finished + it.partway) == at

    edit row = rows.get_or_insert_by(department, () => nobody_in(department))
    if has_finished { row.finished += 1 } else { row.partway += 1 }
  }

  for at, department in present {
    invariant has_counted(rows, participants, present[..at])
    invariant rows.values().sum(it => it.finished + it.partway) == participants.size

    rows.get_or_insert_by(department, () => nobody_in(department)).people += 1
  }

  rows.values().sorted_by(row => row.department)
}

fn nobody_in(department: Str) -> DepartmentTurnout {
  DepartmentTurnout { department, finished: 0, partway: 0, people: 0 }
}

spec fn has_counted(
  rows: Map<Text, DepartmentTurnout>,
  participants: [Participant],
  present: [Text],
) -> Bool {
  every name: Text {
    finished = participants.count(it => it.department == name and it.has_finished)
    partway = participants.count(it => it.department == name and not it.has_finished)
    people = present.count(it => it == name)
    match rows.get(name) {
      some(row) => row.department == name
        and row.finished == finished
        and row.partway == partway
        and row.people == people
        and finished + partway + people > 0
      none => finished + partway + people == 0
    }
  }
}

// A department's `finished` and `partway` stay the same if two participants change places in the
// list, and whoever is in it now.
pub proof fn counts_ignore_order_and_who_is_present(
  participants: [Participant],
  one: Int,
  other: Int,
  present: [Text],
  present_later: [Text],
) {
  require 0 <= one < other < participants.size

  spec swapped =
    participants.with_item_at(one, participants[other]).with_item_at(other, participants[one])
  claim every row in by_department(participants, present) {
    every later in by_department(swapped, present_later) {
      if later.department == row.department {
        later.finished == row.finished and later.partway == row.partway
      }
    }
  }
}
