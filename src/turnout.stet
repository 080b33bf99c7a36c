// How many people in each department have answered a round. Nothing here is told who they are.

// Someone who has made at least one choice in the round.
pub data Participant { department: Text, has_finished: Bool }

pub data DepartmentTurnout { department: Text, finished: Int, partway: Int, people: Int }

// `chosen_in` has the department in which they made each of their choices.
pub fn participant(chosen_in: [Text], share: Int) -> Participant {
  names = Set.of(chosen_in).keys()
  department = names.min_by(name => (-chosen_in.count(it => it == name), name[..]))
    else panic("a participant has made a choice")
  Participant { department, has_finished: chosen_in.size >= share }
}

// `present` has the department of each colleague who has joined and hasn't left.
pub fn by_department(participants: [Participant], present: [Text]) -> List<DepartmentTurnout> {
  var rows = Map<Text, DepartmentTurnout>()
  for Participant { department, has_finished } in participants {
    edit row = rows.get_or_insert_by(department, () => nobody_in(department))
    if has_finished { row.finished += 1 } else { row.partway += 1 }
  }

  for department in present {
    rows.get_or_insert_by(department, () => nobody_in(department)).people += 1
  }

  rows.values().sorted_by(row => row.department)
}

fn nobody_in(department: Str) -> DepartmentTurnout {
  DepartmentTurnout { department, finished: 0, partway: 0, people: 0 }
}
