// Finds how a department is already spelled. Names are one department if they have the same
// `name_key`. Each is stored in just one spelling, so the rest of the code compares them with `==`.
// departments.stet decides what to store. This is apart from it because it reads private tables.
part of state

import unicode

pub data ColleagueIndexes { department: store.Index<Text> }

pub ColleagueIndexes is store.Indexes<Text, Colleague> {
  fn add_keys(edit self, _id: Text, colleague: Colleague) {
    @department.add(unicode.name_key(colleague.department))
  }
}

data ChoiceIndexes { department: store.Index<Text> }

ChoiceIndexes is store.Indexes<ChoiceKey, Choice> {
  fn add_keys(edit self, _key: ChoiceKey, choice: Choice) {
    @department.add(unicode.name_key(choice.department))
  }
}

// `key` is a name's `name_key`, and not the name itself.
fn State.spelling_by_name_key(self, key: Str) -> Text? {
  claim if result is some(found) { @has_department(found) and unicode.name_key(found) == key }
  claim every stored: Text {
    if @has_department(stored) and unicode.name_key(stored) == key { result is not none }
  }

  for row in @colleagues.all_with_key(it => it.department, key) { return row.value().department }
  for row in @choices.all_with_key(it => it.department, key) { return row.value().department }
  none
}

spec fn State.has_department(self, spelling: Str) -> Bool {
  (any id: Text { @colleagues.row(id)?.department == spelling })
    or (any key: ChoiceKey { @choices.row(key)?.department == spelling })
}
