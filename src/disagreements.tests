fn department(name: Str, choices: [(Int, Int)]) -> DepartmentTally {
  DepartmentTally { department: name, tally: Tally.of(3, choices) }
}

test "departments that agree, are split or weren't asked don't disagree" {
  sales = department("sales", [(0, 1)])
  expect find(3, [sales, department("it", [(0, 1), (0, 1), (1, 0)])]).is_empty()
  expect find(3, [sales, department("it", [(0, 1), (1, 0)])]).is_empty()
  expect find(3, [sales, department("it", [(2, 0)])]).is_empty()
  expect find(3, []).is_empty()
}

test "the sharpest disagreement comes first, with every department that took a side" {
  found = find(3, [
    department("it", [(0, 1), (0, 1), (0, 1), (0, 1), (2, 1), (2, 1), (2, 1), (1, 2)]),
    department("legal", [(1, 2)]),
    department("sales", [(1, 0), (1, 2)]),
  ])

  expect found.map(it => (it.first.sketch, it.second.sketch)) == [(1, 2), (0, 1)]
  expect found[0].first.preferred_by.map(it => it.department) == ["legal", "sales"]
  expect found[0].second.preferred_by
    == [Support { department: "it", votes_for: 3, votes_against: 1 }]
}
