import ./samples { SampleChoice, sample_tally }

fn department(name: Str, choices: [(Int, Int)]) -> DepartmentTally {
  DepartmentTally { department: name, tally: Tally.of(3, choices) }
}

test "departments that agree, are split or weren't asked don't disagree" {
  sales = department("sales", [(0, 1)])
  expect find(3, [sales, department("it", [(0, 1), (0, 1), (1, 0)])]).is_empty()
  expect find(3, [sales, department("it", [(0, 1), (1, 0)])]).is_empty()
  expect find(3, [sales, department("it", [(2, 0)])]).is_empty()
  expect find(3, []).is_empty()
}

test "the sharpest disagreement comes first, with every department that took a side" {
  found = find(3, [
    department("it", [(0, 1), (0, 1), (0, 1), (0, 1), (2, 1), (2, 1), (2, 1), (1, 2)]),
    department("legal", [(1, 2)]),
    department("sales", [(1, 0), (1, 2)]),
  ])

  expect found.map(it => (it.first.sketch, it.second.sketch)) == [(1, 2), (0, 1)]
  expect found[0].first.preferred_by.map(it => it.department) == ["legal", "sales"]
  expect found[0].second.preferred_by
    == [Support { department: "it", votes_for: 3, votes_against: 1 }]
}

type Department = it | legal | sales
type Vote = (Department, SampleChoice)

// The side of `sketch`, and its whole lead, counted straight from the choices.
fn plain_side(votes: [Vote], sketch: Int, rival: Int) -> (Side, Int) {
  var preferred_by = List<Support>(), lead = 0
  for at in Department.all {
    own = votes.filter(vote => vote.0 == at).map(vote => vote.1)
    votes_for = own.count(choice => choice.winner == sketch and choice.loser == rival)
    votes_against = own.count(choice => choice.winner == rival and choice.loser == sketch)
    if votes_for <= votes_against { continue }
    preferred_by.push(Support { department: at.name, votes_for, votes_against })
    lead += votes_for - votes_against
  }

  (Side { sketch, preferred_by }, lead)
}

test "disagreements are those that a plain count finds, each once and the sharpest first" (
  votes: List<Vote>,
) {
  var expected = List<(Int, Disagreement)>()
  for high in 0..6 {
    for low in 0..high {
      (first, first_lead) = plain_side(votes, low, high)
      (second, second_lead) = plain_side(votes, high, low)
      weaker_lead = min(first_lead, second_lead)
      if weaker_lead > 0 { expected.push((weaker_lead, Disagreement { first, second })) }
    }
  }

  departments = Department.all.map(at => DepartmentTally {
    department: at.name,
    tally: sample_tally(votes.filter(vote => vote.0 == at).map(vote => vote.1)),
  })

  expect find(6, departments) == expected.sorted_by(found => -found.0).map(found => found.1)
}
