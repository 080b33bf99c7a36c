import ./samples { SampleChoice, sample_tally }

test "a circle is reported once, with its votes" {
  expect find(Tally.of(4, [(0, 1), (0, 1), (1, 0), (1, 2), (2, 0), (3, 0)])) == [
    [
      Majority { winner: 0, loser: 1, votes_for: 2, votes_against: 1 },
      Majority { winner: 1, loser: 2, votes_for: 1, votes_against: 0 },
      Majority { winner: 2, loser: 0, votes_for: 1, votes_against: 0 },
    ],
  ]
}

test "a tie breaks a circle" {
  expect find(Tally.of(3, [(0, 1), (1, 2), (2, 0), (0, 2)])).is_empty()
}

test "a circle may be longer than three" {
  expect find(Tally.of(4, [(0, 1), (1, 2), (2, 3), (3, 0)])).map(circle => circle.size) == [4]
}

test "each circle is real, and each sketch that's on one is reported" (
  choices: List<SampleChoice>,
) {
  tally = sample_tally(choices)
  found = find(tally)
  for circle in found {
    for at, link in circle {
      expect link.votes_for > link.votes_against
      expect link.loser == circle[(at + 1) % circle.size].winner
    }
  }

  edges = choices
    .map(choice => (Int(choice.winner), Int(choice.loser)))
    .filter(((winner, loser)) => tally.counts[winner][loser] > tally.counts[loser][winner])
  knots = graph.strongly_connected_components([0, 1, 2, 3, 4, 5], edges).filter(it => it.size > 1)
  expect Set.of(found.flat_map(circle => circle.map(link => link.winner)))
    == Set.of(knots.flat_map(knot => knot))
}
