import ./samples { SampleChoice, sample_tally }

test "a circle is reported once, with its votes" {
  expect find(Tally.of(4, [(0, 1), (0, 1), (1, 0), (1, 2), (2, 0), (3, 0)])) == [
    [
      Majority { winner: 0, loser: 1, votes_for: 2, votes_against: 1 },
      Majority { winner: 1, loser: 2, votes_for: 1, votes_against: 0 },
      Majority { winner: 2, loser: 0, votes_for: 1, votes_against: 0 },
    ],
  ]
}

test "a tie breaks a circle" {
  expect find(Tally.of(3, [(0, 1), (1, 2), (2, 0), (0, 2)])).is_empty()
}

test "a circle may be longer than three" {
  expect find(Tally.of(4, [(0, 1), (1, 2), (2, 3), (3, 0)])).map(circle => circle.size) == [4]
}

test "each circle is real, and each sketch that's on one is reported" (
  choices: List<SampleChoice>,
) {
  tally = sample_tally(choices)
  found = find(tally)
  for circle in found {
    for at, link in circle {
      expect link.votes_for > link.votes_against
      expect link.loser == circle[(at + 1) % circle.size].winner
    }
  }

  edges = choices
    .map(choice => (Int(choice.winner), Int(choice.loser)))
    .filter(((winner, loser)) => tally.counts[winner][loser] > tally.counts[loser][winner])
  knots = graph.strongly_connected_components([0, 1, 2, 3, 4, 5], edges).filter(it => it.size > 1)
  expect Set.of(found.flat_map(circle => circle.map(link => link.winner)))
    == Set.of(knots.flat_map(knot => knot))
}

// The fewest majorities that lead from a sketch back to itself.
fn shortest_way_back(tally: Tally, start: Int) -> Int? {
  var reached: List<Int> = [start]
  for steps in 1..=6 {
    reached = [0, 1, 2, 3, 4, 5].filter(loser => {
      reached.any(winner => tally.counts[winner][loser] > tally.counts[loser][winner])
    })

    if reached.has(start) { return steps }
  }

  none
}

test "a sketch's circle is a shortest one, has the true votes and is reported once" (
  choices: List<SampleChoice>,
) {
  tally = sample_tally(choices)
  found = find(tally)
  for sketch in 0..6 {
    own = found.filter(circle => circle.any(link => link.winner == sketch))
    expect own.map(circle => Int(circle.size)).min() == shortest_way_back(tally, sketch)
  }

  for circle in found {
    expect found.count(other => other.all(link => circle.has(link))) == 1
    for link in circle {
      expect link.votes_for
        == choices.count(it => it.winner == link.winner and it.loser == link.loser)
      expect link.votes_against
        == choices.count(it => it.winner == link.loser and it.loser == link.winner)
    }
  }
}
