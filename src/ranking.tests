import ./samples { SampleChoice, sample_tally }

// Each group as (sketch, rank).
fn places(ranking: Ranking) -> List<List<(Int, Int)>> {
  ranking.groups.map(group => group.map(standing => (standing.sketch, standing.rank)))
}

test "sketches with no chain between them are ranked apart" {
  ranking = rank(Tally.of(4, [(1, 0), (3, 1)]))
  expect places(ranking) == [[(3, 1), (1, 2), (0, 3)], [(2, 1)]]
  expect ranking.not_yet_comparable.map(pair => (pair.low, pair.high)) == [(0, 2), (1, 2), (2, 3)]
}

test "equal sketches share a rank" {
  expect places(rank(Tally.of(3, [(0, 1), (1, 2), (2, 0)]))) == [[(0, 1), (1, 1), (2, 1)]]
  expect places(rank(Tally.of(3, [(2, 0), (1, 0)]))) == [[(1, 1), (2, 1), (0, 3)]]
}

test "one win over the favorite counts for more than the favorite's three over a weak sketch" {
  expect places(rank(Tally.of(3, [(0, 1), (0, 1), (0, 1), (2, 0)]))) == [[(2, 1), (0, 2), (1, 3)]]
}

test "each sketch appears once, in order, with odds that follow from the strengths" (
  choices: List<SampleChoice>,
) {
  ranking = rank(sample_tally(choices))
  expect ranking.groups.flat_map(group => group.map(it => it.sketch)).sorted() == [0, 1, 2, 3, 4, 5]
  for group in ranking.groups {
    for at, standing in group {
      expect at == 0 or group[at - 1].strength > standing.strength * 0.99999
      expect standing.wins == choices.count(choice => choice.winner == standing.sketch)
      expect standing.losses == choices.count(choice => choice.loser == standing.sketch)
      expect standing.rank == 1 + group.count(it => it.strength > standing.strength * 1.000001)
      expect standing.against.size == group.size - 1
      for odds in standing.against {
        other = group.first_where(it => it.sketch == odds.other) else panic("it's in another group")
        expected = standing.strength / (standing.strength + other.strength)
        expect (odds.chance_to_beat - expected).abs() < 1e-9
        if standing.rank < other.rank { expect odds.chance_stronger > 0.5 }
      }
    }
  }
}
