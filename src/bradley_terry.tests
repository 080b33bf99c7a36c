import ./samples { SampleChoice }

fn is_near(a: F64, b: F64) -> Bool { (a - b).abs() < 1e-6 }

// The numbers in these two tests were worked out separately, by bisection on one sketch at a time.
test "four sketches get their known strengths" {
  fitted = fit(Tally { size: 4, counts: [[0, 2, 0, 1], [3, 0, 5, 0], [0, 3, 0, 1], [4, 0, 3, 0]] })
  for sketch, strength in [0.6583344, 1.0695448, 0.6808561, 2.0859272] {
    expect is_near(fitted.strength(sketch), strength)
  }
}

test "three choices to one give the known chances" {
  fitted = fit(Tally { size: 2, counts: [[0, 3], [1, 0]] })
  expect is_near(fitted.chance_to_beat(0, 1), 0.7204204)
  expect is_near(fitted.uncertainty().gap_variance(0, 1), 1.0745069)
  expect is_near(fitted.uncertainty().chance_stronger(0, 1), 0.8194159)
}

// At the best fit, each sketch has won as often as the model predicts, apart from the prior's pull.
fn expect_best_fit(tally: Tally) {
  fitted = fit(tally)
  for sketch in 0..tally.size {
    strength = fitted.strength(sketch)
    var predicted = strength.ln() / 4.0
    for other in 0..tally.size {
      predicted += F64(tally.comparisons(sketch, other)) * strength
        / (strength + fitted.strength(other))
    }

    played = F64(tally.wins(sketch) + tally.losses(sketch))
    expect (predicted - F64(tally.wins(sketch))).abs() < 1e-7 * (1.0 + played)
  }
}

test "the fit is the best one, however lopsided the choices" (batches: List<(SampleChoice, u16)>) {
  var tally = Tally(6)
  for (choice, times) in batches { tally.counts[choice.winner][choice.loser] += times }
  expect_best_fit(tally)
}

test "the fit converges for 50 sketches in a unanimous order" {
  (people, reach) = (each(1, 10_000), each(1, 49))
  var tally = Tally(50)
  for pair in all_pairs(50) {
    if pair.high - pair.low <= reach { tally.counts[pair.low][pair.high] = people }
  }

  expect_best_fit(tally)
}
