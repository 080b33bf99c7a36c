// Which pair to ask a colleague about next.
import ./bradley_terry { Fit, Uncertainty }
import ./groups { group_labels }
import ./tally { all_pairs, Pair, Tally }

// Returns the most useful pair that isn't `ruled_out`. Pairs that can't be compared
// yet come first, and then the close calls. `waiting` has the pairs that others are looking at.
pub fn next_pair(tally: Tally, ruled_out: Set<Pair>, waiting: [Pair]) -> Pair? {
  claim if result is some(pair) { pair.high < tally.size and not ruled_out.has(pair) }
  claim if result is none {
    every pair: Pair {
      if pair.high < tally.size { ruled_out.has(pair) }
    }
  }

  // Answers that are on their way count as information, or everyone who came at once would be asked
  // the same thing. They may never arrive, so they don't count as joining two groups.
  var fit = bradley_terry.fit(tally)
  for pair in waiting { fit.add_information(pair, 1) }
  uncertainty = fit.uncertainty()
  labels = group_labels(tally)

  all_pairs(tally.size)
    .filter(pair => not ruled_out.has(pair))
    .max_by(
      pair => (labels[pair.low] != labels[pair.high], value_of_asking(fit, uncertainty, pair))
    )
}

// The chance that the pair is in the wrong order, times what one more choice would teach. By the
// first alone, two sketches that are truly equal would be asked about forever.
fn value_of_asking(fit: Fit, uncertainty: Uncertainty, pair: Pair) -> F64 {
  chance = uncertainty.chance_stronger(pair.low, pair.high)
  variance = uncertainty.gap_variance(pair.low, pair.high)
  min(chance, 1.0 - chance) * (1.0 + variance * fit.information_per_choice(pair)).ln()
}
