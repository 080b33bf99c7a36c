// The Bradley-Terry model, in which a sketch of strength s beats one of strength t with a chance of
// s / (s + t). The fit works with the logarithms of the strengths.
import math
import ./matrix { Matrix }
import ./tally { all_pairs, Pair, Tally }

// Each log-strength has a normal prior, with a mean of 0 and a standard deviation of 2. Without it,
// a sketch that has never lost would be infinitely strong.
const prior_precision = 0.25

const tolerance = 1e-8
const max_steps = 200

// The likeliest log-strengths. `information` says how firmly the choices pin them down, and its
// inverse approximates their covariance.
pub type Fit { pub readonly log_strengths: List<F64>, information: Matrix }

// Newton's method.
pub fn fit(tally: Tally) -> Fit {
  compared = all_pairs(tally.size).filter(pair => tally.comparisons(pair.low, pair.high) > 0)
  var log_strengths = List.filled(tally.size, 0.0)
  for _ in 0..max_steps {
    var guess = Fit { log_strengths, information: matrix.diagonal(tally.size, prior_precision) }
    var gradient = log_strengths.map(value => -prior_precision * value)
    for pair in compared {
      Pair { low, high } = pair
      comparisons = tally.comparisons(low, high)
      extra_wins = F64(tally.counts[low][high]) - F64(comparisons) * guess.chance_to_beat(low, high)
      gradient[low] += extra_wins
      gradient[high] -= extra_wins
      guess.add_information(pair, comparisons)
    }

    step = matrix.inverse(guess.information).map(row => math.dot(row, gradient))
    longest = step.map(change => change.abs()).max() else return guess
    if longest < tolerance { return guess }

    // A full step can overshoot. No gap between two sketches moves by more than `reach`, and for a
    // logistic likelihood, this fraction of such a step is always an improvement.
    reach = 2.0 * longest
    fraction = (1.0 + reach).ln() / reach
    for sketch, change in step { log_strengths[sketch] += fraction * change }
  }

  panic("damped Newton steps converge, since the posterior is strictly log-concave")
}

pub fn Fit.strength(self, sketch: Int) -> F64 { @log_strengths[sketch].exp() }

// The chance that someone who is shown these two chooses `sketch`.
pub fn Fit.chance_to_beat(self, sketch: Int, other: Int) -> F64 {
  1.0 / (1.0 + (@log_strengths[other] - @log_strengths[sketch]).exp())
}

// How much one choice tells about the gap between a pair. A foregone conclusion tells little.
pub fn Fit.information_per_choice(self, pair: Pair) -> F64 {
  chance = @chance_to_beat(pair.low, pair.high)
  chance * (1.0 - chance)
}

// Makes the fit as firm as that many more choices would, and leaves the strengths alone.
pub fn Fit.add_information(edit self, pair: Pair, choices: Int) {
  amount = F64(choices) * @information_per_choice(pair)
  @information[pair.low][pair.low] += amount
  @information[pair.high][pair.high] += amount
  @information[pair.low][pair.high] -= amount
  @information[pair.high][pair.low] -= amount
}

// What's still unknown about the strengths, as a normal distribution around the fit.
pub type Uncertainty { means: List<F64>, covariance: Matrix }

pub fn Fit.uncertainty(self) -> Uncertainty {
  Uncertainty { means: @log_strengths, covariance: matrix.inverse(@information) }
}

pub fn Uncertainty.gap_variance(self, a: Int, b: Int) -> F64 {
  @covariance[a][a] + @covariance[b][b] - 2.0 * @covariance[a][b]
}

// The chance that `sketch` is truly the stronger. Unlike `chance_to_beat`, it goes to 0 or 1 as
// choices come in, however small the gap is.
pub fn Uncertainty.chance_stronger(self, sketch: Int, other: Int) -> F64 {
  require sketch != other

  gap = @means[sketch] - @means[other]
  0.5 * (1.0 + (gap / (2.0 * @gap_variance(sketch, other)).sqrt()).erf())
}
