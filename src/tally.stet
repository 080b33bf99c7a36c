// How often each sketch of a round was chosen over each other. The statistics all start from this.
import ./sketches { SketchCount }

// Two different sketches, in no order of preference.
pub data Pair { low: Int, high: Int } where 0 <= low < high

pub fn all_pairs(sketch_count: SketchCount) -> List<Pair> {
  claim every pair in result { pair.high < sketch_count }
  claim every pair: Pair {
    if pair.high < sketch_count { result.has(pair) }
  }

  var pairs = List<Pair>()
  for high in 0..sketch_count {
    for low in 0..high {
      invariant every pair: Pair {
        if pair.high < high or (pair.high == high and pair.low < low) { pairs.has(pair) }
      }

      pairs.push(Pair { low, high })
    }
  }

  pairs
}

// `counts[winner][loser]` is how many people chose `winner` over `loser`.
pub data Tally { size: SketchCount, counts: List<List<Size>> }
  where counts.size == size, counts.all(row => row.size == size)

pub fn Tally.new(size: SketchCount) -> Tally {
  Tally { size, counts: List.filled(size, List<Size>.filled(size, 0)) }
}

// Counts choices that are given as (winner, loser).
pub fn Tally.of(size: SketchCount, choices: [(Int, Int)]) -> Tally {
  var tally = Tally(size)
  for (winner, loser) in choices { tally.counts[winner][loser] += 1 }
  tally
}

pub fn Tally.wins(self, sketch: Int) -> Int { @counts[sketch].sum() }
pub fn Tally.losses(self, sketch: Int) -> Int { @counts.sum(row => row[sketch]) }
pub fn Tally.comparisons(self, a: Int, b: Int) -> Int { @counts[a][b] + @counts[b][a] }
