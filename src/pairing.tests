import random
import ./samples { SampleChoice, sample_tally }

test "a close call comes before a settled one" {
  tally = Tally { size: 3, counts: [[0, 6, 6], [0, 0, 4], [0, 3, 0]] }
  expect next_pair(tally, Set(), []) == Pair { low: 1, high: 2 }
}

test "a tie that's well measured gives way to a doubt that isn't" {
  tally = Tally { size: 3, counts: [[0, 100, 2], [100, 0, 1], [1, 1, 0]] }
  expect next_pair(tally, Set(), [])?.high == 2
}

test "every sketch is comparable after the fewest choices that could do it" {
  size = each(2, 7, 20)
  var tally = Tally(size)
  for _ in 1..size {
    pair = next_pair(tally, Set(), []) else panic("nothing was answered")
    tally.counts[pair.high][pair.low] += 1
  }

  expect Set.of(group_labels(tally)).size == 1
}

test "a pair that isn't yet comparable comes first, whatever others are looking at" (
  choices: List<SampleChoice>,
  own: List<SampleChoice>,
  others: List<SampleChoice>,
) {
  (tally, answered) = (
    sample_tally(choices.first_items(4) + own.first_items(2)),
    Set.of(own.first_items(2).map(pair_of)),
  )
  labels = group_labels(tally)
  pair = next_pair(tally, answered, others.map(pair_of)) else panic("most pairs are left")
  expect (labels[pair.low] != labels[pair.high]) == (Set.of(labels).size > 1)
}

fn pair_of(choice: SampleChoice) -> Pair {
  Pair { low: min(choice.winner, choice.loser), high: max(choice.winner, choice.loser) }
}

test "people who come at once get different pairs" {
  var waiting = List<Pair>()
  for _ in 0..8 {
    waiting.push(next_pair(Tally(6), Set(), waiting) else panic("nothing was answered"))
  }

  expect Set.of(waiting).size == 8
}

// Simulates 15 people who each make 6 choices among 8 sketches, of which the later are the better,
// and returns how many pairs the fit then has in the wrong order.
fn mistakes_after_survey(seed: u64, asks_at_random: Bool) -> Int {
  var rng = random.new(seed), tally = Tally(8)
  for _ in 0..15 {
    var answered = Set<Pair>()
    for _ in 0..6 {
      unanswered = all_pairs(8).filter(pair => not answered.has(pair))
      pair = if asks_at_random {
        unanswered[rng.below(unanswered.size)]
      } else {
        next_pair(tally, answered, []) else panic("some pairs are left")
      }

      answered.add(pair)
      upset_chance = 1.0 / (1.0 + (0.7 * F64(pair.high - pair.low)).exp())
      if rng.float() < upset_chance {
        tally.counts[pair.low][pair.high] += 1
      } else {
        tally.counts[pair.high][pair.low] += 1
      }
    }
  }

  fit = bradley_terry.fit(tally)
  all_pairs(8).count(pair => fit.strength(pair.low) >= fit.strength(pair.high))
}

test "chosen pairs leave at least a quarter fewer mistakes than random ones" {
  var chosen = 0, at_random = 0
  for seed in 0..100 {
    chosen += mistakes_after_survey(u64(seed), asks_at_random: false)
    at_random += mistakes_after_survey(u64(seed), asks_at_random: true)
  }

  expect chosen * 4 <= at_random * 3
}
