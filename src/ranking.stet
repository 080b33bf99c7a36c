// A round's ranking. Sketches are only ever ranked against those that they can be compared with.
import ./bradley_terry { Fit, Uncertainty }
import ./groups { group_labels, is_compared }
import ./tally { all_pairs, Pair, Tally }

// Log-strengths that are closer than this differ only by rounding, and share a rank.
const tie_margin = 1e-6

pub data Odds { other: Int, chance_to_beat: F64, chance_stronger: F64 }

// `against` has the odds against each other sketch of the group.
pub data Standing {
  sketch: Int,
  rank: Int,
  strength: F64,
  wins: Int,
  losses: Int,
  against: List<Odds>,
}

// Each group is in order of rank, and a sketch that's in no choice has a group to itself.
pub data Ranking { groups: List<List<Standing>>, not_yet_comparable: List<Pair> }

spec fn has_right_counts(standing: Standing, tally: Tally) -> Bool {
  0 <= standing.sketch < tally.size
    and standing.wins == tally.counts[standing.sketch].sum()
    and standing.losses == tally.counts.sum(row => row[standing.sketch])
}

spec fn has_sketch(group: [Standing], sketch: Int) -> Bool {
  any standing in group { standing.sketch == sketch }
}

spec fn is_in_order(group: [Standing]) -> Bool {
  every j in 0..group.size {
    every i in 0..j {
      group[i].rank <= group[j].rank and group[i].sketch != group[j].sketch
    }
  }
}

pub fn rank(tally: Tally) -> Ranking {
  claim every group in result.groups {
    every standing in group { has_right_counts(standing, tally) }
  }

  // Every sketch is in some group, and no group is empty, repeats a sketch or is out of order.
  claim every sketch in 0..tally.size {
    any group in result.groups { has_sketch(group, sketch) }
  }

  claim every group in result.groups { group.size > 0 and is_in_order(group) }

  // A sketch has a group to itself just when it has never been compared.
  claim every group in result.groups {
    every standing in group { (group.size > 1) == is_compared(tally, standing.sketch) }
  }

  // Sketches are ranked together just when a chain joins them, and are reported apart if none does.
  // So no sketch is in two groups.
  claim every i, group in result.groups {
    every j, other in result.groups {
      every a in group {
        every b in other {
          (i == j) == (group_labels(tally)[a.sketch] == group_labels(tally)[b.sketch])
        }
      }
    }
  }

  claim every pair: Pair {
    result.not_yet_comparable.has(pair)
      == (pair.high < tally.size
        and group_labels(tally)[pair.low] != group_labels(tally)[pair.high])
  }

  labels = group_labels(tally)
  fit = bradley_terry.fit(tally)
  uncertainty = fit.uncertainty()
  ranked = Set.of(labels).keys().map(label => rank_group(label, labels, tally, fit, uncertainty))
  prove every group in ranked {
    if group.size > 1 {
      group[0].sketch != group[1].sketch and labels[group[0].sketch] == labels[group[1].sketch]
    }
  }

  apart = all_pairs(tally.size).filter(pair => labels[pair.low] != labels[pair.high])
  Ranking { groups: ranked, not_yet_comparable: apart }
}

fn rank_group(
  label: Int,
  labels: [Int],
  tally: Tally,
  fit: Fit,
  uncertainty: Uncertainty,
) -> List<Standing> {
  require labels.size == tally.size

  claim every standing in result {
    has_right_counts(standing, tally) and labels[standing.sketch] == label
  }

  claim every sketch in 0..tally.size {
    if labels[sketch] == label { has_sketch(result, sketch) }
  }

  claim is_in_order(result)

  group = List.filled_by(tally.size, sketch => sketch).filter(sketch => labels[sketch] == label)
  group.map(sketch => standing_in(group, sketch, tally, fit, uncertainty)).sorted_by(it => it.rank)
}

fn standing_in(
  group: [Int],
  sketch: Int,
  tally: Tally,
  fit: Fit,
  uncertainty: Uncertainty,
) -> Standing {
  claim result.sketch == sketch and has_right_counts(result, tally)

  stronger = group.count(other => fit.log_strengths[other] > fit.log_strengths[sketch] + tie_margin)
  against = group.filter(other => other != sketch).map(other => Odds {
    other,
    chance_to_beat: fit.chance_to_beat(sketch, other),
    chance_stronger: uncertainty.chance_stronger(sketch, other),
  })

  Standing {
    sketch,
    rank: stronger + 1,
    strength: fit.strength(sketch),
    wins: tally.wins(sketch),
    losses: tally.losses(sketch),
    against,
  }
}
