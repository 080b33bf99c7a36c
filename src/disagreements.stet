// The pairs on which one department prefers one sketch, and another prefers the other.
import ./tally { all_pairs, Pair, Tally }

pub data DepartmentTally { department: Text, tally: Tally }

// A department in which more people chose a sketch than chose its rival.
pub data Support { department: Text, votes_for: Int, votes_against: Int }
  where votes_for > votes_against

pub data Side { sketch: Int, preferred_by: List<Support> }
pub data Disagreement { first: Side, second: Side }

spec fn prefers(it: DepartmentTally, sketch: Int, rival: Int) -> Bool {
  0 <= sketch < it.tally.size
    and 0 <= rival < it.tally.size
    and it.tally.counts[sketch][rival] > it.tally.counts[rival][sketch]
}

spec fn is_support_of(support: Support, it: DepartmentTally, sketch: Int, rival: Int) -> Bool {
  prefers(it, sketch, rival)
    and support.department == it.department
    and support.votes_for == it.tally.counts[sketch][rival]
    and support.votes_against == it.tally.counts[rival][sketch]
}

// Whether the side names just the departments that prefer its sketch, each with its own votes.
spec fn is_true_side(side: Side, rival: Int, departments: [DepartmentTally]) -> Bool {
  (every support in side.preferred_by {
    any it in departments { is_support_of(support, it, side.sketch, rival) }
  })
    and every it in departments {
      if prefers(it, side.sketch, rival) {
        any support in side.preferred_by { is_support_of(support, it, side.sketch, rival) }
      }
    }
}

spec fn is_disputed(pair: Pair, departments: [DepartmentTally]) -> Bool {
  (any it in departments { prefers(it, pair.low, pair.high) })
    and any it in departments { prefers(it, pair.high, pair.low) }
}

// The sharpest come first, since a lead of one vote may well be chance.
pub fn find(sketch_count: Int, departments: [DepartmentTally]) -> List<Disagreement> {
  claim every found in result { 0 <= found.first.sketch < found.second.sketch < sketch_count }
  claim every pair: Pair {
    (pair.high < sketch_count and is_disputed(pair, departments)) == any found in result {
      found.first.sketch == pair.low and found.second.sketch == pair.high
    }
  }

  claim every found in result {
    is_true_side(found.first, found.second.sketch, departments)
      and is_true_side(found.second, found.first.sketch, departments)
  }

  all_pairs(sketch_count)
    .filter_map(pair => disagreement_on(pair, departments))
    .sorted_by(found => -min(found.first.lead(), found.second.lead()))
}

fn disagreement_on(pair: Pair, departments: [DepartmentTally]) -> Disagreement? {
  claim (result is not none) == is_disputed(pair, departments)
  claim if result is some(found) {
    found.first.sketch == pair.low
      and found.second.sketch == pair.high
      and is_true_side(found.first, pair.high, departments)
      and is_true_side(found.second, pair.low, departments)
  }

  first = side_for(pair.low, pair.high, departments)
  second = side_for(pair.high, pair.low, departments)
  if first.preferred_by.is_empty() or second.preferred_by.is_empty() { return none }
  Disagreement { first, second }
}

fn side_for(sketch: Int, rival: Int, departments: [DepartmentTally]) -> Side {
  claim result.sketch == sketch and is_true_side(result, rival, departments)

  preferred_by = departments.filter_map((DepartmentTally { department, tally }) => {
    (votes_for, votes_against) = (tally.counts[sketch][rival], tally.counts[rival][sketch])
    if votes_for > votes_against { Support { department, votes_for, votes_against } } else { none }
  })

  Side { sketch, preferred_by }
}

fn Side.lead(self) -> Int {
  @preferred_by.sum(support => support.votes_for - support.votes_against)
}
