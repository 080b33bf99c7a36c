// The pairs on which one department prefers one sketch, and another prefers the other.
import ./tally { all_pairs, Pair, Tally }

pub data DepartmentTally { department: Text, tally: Tally }

// A department in which more people chose a sketch than chose its rival.
pub data Support { department: Text, votes_for: Int, votes_against: Int }
  where votes_for > votes_against

pub data Side { sketch: Int, preferred_by: List<Support> }
pub data Disagreement { first: Side, second: Side }

// The sharpest come first, since a lead of one vote may well be chance.
pub fn find(sketch_count: Int, departments: [DepartmentTally]) -> List<Disagreement> {
  all_pairs(sketch_count)
    .filter_map(pair => disagreement_on(pair, departments))
    .sorted_by(found => -min(found.first.lead(), found.second.lead()))
}

fn disagreement_on(pair: Pair, departments: [DepartmentTally]) -> Disagreement? {
  first = side_for(pair.low, pair.high, departments)
  second = side_for(pair.high, pair.low, departments)
  if first.preferred_by.is_empty() or second.preferred_by.is_empty() { return none }
  Disagreement { first, second }
}

fn side_for(sketch: Int, rival: Int, departments: [DepartmentTally]) -> Side {
  preferred_by = departments.filter_map((DepartmentTally { department, tally }) => {
    (votes_for, votes_against) = (tally.counts[sketch][rival], tally.counts[rival][sketch])
    if votes_for > votes_against { Support { department, votes_for, votes_against } } else { none }
  })

  Side { sketch, preferred_by }
}

fn Side.lead(self) -> Int {
  @preferred_by.sum(support => support.votes_for - support.votes_against)
}
