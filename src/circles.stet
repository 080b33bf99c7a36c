// Circular preferences, as when most people prefer A to B, B to C, and C to A. No order agrees with
// all of those, so a ranking hides them.
import graph
import ./tally { Tally }

// One link of a circle, with how many chose each way.
pub data Majority { winner: Int, loser: Int, votes_for: Int, votes_against: Int }

// Returns a shortest circle through each sketch that's on one, since there can be far too many to
// list them all. Each link's loser is the next one's winner.
pub fn find(tally: Tally) -> List<List<Majority>> {
  beats = graph.Graph.filled_by(tally.size, (edges, winner) => {
    for loser in 0..tally.size {
      if tally.counts[winner][loser] > tally.counts[loser][winner] { edges.add(loser) }
    }
  })

  var found = List<List<Majority>>()
  for sketch in 0..tally.size {
    path = beats.shortest_path(sketch, end => end == sketch) else continue
    circle = List.filled_by(path.size - 1, at => majority(tally, path[at], path[at + 1]))
    is_known = found.any(known => circle.all(link => known.has(link)))
    if not is_known { found.push(circle) }
  }

  found
}

fn majority(tally: Tally, winner: Int, loser: Int) -> Majority {
  Majority {
    winner,
    loser,
    votes_for: tally.counts[winner][loser],
    votes_against: tally.counts[loser][winner],
  }
}
