// Which sketches can be compared. Two can if a chain of comparisons joins them, whoever won each.
import ./tally { Tally }

// Whether `side` splits the sketches in two, with no comparison between the two parts. Two sketches
// have no chain of comparisons between them just when some such split separates them.
pub spec fn is_clean_split(tally: Tally, side: Set<Int>) -> Bool {
  every a in 0..tally.size {
    every b in 0..tally.size {
      if tally.counts[a][b] > 0 { side.has(a) == side.has(b) }
    }
  }
}

pub spec fn is_compared(tally: Tally, sketch: Int) -> Bool {
  0 <= sketch < tally.size and any other in 0..tally.size {
    other != sketch and (tally.counts[sketch][other] > 0 or tally.counts[other][sketch] > 0)
  }
}

// Returns a label for each sketch, which it shares with just those that it can be compared with.
pub fn group_labels(tally: Tally) -> List<Int> {
  claim result.size == tally.size

  // The ends of a chain have the same label, since the ends of each link do.
  claim every a in 0..tally.size {
    every b in 0..tally.size {
      if tally.counts[a][b] > 0 { result[a] == result[b] }
    }
  }

  // Sketches with no chain between them have different labels.
  claim every side: Set<Int> {
    if is_clean_split(tally, side) {
      every a in 0..tally.size {
        every b in 0..tally.size {
          if side.has(a) != side.has(b) { result[a] != result[b] }
        }
      }
    }
  }

  // A sketch that has never been compared has a label to itself.
  claim every a in 0..tally.size {
    every b in 0..tally.size {
      if a != b and result[a] == result[b] { is_compared(tally, a) }
    }
  }

  var labels = List.filled_by(tally.size, sketch => sketch)
  for winner in 0..tally.size {
    invariant labels.size == tally.size

    // Each comparison that has been looked at is inside one group.
    invariant every a in 0..winner {
      every b in 0..tally.size {
        if tally.counts[a][b] > 0 { labels[a] == labels[b] }
      }
    }

    // A label is one of its group's own sketches, so no clean split parts a sketch from its label.
    invariant every side: Set<Int> {
      if is_clean_split(tally, side) {
        every a, label in labels { side.has(a) == side.has(label) }
      }
    }

    // Only a comparison makes a sketch take another's label, or lend its own.
    invariant every a, label in labels {
      label == a or (is_compared(tally, a) and is_compared(tally, label))
    }

    for loser in 0..tally.size {
      (kept, replaced) = (labels[winner], labels[loser])
      if tally.counts[winner][loser] > 0 and kept != replaced {
        labels = labels.map(label => if label == replaced { kept } else { label })
      }
    }
  }

  labels
}
