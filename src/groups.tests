import graph
import ./samples { SampleChoice, SampleSketch, sample_tally }

test "a chain counts whichever way its links point" {
  labels = group_labels(Tally.of(6, [(0, 1), (2, 1), (4, 3)]))
  expect labels[0] == labels[2] and labels[3] == labels[4]
  expect Set.of(labels).size == 3
}

test "a group is what a search along the choices reaches" (
  choices: List<SampleChoice>,
  start: SampleSketch,
) {
  reached = graph.reachable([Int(start)], sketch => choices.filter_map(choice => {
    if choice.winner == sketch {
      Int(choice.loser)
    } else if choice.loser == sketch {
      Int(choice.winner)
    } else {
      none
    }
  }))

  labels = group_labels(sample_tally(choices))
  for sketch, label in labels { expect (label == labels[start]) == reached.has(sketch) }
}
