// The strengths and chances in these tests were worked out separately, by gradient ascent.
import server/scenarios { Reply, TestClient }
import ./reader { attributes, lines, links }
import /src/scenes {
  answer_pairs, choose, log_in, new_colleague, offered, post_logo, post_round, PostedRound,
  set_up_team, with_server,
}
import /src/ranking
import /src/rounds { SketchView }
import /src/sketches { SketchCount }
import /src/tally { Tally }

with scenarios

// Makes these choices of (winner, loser), in whatever order the pairs are offered. The comment goes
// with a choice of sketch 2 over sketch 1.
fn make_choices(
  colleague: TestClient,
  round: PostedRound,
  choices: [(Int, Int)],
  comment: Str = "",
) {
  for _ in choices {
    (low, high) = offered(colleague, round)
    (winner, loser) = if choices.has((low, high)) { (low, high) } else { (high, low) }
    text = if (winner, loser) == (2, 1) { comment } else { "" }
    expect choose(colleague, round, winner, loser, text).status() == 201
  }
}

fn ranked_page_of(round: PostedRound) -> Text { "{round.page}/ranking" }

test "the ranked page waits for a finished share, and only the designer's has the report" {
  with_server(() => {
    dee = log_in("dee")
    (ann, bo) = (new_colleague(dee, "ann"), new_colleague(dee, "bo", "<i>it"))
    round = post_round(dee, 2, title: "<i>Logo")
    page = "{round.page}/ranking"
    expect dee.get(page).contains("Not yet comparable") and not dee.get(page).contains("<th>Rank")
    for winner, colleague in [ann, bo] {
      _ = offered(colleague, round)
      expect colleague.get(page).status() == 403
      _ = choose(colleague, round, winner, 1 - winner, "<i>Bolder")
    }

    expect ann.get(page).contains("<td>1<td>1<td>50% likely")
    for private in ["Bolder", "wins in sales (1–0)", "Circular preferences"] {
      expect dee.get(page).contains(private) and not ann.get(page).contains(private)
    }

    expect not dee.get(page).body.contains("<i>")
  })
}

test "the ranked page has each number under its heading, and each winner before its loser" {
  with_server(() => {
    dee = log_in("dee")
    (ann, round) = (new_colleague(dee, "ann"), post_round(dee, 3))
    make_choices(ann, round, [(0, 1), (1, 2), (2, 0)])
    make_choices(new_colleague(dee, "bo"), round, [(0, 1), (1, 2), (2, 0)])
    make_choices(new_colleague(dee, "cy", "it"), round, [(0, 1), (2, 1), (0, 2)], "Bolder")

    ranking: List<Text> = [
      "Logo",
      "| Rank | Sketch | Strength | Wins | Losses | Truly ahead of the next",
      "| 1 | Logo 0 | 1.51 | 4 | 2 | 67% likely",
      "| 2 | Logo 2 | 1.00 | 3 | 3 | 67% likely",
      "| 3 | Logo 1 | 0.66 | 2 | 4 |",
      "With twice another's strength, a sketch should beat it 2 times in 3.",
    ]
    report: List<Text> = [
      "Turnout",
      "| Department | Finished | Partway | People",
      "| it | 1 | 0 | 1",
      "| sales | 2 | 0 | 2",
      "Each person counts where they made most of their choices. People are those who are there now.",
      "Circular preferences",
      by_chance,
      "Logo 0 beats Logo 1 3–0. Logo 1 beats Logo 2 2–1. Logo 2 beats Logo 0 2–1.",
      "Where departments disagree",
      by_chance,
      "Logo 0 wins in it (1–0), but Logo 2 wins in sales (2–0).",
      "Logo 1 wins in sales (2–0), but Logo 2 wins in it (1–0).",
      "Comments",
      "Bolder",
      "it, choosing Logo 2 over Logo 1",
    ]
    expect lines(ann.get(ranked_page_of(round))) == ranking
    var for_designer = ranking + report
    for_designer[2] = "| 1 | Logo 0 Withdraw | 1.51 | 4 | 2 | 67% likely"
    for_designer[3] = "| 2 | Logo 2 Withdraw | 1.00 | 3 | 3 | 67% likely"
    for_designer[4] = "| 3 | Logo 1 Withdraw | 0.66 | 2 | 4 |"
    for_designer.insert(1, "This round is open. Close round")
    expect lines(dee.get(ranked_page_of(round))) == for_designer
    expect links(ann.get(ranked_page_of(round)))[1] == ("Logo 0", "https://example.com/0")
    expect attributes(ann.get(ranked_page_of(round)), "meter", "value")
      == ["1.000", "0.660", "0.436"]
  })
}

test "before anyone is invited, each part of the designer's page says that it's empty" {
  with_server(() => {
    dee = log_in("dee")
    round = post_logo(dee)
    expect lines(dee.get(ranked_page_of(round))) == [
      "Logo",
      "This round is open. Close round",
      "Not yet comparable with any other",
      "Fox Withdraw",
      "Owl Withdraw",
      "Wave Withdraw",
      "Turnout",
      "There's nobody to count yet.",
      "Circular preferences",
      "None so far.",
      "Where departments disagree",
      "None so far.",
      "Comments",
      "None so far.",
    ]
    expect dee.get("{round.api}/turnout").json_at("departments") == "[]"
  })
}

test "someone who has finished sees a later choice by reloading, but not its comment or maker" {
  with_server(() => {
    dee = set_up_team()
    (ann, bob, round) = (log_in("ann"), log_in("bob"), post_logo(dee, 2, share: 1))
    for colleague in [ann, bob] { _ = offered(colleague, round) }
    expect choose(ann, round, 0, 1).status() == 201
    expect lines(ann.get(ranked_page_of(round)))[2..4]
      == ["| 1 | Fox | 2.10 | 1 | 0 | 78% likely", "| 2 | Owl | 0.48 | 0 | 1 |"]

    expect choose(bob, round, 1, 0, "calmer").status() == 201
    reloaded = ann.get(ranked_page_of(round))
    expect lines(reloaded)[2..4]
      == ["| 1 | Fox | 1.00 | 1 | 1 | 50% likely", "| 1 | Owl | 1.00 | 1 | 1 |"]
    expect not reloaded.contains("calmer") and not reloaded.contains("bob")
  })
}

const by_chance =
  "With few votes, these often arise by chance, even when everyone has the same taste."

// The line above each warning about chance.
fn warned_headings(page: Reply) -> List<Text> {
  shown = lines(page)
  var headings = List<Text>()
  for at, line in shown {
    if line == by_chance { headings.push(shown[at - 1]) }
  }

  headings
}

test "a circle or a disagreement comes with a warning about chance" {
  with_server(() => {
    dee = log_in("dee")
    round = post_logo(dee)
    expect warned_headings(dee.get(ranked_page_of(round))) == []
    make_choices(new_colleague(dee, "ann", "Sales"), round, [(0, 1), (1, 2), (2, 0)])
    expect warned_headings(dee.get(ranked_page_of(round))) == ["Circular preferences"]
    make_choices(new_colleague(dee, "bob", "Legal"), round, [(1, 0), (2, 1), (0, 2)])
    expect warned_headings(dee.get(ranked_page_of(round))) == ["Where departments disagree"]

    report = dee.get("{round.api}/report")
    expect report.int_at("disagreements.size") == 3 and report.int_at("circles.size") == 0
  })
}

// `prefers_lower` is for each of the three pairs.
data Voter { is_in_sales: Bool, prefers_lower: [Bool; 3] }
type Voters = List<Voter> where it.size <= 4

test "whatever people choose, just the findings that list something have the warning" (
  voters: Voters,
) {
  set_time_limit(120s)
  with_server(() => {
    dee = log_in("dee")
    round = post_round(dee, 3)
    for at, voter in voters {
      colleague =
        new_colleague(dee, "person {at}", if voter.is_in_sales { "sales" } else { "legal" })
      var choices = List<(Int, Int)>()
      for pair, (low, high) in [(0, 1), (0, 2), (1, 2)] {
        choices.push(if voter.prefers_lower[pair] { (low, high) } else { (high, low) })
      }

      make_choices(colleague, round, choices, "Bolder")
      expect warned_headings(colleague.get(ranked_page_of(round))) == []
    }

    report = dee.get("{round.api}/report")
    var expected = List<Text>()
    if report.int_at("circles.size") > 0 { expected.push("Circular preferences") }
    if report.int_at("disagreements.size") > 0 { expected.push("Where departments disagree") }
    expect warned_headings(dee.get(ranked_page_of(round))) == expected
  })
}

test "the ranked page keeps apart the sketches that no chain joins" {
  with_server(() => {
    dee = log_in("dee")
    (ann, bo, round) = (new_colleague(dee, "ann"), new_colleague(dee, "bo"), post_round(dee, 5, 1))
    expect offered(ann, round) == (0, 1) and offered(bo, round) == (2, 3)
    for colleague in [ann, bo] { answer_pairs(colleague, round, 1) }
    expect lines(ann.get(ranked_page_of(round))).filter(line => not line.contains("trength")) == [
      "Logo",
      "These groups are not yet comparable: no chain of choices joins them.",
      "Group 1",
      "| 1 | Logo 1 | 2.10 | 1 | 0 | 78% likely",
      "| 2 | Logo 0 | 0.48 | 0 | 1 |",
      "Group 2",
      "| 1 | Logo 3 | 2.10 | 1 | 0 | 78% likely",
      "| 2 | Logo 2 | 0.48 | 0 | 1 |",
      "Not yet comparable with any other",
      "Logo 4",
    ]
  })
}

test "when ten people agree about eight sketches, the last still has a strength" {
  with_server(() => {
    dee = log_in("dee")
    round = post_round(dee, 8)
    for person in 0..10 {
      answer_pairs(new_colleague(dee, "person {person}"), round, 10)
    }

    expect lines(dee.get(ranked_page_of(round)))[10].starts_with("| 8 | Logo 0 Withdraw | 0.004")
  })
}

test "a link leads from the newest comments to the older ones" {
  with_server(() => {
    dee = log_in("dee")
    round = post_round(dee, 2)
    for winner, name in ["ann", "bo"] {
      colleague = new_colleague(dee, name)
      _ = offered(colleague, round)
      _ = choose(colleague, round, winner, 1 - winner, "I like {winner}")
    }

    newest = dee.get("{ranked_page_of(round)}?limit=1")
    expect lines(newest).last_items(4)
      == ["Comments", "I like 1", "sales, choosing Logo 1 over Logo 0", "Older comments"]
    older = dee.get(ranked_page_of(round) + links(newest).last_items(1)[0].1)
    expect lines(older).last_items(3)
      == ["Comments", "I like 0", "sales, choosing Logo 0 over Logo 1"]
  })
}

test "each strength on the page is within 5% of the fitted one, however far apart they are" (
  sketch_count: SketchCount,
  extra_people: u16,
) {
  var tally = Tally(max(2, sketch_count))
  for loser in 1..tally.size { tally.counts[loser - 1][loser] = 1 + Int(extra_people) }
  group = ranking.rank(tally).groups[0].map(it => StandingView {
    sketch: SketchView { id: it.sketch, title: "Logo", link: "https://example.com" },
    rank: it.rank,
    strength: it.strength,
    wins: it.wins,
    losses: it.losses,
    against: it.against,
  })

  for at, standing in group {
    row = standing_row(group, at, "Logo").into_text()
    shown =
      row.cut_text("</meter>").1?.cut('<').0.trim().to_float() else panic("there's no strength")
    expect 0.95 <= shown / standing.strength <= 1.05
  }
}

test likelihood {
  0.5   => "50% likely"
  0.99  => "99% likely"
  0.999 => "over 99% likely"
}
