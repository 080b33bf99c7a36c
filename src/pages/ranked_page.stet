// The page with a round's ranking. The designer's also has the turnout, her report and the
// comments.
import error
import markup
import server/http { MaybeStaff, Request, Response }
import server/store
import server/verbs { Verbs }
import ./layout { sketch_link }
import ./notices { Unsaved }
import ./turnout_table
import /src/circles { Majority }
import /src/disagreements { Disagreement, Side }
import /src/feed
import /src/results { RankingView, StandingView }
import /src/rounds { Paging, sketch_view }
import /src/sketches { Round }
import /src/state { Comment, database }

pub fn add_routes(edit router: http.Router<Text>) { router.read("GET /rounds/:id/ranking", show) }

fn show(
  viewer: MaybeStaff<Text>,
  request: Request,
  id: Str,
  paging: Paging,
  unsaved: Unsaved,
) -> Response {
  accounts = database.members()
  database.read(request, state => {
    round = error.found(state.rounds.get(id))
    notice = notices.why_unsaved(state, viewer.caller, id, round, unsaved)
    if state.has_missed(viewer.caller, id) {
      return notices.closed_page(feed.progress(state, viewer.caller, id), 403, notice)
    }

    ranking = results.ranking_view(state, viewer.caller, id)
    labels = List.filled_by(round.sketches.size, sketch => sketch_label(viewer, id, round, sketch))
    var parts: List<Html> = [notice, ranking_section(ranking, labels)]
    if viewer.staff is some(designer) {
      parts.insert(0, open_or_closed(id, round))
      parts.push(turnout_table.section(results.turnout_view(state, accounts, designer, id)))
      report = results.report(state, designer, id)
      parts.push(circles_section(round, report.circles))
      parts.push(disagreements_section(round, report.disagreements))
      parts.push(
        comments_section(round, state.comments_on(designer, id, paging.from, paging.limit))
      )
    }

    layout.respond(round.title, "{parts}")
  })
}

fn open_or_closed(id: Str, round: Round) -> Html {
  if not round.is_open { return layout.notice("This round is closed.") }
  "<p>This round is open. <a href='/rounds/{id}/close'>Close round</a></p>"
}

fn sketch_label(viewer: MaybeStaff<Text>, id: Str, round: Round, sketch: Int) -> Html {
  link = sketch_link(sketch_view(round, sketch))
  if round.withdrawn.has(sketch) { return "{link} <b class='note'>withdrawn</b>" }
  if viewer.staff is none or not round.is_open { return link }
  "{link} <a class='note' href='/rounds/{id}/sketches/{sketch}/withdraw'>Withdraw</a>"
}

// `labels` has what to show for each sketch, by its id.
fn ranking_section(ranking: RankingView, labels: [Html]) -> Html {
  var parts = List<Html>()
  is_split = ranking.groups.size > 1
  if is_split {
    parts.push("<p>These groups are <b>not yet comparable</b>: no chain of choices joins them.</p>")
  }

  for at, group in ranking.groups {
    if is_split { parts.push("<h2>Group {at + 1}</h2>") }
    parts.push(group_table(group, labels))
  }

  if not ranking.unranked.is_empty() {
    unranked = ranking.unranked.map(sketch => labels[sketch.id])
    parts.push(list_section("Not yet comparable with any other", unranked))
  }

  "{parts}"
}

fn group_table(group: [StandingView], labels: [Html]) -> Html {
  rows = List.filled_by(group.size, at => standing_row(group, at, labels[group[at].sketch.id]))
  """
    <table>
      <tr><th>Rank<th>Sketch<th>Strength<th>Wins<th>Losses<th>Truly ahead of the next</tr>
      {rows}
    </table>
    <p class="note">With twice another's strength, a sketch should beat it 2 times in 3.</p>
    """
}

fn standing_row(group: [StandingView], at: Int, label: Html) -> Html {
  StandingView { rank, strength, wins, losses, against, .. } = group[at]
  next = against.first_where(odds => odds.other == group.get(at + 1)?.sketch.id)
  """
    <tr>
      <td>{rank}<td>{label}
      <td><meter value="{(strength / group[0].strength).to_fixed(3)}"></meter>{strength_text(strength)}
      <td>{wins}<td>{losses}<td>{next.map(odds => likelihood(odds.chance_stronger)) else ""}
    </tr>
    """
}

// Strengths are compared by their ratio, so even a tiny one keeps two significant digits.
fn strength_text(strength: F64) -> Text {
  places = (1.0 - strength.log10().floor()).to_int() else panic("a strength is positive and finite")
  strength.to_fixed(max(2, places))
}

fn likelihood(chance: F64) -> Text {
  if chance > 0.99 { "over 99% likely" } else { "{(chance * 100.0).to_fixed(0)}% likely" }
}

const chance_warning: Html =
  "<p>With few votes, these often arise by chance, even when everyone has the same taste.</p>"

fn circles_section(round: Round, found: [List<Majority>]) -> Html {
  var items = List<Html>()
  for circle in found {
    var links = List<Html>()
    for link in circle {
      (winner, loser) = (name_of(round, link.winner), name_of(round, link.loser))
      links.push("{winner} beats {loser} {link.votes_for}–{link.votes_against}. ")
    }

    items.push("{links}")
  }

  list_section("Circular preferences", items, chance_warning)
}

fn disagreements_section(round: Round, found: [Disagreement]) -> Html {
  var items = List<Html>()
  for it in found {
    items.push("{describe_side(round, it.first)}, but {describe_side(round, it.second)}.")
  }

  list_section("Where departments disagree", items, chance_warning)
}

fn describe_side(round: Round, side: Side) -> Html {
  supporters = side.preferred_by.map(it => "{it.department} ({it.votes_for}–{it.votes_against})")
  "{name_of(round, side.sketch)} wins in {supporters.join(" and ")}"
}

fn comments_section(round: Round, page: store.Page<Comment>) -> Html {
  var items = List<Html>()
  for comment in page.items {
    Comment { choice, text } = comment
    (winner, loser) = (name_of(round, choice.winner), name_of(round, choice.loser))
    items.push(
      "<q>{text}</q><br><span class='note'>{choice.department}, choosing {winner} over {loser}</span>"
    )
  }

  if page.next is some(cursor) { items.push("<a href='?from={cursor}'>Older comments</a>") }
  list_section("Comments", items)
}

fn name_of(round: Round, sketch: Int) -> Html { "<b>{round.sketches[sketch].title}</b>" }

// The preface is left out if there are no items.
fn list_section(heading: Str, items: [Html], preface: Html = "") -> Html {
  if items.is_empty() { return "<h2>{heading}</h2><p class='note'>None so far.</p>" }
  var entries = List<Html>()
  for item in items { entries.push("<li>{item}</li>") }
  "<h2>{heading}</h2>{preface}<ul>{entries}</ul>"
}
