// The routes that report what a round's choices add up to.
import error
import json { Json }
import server/http { Request, SignedIn, Staff }
import server/members { Members }
import server/verbs { Verbs }
import ./circles { Majority }
import ./colleagues
import ./disagreements { Disagreement }
import ./groups { group_labels, is_compared }
import ./ranking { Odds, Standing }
import ./rounds { is_from, Paging, sketch_view, SketchView }
import ./sketches { Round }
import ./state { Comment, database, State }
import ./tally { Pair, Tally }
import ./turnout { DepartmentTurnout }

pub fn add_routes(edit router: http.Router<Text>) {
  router.read("GET /api/rounds/:id/ranking", show_ranking)
  router.read("GET /api/rounds/:id/report", show_report)
  router.read("GET /api/rounds/:id/comments", list_comments)
  router.read("GET /api/rounds/:id/turnout", show_turnout)
}

pub data StandingView {
  sketch: SketchView,
  rank: Int,
  strength: F64,
  wins: Int,
  losses: Int,
  against: List<Odds>,
}

fn standing_view(round: Round, standing: Standing) -> StandingView {
  Standing { sketch, rank, strength, wins, losses, against } = standing
  StandingView { sketch: sketch_view(round, sketch), rank, strength, wins, losses, against }
}

fn group_view(round: Round, group: [Standing]) -> List<StandingView> {
  claim result.size == group.size
  claim every at, it in result {
    is_from(it.sketch, round)
      and it.sketch.id == group[at].sketch
      and it.rank == group[at].rank
      and it.wins == group[at].wins
      and it.losses == group[at].losses
  }

  group.map(standing => standing_view(round, standing))
}

// A sketch that's in no choice is `unranked`, since first place in a group of one would mislead.
pub data RankingView {
  groups: List<List<StandingView>>,
  unranked: List<SketchView>,
  not_yet_comparable: List<(Int, Int)>,
}

pub RankingView is Json

pub fn ranking_view(state: State, caller: SignedIn<Text>, id: Str) -> RankingView {
  claim succeeds == state.may_see_ranking(caller, id)
  claim if succeeds {
    state.rounds.row(id) is some(posted)
      and state.tally_for(caller, id) returns counted
      and identical(result, view_of(posted, counted))
  }

  view_of(error.found(state.rounds.get(id)), state.tally_for(caller, id))
}

fn view_of(round: Round, tally: Tally) -> RankingView {
  proved require tally.size == round.sketches.size

  // Each sketch is shown with its own title, link, wins and losses.
  claim every sketch in result.unranked { is_from(sketch, round) }
  claim every group in result.groups {
    every it in group {
      is_from(it.sketch, round)
        and it.wins == tally.counts[it.sketch.id].sum()
        and it.losses == tally.counts.sum(row => row[it.sketch.id])
    }
  }

  // A sketch is ranked if it has been compared with another, and is otherwise listed as unranked.
  claim every sketch in 0..tally.size {
    is_compared(tally, sketch) == any group in result.groups {
      any it in group { it.sketch.id == sketch }
    }
  }

  claim every sketch in 0..tally.size {
    is_compared(tally, sketch) != any it in result.unranked { it.id == sketch }
  }

  // No sketch is shown twice, and each group is in order of rank.
  claim result.unranked.all_distinct(it => it.id)
  claim every group in result.groups {
    every j in 0..group.size {
      every i in 0..j {
        group[i].rank <= group[j].rank and group[i].sketch.id != group[j].sketch.id
      }
    }
  }

  // Two sketches are ranked together if a chain joins them, and are not yet comparable if none
  // does.
  claim every i, group in result.groups {
    every j, other in result.groups {
      every a in group {
        every b in other {
          (i == j) == (group_labels(tally)[a.sketch.id] == group_labels(tally)[b.sketch.id])
        }
      }
    }
  }

  claim every a: Int {
    every b: Int {
      result.not_yet_comparable.has((a, b))
        == (0 <= a < b < tally.size and group_labels(tally)[a] != group_labels(tally)[b])
    }
  }

  ranked = ranking.rank(tally)
  joined = ranked.groups.filter(group => group.size > 1)
  alone = ranked.groups.filter(group => group.size == 1)
  groups = joined.map(group => group_view(round, group))
  unranked = alone.map(group => sketch_view(round, group[0].sketch))
  apart = ranked.not_yet_comparable.map(pair => (pair.low, pair.high))

  // These steps carry the claims of `rank` through the filters and the maps.
  prove every i, group in joined {
    identical(groups[i], group_view(round, group)) and groups[i].size == group.size
  }

  prove every i, group in joined {
    every k, it in group { groups[i][k].sketch.id == it.sketch }
  }

  prove every i, group in groups {
    every k, it in group { joined[i][k].sketch == it.sketch.id }
  }

  prove every i, group in alone { unranked[i].id == group[0].sketch }
  prove every sketch in 0..tally.size {
    if is_compared(tally, sketch) {
      any group in joined {
        any it in group { it.sketch == sketch }
      }
    }
  }

  prove every sketch in 0..tally.size {
    if not is_compared(tally, sketch) {
      any group in alone { group[0].sketch == sketch }
    }
  }

  prove every high in 0..tally.size {
    every low in 0..high {
      ranked.not_yet_comparable.has(Pair { low, high })
        == (group_labels(tally)[low] != group_labels(tally)[high])
    }
  }

  RankingView { groups, unranked, not_yet_comparable: apart }
}

fn show_ranking(caller: SignedIn<Text>, request: Request, id: Str) -> RankingView {
  database.read(request, state => ranking_view(state, caller, id))
}

// What only the designer sees.
pub data Report { circles: List<List<Majority>>, disagreements: List<Disagreement> }
pub Report is Json

pub fn report(state: State, designer: Staff<Text>, id: Str) -> Report {
  tally = state.tally_for(http.caller_of_staff(designer), id)
  departments = state.department_tallies(designer, id)
  Report {
    circles: circles.find(tally),
    disagreements: disagreements.find(tally.size, departments),
  }
}

fn show_report(designer: Staff<Text>, request: Request, id: Str) -> Report {
  database.read(request, state => report(state, designer, id))
}

data CommentView { winner: Int, loser: Int, department: Text, text: Text }
data CommentList { comments: List<CommentView>, next: Text? }
CommentList is Json { writes_null = true }

fn list_comments(designer: Staff<Text>, request: Request, id: Str, paging: Paging) -> CommentList {
  page = database.read(request, state => state.comments_on(designer, id, paging.from, paging.limit))
  comments = page.items.map((Comment { choice, text }) => {
    CommentView { winner: choice.winner, loser: choice.loser, department: choice.department, text }
  })

  CommentList { comments, next: page.next }
}

pub data TurnoutView { departments: List<DepartmentTurnout> }
pub TurnoutView is Json

pub fn turnout_view(
  state: State,
  accounts: Members,
  designer: Staff<Text>,
  id: Str,
) -> TurnoutView {
  present = colleagues.present_departments(state, accounts)
  TurnoutView { departments: state.turnout_of(designer, id, present) }
}

fn show_turnout(designer: Staff<Text>, request: Request, id: Str) -> TurnoutView {
  accounts = database.members()
  database.read(request, state => turnout_view(state, accounts, designer, id))
}
