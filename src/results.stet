// The routes that report what a round's choices add up to.
import error
import json { Json }
import server/http { Request, SignedIn, Staff }
import server/verbs { Verbs }
import ./circles { Majority }
import ./disagreements { Disagreement }
import ./ranking { Odds, Standing }
import ./rounds { Paging, sketch_view, SketchView }
import ./sketches { Round }
import ./state { Comment, database, State }

pub fn add_routes(edit router: http.Router<Text>) {
  router.read("GET /api/rounds/:id/ranking", show_ranking)
  router.read("GET /api/rounds/:id/report", show_report)
  router.read("GET /api/rounds/:id/comments", list_comments)
}

pub data StandingView {
  sketch: SketchView,
  rank: Int,
  strength: F64,
  wins: Int,
  losses: Int,
  against: List<Odds>,
}

fn standing_view(round: Round, standing: Standing) -> StandingView {
  Standing { sketch, rank, strength, wins, losses, against } = standing
  StandingView { sketch: sketch_view(round, sketch), rank, strength, wins, losses, against }
}

// A sketch that's in no choice is `unranked`, since first place in a group of one would mislead.
pub data RankingView {
  groups: List<List<StandingView>>,
  unranked: List<SketchView>,
  not_yet_comparable: List<(Int, Int)>,
}

pub RankingView is Json

pub fn ranking_view(state: State, caller: SignedIn<Text>, id: Str) -> RankingView {
  round = error.found(state.rounds.get(id))
  ranked = ranking.rank(state.tally_for(caller, id))
  groups = ranked.groups.map(group => group.map(standing => standing_view(round, standing)))
  RankingView {
    groups: groups.filter(group => group.size > 1),
    unranked: groups.filter(group => group.size == 1).map(group => group[0].sketch),
    not_yet_comparable: ranked.not_yet_comparable.map(pair => (pair.low, pair.high)),
  }
}

fn show_ranking(caller: SignedIn<Text>, request: Request, id: Str) -> RankingView {
  database.read(request, state => ranking_view(state, caller, id))
}

// What only the designer sees.
pub data Report { circles: List<List<Majority>>, disagreements: List<Disagreement> }
pub Report is Json

pub fn report(state: State, designer: Staff<Text>, id: Str) -> Report {
  tally = state.tally_for(http.caller_of_staff(designer), id)
  departments = state.department_tallies(designer, id)
  Report {
    circles: circles.find(tally),
    disagreements: disagreements.find(tally.size, departments),
  }
}

fn show_report(designer: Staff<Text>, request: Request, id: Str) -> Report {
  database.read(request, state => report(state, designer, id))
}

data CommentView { winner: Int, loser: Int, department: Text, text: Text }
data CommentList { comments: List<CommentView>, next: Text? }
CommentList is Json { writes_null = true }

fn list_comments(designer: Staff<Text>, request: Request, id: Str, paging: Paging) -> CommentList {
  page = database.read(request, state => state.comments_on(designer, id, paging.from, paging.limit))
  comments = page.items.map((Comment { choice, text }) => {
    CommentView { winner: choice.winner, loser: choice.loser, department: choice.department, text }
  })

  CommentList { comments, next: page.next }
}
