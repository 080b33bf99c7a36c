// The routes that report what a round's choices add up to.
import error
import json { Json }
import server/http { Request, SignedIn }
import server/verbs { Verbs }
import ./ranking { Odds, Standing }
import ./rounds { sketch_view, SketchView }
import ./sketches { Round }
import ./state { database, State }

pub fn add_routes(edit router: http.Router<Text>) {
  router.read("GET /api/rounds/:id/ranking", show_ranking)
}

pub data StandingView {
  sketch: SketchView,
  rank: Int,
  strength: F64,
  wins: Int,
  losses: Int,
  against: List<Odds>,
}

fn standing_view(round: Round, standing: Standing) -> StandingView {
  Standing { sketch, rank, strength, wins, losses, against } = standing
  StandingView { sketch: sketch_view(round, sketch), rank, strength, wins, losses, against }
}

// A sketch that's in no choice is `unranked`, since first place in a group of one would mislead.
pub data RankingView {
  groups: List<List<StandingView>>,
  unranked: List<SketchView>,
  not_yet_comparable: List<(Int, Int)>,
}

pub RankingView is Json

pub fn ranking_view(state: State, caller: SignedIn<Text>, id: Str) -> RankingView {
  round = error.found(state.rounds.get(id))
  ranked = ranking.rank(state.tally_for(caller, id))
  groups = ranked.groups.map(group => group.map(standing => standing_view(round, standing)))
  RankingView {
    groups: groups.filter(group => group.size > 1),
    unranked: groups.filter(group => group.size == 1).map(group => group[0].sketch),
    not_yet_comparable: ranked.not_yet_comparable.map(pair => (pair.low, pair.high)),
  }
}

fn show_ranking(caller: SignedIn<Text>, request: Request, id: Str) -> RankingView {
  database.read(request, state => ranking_view(state, caller, id))
}
