// The routes for rounds of sketches.
import error
import json { Json }
import server/http { Created, Reply, Request, Response, SignedIn, Staff }
import server/verbs { Verbs }
import ./sketches { new_round, NewSketches, NewTitle, pair_count, Round, Sketch }
import ./state { database, State }

pub const max_posted_bytes = 1 << 20

pub fn add_routes(edit router: http.Router<Text>) {
  router.with(
    http.Options { max_body: max_posted_bytes },
    group => group.write("POST /api/rounds", post),
  )
  router.read("GET /api/rounds", list)
  router.read("GET /api/rounds/:id", show)
  router.write("POST /api/rounds/:id/close", close)
  router.write("POST /api/rounds/:id/sketches/:sketch/withdraw", withdraw)
}

pub data SketchView { id: Int, title: Text, link: Text }
pub SketchView is Json

pub spec fn is_from(sketch: SketchView, round: Round) -> Bool {
  round.sketches.get(sketch.id) is some(posted)
    and sketch.title == posted.title
    and sketch.link == posted.link
}

pub fn sketch_view(round: Round, id: Int) -> SketchView {
  SketchView { id, title: round.sketches[id].title, link: round.sketches[id].link }
}

data RoundView is Json {
  id: Text,
  title: Text,
  share: Int,
  is_open: Bool,
  sketches: List<SketchView>,
  withdrawn: List<Int>,
}

fn round_view(id: Str, round: Round) -> RoundView {
  views = List.filled_by(round.sketches.size, sketch => sketch_view(round, sketch))
  RoundView {
    id,
    title: round.title,
    share: round.share,
    is_open: round.is_open,
    sketches: views,
    withdrawn: round.withdrawn.sorted(),
  }
}

data NewRound is Json { title: NewTitle, sketches: NewSketches, share: Int? = none }

fn post(designer: Staff<Text>, request: Request, new: NewRound) -> Response {
  posted = new.sketches.map(it => Sketch { title: it.title, link: it.link })
  round = new_round(new.title, posted, new.share) else {
    pairs = pair_count(new.sketches.size)
    fail error.bad_request("share must be 1 to {pairs}, the number of pairs", code: "bad_share")
  }

  database.write(request, designer, (state, tx) => {
    id = tx.new_id()
    state.rounds.insert(id, round)
    Created(round_view(id, round)).respond()
  })
}

pub type PageSize = Int where 1 <= it <= 200
pub data Paging { from: Text = "", limit: PageSize = 50 }
pub Paging is http.Query

data RoundSummary { id: Text, title: Text, is_open: Bool }
data RoundList { rounds: List<RoundSummary>, next: Text? }
RoundList is Json { writes_null = true }

fn list(_: SignedIn<Text>, request: Request, paging: Paging) -> RoundList {
  database.read(request, state => {
    page = state.rounds.all().reversed().page(paging.from, paging.limit, (id, round) => {
      RoundSummary { id, title: round.title, is_open: round.is_open }
    })

    RoundList { rounds: page.items, next: page.next }
  })
}

fn show(_: SignedIn<Text>, id: Str) -> RoundView {
  round_view(id, error.found(database.state().rounds.get(id)))
}

fn close(designer: Staff<Text>, request: Request, id: Str) -> Response {
  database.write(request, designer, (state, _) => {
    http.json_of(200, round_view(id, close_round(edit state, id)))
  })
}

pub fn close_round(edit state: State, id: Str) -> Round {
  round = Round { ..error.found(state.rounds.get(id)), is_open: false }
  state.rounds.put(id, round)
  round
}

fn withdraw(designer: Staff<Text>, request: Request, id: Str, sketch: Int) -> Response {
  database.write(request, designer, (state, _) => {
    http.json_of(200, round_view(id, state.withdraw(id, sketch)))
  })
}
