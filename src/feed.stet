// The routes with which a colleague works through their share of each round.
import error
import json { Json }
import server/http { Request, Response, SignedIn }
import server/rules
import server/verbs { Verbs }
import ./rounds { is_from, Paging, sketch_view, SketchView }
import ./sketches { Round }
import ./state { CommentText, database, designer_role, Offer, State }

pub fn add_routes(edit router: http.Router<Text>) {
  router.read("GET /api/feed", show_feed)
  router.write("POST /api/rounds/:id/pair", ask_for_pair)
  router.write("POST /api/rounds/:id/choices", choose)
}

pub data PairView { left: SketchView, right: SketchView }

spec fn shows(view: PairView, offer: Offer, round: Round) -> Bool {
  is_from(view.left, round)
    and is_from(view.right, round)
    and min(view.left.id, view.right.id) == offer.pair.low
    and max(view.left.id, view.right.id) == offer.pair.high
}

// Where one colleague has got to in one round. `share` is their own.
pub data Progress { round: Text, title: Text, share: Int, answered: Int, pair: PairView? }
pub Progress is Json { writes_null = true }

pub fn progress(state: State, caller: SignedIn<Text>, id: Str) -> Progress {
  claim succeeds == state.rounds.has(id)

  // A colleague is told that they've finished just when the ranking is open to them.
  claim if succeeds and caller.role < designer_role {
    (result.answered >= result.share) == state.may_see_ranking(caller, id)
  }

  claim if succeeds and state.rounds.row(id) is some(posted) {
    result.share == state.own_share(caller, id, posted)
      and if posted.withdrawn.is_empty() { result.share == posted.share }
  }

  claim if succeeds and state.rounds.row(id) is some(posted) and result.pair is some(shown) {
    not posted.withdrawn.has(shown.left.id) and not posted.withdrawn.has(shown.right.id)
  }

  claim if succeeds and state.rounds.row(id) is some(posted) {
    match (result.pair, state.own_offer(caller, id)) {
      (some(shown), some(offer)) => posted.is_open and shows(shown, offer, posted)
      (some(_), none) => false
      (none, some(_)) => not posted.is_open
      (none, none) => true
    }
  }

  round = error.found(state.rounds.get(id))
  open_offer = if round.is_open { state.own_offer(caller, id) } else { none }
  pair = open_offer.map(offer => {
    (low, high) = (sketch_view(round, offer.pair.low), sketch_view(round, offer.pair.high))
    if offer.is_swapped {
      PairView { left: high, right: low }
    } else {
      PairView { left: low, right: high }
    }
  })

  answered = state.own_choice_count(caller, id)
  Progress {
    round: id,
    title: round.title,
    share: state.own_share(caller, id, round),
    answered,
    pair,
  }
}

// Whether this pair of the round's sketches lost one to a withdrawal before the caller answered it.
pub fn is_dropped(state: State, caller: SignedIn<Text>, id: Str, one: Int, other: Int) -> Bool {
  round = state.rounds.get(id) else return false
  state.colleagues.has(caller.id)
    and 0 <= min(one, other) < max(one, other) < round.sketches.size
    and round.has_withdrawn_either(one, other)
    and state.own_choice(caller, id, one, other) is none
}

data Feed { rounds: List<Progress>, next: Text? }
Feed is Json { writes_null = true }

fn show_feed(caller: SignedIn<Text>, request: Request, paging: Paging) -> Feed {
  database.read(request, state => {
    page = state.rounds.all().page(paging.from, paging.limit, (id, round) => {
      if state.awaits(caller, id, round) { progress(state, caller, id) } else { none }
    })

    Feed { rounds: page.items, next: page.next }
  })
}

fn ask_for_pair(caller: SignedIn<Text>, request: Request, id: Str) -> Response {
  // Asking is safe to repeat, and a reply kept for each key would let a colleague fill memory.
  database.write(request, rules.caller(caller).ignore_idempotency_key(), (state, tx) => {
    state.offer_pair(tx, id)
    http.json_of(200, progress(state, caller, id))
  })
}

data Answer is Json { winner: Int, loser: Int, comment: CommentText = "" }

fn choose(caller: SignedIn<Text>, request: Request, id: Str, answer: Answer) -> Response {
  database.write(request, caller, (state, tx) => {
    state.record_choice(edit tx, id, answer.winner, answer.loser, answer.comment)
    state.offer_pair(tx, id)
    http.json_of(201, progress(state, caller, id))
  })
}
