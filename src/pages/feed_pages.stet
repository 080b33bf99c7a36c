// The pages on which a colleague works through their feed.
import error
import markup
import server/http { MaybeStaff, Request, Response, SignedIn }
import server/rules
import server/verbs { Verbs }
import ./layout
import ./notices { Unsaved }
import /src/feed { PairView, Progress }
import /src/rounds { Paging }
import /src/state { CommentText, database }

pub fn add_routes(edit router: http.Router<Text>) {
  router.read("GET /", home)
  router.read("GET /rounds/:id", show_round)
  router.write("POST /rounds/:id/pair", ask_for_pair)
  router.write("POST /rounds/:id/choices", choose)
}

const designer_links: Html =
  "<p><a href='/new-round'>New round</a> · <a href='/colleagues'>Colleagues</a></p>"

fn home(viewer: MaybeStaff<Text>, request: Request, paging: Paging) -> Response {
  page = database.read(request, state => {
    state.rounds.all().reversed().page(paging.from, paging.limit, (id, round) => {
      (id, round.title, round.is_open, state.awaits(viewer.caller, id, round))
    })
  })

  var items = List<Html>()
  for (id, title, is_open, awaits) in page.items {
    note = if awaits {
      "waiting for your choices"
    } else if viewer.staff is not none and not is_open {
      "closed"
    } else {
      ""
    }

    items.push("<li><a href='/rounds/{id}'>{title}</a> <b class='note'>{note}</b></li>")
  }

  if items.is_empty() { items.push("<li>Nothing has been posted yet.</li>") }
  if page.next is some(cursor) {
    items.push("<li><a href='/?from={cursor}'>Older rounds</a></li>")
  }

  tools: Html = if viewer.staff is none { "" } else { designer_links }
  layout.respond(
    "Rounds",
    """
      {tools}
      <ul>{items}</ul>
      <form method="post" action="/logout"><button>Log out</button></form>
      """,
  )
}

fn show_round(caller: SignedIn<Text>, request: Request, id: Str, unsaved: Unsaved) -> Response {
  accounts = database.members()
  database.read(request, state => {
    round = error.found(state.rounds.get(id))
    if not state.awaits(caller, id, round) {
      return http.redirect_with_query("/rounds/{id}/ranking", request)
    }

    progress = feed.progress(state, caller, id)
    notice = notices.why_unsaved(state, caller, id, round, unsaved)
    pair = progress.pair else return layout.respond(round.title, """
      {notice}
      <p>{what_is_left(progress)}, and then you'll see the ranking.</p>
      <form method="post" action="/rounds/{id}/pair"><button>Start</button></form>
      """)

    layout.respond(round.title, """
      {notice}
      <p>Pair {progress.answered + 1} of {progress.share}. Open both, and choose the one that works better.</p>
      {pair_form(id, pair, notices.what_designer_sees(state, accounts, caller))}
      """)
  })
}

// Someone whose pair was dropped comes back to the Start button partway through.
fn what_is_left(progress: Progress) -> Html {
  Progress { share, answered, .. } = progress
  if answered == 0 { return "You'll be asked about {share.with_noun("pair")}" }
  "You've answered {answered.with_commas()} of {share.with_noun("pair")}. You'll be asked about the rest"
}

fn pair_form(id: Str, pair: PairView, what_designer_sees: Html) -> Html {
  PairView { left, right } = pair
  """
    <form method="post" action="/rounds/{id}/choices">
      <input type="hidden" name="left" value="{left.id}">
      <input type="hidden" name="right" value="{right.id}">
      <div class="pair">{layout.sketch_link(left)}{layout.sketch_link(right)}</div>
      <label>Why? {what_designer_sees}
        <textarea name="comment" rows="3" maxlength="2000"></textarea>
      </label>
      <div class="pair">
        <button name="winner" value="{left.id}">Choose {left.title}</button>
        <button name="winner" value="{right.id}">Choose {right.title}</button>
      </div>
    </form>
    """
}

fn ask_for_pair(caller: SignedIn<Text>, request: Request, id: Str) -> Response {
  // Asking is safe to repeat, and a reply kept for each key would let a colleague fill memory.
  database.write(request, rules.caller(caller).ignore_idempotency_key(), (state, tx) => {
    if state.has_missed(caller, id) {
      return notices.closed_page(feed.progress(state, caller, id), 409)
    }

    // Someone who has finished goes on to the ranking, even once the round is closed.
    if not state.has_finished(caller, id) { state.offer_pair(tx, id) }
    http.redirect("/rounds/{id}")
  })
}

data PairForm is http.Form { left: Int, right: Int, winner: Int, comment: Text = "" }

fn choose(caller: SignedIn<Text>, request: Request, id: Str, form: PairForm) -> Response {
  error.check(form.winner == form.left or form.winner == form.right, "choose one of the two")
  loser = if form.winner == form.left { form.right } else { form.left }

  // This is safe to repeat too, so it keeps no reply for a key.
  database.write(request, rules.caller(caller).ignore_idempotency_key(), (state, tx) => {
    if state.own_choice(caller, id, form.left, form.right) is not none {
      return http.redirect("/rounds/{id}?repeated={form.left}&repeated={form.right}")
    }

    if feed.is_dropped(state, caller, id, form.left, form.right) {
      return http.redirect("/rounds/{id}?dropped={form.left}&dropped={form.right}")
    }

    if state.has_missed(caller, id) {
      return notices.closed_page(feed.progress(state, caller, id), 409, notices.too_late)
    }

    // A browser counts a line break as one character, and then sends it as two.
    comment = CommentText.of(form.comment.replace("\r\n", "\n"))
      else fail error.bad_request("a comment must have at most 2,000 characters")
    state.record_choice(edit tx, id, form.winner, loser, comment)
    state.offer_pair(tx, id)
    http.redirect("/rounds/{id}")
  })
}
