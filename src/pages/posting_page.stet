// The page on which the designer posts a round.
import json
import sha256
import uuid
import server/http { Request, Response, Staff }
import server/verbs { Verbs }
import ./layout
import ./round_form
import /src/rounds
import /src/sketches { usual_share }
import /src/state { database, FormHash }

pub fn add_routes(edit router: http.Router<Text>) {
  router.read("GET /new-round", show)

  // A body of this size may have half a million bad lines, and each gets a reason.
  limits = http.Options { max_body: rounds.max_posted_bytes, cpu: 5s }
  router.with(limits, group => group.write("POST /new-round", post))
}

// `visit` is new each time that the page is opened, so that she can post the same round twice.
data RoundForm is http.Form {
  visit: Text = "",
  title: Text = "",
  share: Text = "",
  sketches: Text = "",
}

fn RoundForm.hash(self) -> FormHash {
  sha256.sha256(json.encode((@visit, @title, @share, @sketches)))
}

fn show(_: Staff<Text>) -> Response {
  form = RoundForm { visit: "{uuid.v4(Random.bytes(16))}" }

  // Under the usual no-store, going back would fetch a new `visit` and put what she had typed
  // beside it, so sending that unchanged would post a second round.
  form_page(form, [], 200).header("cache-control", "private, no-cache")
}

fn post(designer: Staff<Text>, request: Request, form: RoundForm) -> Response {
  round = round_form.read_round(form.title, form.share, form.sketches) catch refusal {
    return form_page(form, refusal.reasons, 400)
  }

  database.write(request, designer, (state, tx) => {
    id = state.post_once(edit tx, form.hash(), round)
    http.redirect("/rounds/{id}/ranking")
  })
}

fn form_page(form: RoundForm, reasons: [Text], status: u16) -> Response {
  // A browser sends each line break as two characters.
  typed_lines = form.sketches.replace("\r\n", "\n")
  layout.respond(
    "New round",
    """
      {reasons.map(reason => layout.notice("{reason}"))}
      <form method="post" action="/new-round">
        <input type="hidden" name="visit" value="{form.visit}">
        <label>Title <input name="title" value="{form.title}" required></label>
        <label>Share: how many pairs each colleague is asked about. If it's blank, that's {usual_share}, or every pair if there are fewer.
          <input name="share" value="{form.share}" inputmode="numeric">
        </label>
        <label>Sketches: one on each line, with its title and then its link
          <textarea name="sketches" rows="12" wrap="off" required>{typed_lines}</textarea>
        </label>
        <button>Post round</button>
      </form>
      """,
    status,
  )
}
