// The page on which the designer confirms that a sketch is to be withdrawn.
import error
import server/http { Request, Response, Staff }
import server/verbs { Verbs }
import ./layout
import /src/rounds { sketch_view }
import /src/state { check_withdrawal, database }

pub fn add_routes(edit router: http.Router<Text>) {
  router.read("GET /rounds/:id/sketches/:sketch/withdraw", show)
  router.write("POST /rounds/:id/sketches/:sketch/withdraw", confirm)
}

fn show(_: Staff<Text>, id: Str, sketch: Int) -> Response {
  round = error.found(database.state().rounds.get(id))
  check_withdrawal(round, sketch)
  if round.withdrawn.has(sketch) { return http.redirect("/rounds/{id}/ranking") }

  named = sketch_view(round, sketch)
  layout.respond(
    "Withdraw {named.title} from {round.title}?",
    """
      <p>Nobody will be asked about {layout.sketch_link(named)} again. The choices already made still count.</p>
      {layout.notice("Withdrawing can't be undone.")}
      <form method="post" action="/rounds/{id}/sketches/{sketch}/withdraw"><button>Confirm and withdraw</button></form>
      <p><a href="/rounds/{id}/ranking">Keep it in</a></p>
      """,
  )
}

fn confirm(designer: Staff<Text>, request: Request, id: Str, sketch: Int) -> Response {
  database.write(request, designer, (state, _) => {
    _ = state.withdraw(id, sketch)
    http.redirect("/rounds/{id}/ranking")
  })
}
