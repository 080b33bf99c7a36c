// The page on which the designer confirms that a round is to be closed.
import error
import server/http { Request, Response, Staff }
import server/verbs { Verbs }
import ./layout
import ./turnout_table
import /src/results
import /src/rounds
import /src/state { database }

pub fn add_routes(edit router: http.Router<Text>) {
  router.read("GET /rounds/:id/close", show)
  router.write("POST /rounds/:id/close", confirm)
}

fn show(designer: Staff<Text>, request: Request, id: Str) -> Response {
  accounts = database.members()
  database.read(request, state => {
    round = error.found(state.rounds.get(id))
    if not round.is_open { return http.redirect("/rounds/{id}/ranking") }

    layout.respond(
      "Close {round.title}?",
      """
        {turnout_table.section(results.turnout_view(state, accounts, designer, id))}
        {layout.notice("Closing can't be undone. Those who haven't finished will never see the ranking.")}
        <form method="post" action="/rounds/{id}/close"><button>Confirm and close</button></form>
        <p><a href="/rounds/{id}/ranking">Keep it open</a></p>
        """,
    )
  })
}

fn confirm(designer: Staff<Text>, request: Request, id: Str) -> Response {
  database.write(request, designer, (state, _) => {
    _ = rounds.close_round(edit state, id)
    http.redirect("/rounds/{id}/ranking")
  })
}
