// What a round's pages tell a colleague about their own part in it.
import markup
import server/http { Response, SignedIn }
import server/members { Members }
import ./layout
import /src/colleagues
import /src/feed { Progress }
import /src/sketches { Round }
import /src/state { State }

// The two sketches of a form that was sent again. Anyone can make up an address, so it doesn't say
// which was chosen.
pub data Repeat { repeated: List<Int> = [] }
pub Repeat is http.Query

// This is empty unless the caller has a stored choice for that pair.
pub fn first_answer(
  state: State,
  caller: SignedIn<Text>,
  id: Str,
  round: Round,
  repeat: Repeat,
) -> Html {
  [one, other] = repeat.repeated else return ""
  choice = state.own_choice(caller, id, one, other) else return ""
  (winner, loser) = (round.sketches[choice.winner].title, round.sketches[choice.loser].title)
  "<p class='notice'>You had already chosen {winner} over {loser}. Your first answer stands.</p>"
}

pub const too_late: Html = "<p class='notice'>Your last choice came too late, and wasn't saved.</p>"

// The page for someone who hadn't finished when the round closed.
pub fn closed_page(progress: Progress, status: u16, notice: Html = "") -> Response {
  Progress { title, share, answered, .. } = progress
  layout.respond(
    title,
    """
      {notice}
      <p>This round is closed. You answered {answered.with_commas()} of {share.with_noun("pair")}, and the ranking is only for those who finished.</p>
      <p><a href="/">See all rounds</a></p>
      """,
    status,
  )
}

pub fn what_designer_sees(state: State, accounts: Members, caller: SignedIn<Text>) -> Html {
  department = state.colleagues.get(caller.id)?.department else panic("only a colleague may vote")
  promise: Html = "The designer sees this with your department, {department}, but not your name."
  if not colleagues.is_alone_in(state, accounts, caller.id, department) { return promise }
  "{promise} You're the only one in {department}, so she can tell that it's you."
}
