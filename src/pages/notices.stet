// What a round's pages tell a colleague about their own part in it.
import markup
import server/http { Response, SignedIn }
import server/members { Members }
import ./layout
import /src/colleagues
import /src/feed { Progress }
import /src/sketches { Round }
import /src/state { State }

// The two sketches of a form that stored nothing, under the reason why. Anyone can make up an
// address, so it doesn't say which was chosen, and the reason is checked before it's shown.
pub data Unsaved { repeated: List<Int> = [], dropped: List<Int> = [] }
pub Unsaved is http.Query

pub fn why_unsaved(
  state: State,
  caller: SignedIn<Text>,
  id: Str,
  round: Round,
  unsaved: Unsaved,
) -> Html {
  if unsaved.dropped is [left, right] and feed.is_dropped(state, caller, id, left, right) {
    return layout.notice("A sketch in that pair was withdrawn, so your answer wasn't saved.")
  }

  [one, other] = unsaved.repeated else return ""
  choice = state.own_choice(caller, id, one, other) else return ""
  (winner, loser) = (round.sketches[choice.winner].title, round.sketches[choice.loser].title)
  layout.notice("You had already chosen {winner} over {loser}. Your first answer stands.")
}

pub const too_late: Html = layout.notice("Your last choice came too late, and wasn't saved.")

// The page for someone who hadn't finished when the round closed.
pub fn closed_page(progress: Progress, status: u16, notice: Html = "") -> Response {
  Progress { title, share, answered, .. } = progress
  layout.respond(
    title,
    """
      {notice}
      <p>This round is closed. You answered {answered.with_commas()} of {share.with_noun("pair")}, and the ranking is only for those who finished.</p>
      <p><a href="/">See all rounds</a></p>
      """,
    status,
  )
}

pub fn what_designer_sees(state: State, accounts: Members, caller: SignedIn<Text>) -> Html {
  department = state.colleagues.get(caller.id)?.department else panic("only a colleague may vote")
  promise: Html = "The designer sees this with your department, {department}, but not your name."
  if not colleagues.is_alone_in(state, accounts, caller.id, department) { return promise }
  "{promise} You're the only one in {department}, so she can tell that it's you."
}
