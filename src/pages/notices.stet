// What a round's pages tell a colleague about their own part in it.
import markup
import server/http { SignedIn }
import /src/sketches { Round }
import /src/state { State }

// The two sketches of a form that was sent again. Anyone can make up an address, so it doesn't say
// which was chosen.
pub data Repeat { repeated: List<Int> = [] }
pub Repeat is http.Query

// This is empty unless the caller has a stored choice for that pair.
pub fn first_answer(
  state: State,
  caller: SignedIn<Text>,
  id: Str,
  round: Round,
  repeat: Repeat,
) -> Html {
  [one, other] = repeat.repeated else return ""
  choice = state.own_choice(caller, id, one, other) else return ""
  (winner, loser) = (round.sketches[choice.winner].title, round.sketches[choice.loser].title)
  "<p class='notice'>You had already chosen {winner} over {loser}. Your first answer stands.</p>"
}
