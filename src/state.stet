// The stored data, and the rules that every change has to follow.
part access, voting

import error
import server/saved_state { Tx }
import server/store
import ./sketches { Round }
import ./tally { Pair, Tally }

pub const designer_role = 1

pub data Colleague { department: Text }

// A pair that a colleague has been asked about. It stays theirs until they answer.
pub data Offer { pair: Pair, is_swapped: Bool }

pub type State {
  pub colleagues: store.Table<Text, Colleague> = store.Table(),  // by member id
  pub rounds: store.Table<Text, Round> = store.Table(),
  offers: store.Table<(Text, Text), Offer> = store.Table(),  // by round and colleague
}

pub State is store.Tables

pub const database = saved_state.Database<State>.new()

pub State is saved_state.Stored {
  keeps_members = true

  // Each rule is proved for every route, and is also tested before a change is saved.
  fn rules(before: State, after: State, edit tx: Tx) {
    State { colleagues, rounds, offers } = after

    by_designer = tx.role >= designer_role
      or (rounds.all_changes(before.rounds, (_, _, _) => false)
        and colleagues.all_changes(before.colleagues, (_, _, _) => false))
    kept_by_designer = tx.keeps_rule("only the designer manages rounds and colleagues", by_designer)
    proved require kept_by_designer

    // Choices refer to sketches by position, so an edit would change what people had said.
    rounds_fixed = rounds.all_changes(before.rounds, (_, old_round, new_round) => {
      posted = old_round else return true
      new_round is some(round) and round.sketches == posted.sketches and round.share == posted.share
    })

    kept_rounds_fixed = tx.keeps_rule("a round keeps its sketches and its share", rounds_fixed)
    proved require kept_rounds_fixed

    own_offers = offers.all_changes(before.offers, ((round_id, user_id), _, _) => {
      user_id == tx.user_id and colleagues.has(user_id) and rounds.get(round_id)?.is_open == true
    })

    kept_own_offers =
      tx.keeps_rule("colleagues take part for themselves, in open rounds", own_offers)
    proved require kept_own_offers
  }
}
