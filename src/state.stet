// The stored data. table_rules.stet has the rules that every change to it has to follow.
part access
part department_counts
part participants
part posting
part privacy
part shares
part spellings
part table_rules
part voting
part withdrawing

import error
import server/saved_state { Tx }
import server/store
import ./sketches { Round, SketchCount }
import ./tally { all_pairs, Pair, Tally }

pub const designer_role = 1

pub data Colleague { department: Text }

// A pair that a colleague has been asked about. It stays theirs until they answer, or it's dropped.
pub data Offer { pair: Pair, is_swapped: Bool }

// A dropped offer stays in its table until its colleague asks for another pair, so whatever reads
// an offer has to ask this.
fn Offer.is_dropped(self, round: Round) -> Bool {
  round.has_withdrawn_either(@pair.low, @pair.high)
}

pub type CommentText = Text where it.char_count() <= 2_000, "must have at most 2,000 characters"

// `department` is where the colleague worked when they chose.
pub data Choice { round: Text, winner: Int, loser: Int, department: Text }

// The round's id, the chooser's member id, and the pair's lower and higher sketch.
type ChoiceKey = (Text, Text, Int, Int)

spec fn round_of(key: ChoiceKey) -> Text { key.0 }
spec fn chooser_of(key: ChoiceKey) -> Text { key.1 }

pub data Comment { choice: Choice, text: CommentText }

// Stands for all that was sent in one form for posting a round.
pub type FormHash = [u8; 32]

pub type State {
  // By member id.
  pub colleagues: store.Table<Text, Colleague, store.InMemory, ColleagueIndexes> = store.Table(),

  pub rounds: store.Table<Text, Round> = store.Table(),
  offers: store.Table<(Text, Text), Offer> = store.Table(),  // by round and colleague
  choices: store.Table<ChoiceKey, Choice, store.InMemory, ChoiceIndexes> = store.Table(),

  // By round, winner and loser. With these counts, picking a pair needn't read every choice.
  wins: store.Table<(Text, Int, Int), Size> = store.Table(),

  // By round and id. A page's cursor shows a key, so these keys mustn't say who wrote what.
  comments: store.Table<(Text, Text), Comment> = store.Table(),

  // The id of the round that each form posted.
  posted_forms: store.Table<FormHash, Text> = store.Table(),
}

pub State is store.Tables

pub const database = saved_state.Database<State>.new()
