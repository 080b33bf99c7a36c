// Inputs for the tests to generate.
import ./tally { Tally }

// Six sketches are few enough for ties and circles to be common.
pub type SampleSketch = Int where 0 <= it <= 5
pub data SampleChoice { winner: SampleSketch, loser: SampleSketch } where winner != loser

pub fn sample_tally(choices: [SampleChoice]) -> Tally {
  Tally.of(6, choices.map(choice => (Int(choice.winner), Int(choice.loser))))
}

// What pasting or a slip of the thumb can add to a name. A page shows any run of gaps as one space,
// and the others not at all.
pub table Unseen   | text: Str  | is_gap: Bool {
  space            | " "        | true
  tab              | "\t"       | true
  line_break       | "\r\n"     | true
  no_break_space   | "\u{a0}"   | true
  zero_width_space | "\u{200b}" | false
  byte_order_mark  | "\u{feff}" | false
  soft_hyphen      | "\u{ad}"   | false
  direction_mark   | "\u{200e}" | false
  control          | "\u{1}"    | false
}

pub type UnseenRun = List<Unseen> where it.size <= 4

pub fn unseen_text(run: [Unseen]) -> Text { run.map(it => it.text).join("") }
