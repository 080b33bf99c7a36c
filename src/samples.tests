// Generated choices among six sketches, which are few enough for ties and circles to be common.
import ./tally { Tally }

pub type SampleSketch = Int where 0 <= it <= 5
pub data SampleChoice { winner: SampleSketch, loser: SampleSketch } where winner != loser

pub fn sample_tally(choices: [SampleChoice]) -> Tally {
  Tally.of(6, choices.map(choice => (Int(choice.winner), Int(choice.loser))))
}
