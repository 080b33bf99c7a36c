// Who may see what. These functions are the only way for other modules to read the private tables.
part of state

import server/http { SignedIn }

// The pair that the caller is being asked about.
pub fn State.own_offer(self, caller: SignedIn<Text>, round_id: Str) -> Offer? {
  @offers.get((round_id, caller.id))
}

pub fn State.own_choice_count(self, caller: SignedIn<Text>, round_id: Str) -> Int {
  @choices.count_under((round_id, caller.id))
}

// Whether this round still needs choices from the caller.
pub fn State.awaits(self, caller: SignedIn<Text>, round_id: Str, round: Round) -> Bool {
  round.is_open and @colleagues.has(caller.id) and @own_choice_count(caller, round_id) < round.share
}
