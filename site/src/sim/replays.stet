// The proof that a rehearsal can be rebuilt from its script, which reloading and going back rely
// on.
part of rehearsals

// Each step as a function of the rehearsal before it. To a proof, none is a step that never
// returned.
fn begun(script: Script) -> Rehearsal? { Rehearsal.begin(script) }

fn after_minute(take rehearsal: Rehearsal) -> Rehearsal? {
  if rehearsal.is_over() { return none }
  rehearsal.run_minute(rehearsal.prompts(rehearsal.bookings))
  rehearsal
}

fn after_move(take rehearsal: Rehearsal, move: Move) -> Rehearsal? {
  _ = rehearsal.take_turn(move)
  rehearsal
}

spec fn after_waiting(start: Rehearsal, end: Int) -> Rehearsal? {
  if end <= start.now() { start } else { after_minute(try after_waiting(start, end - 1)) }
}

spec fn after_turns(start: Rehearsal, turns: [Turn]) -> Rehearsal? {
  last = turns.last() else return start
  before = try after_turns(start, turns[..turns.size - 1])
  after_move(try after_waiting(before, last.minute), last.move)
}

pub spec fn played(script: Script) -> Rehearsal? {
  after_waiting(try after_turns(try begun(script.blank()), script.turns), script.now)
}

pub spec fn Rehearsal.is_replayable(self) -> Bool { identical(played(@script), some(self)) }

// Every rehearsal is replayable, since a new one is and each public method keeps it so.
pub fn a_reload_changes_nothing(rehearsal: Rehearsal) -> ProofOnly<Bool> {
  proved require rehearsal.is_replayable()
  claim result

  reloaded = Rehearsal(rehearsal.script)
  proof_only(identical(reloaded, rehearsal))
}
