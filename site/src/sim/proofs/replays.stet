// The proof that a rehearsal can be rebuilt from its script, which reloading and going back rely
// on.
part of rehearsals

// Each step as a function of the rehearsal before it. To a proof, none is a step that never
// returned.
fn begun(script: Script) -> Rehearsal? { Rehearsal.begin(script) }

fn after_minute(take rehearsal: Rehearsal) -> Rehearsal? {
  if rehearsal.is_over() { return none }
  rehearsal.run_minute(rehearsal.prompts())
  rehearsal
}

fn after_move(take rehearsal: Rehearsal, move: Move) -> Rehearsal? {
  _ = rehearsal.take_turn(move)
  rehearsal
}

spec fn after_waiting(start: Rehearsal, end: Int) -> Rehearsal? {
  if end <= start.now() { start } else { after_minute(try after_waiting(start, end - 1)) }
}

spec fn after_turns(start: Rehearsal, turns: [Turn]) -> Rehearsal? {
  last = turns.last() else return start
  before = try after_turns(start, turns[..turns.size - 1])
  after_move(try after_waiting(before, last.minute), last.move)
}

pub spec fn played(script: Script) -> Rehearsal? {
  after_waiting(try after_turns(try begun(script.blank()), script.turns), script.now)
}

pub spec fn Rehearsal.is_replayable(self) -> Bool { identical(played(@script), some(self)) }

// Every rehearsal is replayable, since a new one is and each public method keeps it so.
pub fn a_reload_changes_nothing(rehearsal: Rehearsal) -> ProofOnly<Bool> {
  proved require rehearsal.is_replayable()
  claim result

  reloaded = Rehearsal(rehearsal.script)
  proof_only(identical(reloaded, rehearsal))
}

// Whatever staff do after the clock reaches a minute, going back to it gives the day as it was
// then.
pub fn going_back_restores_the_day(
  take rehearsal: Rehearsal,
  to: Minute,
  since: [Turn],
  end: Minute,
) -> ProofOnly<Bool> {
  proved require rehearsal.is_replayable() and rehearsal.now() < to
  claim result

  rehearsal.run_until(to)
  later = carried_on(rehearsal, since, end)
  prove later.script.turns.filter(turn => turn.minute == 0 or turn.minute < to)
    == rehearsal.script.turns
  restored = Rehearsal(later.script.rewound(to))
  proof_only(identical(restored, rehearsal))
}

// Going back to 6 am gives the plan as it was when the day started.
pub fn going_back_keeps_the_plan(
  planned: Rehearsal,
  since: [Turn],
  end: Minute,
) -> ProofOnly<Bool> {
  proved require planned.is_replayable() and planned.now() == 0
  claim result

  var started = copy planned
  started.run_until(1)
  later = carried_on(started, since, end)
  restored = Rehearsal(later.script.rewound(0))
  proof_only(identical(restored, planned))
}

fn carried_on(start: Rehearsal, turns: [Turn], end: Minute) -> Rehearsal {
  claim continues(start.script, result.script)

  var rehearsal = copy start
  for turn in turns {
    rehearsal.run_until(turn.minute)
    rehearsal.make(turn.move)
  }

  rehearsal.run_until(end)
  rehearsal
}

spec fn continues(earlier: Script, later: Script) -> Bool {
  later.seed == earlier.seed
    and later.office == earlier.office
    and later.offers == earlier.offers
    and later.now >= earlier.now
    and later.turns.filter(turn => turn.minute < earlier.now)
      == earlier.turns.filter(turn => turn.minute < earlier.now)
}
