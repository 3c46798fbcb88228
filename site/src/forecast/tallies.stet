// A match counts cents, and a bonus counts people. Each has a tally of its own, and both answer in
// cents, so the rest of the forecast needn't know which it has.
import ./bonus_tallies { BonusTally }
import ./estimates { Estimate }
import ./incoming { Incoming, Precision }
import ./match_tallies { MatchTally }
import ./odds { Odds }

pub type Tally = matching(MatchTally) | bonus(BonusTally)

// What's confirmed and pending. It's the same for every plan, so it's worked out apart from `due`.
pub fn Tally.so_far(self, precision: Precision) -> Incoming {
  match self {
    :matching(tally) => tally.so_far(precision)
    :bonus(tally) => tally.so_far(precision)
  }
}

// The odds of the cents that will be due in the end. `coming` is how many more of each group's
// gifts will clear.
pub fn Tally.due(self, so_far: Incoming, coming: [Estimate]) -> Odds {
  match self {
    :matching(tally) => tally.due(so_far, coming)
    :bonus(tally) => tally.due(so_far, coming)
  }
}

// How far the sponsor has come at each stage, from 0 for what it owes now to 1 for what it will owe
// at the last. A stage is what's `coming` by some time.
pub fn Tally.pace(self, stages: [List<Estimate>]) -> List<F64> {
  match self {
    :matching(tally) => tally.pace(stages)
    :bonus(tally) => tally.pace(stages)
  }
}
