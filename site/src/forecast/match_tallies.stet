// A match's way toward its cap, in cents.
import ../rules/gifts { Gift }
import ../rules/ledger { Ledger }
import ../sim/offices { Group, Office }
import ./estimates { Estimate }
import ./incoming { Incoming, Payments, Precision }
import ./odds { Odds }

pub type MatchTally {
  cap: Int,
  owed: Int,
  // What the confirmed gifts are due. That's more than `owed` if the cap has cut some short.
  confirmed_cents: Int,
  pending: Payments,
  // For each group, what the offer could still add to each of the sizes that its gifts come in.
  dues: List<List<Int>>,
}

pub fn MatchTally.new(office: Office, ledger: Ledger, id: Size, owed: Int) -> MatchTally {
  offer = ledger.pools[id].offer
  var confirmed_cents = 0, pending = Payments { failure_rate: office.failure_rate() }
  for gift in ledger.gifts {
    due = Int(offer.due(gift))
    if gift.status == :pending { pending.add(1, worth: due) } else { confirmed_cents += due }
  }

  dues = Group.all.map(group => {
    office.figures(group).gift_sizes().map(cents => {
      gift = Gift { donor: 0, is_first_time: group == :newcomers, cents, minute: offer.opens }
      min(Int(offer.due(gift)), offer.cap - owed)
    })
  })

  MatchTally { cap: offer.cap, owed, confirmed_cents, pending, dues }
}

pub fn MatchTally.so_far(self, precision: Precision) -> Incoming {
  Incoming(@cap, @confirmed_cents, @pending, precision)
}

pub fn MatchTally.due(self, so_far: Incoming, coming: [Estimate]) -> Odds {
  @cents_with(so_far, coming).odds()
}

// A match rises with the gifts that are expected.
pub fn MatchTally.pace(self, stages: [List<Estimate>]) -> List<F64> {
  sketch = @so_far(:sketch)
  means = stages.map(coming => @cents_with(sketch, coming).curve.mean)
  last = min(means.last() else return [], F64(@cap))
  means.map(cents => if cents >= last { 1.0 } else { (cents - F64(@owed)) / (last - F64(@owed)) })
}

fn MatchTally.cents_with(self, so_far: Incoming, coming: [Estimate]) -> Incoming {
  var total = copy so_far
  for group, dues in @dues { total.add_gifts(dues, coming[group]) }
  total
}
