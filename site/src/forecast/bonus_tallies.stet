// A bonus's way toward its target, in people.
import ../rules/figures
import ../rules/gifts { hopeful_donors }
import ../rules/ledger { Ledger }
import ../sim/crowd { group_of }
import ../sim/offices { Group, Office }
import ./estimates { Estimate }
import ./incoming { Incoming, Payments, Precision }
import ./odds { Odds }

pub type BonusTally {
  cap: Int,
  target: Int,
  confirmed_people: Int,
  pending: Payments,
  groups: List<Headcount>,
}

// A group's people, and how many of them have a confirmed or pending gift from the bonus's hours.
data Headcount { people: Int, counted: Int = 0 }

pub fn BonusTally.new(office: Office, ledger: Ledger, id: Size, target: Int) -> BonusTally {
  pool = ledger.pools[id]
  hopeful = hopeful_donors(ledger.gifts, pool.offer.opens, pool.offer.closes)
  var groups = Group.all.map(group => Headcount { people: office.figures(group).people })
  for donor in hopeful { groups[Int(group_of(donor))].counted += 1 }

  confirmed_people = figures.donors_toward(ledger, pool)
  var pending = Payments { failure_rate: office.failure_rate() }
  pending.add(hopeful.size - confirmed_people, worth: 1)
  BonusTally { cap: pool.offer.cap, target, confirmed_people, pending, groups }
}

pub fn BonusTally.owed_if_cleared(self) -> Int {
  if @groups.sum(group => group.counted) >= @target { @cap } else { 0 }
}

pub fn BonusTally.so_far(self, precision: Precision) -> Incoming {
  Incoming(@target, @confirmed_people, @pending, precision)
}

pub fn BonusTally.due(self, so_far: Incoming, coming: [Estimate]) -> Odds {
  Odds.all_or_nothing(@people_with(so_far, coming).odds().chance_of_reaching(@target))
}

// A bonus comes all at once, when the people who are expected reach its target, or else stop
// rising.
pub fn BonusTally.pace(self, stages: [List<Estimate>]) -> List<F64> {
  sketch = @so_far(:sketch)
  means = stages.map(coming => @people_with(sketch, coming).curve.mean)
  last = min(means.last() else return [], F64(@target))
  means.map(people => if people >= last { 1.0 } else { 0.0 })
}

fn BonusTally.people_with(self, so_far: Incoming, coming: [Estimate]) -> Incoming {
  var total = copy so_far
  for at, group in @groups {
    if group.people > 0 { total.add_people(group.people, group.counted, coming[at]) }
  }

  total
}
