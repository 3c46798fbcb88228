// Suggests what to do next, by trying each possible move against the forecast.
import ../rules/day { Minute }
import ../rules/offers { Offer }
import ../sim/plan { Appeal, Booking, Prompt }
import ../sim/rehearsals { Rehearsal }
import ../sim/scripts { Move }
import ./evidence { Evidence }
import ./forecasts { Forecaster }

pub type Idea = book(Booking) | extend(offer: Size, closes: Minute)

pub fn Idea.move(self) -> Move {
  match self {
    :book(booking) => :book(booking)
    :extend(offer, _) => :extend(offer)
  }
}

// `gain` is the cents of sponsors' money that it saves on average, and `helps` is the offer that
// gains most.
pub data Suggestion { idea: Idea, gain: Int, helps: Size }

const least_gain = 10_000
const times_tried = 3
pub const booking_step = 30

// The times that an appeal can still be booked for.
pub fn booking_times(now: Minute) -> List<Minute> {
  var times = List<Minute>()
  for minute in (now / booking_step + 1) * booking_step..day.length by booking_step {
    times.push(minute)
  }

  times
}

// The single move that saves most. Appeals that staff have booked are left where they are.
pub fn best(rehearsal: Rehearsal) -> Suggestion? {
  evidence = Evidence.seen_in(rehearsal)
  rough = Forecaster(evidence, :rough)
  offered = rehearsal.ledger.pools.map(pool => pool.offer)
  before = unused(rough, offered, evidence.prompts)

  suggestions = ideas(rehearsal, evidence, offered).filter_map(idea => {
    after = match idea {
      :book(booking) => unused(rough, offered, rehearsal.prompts_with(booking))
      :extend(offer, closes) =>
        unused(rough, extended(copy offered, offer, closes), evidence.prompts)
    }

    compare(idea, before, after)
  })

  suggestions.max_by(suggestion => suggestion.gain)
}

// Working out the odds for every time of day would stall the clock, so a sketch picks each appeal's
// most promising times.
fn ideas(rehearsal: Rehearsal, evidence: Evidence, offered: [Offer]) -> List<Idea> {
  sketch = Forecaster(evidence, :sketch)
  var found = List<Idea>()
  for appeal in Appeal.all {
    if rehearsal.booked_time(appeal) is not none { continue }
    var ranked = booking_times(rehearsal.now())
      .map(minute => {
        prompts = rehearsal.prompts_with(Booking { appeal, minute })
        (unused(sketch, offered, prompts).sum(), minute)
      })
      .sorted()
    ranked.truncate(times_tried)
    for (_, minute) in ranked { found.push(:book(Booking { appeal, minute })) }
  }

  for offer in 0..rehearsal.ledger.pools.size {
    if rehearsal.extension(offer) is some(closes) { found.push(:extend(offer, closes)) }
  }

  found
}

fn extended(take offered: List<Offer>, offer: Size, closes: Minute) -> List<Offer> {
  offered[offer].closes = closes
  offered
}

fn unused(forecaster: Forecaster, offered: [Offer], prompts: [Prompt]) -> List<Int> {
  List.filled_by(offered.size, id => forecaster.mean_unused(id, offered[id], prompts))
}

fn compare(idea: Idea, before: [Int], after: [Int]) -> Suggestion? {
  gains = List.filled_by(before.size, id => before[id] - after[id])
  if gains.sum() < least_gain { return none }
  Suggestion { idea, gain: gains.sum(), helps: try gains.find(try gains.max()) }
}
