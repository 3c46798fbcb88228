// The figures behind the timeline: the day so far, and how the rest of it is expected to go.
import ../rules/day { Minute }
import ../rules/figures
import ../sim/offices { Group }
import ../sim/rehearsals { Rehearsal, Snapshot }
import ./evidence { Evidence, Standing }
import ./forecasts { Forecast }

pub const period_minutes = 15

// The gifts of one quarter of an hour. `expected` counts only those that are still to come.
pub data Period {
  start: Minute,
  confirmed: Int = 0,
  pending: Int = 0,
  failed: Int = 0,
  expected: F64,
}

pub fn Period.total(self) -> F64 { F64(@confirmed + @pending + @failed) + @expected }

pub fn periods(rehearsal: Rehearsal) -> List<Period> {
  evidence = Evidence.seen_in(rehearsal)
  var all = List.filled_by(day.length / period_minutes, i => {
    start = i * period_minutes
    expected = Group.all.sum(group => gifts_coming(evidence, group, start, start + period_minutes))
    Period { start, expected }
  })

  for gift in rehearsal.ledger.gifts {
    edit period = all[gift.minute / period_minutes]
    match gift.status {
      :confirmed => period.confirmed += 1
      :pending => period.pending += 1
      :failed => period.failed += 1
    }
  }

  all
}

// The expected totals at the end of each period to come, once its payments have settled.
pub fn totals(rehearsal: Rehearsal) -> List<Snapshot> {
  (office, ledger) = (rehearsal.script.office, rehearsal.ledger)
  evidence = Evidence.seen_in(rehearsal)
  (confirmed, pending) = (figures.given(ledger, :confirmed), figures.given(ledger, :pending))

  var ends = List<Minute>()
  for period in rehearsal.now() / period_minutes..day.length / period_minutes {
    ends.push((period + 1) * period_minutes)
  }

  outlook = forecasts.for_offers(evidence)
  courses = List.filled_by(outlook.size, id => course(evidence, id, outlook[id], ends))

  var snapshots = List<Snapshot>()
  for at, end in ends {
    coming = Group.all.sum(group => {
      gifts_coming(evidence, group, 0, end) * office.figures(group).mean_gift()
    })

    clearing = (F64(pending) + coming) * (1.0 - office.failure_rate())
    given = confirmed + (clearing.round().to_int() else panic("a day's gifts fit in an Int"))

    snapshots.push(Snapshot { minute: end, given, matched: courses.sum(course => course[at]) })
  }

  snapshots
}

fn gifts_coming(evidence: Evidence, group: Group, from: Minute, to: Minute) -> F64 {
  evidence.turnout.gifts_coming(group, evidence.prompts, from, to).mean
}

// What a sponsor will owe by each of these times, of which the last is midnight. It rises at the
// pace of the expected gifts, to end at the forecast.
fn course(evidence: Evidence, id: Size, forecast: Forecast, ends: [Minute]) -> List<Int> {
  Standing { offer, owed, tally, .. } = evidence.standings[id]
  rise = offer.cap - forecast.unused - owed
  if rise == 0 { return List.filled(ends.size, owed) }
  stages = ends.map(end => evidence.turnout.gifts_clearing(offer, evidence.prompts, end))
  tally.pace(stages).map(share => owed + (share * F64(rise)).to_int_clamped(0, rise))
}
