// The figures behind the timeline: the day so far, and how the rest of it is expected to go.
import ../rules/day { Minute }
import ../rules/figures
import ../sim/offices { Group }
import ../sim/rehearsals { Rehearsal, Snapshot }
import ./forecasts { Evidence }

pub const period_minutes = 15

// The gifts of one quarter of an hour. `expected` counts only those that are still to come.
pub data Period {
  start: Minute,
  confirmed: Int = 0,
  pending: Int = 0,
  failed: Int = 0,
  expected: F64,
}

pub fn Period.total(self) -> F64 { F64(@confirmed + @pending + @failed) + @expected }

pub fn periods(rehearsal: Rehearsal) -> List<Period> {
  prompts = rehearsal.prompts()
  evidence = Evidence(rehearsal.script.office, rehearsal.ledger, prompts, rehearsal.now(), :rough)
  var all = List.filled_by(day.length / period_minutes, i => {
    start = i * period_minutes
    expected = Group.all.sum(
      group => evidence.turnout.gifts_coming(group, prompts, start, start + period_minutes).mean
    )
    Period { start, expected }
  })

  for gift in rehearsal.ledger.gifts {
    edit period = all[gift.minute / period_minutes]
    match gift.status {
      :confirmed => period.confirmed += 1
      :pending => period.pending += 1
      :failed => period.failed += 1
    }
  }

  all
}

// The expected totals at the end of each period to come, once its payments have settled.
pub fn totals(rehearsal: Rehearsal) -> List<Snapshot> {
  (office, ledger) = (rehearsal.script.office, rehearsal.ledger)
  prompts = rehearsal.prompts()
  evidence = Evidence(office, ledger, prompts, rehearsal.now(), :fine)
  (confirmed, pending) = (figures.given(ledger, :confirmed), figures.given(ledger, :pending))

  var ends = List<Minute>()
  for period in rehearsal.now() / period_minutes..day.length / period_minutes {
    ends.push((period + 1) * period_minutes)
  }

  courses = List.filled_by(
    ledger.pools.size,
    id => evidence.course(id, ledger.pools[id].offer, prompts, ends),
  )

  var snapshots = List<Snapshot>()
  for at, end in ends {
    coming = Group.all.sum(group => {
      evidence.turnout.gifts_coming(group, prompts, 0, end).mean * office.figures(group).mean_gift()
    })

    clearing = (F64(pending) + coming) * (1.0 - office.failure_rate())
    given = confirmed + (clearing.round().to_int() else panic("a day's gifts fit in an Int"))

    snapshots.push(Snapshot { minute: end, given, matched: courses.sum(course => course[at]) })
  }

  snapshots
}
