// Buttons that make payments fail, and a record of how each failure was unwound.
import widgets/toasts
import ../room
import ../rules/money
import ../sim/drills { Drill }
import ../sim/rehearsals { Failure }
import ../words/gift_words { donor_name, lost_bonus_text, release_text }
import ./gift_dialog { failure_text }

const most_listed = 30

pub view Failures() {
  failures = room.rehearsal.failures

  <div class="drills">
    for drill in Drill.all { <DrillButton drill={drill}/> }
  </div>
  if failures.is_empty() {
    <p class="muted">{no_failures_text()}</p>
  } else {
    <h3>{failures.size.with_noun("failed payment", "failed payments")}</h3>
    <ul>
      for failure in reverse failures[max(failures.size - most_listed, 0)..] key failure.gift {
        <Unwound failure={failure}/>
      }
    </ul>
    if failures.size > most_listed { <p class="muted">"The earlier ones are in the ledger."</p> }
  }
}

fn no_failures_text() -> Text {
  if room.is_over { return "No payment failed today." }
  outlook = if room.office.failing_percent == 0 {
    "None will by itself, but"
  } else {
    "A few will by themselves, and"
  }

  "No payment has failed yet. {outlook} you can fail any gift from the ledger."
}

view DrillButton(drill: Drill) {
  gifts = room.rehearsal.ledger.gifts
  targets = drill.targets(gifts)
  cents = targets.sum(id => Int(gifts[id].cents))

  // The rest of a double click would fail the next gifts too.
  <button
    class="plain drill"
    aria-label="{drill.title}"
    disabled={targets.is_empty()}
    on.click={if event.click_count <= 1 { run(drill) }}
  >
    <strong>{drill.title}</strong>
    <small>{drill.detail}</small>
    <small class="stake">"{targets.size.with_noun("gift", "gifts")}, {money.exact(cents)}"</small>
  </button>
}

fn run(drill: Drill) {
  earlier = room.rehearsal.failures.size
  for id in drill.targets(room.rehearsal.ledger.gifts) { room.make(:fail_gift(id)) }
  caused = room.rehearsal.failures[earlier..]
  toasts.show(
    "{caused.size.with_noun("payment", "payments")} failed. {cost_text(caused)}",
    kind: :warning,
  )
}

view Unwound(failure: Failure) {
  gift = room.rehearsal.ledger.gifts[failure.gift]

  <li class="failure">
    <button class="link" on.click={room.open_dialog(:gift(failure.gift))}>
      "{money.exact(gift.cents)} from {donor_name(gift.donor)}"
    </button>
    <small>"{failure_text(failure)}. {cost_text([failure])}"</small>
  </li>
}

fn cost_text(failures: [Failure]) -> Text {
  var text = released_text(failures)
  for offer in failures.flat_map(failure => failure.lost_bonuses).sorted() {
    text.add(" {lost_bonus_text(room.rehearsal.script.offers[offer])}")
  }

  text
}

fn released_text(failures: [Failure]) -> Text {
  releases = failures.flat_map(failure => failure.releases)
  cents = releases.sum(release => Int(release.cents))
  if cents == 0 { return "No match was held." }
  release_text(cents, releases.sum(release => Int(release.passed_on)))
}
