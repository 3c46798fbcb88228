// Buttons that make payments fail, and a record of how each failure was unwound.
import widgets/toasts
import ../room
import ../rules/money
import ../sim/drills { Drill }
import ../sim/rehearsals { Failure }
import ../words/failure_words { drill_text, no_failures_text, record_text }
import ../words/gift_words { gift_title }

const most_listed = 30

pub view Failures() {
  failures = room.rehearsal.failures

  <div class="drills">
    for drill in Drill.all { <DrillButton drill={drill}/> }
  </div>
  if failures.is_empty() {
    <p class="muted">{no_failures_text(room.office, room.is_over)}</p>
  } else {
    <h3>{failures.size.with_noun("failed payment", "failed payments")}</h3>
    <ul>
      for failure in reverse failures[max(failures.size - most_listed, 0)..] key failure.gift {
        <Unwound failure={failure}/>
      }
    </ul>
    if failures.size > most_listed { <p class="muted">"The earlier ones are in the ledger."</p> }
  }
}

view DrillButton(drill: Drill) {
  gifts = room.rehearsal.ledger.gifts
  targets = drill.targets(gifts)
  cents = targets.sum(id => Int(gifts[id].cents))

  // The rest of a double click would fail the next gifts too.
  <button
    class="plain drill"
    aria-label="{drill.title}"
    disabled={targets.is_empty()}
    on.click={if event.click_count <= 1 { run(drill) }}
  >
    <strong>{drill.title}</strong>
    <small>{drill.detail}</small>
    <small class="stake">"{targets.size.with_noun("gift", "gifts")}, {money.exact(cents)}"</small>
  </button>
}

fn run(drill: Drill) {
  earlier = room.rehearsal.failures.size
  for id in drill.targets(room.rehearsal.ledger.gifts) { room.make(:fail_gift(id)) }
  caused = room.rehearsal.failures[earlier..]
  toasts.show(drill_text(caused, room.rehearsal.script.offers), kind: :warning)
}

view Unwound(failure: Failure) {
  gift = room.rehearsal.ledger.gifts[failure.gift]

  <li class="failure">
    <button class="link" on.click={room.open_dialog(:gift(failure.gift))}>
      {gift_title(gift)}
    </button>
    <small>{record_text(failure, room.rehearsal.script.offers)}</small>
  </li>
}
