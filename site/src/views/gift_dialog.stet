// One gift, with what each offer made of it.
import widgets/dialog
import ../room
import ../rules/day
import ../rules/gifts { Gift, Status }
import ../rules/money
import ../sim/rehearsals { Failure }
import ../words/gift_words { donor_name, lost_bonus_text, reason, release_text }

pub view GiftDialog(id: Size) {
  gift = room.rehearsal.ledger.gifts.get(id) else return
  failure: read Failure? = room.rehearsal.failures.first_where(it => it.gift == id)
  kind = if gift.is_first_time { "first-time" } else { "returning" }

  <dialog.Dialog aria-label="Gift {id + 1}" on.close={room.close_dialog()}>
    <div class="stack">
      <hgroup>
        <h2>"{money.exact(gift.cents)} from {donor_name(gift.donor)}"</h2>
        <p>
          <StatusBadge status={gift.status}/>
          " Given at {day.clock_time(gift.minute)} by {kind} donor {gift.donor}."
          if gift.is_rung_in { " " <span>"Rung in by staff."</span> }
          if failure is some(failed) { " {failure_text(failed)}." }
        </p>
      </hgroup>
      <Shares id={id} gift={gift} failure={failure}/>
      <footer>
        if gift.status != :failed {
          <button class="danger" on.click={room.make(:fail_gift(id))}>
            if gift.status == :pending { "Decline the payment" } else { "Charge it back" }
          </button>
        }
        <button autofocus on.click={room.close_dialog()}>"Close"</button>
      </footer>
    </div>
  </dialog.Dialog>
}

view Shares(id: Size, gift: Gift, failure: read Failure?) {
  <ul class="list">
    for offer, pool in room.rehearsal.ledger.pools key offer {
      <li class="sponsor-{offer}">
        <div>
          <strong>{pool.offer.sponsor}</strong>
          <small>
            if failure?.releases.get(offer) is some(release) and release.cents > 0 {
              {release_text(release.cents, release.passed_on)}
            } else if failure is some(failed) and failed.lost_bonuses.any(lost => lost == offer) {
              {lost_bonus_text(pool.offer)}
            } else {
              {reason(pool.offer, gift, pool.shares[id])}
            }
          </small>
        </div>
        <span class="number">{money.with_cents(pool.shares[id])}</span>
      </li>
    }
  </ul>
}

pub fn failure_text(failure: Failure) -> Text {
  how = if failure.is_chargeback { "Charged back" } else { "Declined" }
  "{how} at {day.clock_time(failure.minute)}"
}

pub view StatusBadge(status: Status) {
  match status {
    :pending => <span class="badge warning">"Pending"</span>
    :confirmed => <span class="badge success">"Confirmed"</span>
    :failed => <span class="badge danger">"Failed"</span>
  }
}
