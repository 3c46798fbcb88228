// One gift, with what each offer made of it.
import widgets/dialog
import ../room
import ../rules/gifts { Gift, Status }
import ../rules/money
import ../sim/rehearsals { Failure }
import ../words/failure_words { effect_on, failed_at }
import ../words/gift_words { gift_title, given_at, reason }

pub view GiftDialog(id: Size) {
  gift = room.rehearsal.ledger.gifts.get(id) else return
  failure: read Failure? = room.rehearsal.failures.first_where(it => it.gift == id)

  <dialog.Dialog aria-label="Gift {id + 1}" on.close={room.close_dialog()}>
    <div class="stack">
      <hgroup>
        <h2>{gift_title(gift)}</h2>
        <p>
          <StatusBadge status={gift.status}/>
          " {given_at(gift)}"
          if gift.is_rung_in { " " <span>"Rung in by staff."</span> }
          if failure is some(failed) { " {failed_at(failed)}" }
        </p>
      </hgroup>
      <Shares id={id} gift={gift} failure={failure}/>
      <footer>
        if gift.status != :failed {
          <button class="danger" on.click={room.make(:fail_gift(id))}>
            if gift.status == :pending { "Decline the payment" } else { "Charge it back" }
          </button>
        }
        <button autofocus on.click={room.close_dialog()}>"Close"</button>
      </footer>
    </div>
  </dialog.Dialog>
}

view Shares(id: Size, gift: Gift, failure: read Failure?) {
  <ul class="list">
    for offer, pool in room.rehearsal.ledger.pools key offer {
      <li class="sponsor-{offer}">
        <div>
          <strong>{pool.offer.sponsor}</strong>
          <small>
            if failure is some(failed) and effect_on(failed, offer, pool.offer) is some(effect) {
              {effect}
            } else {
              {reason(pool.offer, gift, pool.shares[id])}
            }
          </small>
        </div>
        <span class="number">{money.with_cents(pool.shares[id])}</span>
      </li>
    }
  </ul>
}

pub view StatusBadge(status: Status) {
  match status {
    :pending => <span class="badge warning">"Pending"</span>
    :confirmed => <span class="badge success">"Confirmed"</span>
    :failed => <span class="badge danger">"Failed"</span>
  }
}
