// The headline figures.
import ../room
import ../rules/figures
import ../rules/money

pub view Totals() {
  ledger = room.rehearsal.ledger
  matched = figures.matched(ledger)
  pending_gifts = ledger.gifts.count(gift => gift.status == :pending)

  <dl class="totals">
    <div class="raised">
      <dt>"Raised and confirmed"</dt>
      <dd>{money.with_cents(figures.raised(ledger))}</dd>
      <dd>
        "{money.exact(figures.given(ledger, :confirmed))} given + {money.exact(matched)} matched"
      </dd>
    </div>
    <div>
      <dt>"Pending, not counted yet"</dt>
      <dd>{money.with_cents(figures.pending(ledger))}</dd>
      <dd>"{pending_gifts.with_noun("gift", "gifts")} and the match held"</dd>
    </div>
    <div>
      <dt>"Confirmed donors"</dt>
      <dd>{figures.donors(ledger).with_commas()}</dd>
      <dd>"{figures.first_time_donors(ledger)} giving for the first time"</dd>
    </div>
  </dl>
}
