// The headline figures.
import ../room
import ../rules/figures
import ../rules/money
import ../sim/offices
import ../words/offer_words { roughly_of }
import ./office_dialog { OfficeButton }

pub view Totals() {
  <dl class="totals">
    if room.now == 0 { <Briefing/> } else { <SoFar/> }
    <Unused/>
  </dl>
}

view Briefing() {
  <div class="briefing">
    <dt>"A rehearsal with simulated donors"</dt>
    <dd>"Claim the sponsors' money before midnight."</dd>
    <dd>
      "Time your appeals to meet the offers, start the day, and see what happens when payments fail."
    </dd>
    <dd class="office">
      <OfficeButton class="open"/>
      if room.office == offices.sample {
        "Using the sample's figures"
      } else {
        "Using your figures"
      }
    </dd>
  </div>
}

view SoFar() {
  ledger = room.rehearsal.ledger
  matched = figures.matched(ledger)
  pending_gifts = ledger.gifts.count(gift => gift.status == :pending)

  <div class="raised">
    <dt>"Raised and confirmed"</dt>
    <dd>{money.with_cents(figures.raised(ledger))}</dd>
    <dd>
      "{money.exact(figures.given(ledger, :confirmed))} given + {money.exact(matched)} matched"
    </dd>
  </div>
  <div>
    <dt>"Pending, not counted yet"</dt>
    <dd>{money.with_cents(figures.pending(ledger))}</dd>
    <dd>
      if pending_gifts == 0 {
        "Every payment has settled"
      } else {
        "{pending_gifts.with_noun("gift", "gifts")} and the match held"
      }
    </dd>
  </div>
  <div>
    <dt>"Confirmed donors"</dt>
    <dd>{figures.donors(ledger).with_commas()}</dd>
    <dd>"{figures.first_time_donors(ledger).with_commas()} giving for the first time"</dd>
  </div>
}

view Unused() {
  unused = room.outlook.sum(forecast => forecast.unused)

  <div class="unused">
    <dt>
      if room.is_over { "Left unused" } else { "Forecast to go unused" }
    </dt>
    <dd>
      {if room.is_over { money.with_cents(unused) } else { roughly_of(unused, room.offered) }}
    </dd>
    <dd>"of the {money.exact(room.offered)} that sponsors offered"</dd>
  </div>
}
