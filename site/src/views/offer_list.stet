// Each sponsor's offer, how much of it has been claimed, and where it's heading.
import icons { Icon }
import ../room
import ../rules/day
import ../rules/figures
import ../rules/gifts { hopeful_donors }
import ../rules/money
import ../rules/offers { Offer }
import ../words/offer_words

// There's a color for each of this many.
const most_offers = 8

pub view OfferList() {
  live count = room.rehearsal.ledger.pools.size

  <section class="panel offers" aria-label="Matching offers">
    <header>
      <h2>"Matching offers"</h2>
      if room.now == 0 and @count < most_offers {
        <button class="small ghost add" on.click={room.open_dialog(:offer(@count))}>
          <Icon name={icons.plus}/>"Add an offer"
        </button>
      }
    </header>
    if @count == 0 {
      <p class="muted">"There are no offers, so no gift is matched."</p>
    }
    <ul>
      for id, pool in room.rehearsal.ledger.pools key id {
        <OfferRow id={id} offer={pool.offer}/>
      }
    </ul>
  </section>
}

view OfferRow(id: Size, offer: Offer) {
  verdict = offer_words.verdict(offer, room.outlook[id])

  <li class="offer sponsor-{id}">
    <div class="terms">
      <h3>{offer.sponsor}</h3>
      <span class="hours" class.open={offer.opens <= room.now < offer.closes}>
        {offer_words.hours(offer)}
      </span>
      if room.now == 0 {
        <button
          class="link revise"
          aria-label="Change {offer.sponsor}"
          on.click={room.open_dialog(:offer(id))}
        >
          "Change"
        </button>
      }
      <small>{offer_words.terms(offer)}</small>
    </div>
    <div class="progress">
      match offer.terms {
        :matching(_) => <MatchProgress id={id} offer={offer}/>
        :bonus(target) => <BonusProgress id={id} offer={offer} target={target}/>
      }
    </div>
    <div class="verdict">
      <strong class={if verdict.is_good { "success" } else { "warning" }}>
        {verdict.headline}
      </strong>
      <small>{verdict.detail}</small>
    </div>
    <div class="actions">
      if room.rehearsal.extension(id) is some(closes) {
        <button
          class="small"
          aria-label="Extend {offer.sponsor}"
          data-tip="Keep it open until {day.spoken_time(closes)}. A sponsor agrees once."
          on.click={room.make(:extend(id))}
        >
          "Extend"
        </button>
      } else if room.now >= offer.closes {
        <small>"Closed"</small>
      } else if room.rehearsal.is_extended(id) {
        <small>"Extended"</small>
      }
    </div>
  </li>
}

view MatchProgress(id: Size, offer: Offer) {
  owed = figures.owed(room.rehearsal.ledger, id)
  held = figures.held(room.rehearsal.ledger, id)

  <p>
    <span><strong>{money.with_cents(owed)}</strong>" of {money.exact(offer.cap)}"</span>
    if held > 0 { <small>"{money.with_cents(held)} held"</small> }
  </p>
  <Meter confirmed={owed} pending={held} whole={offer.cap}/>
}

view BonusProgress(id: Size, offer: Offer, target: Int) {
  ledger = room.rehearsal.ledger
  confirmed = figures.donors_toward(ledger, ledger.pools[id])
  pending = hopeful_donors(ledger.gifts, offer.opens, offer.closes).size - confirmed

  <p>
    <span><strong>{confirmed.with_commas()}</strong>" of {target.with_commas()} people"</span>
    if pending > 0 { <small>"{pending} pending"</small> }
  </p>
  <Meter confirmed={confirmed} pending={pending} whole={target}/>
}

view Meter(confirmed: Int, pending: Int, whole: Int) {
  <div class="meter" aria-hidden="true">
    <div class="pending" style.width="{percent(confirmed + pending, whole)}%"></div>
    <div class="confirmed" style.width="{percent(confirmed, whole)}%"></div>
  </div>
}

fn percent(part: Int, whole: Int) -> F64 { F64(min(part, whole) * 1000 / whole) / 10.0 }
