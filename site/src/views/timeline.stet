// The day from 6 am to midnight: the running total, the pace of gifts, and the offers' hours. The
// drawings are stretched to fit, so x is in minutes and y runs from 0 to 100.
import icons { Icon }
import ../forecast/projections { Period, period_minutes }
import ../room
import ../rules/day
import ../rules/money
import ../sim/rehearsals { Snapshot }
import ../words/offer_words { roughly }
import ./appeals { icon_of }
import ./office_dialog { OfficeButton }

pub view Timeline() {
  <section class="panel" aria-label="The day">
    <header>
      <h2>"The day"</h2>
      if room.now > 0 { <OfficeButton class="small ghost office"/> }
      <ul class="legend">
        <li class="given">"Gifts"</li>
        <li class="matched">"Match"</li>
        <li class="pending">"Pending"</li>
        <li class="failed">"Failed"</li>
        <li class="expected">"Forecast"</li>
      </ul>
    </header>
    <div class="plots">
      <RunningTotal/>
      <Pace/>
      <AppealFlags/>
      <OfferHours/>
      <div class="axis" aria-hidden="true">
        for minute in 0..=day.length by 180 {
          <span style.left="{across(minute)}%">{day.spoken_time(minute)}</span>
        }
      </div>
      <div class="now" style.left="{across(room.now)}%"></div>
    </div>
  </section>
}

view RunningTotal() {
  history = room.rehearsal.history()
  ahead = history[history.size - 1..] + projections.totals(room.rehearsal)
  final_total = total(ahead[ahead.size - 1])
  highest = (history + ahead).map(total).max() else 0
  top = (highest + 1).round_up(scale_step(highest))

  <div class="plot running-total">
    <p class="scale">
      <span>"Total raised, from $0 to {money.whole(top)}"</span>
      if not room.is_over { <strong>"Heading for about {roughly(final_total)}"</strong> }
    </p>
    <svg
      viewBox="0 0 {day.length} 100"
      preserveAspectRatio="none"
      role="img"
      aria-label="Total raised through the day"
    >
      <polygon class="matched" points="{points(history, top, total)} {room.now},100"/>
      <polygon
        class="given"
        points="{points(history, top, snapshot => snapshot.given)} {room.now},100"
      />
      <polygon
        class="expected"
        points="{points(ahead, top, total)} {day.length},100 {room.now},100"
      />
      <polyline points={points(ahead, top, total)}/>
    </svg>
  </div>
}

// A small office's day would lie flat on a scale of $25,000.
fn scale_step(highest: Int) -> Int {
  if highest >= 1_000_000 { return 2_500_000 }
  if highest >= 100_000 { 250_000 } else { 25_000 }
}

fn total(snapshot: Snapshot) -> Int { snapshot.given + snapshot.matched }

fn points(snapshots: [Snapshot], top: Int, cents: fn(Snapshot) -> Int) -> Text {
  snapshots
    .map(snapshot => {
      y = 100.0 - 100.0 * F64(cents(snapshot)) / F64(top)
      "{snapshot.minute},{y.to_fixed(1)}"
    })
    .join(" ")
}

view Pace() {
  periods = projections.periods(room.rehearsal)
  busiest = periods.map(period => period.total()).max() else 0.0
  top = (busiest / 10.0).floor() * 10.0 + 10.0

  <div class="plot pace">
    <p class="scale">"Gifts every 15 minutes, from 0 to {top.to_fixed(0)}"</p>
    <svg
      viewBox="0 0 {day.length} 100"
      preserveAspectRatio="none"
      role="img"
      aria-label="The pace of gifts through the day"
    >
      for period in periods key period.start { <Bar period={period} unit={100.0 / top}/> }
    </svg>
  </div>
}

// Each layer is drawn up from the floor, over the taller one before it.
view Bar(period: Period, unit: F64) {
  standing = period.confirmed + period.pending

  <Layer class="expected" start={period.start} size={period.total() * unit}/>
  <Layer class="failed" start={period.start} size={F64(standing + period.failed) * unit}/>
  <Layer class="pending" start={period.start} size={F64(standing) * unit}/>
  <Layer class="given" start={period.start} size={F64(period.confirmed) * unit}/>
}

view Layer(start: Int, size: F64, ...rect) {
  <rect x={start + 1} width={period_minutes - 2} y={100.0 - size} height={size} .../>
}

// Appeals that share a time are drawn side by side.
view AppealFlags() {
  bookings = room.rehearsal.bookings

  <div class="flags">
    for minute in Set.of(bookings.map(booking => booking.minute)) {
      <div style.left="{across(minute)}%">
        for booking in bookings.filter(it => it.minute == minute) key booking.appeal {
          label = "{booking.appeal.title} at {day.spoken_time(minute)}"
          <span
            class="flag"
            class.sent={minute <= room.now}
            role="img"
            aria-label={label}
            data-tip="{label}"
          >
            <Icon name={icon_of(booking.appeal)}/>
          </span>
        }
      </div>
    }
  </div>
}

view OfferHours() {
  <div class="lanes">
    for id, pool in room.rehearsal.ledger.pools key id {
      offer = pool.offer
      <div
        class="lane sponsor-{id}"
        class.open={offer.opens <= room.now < offer.closes}
        style.margin-left="{across(offer.opens)}%"
        style.width="{across(offer.closes - offer.opens)}%"
      >
        <span class={label_side(offer.opens, offer.closes)}>{offer.sponsor}</span>
      </div>
    }
  </div>
}

// A short offer has its name beside it, on the side that has more room.
fn label_side(opens: Int, closes: Int) -> Literal {
  if closes - opens >= 420 {
    "inside"
  } else if opens > day.length - closes {
    "before"
  } else {
    "after"
  }
}

// Minutes as a percentage of the day.
fn across(minutes: Int) -> F64 { F64(minutes * 10_000 / day.length) / 100.0 }
