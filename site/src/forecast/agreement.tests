// Compares the forecast with what the simulation does, for offers that few gifts suit or many.
import random { Rng }
import ../rules/day { Minute }
import ../rules/gifts { Gift }
import ../rules/ledger { Ledger }
import ../rules/money
import ../rules/offers { Audience, Match, Offer, Rate }
import ../rules/rule_fixtures { bonus, matching }
import ../sim/crowd
import ../sim/offices { GroupFigures, Office }
import ../sim/plan { Appeal, Booking, Prompt }
import ../sim/rehearsals { Rehearsal }
import ../sim/scripts { Script }
import ./advice
import ./evidence { Evidence }
import ./forecasts { Forecast }

// One day's forecast of an offer, and what went unused on that day.
data Trial { forecast: Forecast, unused: Int }

fn percent(trials: [Trial], is_so: fn(Trial) -> Bool) -> F64 {
  100.0 * F64(trials.count(is_so)) / F64(trials.size)
}

// How many points the forecasts are from the days, in the respect where they're farthest off.
fn error_of(trials: [Trial]) -> F64 {
  shown = 100.0 * trials.sum(it => it.forecast.chance_all_used) / F64(trials.size)
  [
    (shown - percent(trials, it => it.unused == 0)).abs(),
    percent(trials, it => it.unused < it.forecast.unused) - 50.0,
    percent(trials, it => it.unused > it.forecast.unused) - 50.0,
    percent(trials, it => it.unused < it.forecast.least) - 10.0,
    10.0 - percent(trials, it => it.unused <= it.forecast.least),
    percent(trials, it => it.unused > it.forecast.most) - 10.0,
    10.0 - percent(trials, it => it.unused >= it.forecast.most),
  ].max() else 0.0
}

fn one_of<T: Copy>(choices: [T], edit rng: Rng) -> T { choices[rng.below(choices.size)] }

// A group may give once in several hours or once a minute, and gifts may differ 10,000 times over.
fn drawn_office(edit rng: Rng) -> Office {
  counts: List<Int> = [0, 3, 10, 30, 100, 300, 1_000]
  allowed = rng.between(2, counts.size)
  var groups = offices.sample.groups
  for edit group in groups {
    gifts = counts[rng.below(allowed)]
    group = GroupFigures {
      people: gifts / 5 + one_of([1, 20, 300], edit rng),
      gifts,
      usual_dollars: one_of([1, 25, 50, 333, 500, 5_000, 10_000], edit rng),
    }
  }

  Office { groups, failing_percent: one_of([0, 4, 30], edit rng) }
}

fn drawn_match(office: Office, edit rng: Rng) -> Match {
  sizes = office.groups.flat_map(group => group.gift_sizes())
  Match {
    rate: one_of(Rate.all, edit rng),
    audience: one_of(Audience.all, edit rng),
    smallest_gift: if rng.chance(0.5) { one_of(sizes, edit rng) } else { 0 },
    most_per_gift: if rng.chance(0.5) { one_of(sizes, edit rng) } else { none },
  }
}

// The gifts of these hours whose payments clear.
fn cleared(seed: Int, office: Office, prompts: [Prompt], from: Minute, to: Minute) -> List<Gift> {
  var given = List<Gift>()
  for minute in from..to {
    for pledge in crowd.pledges(seed, office, minute, prompts) {
      if pledge.will_clear { given.push(pledge.gift) }
    }
  }

  given
}

// What these gifts come to for an offer: a match's cents, or a bonus's people.
fn total_of(offer: Offer, given: [Gift]) -> Int {
  if offer.terms is :bonus(_) { return Set.of(given.map(gift => gift.donor)).size }
  given.sum(gift => Int(offer.due(gift)))
}

fn unused_after(offer: Offer, given: [Gift]) -> Int {
  total = total_of(offer, given)
  :bonus(target) = offer.terms else return max(offer.cap - total, 0)
  if total >= target { 0 } else { offer.cap }
}

// Six matches and two bonuses. Each is set at just what one of the days brings, or one more, since
// that's where a small error changes the answer.
fn drawn_offers(
  office: Office,
  opens: Minute,
  closes: Minute,
  days: [List<Gift>],
  edit rng: Rng,
) -> List<Offer> {
  var offered = List<Offer>()
  for i in 0..8 {
    kind = if i < 6 { matching(1, drawn_match(office, edit rng)) } else { bonus(100_000, 1) }
    var offer = Offer { ..kind, opens, closes }
    goal = max(total_of(offer, days[rng.below(days.size)]) + rng.below(2), 1)
    if i < 6 { offer.cap = min(goal, money.max_cents) } else { offer.terms = :bonus(goal) }
    offered.push(offer)
  }

  offered
}

// The errors of eight offers' forecasts at 6 am, in an office and a plan that the seed draws.
fn errors_at_the_start(seed: Int, day_count: Int) -> List<F64> {
  var rng = random.new(seed)
  office = drawn_office(edit rng)
  opens = rng.below(33) * 30
  closes = opens + one_of([30, 60, 120], edit rng)
  prompts = plan.prompts_for([Booking { appeal: one_of(Appeal.all, edit rng), minute: opens }])
  days = List.filled_by(day_count, i => cleared(i, office, prompts, opens, closes))
  offered = drawn_offers(office, opens, closes, days, edit rng)
  predicted = forecasts.for_offers(Evidence(office, Ledger(offered), prompts, 0))
  List.filled_by(offered.size, id => {
    forecast = predicted[id]
    expect (forecast.unused == 0) == (forecast.chance_all_used >= 0.5)
    error_of(days.map(given => Trial { forecast, unused: unused_after(offered[id], given) }))
  })
}

test "any offer's chance, middle outcome and range agree with 2,000 simulated days" (seed: u16) {
  set_time_limit(120s)
  for error in errors_at_the_start(seed, 2_000) { expect error < 7.0 }
}

// The same, but each day has its own forecast, which is read once the offers have opened. By then
// some payments are pending, and the offers may have closed.
fn errors_under_way(seed: Int, day_count: Int) -> List<F64> {
  var rng = random.new(seed)
  office = drawn_office(edit rng)
  (closes, now) = (90, one_of([30, 60, 80, 90], edit rng))
  days = List.filled_by(day_count, i => cleared(i, office, [], 0, closes))
  offered = drawn_offers(office, 0, closes, days, edit rng)
  predicted = List.filled_by(day_count, i => {
    ledger = Rehearsal(Script { seed: i, office, offers: offered, now }).ledger
    forecasts.for_offers(Evidence(office, ledger, [], now))
  })

  List.filled_by(offered.size, id => {
    error_of(List.filled_by(day_count, i => Trial {
      forecast: predicted[i][id],
      unused: unused_after(offered[id], days[i]),
    }))
  })
}

test "so do the forecasts that are read while an offer is under way" {
  set_time_limit(120s)
  for error in errors_under_way(each(0..6), 400) { expect error < 10.0 }
}

// What the page says that its suggestion gains, and what that gains on each day.
fn gains(seed: Int, day_count: Int) -> (Int, List<Int>)? {
  var rng = random.new(seed)
  office = drawn_office(edit rng)
  opens = rng.between(1, 30) * 30
  before = List.filled_by(day_count, i => cleared(i, office, [], opens, opens + 60))
  offered = drawn_offers(office, opens, opens + 60, before, edit rng)
  var rehearsal = Rehearsal(Script { office, offers: offered })
  suggestion = try advice.best(rehearsal)
  rehearsal.make(suggestion.idea.move())

  prompts = rehearsal.prompts()
  gained = List.filled_by(day_count, i => {
    after = cleared(i, office, prompts, opens, opens + 120)
    offered.sum(offer => unused_after(offer, before[i])) - rehearsal.ledger.pools.sum(pool => {
      unused_after(pool.offer, after.filter(gift => gift.minute < pool.offer.closes))
    })
  })

  (suggestion.gain, gained)
}

test "a suggestion gains what it says, on average" (seed: u16) {
  set_time_limit(120s)
  (said, gained) = gains(seed, 1_000) else return
  mean = F64(gained.sum()) / 1_000.0

  // That allows 5%, beyond four standard errors of the days' own average.
  noise = gained.sum(gain => (F64(gain) - mean).powi(2)).sqrt() / 1_000.0
  expect (F64(said) - mean).abs() <= 0.05 * mean + 4.0 * noise
}
