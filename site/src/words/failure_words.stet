// What a failed payment's record says, in the Failures tab, its gift's dialog and a drill's
// message.
import ../rules/day
import ../rules/money
import ../rules/offers { Offer }
import ../sim/offices { Office }
import ../sim/rehearsals { Failure }

pub fn record_text(failure: Failure, offered: [Offer]) -> Text {
  "{failed_at(failure)} {cost_text([failure], offered)}"
}

pub fn drill_text(caused: [Failure], offered: [Offer]) -> Text {
  "{caused.size.with_noun("payment", "payments")} failed. {cost_text(caused, offered)}"
}

pub fn failed_at(failure: Failure) -> Text {
  how = if failure.is_chargeback { "Charged back" } else { "Declined" }
  "{how} at {day.clock_time(failure.minute)}."
}

// What a failure did to the offer that has this id, if it did anything.
pub fn effect_on(failure: Failure, id: Size, offer: Offer) -> Text? {
  release = failure.releases[id]
  if release.cents > 0 { return release_text(release.cents, release.passed_on) }
  if failure.lost_bonuses.has(id) { lost_bonus_text(offer) } else { none }
}

pub fn no_failures_text(office: Office, is_over: Bool) -> Text {
  if is_over { return "No payment failed today." }
  outlook = if office.failing_percent == 0 {
    "None will by itself, but"
  } else {
    "A few will by themselves, and"
  }

  "No payment has failed yet. {outlook} you can fail any gift from the ledger."
}

// All the match that these failures released, and then each bonus that they took back.
fn cost_text(failures: [Failure], offered: [Offer]) -> Text {
  releases = failures.flat_map(failure => failure.releases)
  var text = release_text(
    releases.sum(release => Int(release.cents)),
    releases.sum(release => Int(release.passed_on)),
  )

  for offer in failures.flat_map(failure => failure.lost_bonuses).sorted() {
    text.add(" {lost_bonus_text(offered[offer])}")
  }

  text
}

fn release_text(cents: Int, passed_on: Int) -> Text {
  if cents == 0 { return "No match was held." }
  released = "Released {money.exact(cents)}"
  if passed_on == 0 { return "{released}." }
  part = if passed_on == cents { "all of it" } else { money.exact(passed_on) }
  "{released}, and {part} went to gifts that the cap had cut short."
}

fn lost_bonus_text(bonus: Offer) -> Text {
  "That took back the {money.exact(bonus.cap)} bonus from {bonus.sponsor}."
}
