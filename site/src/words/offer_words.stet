// Offers, their forecasts and their form's refusals, in plain English.
import ../forecast/forecasts { Forecast }
import ../rules/day { spoken_time }
import ../rules/money
import ../rules/offer_forms { Problem }
import ../rules/offers { Match, Offer }
import ../sim/reach { Shortfall }

pub fn hours(offer: Offer) -> Text {
  if offer.opens > 0 {
    return "{spoken_time(offer.opens)} to {spoken_time(offer.closes)}"
  }

  if offer.closes == day.length { "all day" } else { "until {spoken_time(offer.closes)}" }
}

pub fn terms(offer: Offer) -> Text {
  match offer.terms {
    :matching(matching) => match_terms(matching)
    :bonus(donors) =>
      "{money.exact(offer.cap)} bonus at {donors.with_noun("confirmed donor", "confirmed donors")}"
  }
}

fn match_terms(matching: Match) -> Text {
  var text = "{matching.rate.label} for {matching.audience.label}"
  if matching.smallest_gift > 0 {
    text.add(" giving {money.exact(matching.smallest_gift)} or more")
  }

  if matching.most_per_gift is some(most) { text.add(", up to {money.exact(most)} a gift") }
  text
}

pub fn problem_text(problem: Problem) -> Text {
  amount = "an amount from {money.exact(offer_forms.least_cents)} to {money.exact(money.max_cents)}"
  match problem {
    :no_sponsor => "Name the sponsor."
    :no_cap => "Say how much the sponsor will give."
    :bad_cap => "Total in dollars must be {amount}, such as $1,250.50."
    :closes_too_soon => "The offer has to close after it opens."
    :bad_smallest_gift => "Smallest gift must be {amount}, or else empty."
    :bad_most_per_gift => "Most per gift must be {amount}, or else empty."
    :no_donors => "Say how many donors unlock the bonus."
    :bad_donors =>
      "Donors needed must be a whole number from 1 to {offers.most_donors.with_commas()}."
  }
}

pub data Verdict { headline: Text, detail: Text, is_good: Bool }

pub fn verdict(offer: Offer, forecast: Forecast) -> Verdict {
  if forecast.out_of_reach is some(shortfall) {
    return out_of_reach(offer, shortfall, forecast.is_final)
  }

  is_good = forecast.unused == 0
  is_bonus = offer.terms is :bonus(_)
  if forecast.is_final {
    headline = if is_good { "Fully claimed" } else { "{money.exact(forecast.unused)} went unused" }
    return Verdict { headline, detail: "", is_good }
  }

  if is_bonus or is_good {
    percent = (forecast.chance_all_used * 100.0).round().to_int_clamped(1, 99)
    headline = if not is_bonus {
      "On course to fill"
    } else if is_good {
      "On course to unlock"
    } else {
      "Likely to be missed"
    }

    return Verdict { headline, detail: "{percent}% chance of claiming it all", is_good }
  }

  Verdict {
    headline: "About {roughly_of(forecast.unused, offer.cap)} will go unused",
    detail: "Likely {roughly_of(forecast.least, offer.cap)} to {roughly_of(forecast.most, offer.cap)}",
    is_good,
  }
}

// Once the offer has closed it gives its result, as any other does, and still says why.
fn out_of_reach(offer: Offer, shortfall: Shortfall, is_final: Bool) -> Verdict {
  (warning, reason, cap) =
    ("Out of reach with these donors", shortfall_text(shortfall), money.exact(offer.cap))
  if is_final {
    Verdict { headline: "{cap} went unused", detail: "{warning}. {reason}", is_good: false }
  } else {
    Verdict { headline: warning, detail: "{reason} All {cap} will go unused.", is_good: false }
  }
}

fn shortfall_text(shortfall: Shortfall) -> Text {
  match shortfall {
    :too_few_people(needed, people) => {
      verb = if people == 1 { "is" } else { "are" }
      "It needs {needed.with_noun("person", "people")}, and there {verb} {people.with_commas()}."
    }
    :nobody_in(:everyone) => "No group has any people."
    :nobody_in(:first_time) => "There are no first-time prospects."
    :nobody_in(:returning) => "There are no regular, lapsed or major donors."
    :gifts_too_small(smallest_matched, largest) => "It needs a gift of {money.exact(smallest_matched)}, and its donors give at most {money.exact(largest)}."
  }
}

// A predicted amount is rounded, so that it can't be mistaken for a figure from the ledger.
pub fn roughly(cents: Int) -> Text { money.whole(rounded(cents)) }

// A predicted part of what was offered, which rounding mustn't take past the whole of it.
pub fn roughly_of(cents: Int, offered: Int) -> Text { money.exact(min(rounded(cents), offered)) }

fn rounded(cents: Int) -> Int {
  step = if cents < 100_000 { 1_000 } else { 10_000 }
  if cents < step { cents.round_up(100) } else { (cents + step / 2) / step * step }
}
