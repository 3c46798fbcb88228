// An offer as it's being typed, which may be half filled in.
import ./day { Minute }
import ./money { Cents, Dollars }
import ./offers { Audience, DonorTarget, Match, Offer, Rate, Terms }
import ./typed_numbers

// The least that any of its amounts can be. The most is money.max_cents.
pub const least_cents = 1

pub table Kind | label: Str {
  matching     | "Match each gift"
  bonus        | "Bonus at a number of donors"
}

pub data OfferForm {
  sponsor: Text = "",
  kind: Kind = :matching,
  cap: Text = "",
  opens: Minute = 0,
  closes: Minute = day.length,
  rate: Rate = :even,
  audience: Audience = :everyone,
  smallest_gift: Text = "",
  most_per_gift: Text = "",
  donors: Text = "",
}

pub type Problem =
  | no_sponsor
  | no_cap
  | bad_cap
  | closes_too_soon
  | bad_smallest_gift
  | bad_most_per_gift
  | no_donors
  | bad_donors

pub fn OfferForm.new(offer: Offer) -> OfferForm {
  form = OfferForm {
    sponsor: offer.sponsor,
    cap: as_typed(offer.cap),
    opens: offer.opens,
    closes: offer.closes,
  }

  match offer.terms {
    :bonus(donors) => OfferForm { ..form, kind: :bonus, donors: "{donors}" }
    :matching(terms) => OfferForm {
      ..form,
      rate: terms.rate,
      audience: terms.audience,
      smallest_gift: as_typed(terms.smallest_gift),
      most_per_gift: as_typed(terms.most_per_gift else 0),
    }
  }
}

pub fn OfferForm.offer(self) -> Offer fails Problem {
  claim succeeds
    == (not @sponsor.is_blank() and is_amount(@cap) and @opens < @closes and match @kind {
      :bonus => typed_numbers.whole(@donors) is some(donors) and 1 <= donors <= 100_000
      :matching => (@smallest_gift.is_blank() or is_amount(@smallest_gift))
        and (@most_per_gift.is_blank() or is_amount(@most_per_gift))
    })

  // The cap that the ledger keeps to is the one that was typed, to the cent, and so are the terms.
  claim if succeeds {
    cents_in(@cap) == result.cap and result.opens == @opens and result.closes == @closes
  }

  claim if succeeds {
    match result.terms {
      :bonus(donors) => @kind == :bonus and typed_numbers.whole(@donors) == Int(donors)
      :matching(terms) => @kind == :matching
        and terms.rate == @rate
        and terms.audience == @audience
        and terms.smallest_gift
          == if @smallest_gift.is_blank() { 0 } else { cents_in(@smallest_gift) }
        and if @most_per_gift.is_blank() {
          terms.most_per_gift is none
        } else {
          terms.most_per_gift is some(limit) and limit == cents_in(@most_per_gift)
        }
    }
  }

  if @sponsor.is_blank() { fail Problem.no_sponsor }
  cap = read_amount(@cap, :bad_cap) else fail Problem.no_cap
  if @closes <= @opens { fail Problem.closes_too_soon }
  Offer { sponsor: @sponsor.trim(), cap, opens: @opens, closes: @closes, terms: @terms() }
}

spec fn cents_in(typed: Str) -> Int { typed_numbers.dollars(typed)?.units else 0 }

// It's read as a lead gift's amount is, but has its own range.
spec fn is_amount(typed: Str) -> Bool {
  not typed.is_blank() and 1 <= cents_in(typed) <= 10_000_000 * 100
}

fn OfferForm.terms(self) -> Terms {
  match @kind {
    :bonus => :bonus(read_donors(@donors))
    :matching => :matching(Match {
      rate: @rate,
      audience: @audience,
      smallest_gift: read_amount(@smallest_gift, :bad_smallest_gift) else 0,
      most_per_gift: read_amount(@most_per_gift, :bad_most_per_gift),
    })
  }
}

// Gives none for an empty field.
fn read_amount(typed: Str, problem: Problem) -> Cents? fails Problem {
  if typed.is_blank() { return none }
  cents = typed_numbers.dollars(typed)?.units else fail problem
  if not (least_cents <= cents <= money.max_cents) { fail problem }
  cents
}

fn read_donors(typed: Str) -> DonorTarget fails Problem {
  count = typed_numbers.whole(typed)
    else fail if typed.is_blank() { Problem.no_donors } else { Problem.bad_donors }
  DonorTarget.of(count) else fail Problem.bad_donors
}

// A limit of 0 is an empty field.
fn as_typed(cents: Cents) -> Text {
  if cents == 0 { "" } else { Dollars.units(cents).text() }
}
