// An offer as it's being typed, which may be half filled in.
import ./day { Minute }
import ./money { Cents, Dollars }
import ./offers { Audience, Match, Offer, Rate, Terms }
import ./typed_numbers

pub type Amount = Dollars where 0.01 <= it <= 10_000_000

// A field that's tied to one of these is read by its `read`.
pub Amount is Shown, FromText {
  misfit = "Enter from $0.01 to $10,000,000."

  fn text(self) -> Text { Dollars.units(@units).text() }
  fn read(text: Str) -> Amount? { read_amount(text) }
}

// It's read as a lead gift's amount is, but has its own range.
fn read_amount(typed: Str) -> Amount? {
  spec cents = typed_numbers.plain_dollars(typed)?.units
  claim (result is not none) == (cents is some(it) and 1 <= it <= 10_000_000 * 100)
  claim if result is some(amount) { cents == amount.units }

  Amount.of(try typed_numbers.dollars(typed))
}

// This is apart from DonorTarget, which is saved as a number and not as its text.
pub type Headcount = Int where 1 <= it <= 100_000

pub Headcount is Shown, FromText {
  misfit = "Enter from 1 to 100,000."

  fn text(self) -> Text { "{Int(self)}" }
  fn read(text: Str) -> Headcount? { Headcount.of(try typed_numbers.whole(text)) }
}

pub table Kind | label: Str {
  matching     | "Match each gift"
  bonus        | "Bonus at a number of donors"
}

pub data OfferForm {
  sponsor: Text = "",
  kind: Kind = :matching,
  cap: Amount? = none,
  opens: Minute = 0,
  closes: Minute = day.length,
  rate: Rate = :even,
  audience: Audience = :everyone,
  smallest_gift: Amount? = none,
  most_per_gift: Amount? = none,
  donors: Headcount? = none,
}

pub table Problem | message: Str {
  no_sponsor      | "Name the sponsor."
  no_cap          | "Say how much the sponsor will give."
  closes_too_soon | "The offer has to close after it opens."
  no_donors       | "Say how many donors unlock the bonus."
}

pub fn OfferForm.new(offer: Offer) -> OfferForm {
  form = OfferForm {
    sponsor: offer.sponsor,
    cap: amount(offer.cap),
    opens: offer.opens,
    closes: offer.closes,
  }

  match offer.terms {
    :bonus(donors) => OfferForm { ..form, kind: :bonus, donors }
    :matching(terms) => OfferForm {
      ..form,
      rate: terms.rate,
      audience: terms.audience,
      smallest_gift: amount(terms.smallest_gift),
      most_per_gift: amount(terms.most_per_gift),
    }
  }
}

pub fn OfferForm.offer(self) -> Offer fails Problem {
  claim succeeds
    == (not @sponsor.is_blank()
      and @cap is not none
      and @opens < @closes
      and (@kind == :matching or @donors is not none))

  // The cap that the ledger keeps to is the one that was typed, to the cent, and so are the terms.
  claim if succeeds {
    @cap?.units == result.cap and result.opens == @opens and result.closes == @closes
  }

  claim if succeeds {
    match result.terms {
      :bonus(donors) => @kind == :bonus and @donors == donors
      :matching(terms) => @kind == :matching
        and terms.rate == @rate
        and terms.audience == @audience
        and terms.smallest_gift == (@smallest_gift?.units else 0)
        and if @most_per_gift is some(most) {
          terms.most_per_gift is some(limit) and limit == most.units
        } else {
          terms.most_per_gift is none
        }
    }
  }

  if @sponsor.is_blank() { fail Problem.no_sponsor }
  cap = cents(@cap) else fail Problem.no_cap
  if @closes <= @opens { fail Problem.closes_too_soon }
  Offer { sponsor: @sponsor.trim(), cap, opens: @opens, closes: @closes, terms: @terms() }
}

fn OfferForm.terms(self) -> Terms {
  match @kind {
    :bonus => :bonus(@donors else fail Problem.no_donors)
    :matching => :matching(Match {
      rate: @rate,
      audience: @audience,
      smallest_gift: cents(@smallest_gift) else 0,
      most_per_gift: cents(@most_per_gift),
    })
  }
}

fn amount(count: Cents?) -> Amount? { Amount.of(Dollars.units(try count)) }

fn cents(typed: Amount?) -> Cents? { (try typed).units }
