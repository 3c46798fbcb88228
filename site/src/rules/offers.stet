// What a sponsor has offered, and what that is worth to one gift.
import json { Json }
import ./day { Minute }
import ./gifts { Gift }
import ./money { Cents }

pub table Rate | percent: u16 | label: Str {
  half         | 50           | "50¢ per $1"
  even         | 100          | "$1 per $1"
  double       | 200          | "$2 per $1"
  triple       | 300          | "$3 per $1"
}

pub Rate is Json

pub table Audience | label: Str {
  everyone         | "everyone"
  first_time       | "first-time donors"
  returning        | "returning donors"
}

pub Audience is Json

pub data Match {
  rate: Rate = :even,
  audience: Audience = :everyone,
  smallest_gift: Cents = 0,
  most_per_gift: Cents? = none,
}

pub Match is Json

// A bonus matches no gift. It pays its whole cap once enough people have given during its hours.
pub type Terms = matching(Match) | bonus(donors: DonorTarget)
pub Terms is Json

pub const most_donors = 100_000

pub type DonorTarget = Int where 1 <= it <= most_donors

// An offer is open from the minute `opens` up to, but not including, the minute `closes`.
pub data Offer { sponsor: Text, cap: Cents, opens: Minute, closes: Minute, terms: Terms }
  where cap > 0 and opens < closes

pub Offer is Json

// Why an offer doesn't match a gift.
pub type Obstacle = is_bonus | too_early | too_late | not_first_time | not_returning | too_small

pub fn Offer.obstacle(self, gift: Gift) -> Obstacle? {
  claim (result is none) == qualifies(gift, self)

  :matching(terms) = @terms else return :is_bonus
  if gift.minute < @opens { return :too_early }
  if gift.minute >= @closes { return :too_late }
  if terms.audience == :first_time and not gift.is_first_time { return :not_first_time }
  if terms.audience == :returning and gift.is_first_time { return :not_returning }
  if gift.cents < terms.smallest_gift { return :too_small }
  none
}

pub spec fn qualifies(gift: Gift, offer: Offer) -> Bool {
  offer.terms is :matching(terms)
    and offer.opens <= gift.minute < offer.closes
    and gift.cents >= terms.smallest_gift
    and (terms.audience == :everyone or (terms.audience == :first_time) == gift.is_first_time)
}

// What the offer would add to this gift if it had no cap.
pub fn Offer.due(self, gift: Gift) -> Cents {
  claim if result > 0 { qualifies(gift, self) and gift.status != :failed }
  claim if qualifies(gift, self) and gift.status != :failed and @terms is :matching(terms) {
    result == terms.on(gift.cents)
  }

  if gift.status == :failed or @obstacle(gift) is not none { return 0 }
  if @terms is :matching(terms) { terms.on(gift.cents) } else { 0 }
}

// The match on a qualifying gift of this size. Half a cent stays with the sponsor.
pub fn Match.on(self, cents: Cents) -> Cents {
  claim result * 100 <= cents * @rate.percent
  claim if @most_per_gift is some(most) { result <= most }
  claim result == (@most_per_gift else money.max_cents)
    or (result + 1) * 100 > cents * @rate.percent

  min(cents * @rate.percent / 100, @most_per_gift else money.max_cents)
}
