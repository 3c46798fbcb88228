// The offers that a new rehearsal begins with.
import ../rules/day
import ../rules/offers { Match, Offer }

pub const usual_offers: List<Offer> = [
  Offer {
    sponsor: "Alder & Finch",
    cap: 1_200_000,
    opens: 0,
    closes: day.length,
    terms: :matching(Match { rate: :half, most_per_gift: 25_000 }),
  },
  Offer {
    sponsor: "Okafor Family Fund",
    cap: 1_600_000,
    opens: 0,
    closes: day.at_hour(13),
    terms: :matching(Match { rate: :double, audience: :first_time }),
  },
  Offer {
    sponsor: "Tidewater Bank",
    cap: 1_500_000,
    opens: day.at_hour(12),
    closes: day.at_hour(13),
    terms: :matching(Match { most_per_gift: 100_000 }),
  },
  Offer {
    sponsor: "Marlowe Trust",
    cap: 1_800_000,
    opens: day.at_hour(19),
    closes: day.at_hour(21),
    terms: :matching(Match { audience: :returning, smallest_gift: 10_000, most_per_gift: 200_000 }),
  },
  Offer {
    sponsor: "The Board",
    cap: 2_000_000,
    opens: 0,
    closes: day.at_hour(20),
    terms: :bonus(500),
  },
]
