// A script is all that it takes to play a rehearsal again: its seed, its offers and what staff did.
import json { Json }
import ../rules/day { Minute }
import ../rules/offers { Match, Offer }
import ../rules/statements { Statement }
import ./plan { Appeal, Booking }

pub type Move =
  | book(Booking)
  | cancel(Appeal)
  | extend(offer: Size)
  | fail_gift(id: Size)
  | publish(Statement)
  | correct(post: Size)

pub Move is Json

pub data Turn { minute: Minute, move: Move }
pub Turn is Json

pub data Script {
  seed: Int = 6,
  // These are as they stood before the day began, without any extensions.
  offers: List<Offer> = usual_offers,
  turns: List<Turn> = [],
  now: Minute = 0,
}

pub Script is Json

pub proof fn a_saved_script_reads_back(script: Script) {
  claim json.try_decode<Script>(json.encode(script)) == script
}

// The same donors and offers, with nothing done yet.
pub fn Script.blank(self) -> Script { Script { seed: @seed, offers: @offers } }

// Goes back to the start of this minute. The plan that was made before the day began is always
// kept.
pub fn Script.rewound(self, to: Minute) -> Script {
  Script { ..self, turns: @turns.filter(turn => turn.minute == 0 or turn.minute < to), now: to }
}

// Goes back to the start with other offers. Only the appeals are kept, since the other moves name
// offers by their positions.
pub fn Script.with_offers(self, offered: [Offer]) -> Script {
  claim result.offers == offered and result.now == 0 and result.seed == @seed
  claim every turn: Turn {
    result.turns.has(turn)
      == (@turns.has(turn) and turn.minute == 0 and turn.move is :book(_) | :cancel(_))
  }

  turns = @turns.filter(turn => turn.minute == 0 and turn.move is :book(_) | :cancel(_))
  Script { seed: @seed, offers: offered, turns }
}

pub const usual_offers: List<Offer> = [
  Offer {
    sponsor: "Alder & Finch",
    cap: 1_200_000,
    opens: 0,
    closes: day.length,
    terms: :matching(Match { rate: :half, most_per_gift: 25_000 }),
  },
  Offer {
    sponsor: "Okafor Family Fund",
    cap: 1_600_000,
    opens: 0,
    closes: day.at_hour(13),
    terms: :matching(Match { rate: :double, audience: :first_time }),
  },
  Offer {
    sponsor: "Tidewater Bank",
    cap: 1_500_000,
    opens: day.at_hour(12),
    closes: day.at_hour(13),
    terms: :matching(Match { most_per_gift: 100_000 }),
  },
  Offer {
    sponsor: "Marlowe Trust",
    cap: 1_800_000,
    opens: day.at_hour(19),
    closes: day.at_hour(21),
    terms: :matching(Match { audience: :returning, smallest_gift: 10_000, most_per_gift: 200_000 }),
  },
  Offer {
    sponsor: "The Board",
    cap: 2_000_000,
    opens: 0,
    closes: day.at_hour(20),
    terms: :bonus(500),
  },
]
