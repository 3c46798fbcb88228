// A script is all that it takes to play a rehearsal again: its seed, its donors, its offers and
// what staff did.
import json { Json }
import ../rules/day { Minute }
import ../rules/offers { Match, Offer }
import ../rules/statements { Statement }
import ./lead_gifts { LeadCents }
import ./offices { Office }
import ./plan { Appeal, Booking }

pub type Move =
  | book(Booking)
  | cancel(Appeal)
  | extend(offer: Size)
  | fail_gift(id: Size)
  | publish(Statement)
  | correct(post: Size)
  | ring_in(cents: LeadCents)

pub Move is Json

pub data Turn { minute: Minute, move: Move }
pub Turn is Json

pub data Script {
  seed: Int = 6,
  office: Office = offices.sample,
  // These are as they stood before the day began, without any extensions.
  offers: List<Offer> = usual_offers,
  turns: List<Turn> = [],
  now: Minute = 0,
}

pub Script is Json

pub proof fn a_saved_script_reads_back(script: Script) {
  claim json.try_decode<Script>(json.encode(script)) == script
}

// The same donors and offers, with nothing done yet.
pub fn Script.blank(self) -> Script { Script { seed: @seed, office: @office, offers: @offers } }

// Goes back to the start of this minute. The plan that was made before the day began is always
// kept.
pub fn Script.rewound(self, to: Minute) -> Script {
  Script { ..self, turns: @turns.filter(turn => turn.minute == 0 or turn.minute < to), now: to }
}

// Whether going back to this minute would undo a move.
pub fn Script.has_moves_since(self, minute: Minute) -> Bool {
  claim result == (@rewound(minute).turns != @turns)

  @turns.any(turn => turn.minute > 0 and turn.minute >= minute)
}

// What the forms can change before the day starts.
pub type Revision =
  | add(Offer)
  | change(id: Size, offer: Offer)
  | remove(id: Size)
  | set_office(Office)

pub fn Revision.fits(self, offered: [Offer]) -> Bool {
  if self is :change(id, _) | :remove(id) { id < offered.size } else { true }
}

// Goes back to the start with one offer added, changed or removed, or with other donors' figures.
// The plan that was made before the day began is kept, but for the moves about an offer that's no
// longer as it was.
pub fn Script.revised(self, revision: Revision) -> Script {
  require revision.fits(@offers)
  claim result.now == 0 and result.seed == @seed
  claim result.office == if revision is :set_office(office) { office } else { @office }
  claim result.offers == match revision {
    :add(offer) => @offers + [offer]
    :change(id, offer) => @offers[..id] + [offer] + @offers[id + 1..]
    :remove(id) => @offers[..id] + @offers[id + 1..]
    :set_office(_) => @offers
  }

  claim every turn: Turn {
    if turn.move is :book(_) | :cancel(_) {
      result.turns.has(turn) == (@turns.has(turn) and turn.minute == 0)
    }
  }

  var office = @office, offered = copy @offers
  match revision {
    :add(offer) => offered.push(offer)
    :change(id, offer) => offered[id] = offer
    :remove(id) => _ = offered.remove(id)
    :set_office(saved) => office = saved
  }

  turns = @turns.filter_map(turn => revision.carry_over(turn, @offers))
  Script { seed: @seed, office, offers: offered, turns }
}

// Moves name offers by their positions, so each has to follow its offer.
pub fn Revision.carry_over(self, turn: Turn, offered: [Offer]) -> Turn? {
  if turn.minute > 0 { return none }
  move: Move = match turn.move {
    :book(_) | :cancel(_) => turn.move
    :extend(offer) => :extend(try @new_position(offer, offered))
    :publish(Statement { topic: :match_left(offer), figure }) =>
      :publish(Statement { topic: :match_left(try @new_position(offer, offered)), figure })
    // These all need a gift or make one, so none can be made before the start.
    :publish(_) | :fail_gift(_) | :correct(_) | :ring_in(_) => return none
  }

  Turn { minute: 0, move }
}

// Where an offer stands afterward, unless it was changed or removed.
fn Revision.new_position(self, offer: Size, offered: [Offer]) -> Size? {
  match self {
    :change(id, saved) if id == offer and offered.get(id) != saved => none
    :remove(id) if id == offer => none
    :remove(id) if id < offer => offer - 1
    else => offer
  }
}

pub const usual_offers: List<Offer> = [
  Offer {
    sponsor: "Alder & Finch",
    cap: 1_200_000,
    opens: 0,
    closes: day.length,
    terms: :matching(Match { rate: :half, most_per_gift: 25_000 }),
  },
  Offer {
    sponsor: "Okafor Family Fund",
    cap: 1_600_000,
    opens: 0,
    closes: day.at_hour(13),
    terms: :matching(Match { rate: :double, audience: :first_time }),
  },
  Offer {
    sponsor: "Tidewater Bank",
    cap: 1_500_000,
    opens: day.at_hour(12),
    closes: day.at_hour(13),
    terms: :matching(Match { most_per_gift: 100_000 }),
  },
  Offer {
    sponsor: "Marlowe Trust",
    cap: 1_800_000,
    opens: day.at_hour(19),
    closes: day.at_hour(21),
    terms: :matching(Match { audience: :returning, smallest_gift: 10_000, most_per_gift: 200_000 }),
  },
  Offer {
    sponsor: "The Board",
    cap: 2_000_000,
    opens: 0,
    closes: day.at_hour(20),
    terms: :bonus(500),
  },
]
