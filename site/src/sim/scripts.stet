// A script is all that it takes to play a rehearsal again: its seed, its donors, its offers and
// what staff did.
import json { Json }
import ../rules/day { Minute }
import ../rules/offers { Offer }
import ../rules/statements { Statement }
import ./lead_gifts { LeadCents }
import ./offices { Office }
import ./plan { Appeal, Booking }
import ./sponsors { usual_offers }

pub type Move =
  | book(Booking)
  | cancel(Appeal)
  | extend(offer: Size)
  | fail_gift(id: Size)
  | publish(Statement)
  | correct(post: Size)
  | ring_in(cents: LeadCents)

pub Move is Json

pub data Turn { minute: Minute, move: Move }
pub Turn is Json

pub data Script {
  seed: Int = 6,
  office: Office = offices.sample,
  // These are as they stood before the day began, without any extensions.
  offers: List<Offer> = usual_offers,
  turns: List<Turn> = [],
  now: Minute = 0,
}

pub Script is Json

pub proof fn a_saved_script_reads_back(script: Script) {
  claim json.try_decode<Script>(json.encode(script)) == script
}

// The same donors and offers, with nothing done yet.
pub fn Script.blank(self) -> Script { Script { seed: @seed, office: @office, offers: @offers } }

// Goes back to the start of this minute. The plan that was made before the day began is always
// kept.
pub fn Script.rewound(self, to: Minute) -> Script {
  Script { ..self, turns: @turns.filter(turn => turn.minute == 0 or turn.minute < to), now: to }
}

// Whether going back to this minute would undo a move.
pub fn Script.has_moves_since(self, minute: Minute) -> Bool {
  claim result == (@rewound(minute).turns != @turns)

  @turns.any(turn => turn.minute > 0 and turn.minute >= minute)
}
