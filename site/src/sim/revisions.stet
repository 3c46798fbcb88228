// What the forms can change before the day starts, and what that does to the plan.
// proofs/revisions.stet proves that it leaves the rest alone.
import ../rules/offers { Offer }
import ../rules/statements { Statement }
import ./offices { Office }
import ./scripts { Move, Script, Turn }

pub type Revision =
  | add(Offer)
  | change(id: Size, offer: Offer)
  | remove(id: Size)
  | set_office(Office)

pub fn Revision.fits(self, offered: [Offer]) -> Bool {
  if self is :change(id, _) | :remove(id) { id < offered.size } else { true }
}

// Goes back to the start with one offer added, changed or removed, or with other donors' figures.
// The plan that was made before the day began is kept, but for the moves about an offer that's no
// longer as it was.
pub fn Revision.apply_to(self, script: Script) -> Script {
  require @fits(script.offers)
  claim result.now == 0 and result.seed == script.seed
  claim result.office == if self is :set_office(office) { office } else { script.office }
  claim result.offers == match self {
    :add(offer) => script.offers + [offer]
    :change(id, offer) => script.offers[..id] + [offer] + script.offers[id + 1..]
    :remove(id) => script.offers[..id] + script.offers[id + 1..]
    :set_office(_) => script.offers
  }

  claim every turn: Turn {
    if turn.move is :book(_) | :cancel(_) {
      result.turns.has(turn) == (script.turns.has(turn) and turn.minute == 0)
    }
  }

  var office = script.office, offered = copy script.offers
  match self {
    :add(offer) => offered.push(offer)
    :change(id, offer) => offered[id] = offer
    :remove(id) => _ = offered.remove(id)
    :set_office(saved) => office = saved
  }

  turns = script.turns.filter_map(turn => @carry_over(turn, script.offers))
  Script { seed: script.seed, office, offers: offered, turns }
}

// Moves name offers by their positions, so each has to follow its offer.
pub fn Revision.carry_over(self, turn: Turn, offered: [Offer]) -> Turn? {
  if turn.minute > 0 { return none }
  move: Move = match turn.move {
    :book(_) | :cancel(_) => turn.move
    :extend(offer) => :extend(try @new_position(offer, offered))
    :publish(Statement { topic: :match_left(offer), figure }) =>
      :publish(Statement { topic: :match_left(try @new_position(offer, offered)), figure })
    // These all need a gift or make one, so none can be made before the start.
    :publish(_) | :fail_gift(_) | :correct(_) | :ring_in(_) => return none
  }

  Turn { minute: 0, move }
}

// Where an offer stands afterward, unless it was changed or removed.
fn Revision.new_position(self, offer: Size, offered: [Offer]) -> Size? {
  match self {
    :change(id, saved) if id == offer and offered.get(id) != saved => none
    :remove(id) if id == offer => none
    :remove(id) if id < offer => offer - 1
    else => offer
  }
}
