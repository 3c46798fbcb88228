// Kinds of payment trouble that staff can cause on purpose.
import ../rules/gifts { Gift, Status }

pub table Drill | title: Str         | detail: Str {
  decline       | "Decline"          | "The largest pending gift"
  outage        | "Processor outage" | "Every pending gift"
  chargeback    | "Chargeback"       | "The largest confirmed gift"
  stolen_cards  | "Stolen cards"     | "The latest confirmed gifts"
}

const stolen_card_count = 25

// The gifts that the drill would fail. The newest comes first, since released money passes only to
// later gifts, and so none is passed to a gift that's about to fail too.
pub fn Drill.targets(self, gifts: [Gift]) -> List<Size> {
  var ids = newest_first(gifts, if self is :decline | :outage { :pending } else { :confirmed })
  match self {
    :decline | :chargeback => {
      ids.sort_by(id => -gifts[id].cents)
      ids.truncate(1)
    }
    :stolen_cards => ids.truncate(stolen_card_count)
    :outage => {}
  }

  ids
}

fn newest_first(gifts: [Gift], status: Status) -> List<Size> {
  var ids = List<Size>()
  for id, gift in reverse gifts {
    if gift.status == status { ids.push(id) }
  }

  ids
}
