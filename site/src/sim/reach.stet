// Offers that an office's donors could never claim any of, whatever staff did.
import ../rules/money { Cents }
import ../rules/offers { Audience, Offer }
import ./offices { Group, Office }

pub type Shortfall =
  | too_few_people(needed: Int, people: Int)
  | nobody_in(Audience)
  | gifts_too_small(smallest_matched: Cents, largest: Cents)

// Why the offer is out of reach, if it is.
pub fn shortfall(office: Office, offer: Offer) -> Shortfall? {
  claim (result is not none) == match offer.terms {
    :bonus(needed) => needed > office.groups.sum(group => Int(group.people))
    :matching(terms) => not any group: Group {
      (terms.audience == :everyone or (terms.audience == :first_time) == (group == :newcomers))
        and office.figures(group).people > 0
        and office.figures(group).usual_dollars * 1_000 >= terms.smallest_gift
    }
  }

  match offer.terms {
    :bonus(needed) => if needed > office.people() {
      :too_few_people(needed, office.people())
    } else {
      none
    }
    :matching(terms) => {
      largest = largest_gift(office, terms.audience) else return :nobody_in(terms.audience)
      if largest < terms.smallest_gift {
        :gifts_too_small(terms.smallest_gift, largest)
      } else {
        none
      }
    }
  }
}

fn largest_gift(office: Office, audience: Audience) -> Cents? {
  Group.all
    .filter(group => is_for(audience, group) and office.figures(group).people > 0)
    .map(group => office.figures(group).largest_gift())
    .max()
}

table is_for(audience: Audience, group: Group) -> Bool {
  :first_time | :regulars or :lapsed or :patrons => false
  :returning  | :newcomers                       => false
  _           | _                                => true
}
