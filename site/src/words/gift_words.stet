// Donors' names, and the reasons for each gift's match.
import ../rules/day { spoken_time }
import ../rules/gifts { Gift }
import ../rules/money
import ../rules/offers { Obstacle, Offer }

const first_names: List<Text> = "Ada Amir Bea Caleb Carmen Dev Elena Emeka Farah Gus Hana Ian Imani Jonah Keiko Lars Leila Mateo Maya Nell Noor Omar Priya Quinn Rosa Ruth Sam Sana Theo Uma Vera Wes Xin Yusuf Zoe Otis June".words()
  .list()
  .map(name => Text(name))

const last_names: List<Text> = "Abbott Adeyemi Baker Bianchi Castillo Chen Cohen Dang Diaz Ellis Fischer Flores Garza Gupta Haddad Hughes Ito Jensen Kaur Kim Kowalski Larsen Lopez Mbeki Moreau Nguyen Novak Ortiz Patel Petrov Reyes Rossi Sato Silva Tran Ueda Vance Walsh Webb Young Zhou".words()
  .list()
  .map(name => Text(name))

// As in a real list of donors, a few people share a name.
pub fn donor_name(donor: Int) -> Text {
  "{first_names[donor % first_names.size]} {last_names[donor % last_names.size]}"
}

// Why a gift holds this share of an offer.
pub fn reason(offer: Offer, gift: Gift, share: Int) -> Text {
  if offer.obstacle(gift) is some(obstacle) { return obstacle_text(obstacle, offer) }
  if gift.status == :failed { return "It held nothing when it failed." }
  due = offer.due(gift)
  if share == due {
    "Matched in full."
  } else {
    "It qualifies for {money.exact(due)}, but the cap was reached."
  }
}

fn obstacle_text(obstacle: Obstacle, offer: Offer) -> Text {
  match obstacle {
    :is_bonus => "A bonus counts people, and matches no gift."
    :too_early => "It came before the offer opened at {spoken_time(offer.opens)}."
    :too_late => "It came after the offer closed at {spoken_time(offer.closes)}."
    :not_first_time => "The offer is only for first-time donors."
    :not_returning => "The offer is only for returning donors."
    :too_small => "It's less than the offer's smallest gift."
  }
}

pub fn release_text(cents: Int, passed_on: Int) -> Text {
  released = "Released {money.exact(cents)}"
  if passed_on == 0 { return "{released}." }
  part = if passed_on == cents { "all of it" } else { money.exact(passed_on) }
  "{released}, and {part} went to gifts that the cap had cut short."
}

pub fn lost_bonus_text(bonus: Offer) -> Text {
  "That took back the {money.exact(bonus.cap)} bonus from {bonus.sponsor}."
}
