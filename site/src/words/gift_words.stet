// Donors' names, the reasons for each gift's match, and why a lead gift is refused.
import ../rules/day { spoken_time }
import ../rules/gifts { Gift }
import ../rules/money
import ../rules/offers { Obstacle, Offer }
import ../sim/lead_gifts { Refusal }
import ../sim/offices { Office }

const first_names: List<Text> = "Ada Amir Bea Caleb Carmen Dev Elena Emeka Farah Gus Hana Ian Imani Jonah Keiko Lars Leila Mateo Maya Nell Noor Omar Priya Quinn Rosa Ruth Sam Sana Theo Uma Vera Wes Xin Yusuf Zoe Otis June".words()
  .list()
  .map(name => Text(name))

const last_names: List<Text> = "Abbott Adeyemi Baker Bianchi Castillo Chen Cohen Dang Diaz Ellis Fischer Flores Garza Gupta Haddad Hughes Ito Jensen Kaur Kim Kowalski Larsen Lopez Mbeki Moreau Nguyen Novak Ortiz Patel Petrov Reyes Rossi Sato Silva Tran Ueda Vance Walsh Webb Young Zhou".words()
  .list()
  .map(name => Text(name))

// As in a real list of donors, a few people share a name.
pub fn donor_name(donor: Int) -> Text {
  "{first_names[donor % first_names.size]} {last_names[donor % last_names.size]}"
}

pub fn gift_title(gift: Gift) -> Text { "{money.exact(gift.cents)} from {donor_name(gift.donor)}" }

pub fn given_at(gift: Gift) -> Text {
  kind = if gift.is_first_time { "first-time" } else { "returning" }
  "Given at {day.clock_time(gift.minute)} by {kind} donor {gift.donor}."
}

// Why a gift holds this share of an offer.
pub fn reason(offer: Offer, gift: Gift, share: Int) -> Text {
  if offer.obstacle(gift) is some(obstacle) { return obstacle_text(obstacle, offer) }
  if gift.status == :failed { return "It held nothing when it failed." }
  due = offer.due(gift)
  if share == due {
    "Matched in full."
  } else {
    "It qualifies for {money.exact(due)}, but the cap was reached."
  }
}

fn obstacle_text(obstacle: Obstacle, offer: Offer) -> Text {
  match obstacle {
    :is_bonus => "A bonus counts people, and matches no gift."
    :too_early => "It came before the offer opened at {spoken_time(offer.opens)}."
    :too_late => "It came after the offer closed at {spoken_time(offer.closes)}."
    :not_first_time => "The offer is only for first-time donors."
    :not_returning => "The offer is only for returning donors."
    :too_small => "It's less than the offer's smallest gift."
  }
}

pub fn amount_text() -> Text {
  (least, most) = (money.exact(lead_gifts.least_cents), money.exact(lead_gifts.most_cents))
  "Enter an amount from {least} to {most}, such as $8,000 or $99.50."
}

pub fn refusal_text(refusal: Refusal, office: Office, offered: [Offer]) -> Text {
  match refusal {
    :outside_the_day => "A gift can be rung in only after 6 am and before midnight."
    :no_donor_left if office.figures(:patrons).people == 0 =>
      "There are no major donors for it to come from."
    :no_donor_left =>
      "Every major donor already has a gift in the ledger, so there's nobody for it to come from."
    :out_of_reach(offer) => "{offered[offer].sponsor} would match this gift, but that offer is out of reach with these donors, so it can't pay. To try it, go back to 6 am and raise the major donors' usual gift in Our donors."
  }
}
