// The wording of announcements. Each one quotes only the figure in its statement.
import ../rules/bulletin { Post }
import ../rules/day { Minute }
import ../rules/ledger { Ledger }
import ../rules/money
import ../rules/statements { Statement, Topic }
import ./offer_words

pub fn announcement(post: Post, ledger: Ledger) -> Text {
  statement = post.statement
  figure = figure_text(statement.topic, statement.figure)
  match statement.topic {
    :raised => "Together we've reached {figure} today, counting our sponsors' matches. Thank you!"
    :donors => "We've reached {figure} donors today. Thank you, every one!"
    :first_time_donors => "We've reached {figure} first-time donors today. Welcome!"
    :unlocked(id) => {
      offer = ledger.pools[id].offer
      kind = if offer.terms is :bonus(_) { "bonus" } else { "match" }
      "You did it! You've unlocked the whole {figure} {kind} from {offer.sponsor}."
    }
    :match_left(id) => {
      offer = ledger.pools[id].offer
      deadline = post.deadline else panic("a call to action has a deadline")
      "As of {day.clock_time(post.minute)}, {offer.sponsor} has at least {figure} left to match gifts until {day.spoken_time(deadline)}: {offer_words.terms(offer)}."
    }
  }
}

// It gives the time of its figure, since more payments may be reversed afterward.
pub fn correction(statement: Statement, confirmed: Int, ledger: Ledger, minute: Minute) -> Text {
  subject = match statement.topic {
    :raised => "raised"
    :donors => "donors"
    :first_time_donors => "first-time donors"
    :unlocked(id) | :match_left(id) => "from {ledger.pools[id].offer.sponsor}"
  }

  announced = figure_text(statement.topic, statement.figure)
  "Correction: we announced {announced} {subject}. After reversed payments, the confirmed figure at {day.clock_time(minute)} is {figure_text(statement.topic, confirmed)}."
}

// Why a milestone in money raised or in donors can't be announced yet.
pub fn held_text(statement: Statement, confirmed: Int) -> Text {
  (topic, figure) = (statement.topic, statement.figure)
  unit = if topic == :donors { "donors" } else { "raised" }
  "{figure_text(topic, figure)} {unit} would rely on pending payments. The confirmed figure is {figure_text(topic, confirmed)}."
}

pub fn figure_text(topic: Topic, figure: Int) -> Text {
  match topic {
    :donors | :first_time_donors => figure.with_commas()
    :raised | :unlocked(_) | :match_left(_) => money.exact(figure)
  }
}
