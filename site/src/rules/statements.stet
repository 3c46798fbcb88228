// The things that the charity might announce, and whether the confirmed figures support them.
import json { Json }
import ./day { Minute }
import ./facts
import ./figures
import ./gifts { Gift, hopeful_donors }
import ./ledger { Ledger }

part harms

pub type Topic =
  | raised
  | donors
  | first_time_donors
  | unlocked(offer: Size)
  | match_left(offer: Size)

pub Topic is Json

// It says that the topic's figure is at least this. For an offer that's unlocked, it also says that
// this is the whole cap.
pub data Statement { topic: Topic, figure: Int }
pub Statement is Json

const money_milestone = 2_500_000
const donor_milestone = 100
const match_left_step = 50_000

pub spec fn Statement.is_true(self, ledger: Ledger, now: Minute) -> Bool {
  0 < @figure <= true_figure(@topic, ledger, now)
    and if @topic is :unlocked(offer) { ledger.pools.get(offer)?.offer.cap == @figure }
}

pub spec fn true_figure(topic: Topic, ledger: Ledger, now: Minute) -> Int {
  match topic {
    :raised => facts.raised(ledger)
    :donors => facts.donors(ledger)
    :first_time_donors => facts.first_time_donors(ledger)
    :unlocked(offer) => facts.owed(ledger, offer)
    :match_left(offer) => facts.match_left(ledger, offer, now)
  }
}

pub fn Statement.is_supported(self, ledger: Ledger, now: Minute) -> Bool {
  claim result == @is_true(ledger, now)

  if not (0 < @figure <= confirmed_figure(@topic, ledger, now)) { return false }
  if @topic is :unlocked(offer) { @figure == ledger.pools[offer].offer.cap } else { true }
}

pub fn confirmed_figure(topic: Topic, ledger: Ledger, now: Minute) -> Int {
  claim result == true_figure(topic, ledger, now)

  match topic {
    :raised => figures.raised(ledger)
    :donors => figures.donors(ledger)
    :first_time_donors => figures.first_time_donors(ledger)
    :unlocked(offer) | :match_left(offer) if offer >= ledger.pools.size => 0
    :unlocked(offer) => figures.owed(ledger, offer)
    :match_left(offer) => match_left(ledger, offer, now)
  }
}

// Money that's held for a pending payment isn't promised to anyone else.
fn match_left(ledger: Ledger, offer: Size, now: Minute) -> Int {
  claim result == facts.match_left(ledger, offer, now)

  pool = ledger.pools[offer]
  is_open = pool.offer.opens <= now < pool.offer.closes
  if is_open and pool.offer.terms is :matching(_) { pool.left() } else { 0 }
}

// It's true, it's a round figure, and the next round figure hasn't been reached.
pub spec fn Statement.is_best_milestone(self, ledger: Ledger, now: Minute) -> Bool {
  if not @is_true(ledger, now) { return false }
  step = match @topic {
    :raised => 25_000 * 100
    :donors | :first_time_donors => 100
    :match_left(_) => 500 * 100
    :unlocked(_) => return true
  }

  @figure == true_figure(@topic, ledger, now) / step * step
}

// The best round figure that can be announced on each topic.
pub fn supported(ledger: Ledger, now: Minute) -> List<Statement> {
  claim every statement: Statement {
    result.has(statement) == statement.is_best_milestone(ledger, now)
  }

  var found = List<Statement>()
  candidates = topics(ledger)
  for at, topic in candidates {
    invariant every statement: Statement {
      found.has(statement)
        == (candidates[..at].has(statement.topic) and statement.is_best_milestone(ledger, now))
    }

    figure = milestone(topic, confirmed_figure(topic, ledger, now), ledger)
    if figure > 0 { found.push(Statement { topic, figure }) }
  }

  found
}

// The milestones in money raised and in donors that the pending gifts and their matches would pass.
// A bonus that they'd unlock isn't counted.
pub fn premature(ledger: Ledger, now: Minute) -> List<Statement> {
  claim every statement in result { not statement.is_true(ledger, now) }

  hopes = [
    (Topic.raised, figures.raised(ledger) + figures.pending(ledger)),
    (Topic.donors, hopeful_donors(ledger.gifts, 0, day.length).size),
  ]
  hopes
    .map(((topic, hope)) => Statement { topic, figure: milestone(topic, hope, ledger) })
    .filter(statement => statement.figure > confirmed_figure(statement.topic, ledger, now))
}

fn topics(ledger: Ledger) -> List<Topic> {
  claim every topic: Topic {
    result.has(topic)
      == if topic is :unlocked(offer) | :match_left(offer) { offer < ledger.pools.size }
  }

  whole_day: List<Topic> = [:raised, :donors, :first_time_donors]
  whole_day
    + List.filled_by(ledger.pools.size, offer => Topic.unlocked(offer))
    + List.filled_by(ledger.pools.size, offer => Topic.match_left(offer))
}

// Rounds a figure down to one that's worth announcing, or to 0 if there isn't one yet.
fn milestone(topic: Topic, figure: Int, ledger: Ledger) -> Int {
  claim result <= 0 or result <= figure

  step = match topic {
    :raised => money_milestone
    :donors | :first_time_donors => donor_milestone
    :unlocked(offer) => ledger.pools[offer].offer.cap
    :match_left(_) => match_left_step
  }

  figure - figure % step
}
