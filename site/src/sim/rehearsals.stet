// One run of the giving day. It feeds the simulated gifts to the ledger, and carries out staff's
// moves. The spec functions that its claims name are in rehearsal_specs.stet.
import ../rules/bulletin { Bulletin, Post }
import ../rules/day { Minute }
import ../rules/facts
import ../rules/figures
import ../rules/gifts { Gift }
import ../rules/ledger { Ledger, Release, is_same_deal, is_unwound }
import ../rules/offers { Offer, qualifies }
import ../rules/statements { Statement, true_figure }
import ./crowd { Pledge }
import ./lead_gifts { LeadCents }
import ./offices { Group }
import ./plan { Appeal, Booking, Prompt }
import ./reach
import ./revisions { Revision }
import ./scripts { Move, Script, Turn }

part rehearsal_specs
part proofs/lead_harms
part proofs/limits
part proofs/replays
part proofs/revisions

pub const extension_minutes = 60
const minutes_per_snapshot = 5

pub data Failure {
  gift: Size,
  minute: Minute,
  is_chargeback: Bool,
  releases: List<Release>,
  // The bonuses that it took back, in the offers' order.
  lost_bonuses: List<Size>,
}

// A point on the timeline: what has been given and matched by this minute.
pub data Snapshot { minute: Minute, given: Int, matched: Int }

pub type Rehearsal {
  pub readonly script: Script,
  pub readonly ledger: Ledger,
  pub readonly bulletin: Bulletin = Bulletin(),
  pub readonly bookings: List<Booking> = [],
  pub readonly failures: List<Failure> = [],
  snapshots: List<Snapshot> = [],
  unsettled: List<(Size, Pledge)> = [],
}
  claim @ledger.pools.size == @script.offers.size
  claim every i, pool in @ledger.pools { is_as_agreed(@script.offers[i], pool.offer) }
  // So no gift stands in the way of extending an offer that's still open.
  claim every gift in @ledger.gifts {
    gift.minute < @script.now or (gift.minute == @script.now and 0 < @script.now < day.length)
  }
  claim every gift in @ledger.gifts { crowd.is_from_office(gift, @script.office) }
  // No simulated gift is large enough for an offer that's out of reach, but a lead gift could be.
  claim every pool in @ledger.pools {
    if reach.shortfall(@script.office, pool.offer) is not none {
      every gift in @ledger.gifts { not (gift.is_rung_in and qualifies(gift, pool.offer)) }
    }
  }
  claim every turn in @script.turns { turn.minute <= @script.now }
  // A failure's record never changes, even if a bonus that it took back is earned again.
  claim every method {
    @failures.size >= old @failures.size and every id, was in old @failures { @failures[id] == was }
  }
  // Nothing happens in a rehearsal that playing its script wouldn't do again.
  claim every pub method {
    if (old self).is_replayable() { @is_replayable() }
  }

// Plays a script from the start of the day.
pub fn Rehearsal.new(script: Script) -> Rehearsal {
  claim result.script.seed == script.seed and result.script.offers == script.offers
  claim result.script.office == script.office
  claim identical(played(script), some(result))
  claim result.is_replayable()

  var rehearsal = Rehearsal.begin(script)
  spec start = rehearsal
  for at, turn in script.turns {
    invariant identical(after_turns(start, script.turns[..at]), some(rehearsal))
    invariant rehearsal.is_replayable()

    rehearsal.run_until(turn.minute)
    rehearsal.make(turn.move)
  }

  rehearsal.run_until(script.now)
  rehearsal
}

// Gives what playing the script would, without starting again if only the clock has moved on.
pub fn caught_up(take rehearsal: Rehearsal, script: Script) -> Rehearsal {
  claim if (old rehearsal).is_replayable() { identical(played(script), some(result)) }

  if script.now < rehearsal.now() or rehearsal.script != Script { ..script, now: rehearsal.now() } {
    return Rehearsal(script)
  }

  rehearsal.run_until(script.now)
  rehearsal
}

fn Rehearsal.begin(script: Script) -> Rehearsal {
  Rehearsal { script: script.blank(), ledger: Ledger(script.offers) }
}

// Reading a rehearsal

pub fn Rehearsal.now(self) -> Minute { @script.now }

pub fn Rehearsal.is_over(self) -> Bool { @now() == day.length }

pub fn Rehearsal.booked_time(self, appeal: Appeal) -> Minute? {
  @bookings.first_where(booking => booking.appeal == appeal)?.minute
}

pub fn Rehearsal.has_sent(self, appeal: Appeal) -> Bool {
  @booked_time(appeal) is some(minute) and minute <= @now()
}

pub fn Rehearsal.is_extended(self, offer: Size) -> Bool {
  @ledger.pools[offer].offer.closes > @script.offers[offer].closes
}

// The time that an offer could be extended to. A sponsor agrees once, if it's asked before closing.
pub fn Rehearsal.extension(self, offer: Size) -> Minute? {
  closes = (try @ledger.pools.get(offer)).offer.closes
  if @is_extended(offer) or not (@now() < closes < day.length) { return none }
  min(closes + extension_minutes, day.length)
}

// All that prompts gifts: the appeals that are booked, and the announcements that have gone out.
pub fn Rehearsal.prompts(self) -> List<Prompt> { @prompts_given(@bookings) }

// The same, if one more appeal were booked.
pub fn Rehearsal.prompts_with(self, booking: Booking) -> List<Prompt> {
  @prompts_given(@bookings + [booking])
}

fn Rehearsal.prompts_given(self, bookings: [Booking]) -> List<Prompt> {
  plan.prompts_for(bookings)
    + @bulletin.posts.map(post => Prompt { cause: :announcement, minute: post.minute })
}

pub fn Rehearsal.history(self) -> List<Snapshot> { @snapshots + [@snapshot()] }

fn Rehearsal.snapshot(self) -> Snapshot {
  Snapshot {
    minute: @now(),
    given: figures.given(@ledger, :confirmed),
    matched: figures.matched(@ledger),
  }
}

// Letting time pass

pub fn Rehearsal.run_until(edit self, end: Minute) {
  claim @now() == max(old @now(), end) and has_only_waited(old self, self)
  claim identical(after_waiting(old self, end), some(self))

  prompts = @prompts()
  while @now() < end {
    invariant identical(after_waiting(old self, @now()), some(self))

    @run_minute(prompts)
  }
}

fn Rehearsal.run_minute(edit self, prompts: [Prompt]) {
  require @now() < day.length
  claim @now() == old @now() + 1 and has_only_waited(old self, self)

  if @now() % minutes_per_snapshot == 0 { @snapshots.push(@snapshot()) }
  for pledge in crowd.pledges(@script.seed, @script.office, @now(), prompts) {
    @unsettled.push((@ledger.receive(pledge.gift), pledge))
  }

  @script.now += 1
  @settle_payments()
}

fn Rehearsal.settle_payments(edit self) {
  claim @now() == old @now() and has_only_waited(old self, self)

  now = @now()
  for (id, pledge) in replace(edit @unsettled, []) {
    if pledge.settles > now {
      @unsettled.push((id, pledge))
    } else if pledge.will_clear {
      @ledger.confirm(id)
    } else {
      _ = @fail_gift(id)
    }
  }
}

// Staff's moves

// Returns false, and changes nothing, if the move can't be made now.
pub fn Rehearsal.make(edit self, move: Move) -> ignorable Bool {
  claim result == (old self).allows(move)
  claim if result { has_made(old self, self, move) } else { identical(self, old self) }

  @take_turn(move)
}

// This is apart from `make`, whose claims speak of replaying it.
fn Rehearsal.take_turn(edit self, move: Move) -> Bool {
  now = @now()
  is_made = match move {
    :book(booking) => @book(booking)
    :cancel(appeal) => @cancel(appeal)
    :extend(offer) => @extension(offer) is some(closes) and @ledger.extend(offer, closes)
    :fail_gift(id) => @fail_gift(id)
    :publish(statement) => @bulletin.publish(statement, @ledger, now)
    :correct(post) => @bulletin.correct(post, @ledger, now)
    :ring_in(cents) => @ring_in(cents)
  }

  if is_made { @script.turns.push(Turn { minute: now, move }) }
  is_made
}

fn Rehearsal.book(edit self, booking: Booking) -> Bool {
  if not (@now() <= booking.minute < day.length) or not @cancel(booking.appeal) { return false }
  @bookings.push(booking)
  true
}

fn Rehearsal.cancel(edit self, appeal: Appeal) -> Bool {
  if @has_sent(appeal) { return false }
  @bookings.retain(booking => booking.appeal != appeal)
  true
}

// The money is already in the bank, so there's no payment to settle.
fn Rehearsal.ring_in(edit self, cents: LeadCents) -> Bool {
  gift = lead_gifts.gift(cents, @script.office, @ledger, @now()) catch _ { return false }
  @ledger.receive(gift)
  true
}

// Every failure goes through here, whether or not staff caused it.
fn Rehearsal.fail_gift(edit self, id: Size) -> Bool {
  claim if result {
    @failures.last() is some(failure)
      and names_lost_bonuses(failure, old @ledger, @ledger)
      and explains_the_fall(failure, old @ledger, @ledger)
  }

  status = @ledger.gifts.get(id)?.status else return false
  if status == :failed { return false }

  // A pending gift counts toward no bonus, and counting a large day's donors is slow.
  bonuses: List<Size> = if status == :confirmed { figures.owed_bonuses(@ledger) } else { [] }
  releases = @ledger.fail_gift(id)
  @failures.push(Failure {
    gift: id,
    minute: @now(),
    is_chargeback: status == :confirmed,
    releases,
    lost_bonuses: bonuses.filter(offer => figures.owed(@ledger, offer) == 0),
  })

  true
}
