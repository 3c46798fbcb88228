// The page's state: the rehearsal that's on screen, and the clock that runs it.
import storage
import ./forecast/evidence { Evidence }
import ./forecast/forecasts { for_offers }
import ./rules/day { Minute }
import ./sim/rehearsals { Rehearsal, caught_up }
import ./sim/revisions { Revision }
import ./sim/scripts { Move, Script }
import ./sim/sponsors

pub table Speed | minutes_per_tick: Int {
  slow          | 1
  brisk         | 3
  fast          | 8
}

pub table Restart | label: Str                 | loses: Str {
  same_donors     | "With the same donors"     | "What you've done today"
  new_donors      | "With new donors"          | "What you've done today"
  original_offers | "With the original offers" | "Your own offers and what you've done today"
}

// An offer's id is past the end of the offers when its form is adding a new one.
pub type Dialog = gift(id: Size) | offer(id: Size) | office | lead_gift

const tick = 250ms

// Only the script is saved, so a ledger is always built by the rules and never read from storage.
// If another tab saves one, this tab stops its own clock and follows.
live saved = storage.slot("rehearsal", Script {}, on.outside_change: follow_other_tab())

// A tab adds to this to stop the others' clocks when it has no change of its own to save.
live takeovers =
  storage.slot("takeovers", u32(0), shows_notice: false, on.outside_change: @is_running = false)

pub var rehearsal = Rehearsal(@saved.value)
pub var is_running = false
pub var speed = Speed.slow

// The clock waits while a dialog is open, so that the day doesn't move on under it.
pub var dialog: Dialog? = none

pub live now = @rehearsal.now()
pub live is_over = @rehearsal.is_over()
pub live office = @rehearsal.script.office
pub live offered = @rehearsal.script.offers.sum(offer => Int(offer.cap))
pub live prompts = @rehearsal.prompts()
pub live outlook = for_offers(Evidence.seen_in(@rehearsal))
pub live drafts = @rehearsal.bulletin.drafts(@rehearsal.ledger, @now)
pub live posts_to_correct = @rehearsal.bulletin.posts_to_correct(@rehearsal.ledger, @now)

task run_clock {
  run while @is_running and @dialog is none

  loop {
    await sleep(tick)
    skip_ahead(@speed.minutes_per_tick)
  }
}

pub fn make(move: Move) {
  if @rehearsal.make(move) { save() }
}

pub fn open_dialog(dialog: Dialog) {
  @dialog = dialog

  // Saving an offer leaves the clock stopped at 6 am, so that the next one can be changed too. It
  // stops here, so that canceling does the same.
  if dialog is :offer(_) { @is_running = false }
  take_over()
}

pub fn close_dialog() {
  @dialog = none
  take_over()
}

pub fn toggle_clock() {
  @is_running = not @is_running and not @is_over
  take_over()
}

pub fn pause() {
  @is_running = false
  take_over()
}

pub fn set_speed(chosen: Speed) { @speed = chosen }

pub fn skip_ahead(minutes: Int) {
  @rehearsal.run_until(min(@now + minutes, day.length))
  if @is_over { @is_running = false }
  save()
}

pub fn rewind(script: Script, to: Minute) { play(script.rewound(to)) }

pub fn revise(revision: Revision) { play(revision.apply_to(@rehearsal.script)) }

pub fn start_over(how: Restart) {
  fresh = @rehearsal.script.blank()
  play(match how {
    :same_donors => fresh
    :new_donors => Script { ..fresh, seed: Random.below(1_000_000_000) }
    :original_offers => Script { ..fresh, offers: sponsors.usual_offers }
  })
}

fn play(script: Script) {
  show(script)
  save()
}

fn save() { @saved.set(@rehearsal.script) }

fn take_over() { @takeovers.change(count => count = count +% 1) }

fn follow_other_tab() {
  (open_before, before) = (@dialog, @rehearsal.script)
  show(@saved.value)
  if open_before is some(dialog) and dialog.outlasts(before, @rehearsal.script) { @dialog = dialog }
}

// Whether a dialog stays open when another tab changes the rehearsal.
fn Dialog.outlasts(self, before: Script, after: Script) -> Bool {
  match self {
    // The form names its offer by position, and saving it would undo a day in progress.
    :offer(_) => after.offers == before.offers and after.now == 0
    // This one turns read-only once the day starts.
    :office => after.office == before.office
    :gift(_) | :lead_gift => false
  }
}

// Another tab's clock saves at every tick, and a large day takes longer than that to play again.
fn show(script: Script) {
  @rehearsal = caught_up(@rehearsal, script)
  @dialog = none
  @is_running = false
}
