// How the day went, beside the same donors' day with no help from staff.
import ../room
import ../rules/day
import ../rules/figures
import ../rules/ledger { Ledger }
import ../rules/money
import ../sim/rehearsals { Rehearsal }
import ../sim/scripts { Script }
import ./top_bar

pub view Debrief() {
  live idle = Rehearsal(Script { ..room.rehearsal.script.blank(), now: day.length }).ledger
  ledger = room.rehearsal.ledger
  longest = max(max(figures.raised(ledger), figures.raised(@idle)), 1)
  uncorrected = room.posts_to_correct.size

  <section class="panel debrief dark evergreen" aria-label="Debrief">
    <h2>
      if room.offered == 0 {
        "That's the day"
      } else {
        "You claimed {figures.matched(ledger) * 100 / room.offered}% of the sponsors' money"
      }
    </h2>
    <Outcome label="Your day" ledger={ledger} longest={longest}/>
    <Outcome label="If you'd done nothing" ledger={@idle} longest={longest}/>
    if uncorrected > 0 {
      <p class="danger">
        "{uncorrected.with_noun("announcement still needs", "announcements still need")} correcting."
      </p>
    }
    <div class="row">
      <button on.click={top_bar.ask_to_start_over(:same_donors)}>"Try the same donors"</button>
      <button on.click={top_bar.ask_to_start_over(:new_donors)}>"Try new donors"</button>
    </div>
  </section>
}

view Outcome(label: Str, ledger: Ledger, longest: Int) {
  <div class="outcome">
    <p>
      <span>"{label} " <small>{figures.donors(ledger).with_noun("donor", "donors")}</small></span>
      <strong>{money.with_cents(figures.raised(ledger))}</strong>
    </p>
    <div class="bar" aria-hidden="true">
      <div class="given" style.width="{figures.given(ledger, :confirmed) * 100 / longest}%"></div>
      <div class="matched" style.width="{figures.matched(ledger) * 100 / longest}%"></div>
    </div>
  </div>
}
