// A form for ringing in a lead gift.
import icons { Icon }
import widgets/dialog
import ../room
import ../rules/day
import ../sim/lead_gifts
import ../words/gift_words { amount_text, refusal_text }

pub view LeadGiftButton(...button) {
  <button
    disabled={not lead_gifts.is_time_for_one(room.now)}
    on.click={room.open_dialog(:lead_gift)}
    ...
  >
    <Icon name={icons.bell_ring}/>"Ring in a gift"
  </button>
}

pub view LeadGiftDialog() {
  var typed = ""
  var problem: Text? = none

  fn ring_in() {
    cents = lead_gifts.read_amount(@typed) else return refuse(amount_text())
    _ = lead_gifts.gift(cents, room.office, room.rehearsal.ledger, room.now) catch refusal {
      return refuse(refusal_text(refusal, room.office, room.rehearsal.script.offers))
    }

    room.make(:ring_in(cents))
    room.close_dialog()
  }

  fn refuse(why: Text) {
    @problem = why
    Window.focus("lead-amount")
  }

  <dialog.AlertDialog aria-label="Lead gift" on.close={room.close_dialog()}>
    <form on.submit={ring_in()} on.input={@problem = none}>
      <hgroup>
        <h2>"Ring in a lead gift"</h2>
        <p>"It's made at {day.clock_time(room.now)} by a major donor, and is confirmed at once."</p>
      </hgroup>
      <label>
        "Amount"
        <input
          id="lead-amount"
          inputmode="decimal"
          autocomplete="off"
          aria-invalid={@problem is not none}
          value={edit @typed}
        />
      </label>
      if @problem is some(problem) { <p class="alert danger" role="alert">{problem}</p> }
      <footer>
        <button type="button" on.click={room.close_dialog()}>"Cancel"</button>
        <button class="primary">"Ring it in"</button>
      </footer>
    </form>
  </dialog.AlertDialog>
}
