// The office's five appeals, which can each be sent once, now or at a set time.
import icons { Icon }
import ../forecast/advice { booking_times }
import ../room
import ../rules/day { Minute }
import ../sim/plan { Appeal, Booking }

pub table icon_of(appeal: Appeal) -> icons.Drawing {
  :newsletter => icons.newspaper
  :social     => icons.megaphone
  :text_blast => icons.message_square_text
  :win_back   => icons.mail
  :calls      => icons.phone
}

pub view Appeals() {
  <p class="muted">
    "Each goes out once. It does best at lunch or in the evening, and is weaker within {plan.rest_minutes} minutes of the one before."
  </p>
  <ul>
    for appeal in Appeal.all { <AppealRow appeal={appeal}/> }
  </ul>
}

view AppealRow(appeal: Appeal) {
  live booked = room.rehearsal.booked_time(appeal)
  live prompt = room.prompts.first_where(it => it.cause == :appeal(appeal))

  fn book(time: Minute?) {
    room.make(
      if time is some(minute) { :book(Booking { appeal, minute }) } else { :cancel(appeal) }
    )
  }

  <li class="appeal" class.booked={@booked is not none}>
    <span class="picture"><Icon name={icon_of(appeal)}/></span>
    <div>
      <h3>{appeal.title}</h3>
      <small>{appeal.reaches}</small>
      if @prompt is some(prompt) {
        <small class="strength">"{(prompt.strength * 100.0).to_fixed(0)}% of usual strength"</small>
      }
    </div>
    if room.rehearsal.has_sent(appeal) and @booked is some(minute) {
      <span class="badge success">"Sent at {day.spoken_time(minute)}"</span>
    } else if room.is_over {
      <span class="badge">"Never sent"</span>
    } else {
      <select aria-label="Time for {appeal.title}" value={@booked} on.change={book(value)}>
        <option value="">"Set a time"</option>
        // Past times stay in the list, so that it doesn't shift while someone is choosing.
        for minute in booking_times(0) {
          <option value={minute} disabled={minute <= room.now}>{day.clock_time(minute)}</option>
        }
      </select>
      <button class="small" aria-label="Send now: {appeal.title}" on.click={book(room.now)}>
        "Send now"
      </button>
    }
  </li>
}
