// The move that the forecast favors.
import icons { Icon }
import ../forecast/advice { Suggestion }
import ../room
import ../rules/day { spoken_time }
import ../words/offer_words { roughly_of }

pub view NextMove() {
  // The best move can change at any tick. While the clock runs, the one on screen is kept for a
  // while, so that it can be read and doesn't change under the pointer.
  var shown: Suggestion? = advice.best(room.rehearsal)
  live occasion = if room.is_running { room.now - room.now % advice.booking_step } else { room.now }
  live turns = room.rehearsal.script.turns
  live offered = room.rehearsal.script.offers

  task reconsider {
    restart on @occasion, @turns, @offered, room.office

    @shown = advice.best(room.rehearsal)
  }

  <section class="panel next-move" aria-label="Suggested move">
    <h2><Icon name={icons.lightbulb}/>"Suggested move"</h2>
    if @shown is some(suggestion) {
      <div>
        <p>
          <strong>{describe(suggestion)}</strong>
          {benefit(suggestion)}
        </p>
        // The rest of a double click would take the next suggestion, unread.
        <button
          class="primary"
          on.click={if event.click_count <= 1 { room.make(suggestion.idea.move()) }}
        >
          "Do it"
        </button>
      </div>
    } else {
      <p>"No move that's left would claim much more from the sponsors."</p>
    }
  </section>
}

fn describe(suggestion: Suggestion) -> Text {
  match suggestion.idea {
    :book(booking) =>
      "Set the {booking.appeal.title.lower_ascii()} for {spoken_time(booking.minute)}"
    :extend(offer, closes) => "Extend {room.sponsor(offer)} to {spoken_time(closes)}"
  }
}

fn benefit(suggestion: Suggestion) -> Text {
  gain = "On average, that claims {roughly_of(suggestion.gain, room.offered)} more."
  if suggestion.idea is :extend(..) { return gain }
  "{gain} It does most for the offer from {room.sponsor(suggestion.helps)}."
}
