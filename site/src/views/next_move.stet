// The move that the forecast favors.
import icons { Icon }
import ../forecast/advice { Suggestion }
import ../room
import ../words/advice_words { benefit, describe }

pub view NextMove() {
  // The best move can change at any tick. While the clock runs, the one on screen is kept for a
  // while, so that it can be read and doesn't change under the pointer.
  var shown: Suggestion? = advice.best(room.rehearsal)
  live occasion = if room.is_running { room.now - room.now % advice.booking_step } else { room.now }
  live turns = room.rehearsal.script.turns
  live offered = room.rehearsal.script.offers

  task reconsider {
    restart on @occasion, @turns, @offered, room.office

    @shown = advice.best(room.rehearsal)
  }

  <section class="panel next-move" aria-label="Suggested move">
    <h2><Icon name={icons.lightbulb}/>"Suggested move"</h2>
    if @shown is some(suggestion) {
      <div>
        <p>
          <strong>{describe(suggestion, @offered)}</strong>
          {benefit(suggestion, @offered)}
        </p>
        // The rest of a double click would take the next suggestion, unread.
        <button
          class="primary"
          on.click={if event.click_count <= 1 { room.make(suggestion.idea.move()) }}
        >
          "Do it"
        </button>
      </div>
    } else {
      <p>"No move that's left would claim much more from the sponsors."</p>
    }
  </section>
}
