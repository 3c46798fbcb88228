// The clock and its controls, which stay in view.
import icons { Icon }
import widgets/dialog
import widgets/menus
import widgets/toasts
import ../room { Restart, Speed }
import ../rules/day

pub view TopBar() {
  <header class="dark evergreen">
    <h1><Icon name={icons.heart_handshake}/>"Giving Day Match Room"</h1>
    <p role="timer" aria-label="Time of day" class.running={room.is_running}>
      {day.clock_time(room.now)}
    </p>
    <div class="controls">
      <button
        class="ghost icon"
        aria-label="Back an hour"
        data-tip="Go back an hour, and undo what you did in it"
        disabled={room.now == 0}
        on.click={go_back()}
      >
        <Icon name={icons.rewind}/>
      </button>
      <PlayButton/>
      <button
        class="ghost icon"
        aria-label="Skip an hour"
        data-tip="Skip an hour"
        disabled={room.is_over}
        on.click={room.skip_ahead(60)}
      >
        <Icon name={icons.fast_forward}/>
      </button>
      <div class="segmented" role="group" aria-label="Speed">
        for speed in Speed.all {
          <button aria-pressed={speed == room.speed} on.click={room.set_speed(speed)}>
            "{speed.minutes_per_tick}×"
          </button>
        }
      </div>
      <menus.Menu class="ghost" aria-label="Start over">
        view label() {
          <Icon name={icons.rotate_ccw}/><span class="wide-only">"Start over"</span>
        }
        for how in Restart.all {
          <menus.MenuItem on.click={ask_to_start_over(how)}>{how.label}</menus.MenuItem>
        }
      </menus.Menu>
    </div>
  </header>
}

action go_back() {
  skip if running

  script = room.rehearsal.script
  to = max(script.now - 60, 0)
  if script.has_moves_since(to) {
    room.pause()
    detail = "The hour's moves will be lost."
    if not await dialog.confirm("Go back an hour?", detail: detail, accept: "Yes, go back") {
      return
    }

    // The yes doesn't cover what another tab has done meanwhile.
    if room.rehearsal.script != script {
      toasts.show("Another tab changed the rehearsal, so it didn't go back.", kind: :warning)
      return
    }
  }

  room.rewind(script, to)
}

pub action ask_to_start_over(how: Restart) {
  skip if running

  room.pause()
  detail = "{how.loses} will be lost."
  if await dialog.confirm("Start the day over?", detail: detail, accept: "Yes, start over") {
    room.start_over(how)
  }
}

view PlayButton() {
  <button class="play" disabled={room.is_over} on.click={room.toggle_clock()}>
    <Icon name={if room.is_running { icons.pause } else { icons.play }}/>
    if room.is_running {
      "Pause"
    } else if room.now == 0 {
      "Start the day"
    } else if room.is_over {
      "Day over"
    } else {
      "Resume"
    }
  </button>
}
