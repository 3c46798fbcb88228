// Everything that staff do during the day.
import ./appeals { Appeals }

pub view Desk() {
  <section class="panel" aria-label="Staff desk">
    <Appeals/>
  </section>
}
