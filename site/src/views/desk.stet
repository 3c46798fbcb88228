// Everything that staff do during the day.
import widgets/tabs
import ../room
import ./announcements { Announcements }
import ./appeals { Appeals }
import ./failures { Failures }

table Job       | title: Str {
  appeals       | "Appeals"
  announcements | "Announcements"
  failures      | "Failures"
}

pub view Desk() {
  var job = Job.appeals

  <section class="panel desk" aria-label="Staff desk">
    <tabs.Tabs
      id="desk"
      aria-label="Staff desk"
      items={Job.all}
      selected={@job}
      on.select={@job = value}
    >
      view label(tab) {
        {tab.title}
        if tab == :announcements { <WaitingCount/> }
      }
    </tabs.Tabs>
    <tabs.Panel id="desk" class="job">
      match @job {
        :appeals => <Appeals/>
        :announcements => <Announcements/>
        :failures => <Failures/>
      }
    </tabs.Panel>
  </section>
}

view WaitingCount() {
  count = room.drafts.size + room.posts_to_correct.size

  if count > 0 {
    <span class="count" class.urgent={not room.posts_to_correct.is_empty()}>{count}</span>
  }
}
