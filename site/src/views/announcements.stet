// Announcements: those to correct, those ready to go, those held back, and those that went out.
import icons { Icon }
import widgets/toasts
import ../room
import ../rules/bulletin { Post }
import ../rules/day
import ../rules/statements { Statement, confirmed_figure }
import ../words/announcement_words { announcement, correction, figure_text, held_text }

pub view Announcements() {
  bulletin = room.rehearsal.bulletin
  held = statements.premature(room.rehearsal.ledger, room.now).filter(it => bulletin.is_news(it))

  <p class="muted">
    "Drafts use confirmed gifts alone, and round down. Publishing here is part of the rehearsal, and prompts a few more gifts."
  </p>
  <ul tabindex="-1">
    for id in room.posts_to_correct {
      <Overtaken id={id} statement={bulletin.posts[id].statement}/>
    }
    for draft in room.drafts key draft.topic { <Draft statement={draft}/> }
    for statement in held key statement.topic { <Held statement={statement}/> }
    if room.drafts.is_empty() {
      <li class="muted">"There's nothing new that the confirmed figures support."</li>
    }
    for id, post in reverse bulletin.posts key id {
      <Published post={post} is_untrue={room.posts_to_correct.has(Size(id))}/>
    }
  </ul>
}

view Overtaken(id: Size, statement: Statement) {
  ledger = room.rehearsal.ledger

  <li class="overtaken">
    <small>"No longer true"</small>
    <p>{correction(statement, confirmed(statement), ledger, room.now)}</p>
    <button class="small danger" on.click={room.make(:correct(id))}>"Correct"</button>
  </li>
}

view Draft(statement: Statement) {
  ledger = room.rehearsal.ledger

  <li class="draft">
    <small>"Ready · the figure is {figure_text(statement.topic, confirmed(statement))}"</small>
    <p>{announcement(Post(statement, ledger, room.now), ledger)}</p>
    <button class="small" on.click={room.make(:publish(statement))}>"Publish"</button>
  </li>
}

view Held(statement: Statement) {
  <li class="held">
    <small>"Not yet"</small>
    <p>{held_text(statement, confirmed(statement))}</p>
  </li>
}

view Published(post: Post, is_untrue: Bool) {
  ledger = room.rehearsal.ledger
  text = announcement(post, ledger)

  <li class="published">
    if post.correction is some(corrected) {
      new_text = correction(post.statement, corrected.figure, ledger, corrected.minute)
      <small>"Corrected at {day.clock_time(corrected.minute)}"</small>
      <p><del>{text}</del>" {new_text}"</p>
      <CopyButton text={new_text}/>
    } else {
      <small>"Published at {day.clock_time(post.minute)}"</small>
      <p>{text}</p>
      if not is_untrue { <CopyButton text={text}/> }
    }
  </li>
}

view CopyButton(text: Str) {
  <button class="small ghost icon" aria-label="Copy" data-tip="Copy" on.click={copy_text(text)}>
    <Icon name={icons.copy_icon}/>
  </button>
}

action copy_text(text: Text) {
  restart if running

  toasts.show(
    if await Clipboard.write(text) { "Copied." } else { "This browser wouldn't copy it." }
  )
}

fn confirmed(statement: Statement) -> Int {
  confirmed_figure(statement.topic, room.rehearsal.ledger, room.now)
}
