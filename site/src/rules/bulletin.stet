// The announcements that have gone out.
import ./day { Minute }
import ./ledger { Ledger }
import ./statements { Statement, Topic, confirmed_figure, true_figure }

pub data Post {
  statement: Statement,
  minute: Minute,
  // The closing time that a call to action gave. A later extension doesn't reword it.
  deadline: Minute?,
  correction: Correction? = none,
}

// The post that this statement would make if it went out now.
pub fn Post.new(statement: Statement, ledger: Ledger, now: Minute) -> Post {
  claim result.statement == statement and result.minute == now and result.correction is none
  claim if statement.topic is :match_left(offer) and statement.is_true(ledger, now) {
    result.deadline == ledger.pools[offer].offer.closes
  }

  deadline: Minute? = match statement.topic {
    :match_left(offer) => ledger.pools.get(offer)?.offer.closes
    else => none
  }

  Post { statement, minute: now, deadline }
}

// The confirmed figure at the time that a post was corrected.
pub data Correction { figure: Int, minute: Minute }

pub type Bulletin { pub readonly posts: List<Post> = [] }
  // What has gone out can't be taken back or reworded, and neither can its correction.
  claim every method {
    @posts.size >= old @posts.size and every id, was in old @posts {
      @posts[id] == was or was == Post { ..@posts[id], correction: none }
    }
  }
  // Nothing goes out without the check that `publish` makes.
  claim every method except [publish] { @posts.size == old @posts.size }

pub fn Bulletin.new() -> Bulletin {
  claim result.posts.is_empty()

  Bulletin {}
}

// What could be announced now, and hasn't been yet.
pub fn Bulletin.drafts(self, ledger: Ledger, now: Minute) -> List<Statement> {
  claim every draft in result { draft.is_true(ledger, now) }
  claim every statement: Statement {
    result.has(statement) == (statement.is_best_milestone(ledger, now) and @is_news(statement))
  }

  statements.supported(ledger, now).filter(statement => @is_news(statement))
}

// A corrected milestone is news again when it's regained. An offer gets only one call to action.
pub fn Bulletin.is_news(self, statement: Statement) -> Bool {
  claim result == every post in @posts {
    if post.statement.topic == statement.topic and post.correction is none {
      statement.topic is not :match_left(_) and statement.figure > post.statement.figure
    }
  }

  not @posts.any(post => {
    post.statement.topic == statement.topic
      and post.correction is none
      and (post.statement.figure >= statement.figure or statement.topic is :match_left(_))
  })
}

// The figures are read again here, since a payment may have failed since the draft was written.
pub fn Bulletin.publish(edit self, statement: Statement, ledger: Ledger, now: Minute) -> Bool {
  claim result == (statement.is_true(ledger, now) and (old self).is_news(statement))
  claim @posts == if result { old @posts + [Post(statement, ledger, now)] } else { old @posts }

  if not statement.is_supported(ledger, now) or not @is_news(statement) { return false }
  @posts.push(Post(statement, ledger, now))
  true
}

// Whether a chargeback has taken away what this post relied on. A call to action gives the time
// that its figure was read, so it stays true as the money is claimed.
pub spec fn Post.is_misleading(self, ledger: Ledger, now: Minute) -> Bool {
  if @correction is not none or @statement.topic is :match_left(_) { return false }
  not @statement.is_true(ledger, now)
}

pub fn Post.needs_correction(self, ledger: Ledger, now: Minute) -> Bool {
  claim result == @is_misleading(ledger, now)

  @correction is none
    and @statement.topic is not :match_left(_)
    and not @statement.is_supported(ledger, now)
}

pub fn Bulletin.posts_to_correct(self, ledger: Ledger, now: Minute) -> List<Size> {
  claim every id: Size {
    result.has(id) == (id < @posts.size and @posts[id].is_misleading(ledger, now))
  }

  // A large day has many posts on each topic, so a topic's figure is read once to clear them.
  var found = List<Size>(), confirmed = Map<Topic, Int>()
  for id, post in @posts {
    invariant every known, amount in confirmed { amount == true_figure(known, ledger, now) }

    (topic, figure) = (post.statement.topic, post.statement.figure)
    if not confirmed.has(topic) { confirmed[topic] = confirmed_figure(topic, ledger, now) }
    if topic is not :unlocked(_) and 0 < figure <= confirmed[topic] { continue }
    if post.needs_correction(ledger, now) { found.push(id) }
  }

  found
}

pub fn Bulletin.correct(edit self, post: Size, ledger: Ledger, now: Minute) -> Bool {
  claim @posts.map(it => it.statement) == old @posts.map(it => it.statement)
  claim result == (post < @posts.size and (old @posts[post]).is_misleading(ledger, now))
  claim if result {
    figure = true_figure(@posts[post].statement.topic, ledger, now)
    @posts[post].correction is some(correction)
      and correction.figure == figure
      and correction.minute == now
  } else {
    identical(self, old self)
  }

  claim every other in 0..@posts.size { other == post or @posts[other] == old @posts[other] }

  if post >= @posts.size or not @posts[post].needs_correction(ledger, now) { return false }
  figure = confirmed_figure(@posts[post].statement.topic, ledger, now)
  @posts[post].correction = Correction { figure, minute: now }
  true
}

// A post that was true is flagged only because its figure has fallen, so a correction never owns up
// to a mistake that wasn't one.
pub proof fn only_a_fall_is_flagged(post: Post, then: Ledger, ledger: Ledger, now: Minute) {
  require post.statement.is_true(then, post.minute) and post.is_misleading(ledger, now)
  require ledger.offers().map(offer => offer.cap) == then.offers().map(offer => offer.cap)

  claim true_figure(post.statement.topic, ledger, now) < post.statement.figure
}
