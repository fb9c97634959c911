// What connections need to know without asking the ledger's owner: who is connected, how long each
// feed is, and whose turn it is to claim. The owner's updates wake the connections.
import tasks
import server/waiters
import ./fields { Name }

const changed = tasks.Notify.new()
pub const queue_key = "ready"  // All consumers wait in one queue.

pub shared port Board = State {
  set_feed_size,
  feed_size,
  join,
  leave,
  is_current,
  set_has_ready,
  answer_waiter,
}

pub type SessionId = Int

pub type State {
  feed_sizes: Map<Name, Size> = Map(),
  sessions: Map<Name, SessionId> = Map(),  // Only consumers that are connected.
  last_session: SessionId = 0,
  has_ready: Bool = false,
  waiting: waiters.Waiters = waiters.Waiters.new(),
}

pub fn new() -> State { State {} }

// ## Feeds and sessions

// This is woken when the consumer's feed grows, or its session is replaced.
pub fn news_for(consumer: Name) -> tasks.Notify { changed.derive_from_text(consumer) }

fn State.set_feed_size(edit self, consumer: Name, size: Size) {
  @feed_sizes[consumer] = size
  news_for(consumer).wake_all()
}

fn State.feed_size(self, consumer: Name) -> Size { @feed_sizes.get(consumer) else 0 }

// Replaces the consumer's session, if it has one. Refusing the newcomer would lock a consumer out
// for as long as its broken connection went unnoticed.
fn State.join(edit self, consumer: Name) -> SessionId {
  @last_session += 1
  @sessions[consumer] = @last_session
  news_for(consumer).wake_all()
  @last_session
}

fn State.leave(edit self, consumer: Name, session: SessionId) {
  if @is_current(consumer, session) { _ = @sessions.swap_remove(consumer) }
}

fn State.is_current(self, consumer: Name, session: SessionId) -> Bool {
  @sessions.get(consumer) == session
}

// ## The queue of consumers

fn State.set_has_ready(edit self, has_ready: Bool) {
  @has_ready = has_ready
  @waiting.wake(queue_key, turns(has_ready))
}

fn State.answer_waiter(edit self, query: waiters.Query) -> waiters.Reply {
  available = turns(@has_ready)
  @waiting.answer(query, _ => available)
}

// However many versions are ready, consumers claim one at a time, so the first gets the oldest.
fn turns(has_ready: Bool) -> Size {
  if has_ready { 1 } else { 0 }
}
