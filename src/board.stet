// What connections need to know without asking the ledger's owner: who is connected, and how long
// each feed is. The owner keeps it up to date, and that wakes the connections.
import tasks
import ./fields { Name }

const changed = tasks.Notify.new()

pub shared port Board = State { set_feed_size, feed_size, join, leave, is_current }

pub type SessionId = Int

pub type State {
  feed_sizes: Map<Name, Size> = Map(),
  sessions: Map<Name, SessionId> = Map(),  // Only consumers that are connected.
  last_session: SessionId = 0,
}

pub fn new() -> State { State {} }

// This is woken when the consumer's feed grows, or its session is replaced.
pub fn news_for(consumer: Name) -> tasks.Notify { changed.derive_from_text(consumer) }

fn State.set_feed_size(edit self, consumer: Name, size: Size) {
  @feed_sizes[consumer] = size
  news_for(consumer).wake_all()
}

fn State.feed_size(self, consumer: Name) -> Size { @feed_sizes.get(consumer) else 0 }

// Replaces the consumer's session, if it has one. Refusing the newcomer would lock a consumer out
// for as long as its broken connection went unnoticed.
fn State.join(edit self, consumer: Name) -> SessionId {
  @last_session += 1
  @sessions[consumer] = @last_session
  news_for(consumer).wake_all()
  @last_session
}

fn State.leave(edit self, consumer: Name, session: SessionId) {
  if @is_current(consumer, session) { _ = @sessions.swap_remove(consumer) }
}

fn State.is_current(self, consumer: Name, session: SessionId) -> Bool {
  @sessions.get(consumer) == session
}
