// A consumer's connection, and how far through its feed that has got.
import server/listener { Connection }
import ./board { Board, SessionId }
import ./fields { Name }
import ./owner

// A long backlog goes out in pages, so that it doesn't fill memory or hold up the owner.
const page_size = 64

pub unique type Session { pub readonly consumer: Name, id: SessionId, sent: Int }
  cleanup Board.leave(consumer, id)

// A newer connection has taken this consumer's name.
pub data Replaced {}

// The server can't know which of the messages that it wrote have arrived, so the consumer says how
// many it has seen. Returns none if there haven't been that many.
pub fn join(consumer: Name, seen: Int) -> Session? {
  if seen > Board.feed_size(consumer) { return none }
  Session { consumer, id: Board.join(consumer), sent: seen }
}

pub fn Session.unsent(self) -> Int { Board.feed_size(@consumer) - @sent }

fn Session.has_news(self) -> Bool { @unsent() > 0 or not Board.is_current(@consumer, @id) }

// Passes each unsent message to `send`, once and in order.
fn Session.deliver<E>(edit self, send: fn(Str) fails E) {
  while @has_news() {
    if not Board.is_current(@consumer, @id) { fail Replaced {} }

    // The page is chosen before any wait, so it has nothing that's posted after a takeover.
    end = @sent + min(@unsent(), page_size)
    send(owner.read_feed(@consumer, @sent, end))
    @sent = end
  }
}

pub fn Session.catch_up(edit self, edit connection: Connection) {
  @deliver(text => connection.send(text))
}

// Reads the next line, and sends any messages that come meanwhile.
pub fn Session.read_line(edit self, edit connection: Connection, max_size: Int) -> List<u8> {
  loop {
    @catch_up(edit connection)
    connection.mark_idle()
    news = board.news_for(@consumer)
    if connection.read_line_or(max_size, news, () => @has_news()) is some(line) { return line }
  }
}
