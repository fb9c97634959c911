// A consumer's connection, and how far through its feed that has got.
import net
import tasks
import server/listener { Connection, EndReason }
import server/waiters
import ./board { Board, SessionId }
import ./calls { ClaimOutcome }
import ./fields { Name }

// A long backlog goes out in pages, so that it doesn't fill memory or hold up the owner.
const page_size = 64
const push_timeout = 30s
const push_grace = 2s  // What's left of that once the server is stopping.

pub unique type Session { consumer: Name, id: SessionId, sent: Int, has_failed_push: Bool = false }
  cleanup Board.leave(consumer, id)

// A newer connection has taken this consumer's name.
pub data Replaced {}

// The server can't know which of the messages that it wrote have arrived, so the consumer says how
// many it has seen. Returns none if there haven't been that many.
pub fn join(consumer: Name, seen: Int) -> Session? {
  if seen > Board.feed_size(consumer) { return none }
  Session { consumer, id: Board.join(consumer), sent: seen }
}

pub fn Session.unsent(self) -> Int { Board.feed_size(@consumer) - @sent }

fn Session.has_news(self) -> Bool { @unsent() > 0 or not Board.is_current(@consumer, @id) }

fn Session.check_may_send(self) {
  if @has_failed_push { fail EndReason.aborted }
  if not Board.is_current(@consumer, @id) { fail Replaced {} }
}

// Passes each unsent message to `send`, once and in order.
fn Session.deliver<E>(edit self, send: fn(Str) fails E) {
  while @has_news() {
    @check_may_send()

    // The page is chosen before any wait, so it has nothing that's posted after a takeover.
    end = @sent + min(@unsent(), page_size)
    send(calls.read_feed(@consumer, @sent, end))
    @sent = end
  }
}

fn Session.catch_up(edit self, edit connection: Connection) {
  @deliver(text => connection.send(text))
}

// Reads the next line, and sends any messages that come meanwhile.
pub fn Session.read_line(edit self, edit connection: Connection, max_size: Int) -> List<u8> {
  loop {
    @catch_up(edit connection)
    connection.mark_idle()
    news = board.news_for(@consumer)
    if connection.read_line_or(max_size, news, () => @has_news()) is some(line) { return line }
  }
}

// Waits in line for a version, and sends the message if it gets one.
pub fn Session.claim_next(
  edit self,
  edit connection: Connection,
  timeout: Duration,
) -> ClaimOutcome {
  connection.flush()  // Pushes go straight to the socket, and mustn't pass an earlier reply.
  consumer = copy @consumer
  id = @id
  socket = connection.socket

  // Messages go out from a second task, since leaving the queue for one would lose the place in it.
  outcome = tasks.cancel_when_with(
    edit self,
    () => wait_in_line(edit connection, consumer, id, timeout),
    lent => lent.push_messages(socket),
  ) catch reason {
    @check_may_send()  // If that task ended the wait, `reason` would call it a shutdown.
    fail reason
  }

  @check_may_send()
  @catch_up(edit connection)
  outcome
}

fn wait_in_line(
  edit connection: Connection,
  consumer: Name,
  id: SessionId,
  timeout: Duration,
) -> ClaimOutcome {
  turn = waiters.wait_in_queue(
    edit connection,
    [board.queue_key],
    timeout,
    waiters.WaitOptions {},
    query => Board.answer_waiter(query),
    _ => take_turn(consumer, id),
  )
  match turn {
    some(:ended(outcome)) => outcome
    some(:interrupted) => fail EndReason.aborted
    none => :none_ready
  }
}

type Turn = ended(ClaimOutcome) | interrupted

fn take_turn(consumer: Name, id: SessionId) -> Turn? {
  // A replaced session is still in the queue if it's stuck in a write.
  if not Board.is_current(consumer, id) { return :interrupted }

  outcome = calls.claim_next(consumer) catch _ { return :interrupted }
  if outcome is :none_ready { none } else { :ended(outcome) }
}

// Writes messages as they come, until it's canceled, the session is replaced or a write fails.
fn Session.push_messages(edit self, socket: net.ConnId) {
  while board.news_for(@consumer).wait_until(forever, () => @has_news()) {
    @deliver(text => push(socket, text)) catch e {
      @has_failed_push = e is Unsent(_)
      return
    }
  }
}

data Unsent {}

// The end of the wait mustn't cancel this, or it could leave half a line on the socket. Nor can a
// shutdown then cancel it, so it has to watch for one itself.
fn push(socket: net.ConnId, text: Str) {
  outcome = tasks.uncanceled(
    push_timeout,
    () => tasks.cancel_when(() => Net.write(socket, text), wait_out_grace),
  )
  if outcome is not :sent { fail Unsent {} }
}

fn wait_out_grace() {
  while not listener.is_draining() {
    if tasks.sleep(500ms) is not :woke { return }
  }

  _ = tasks.sleep(push_grace)
}
