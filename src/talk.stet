// Handles one connection: it reads each line, parses it, and sends the reply.
import net
import tasks
import server/config
import server/listener { Connection, EndReason }
import ./calls { Request }
import ./owner
import ./protocol { Command, ParseError }
import ./replies
import ./session { Replaced, Session }

const max_line_size = 1024
const group_size_when_full = 32  // What memory is left then is for the connections.
const never_woken = tasks.Notify.new()

pub const options: listener.Options = listener.Options {
  read_timeout: 60s,  // A consumer has no idle timeout, so half a line needs a limit of its own.
  shutdown_timeout: 4s,
  files_per_connection: 0,

  // The listener plans for connections to have half of the memory, but a full ledger leaves them
  // about an eighth. So this is four times what a waiting consumer takes.
  memory_per_connection: 64 << 10,
}

// With `shares_writes`, a producer's commands that arrive together go to the owner together.
pub fn handle_connection(edit connection: Connection, shares_writes: Bool) {
  serve_commands(edit connection, shares_writes) catch Replaced(_) {
    connection.send("BYE replaced\n")
  }
}

fn serve_commands(edit connection: Connection, shares_writes: Bool) {
  var joined: Session? = none
  loop {
    line = read_line(edit connection, edit joined)
    command = protocol.parse(line) catch error {
      connection.send(replies.parse_error(error))

      // The client may be speaking another protocol, so its later lines mustn't run as commands.
      if error is :missing(:command) | :invalid(:command) { return }
      continue
    }

    reply = run_command(edit connection, edit joined, command, shares_writes)
    connection.send(reply)
  }
}

fn read_line(edit connection: Connection, edit joined: Session?) -> List<u8> {
  if edit joined is some(current) { return current.read_line(edit connection, max_line_size) }
  connection.mark_idle()  // A shutdown doesn't wait for a connection that is between requests.
  connection.read_line(max_line_size)
}

fn run_command(
  edit connection: Connection,
  edit joined: Session?,
  command: Command,
  shares_writes: Bool,
) -> Text {
  match command {
    :act(id, action) if shares_writes => calls.act_all(gather(edit connection, :act(id, action)))
    :act(id, action) => calls.act(id, action)
    :join(consumer, seen) => {
      if joined is not none { return replies.joined }
      current = session.join(consumer, seen) else return replies.ahead
      connection.idle_timeout = forever  // It may only listen. TCP keepalive drops a dead one.
      reply = "OK unseen={current.unsent()}\n"
      joined = current
      reply
    }
    :claim_next(timeout) => {
      edit current = joined else return replies.anonymous
      match current.claim_next(edit connection, timeout) {
        :claimed => "OK claimed\n"
        :none_ready => "OK none\n"
        :unsaved => replies.storage
      }
    }
  }
}

// Returns the action along with those that have arrived right behind it.
fn gather(edit connection: Connection, take first: Request) -> List<Request> {
  var actions: List<Request> = [first]
  has_room = config.has_memory_for_growth()
  most = if has_room { owner.group_size } else { group_size_when_full }

  // A read takes only 4 KB, and a wait of no time takes what else has arrived.
  if has_room { _ = connection.wait_for(never_woken, 0s, () => false) }
  while actions.size < most { actions.push(take_action(edit connection) else break) }
  actions
}

// Takes the next line if all of it has arrived, and it's a producer's command with no fault.
fn take_action(edit connection: Connection) -> Request? {
  end = try connection.buffered().find('\n')
  whole = connection.buffered()[..end]
  line = whole.strip_suffix("\r") else whole
  if line.size > max_line_size { return none }
  command = protocol.parse(line) catch _ { return none }
  :act(id, action) = command else return none
  connection.skip(end + 1)
  :act(id, action)
}

pub fn send_goodbye(socket: net.Conn, reason: EndReason) {
  match reason {
    :too_long =>
      _ = Net.write(socket, "ERR invalid line (expected at most {max_line_size} bytes)\n")
    :full => _ = Net.write(socket, "BYE busy\n")
    :idle => _ = Net.write(socket, "BYE idle\n")
    :draining => _ = Net.write(socket, "BYE stopping\n")
    :stopped(_) | :closed | :aborted => {}
  }
}
