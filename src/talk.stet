// Handles one connection: it reads each line, parses it, and sends the reply.
import net
import server/listener { Connection, EndReason }
import ./owner
import ./protocol { Command, ParseError }
import ./replies
import ./session { Replaced, Session }

const max_line_size = 1024

pub const options: listener.Options = listener.Options {
  read_timeout: 60s,  // A consumer has no idle timeout, so half a line needs a limit of its own.
  shutdown_timeout: 4s,
  files_per_connection: 0,

  // The listener plans for connections to have half of the memory, but a full ledger leaves them
  // about an eighth. So this is four times what a waiting consumer takes.
  memory_per_connection: 64 << 10,
}

pub fn handle_connection(edit connection: Connection) {
  serve_commands(edit connection) catch Replaced(_) { connection.send("BYE replaced\n") }
}

fn serve_commands(edit connection: Connection) {
  var joined: Session? = none
  loop {
    line = read_line(edit connection, edit joined)
    command = protocol.parse(line) catch error {
      connection.send(replies.parse_error(error))

      // The client may be speaking another protocol, so its later lines mustn't run as commands.
      if error is :missing(:command) | :invalid(:command) { return }
      continue
    }

    reply = run_command(edit connection, edit joined, command)
    connection.send(reply)
  }
}

fn read_line(edit connection: Connection, edit joined: Session?) -> List<u8> {
  if edit joined is some(current) { return current.read_line(edit connection, max_line_size) }
  connection.mark_idle()  // A shutdown doesn't wait for a connection that is between requests.
  connection.read_line(max_line_size)
}

fn run_command(edit connection: Connection, edit joined: Session?, command: Command) -> Text {
  match command {
    :act(id, action) => owner.act(id, action)
    :join(consumer, seen) => {
      if joined is not none { return replies.joined }
      current = session.join(consumer, seen) else return replies.ahead
      connection.idle_timeout = forever  // It may only listen. TCP keepalive drops a dead one.
      reply = "OK unseen={current.unsent()}\n"
      joined = current
      reply
    }
    :claim_next(timeout) => {
      edit current = joined else return replies.anonymous
      match current.claim_next(edit connection, timeout) {
        :claimed => "OK claimed\n"
        :none_ready => "OK none\n"
        :unsaved => replies.storage
      }
    }
  }
}

pub fn send_goodbye(socket: net.Conn, reason: EndReason) {
  match reason {
    :too_long =>
      _ = Net.write(socket, "ERR invalid line (expected at most {max_line_size} bytes)\n")
    :full => _ = Net.write(socket, "BYE busy\n")
    :idle => _ = Net.write(socket, "BYE idle\n")
    :draining => _ = Net.write(socket, "BYE stopping\n")
    :stopped(_) | :closed | :aborted => {}
  }
}
