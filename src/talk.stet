// Handles one connection: it reads each line, parses it, and sends the reply.
import net
import server/listener { Connection, EndReason }
import server/mailbox
import ./owner { Requests }
import ./protocol { Command, ParseError }
import ./replies

const max_line_size = 1024

pub const options: listener.Options = listener.Options { shutdown_timeout: 4s }

pub fn handle_connection(edit connection: Connection) {
  loop {
    connection.mark_idle()  // A shutdown doesn't wait for a connection that is between requests.
    command = protocol.parse(connection.read_line(max_line_size)) catch ParseError(error) {
      connection.send(replies.parse_error(error))

      // The client may be speaking another protocol, so its later lines mustn't run as commands.
      if error is :missing(:command) | :invalid(:command) { return }
      continue
    }

    connection.send(ask_owner(command))
  }
}

// A call fails only if this connection is being stopped. The owner may still apply the request, so
// there's no true reply to give.
fn ask_owner(command: Command) -> Text {
  mailbox.call(Requests, command) catch _ { fail EndReason.aborted }
}

pub fn send_goodbye(socket: net.Conn, reason: EndReason) {
  match reason {
    :too_long =>
      _ = Net.write(socket, "ERR invalid line (expected at most {max_line_size} bytes)\n")
    :full => _ = Net.write(socket, "BYE busy\n")
    :idle => _ = Net.write(socket, "BYE idle\n")
    :draining => _ = Net.write(socket, "BYE stopping\n")
    :stopped(_) | :closed | :aborted => {}
  }
}
