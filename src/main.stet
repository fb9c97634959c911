// handoff --listen HOST:PORT
//
// Hands batches from producers to consumers. README.md describes the protocol.
import cli
import net
import tasks
import server/listener
import server/mailbox
import ./board { Board }
import ./owner { Requests }
import ./talk

data Options is cli.Cli {
  listen: net.Address,  // where producers and consumers connect
}

fn serve(address: net.Address) -> Bool {
  with Requests = mailbox.new(), Board = board.new() {
    listener.serve(
      address.host,
      address.port,
      talk.options,
      port => Console.line("listening on {address.line_with_port(port)}"),
      connection => talk.handle_connection(edit connection),
      talk.send_goodbye,
      background: owner.run,
    )
  }
}

// The exit code is 2 for a bad option, and 1 for any other failure.
pub fn main() {
  has_listened = serve(cli.read<Options>("handoff").listen)
  if not has_listened { tasks.quit(1) }
}
