// handoff --listen HOST:PORT [--data FOLDER]
//
// Hands batches from producers to consumers. README.md describes the protocol.
import cli
import net
import tasks
import server/listener
import server/mailbox
import ./board { Board }
import ./owner { Owner, Requests }
import ./talk

data Options is cli.Cli {
  listen: net.Address,  // where producers and consumers connect
  data: cli.File?,      // the folder that keeps the ledger through a restart
}

fn load(folder: Path) -> Owner {
  owner.open(folder) catch e {
    Log.line("can't use the data in {folder}: {e}")
    tasks.quit(1)
  }
}

fn listen(options: Options) -> Bool {
  address = options.listen
  listener.serve(
    address.host,
    address.port,
    talk.options,
    port => Console.line("listening on {address.line_with_port(port)}"),
    connection => talk.handle_connection(edit connection, shares_writes: options.data is not none),
    talk.send_goodbye,
  )
}

fn serve(options: Options) -> Bool {
  with Requests = mailbox.new(), Board = board.new() {
    var keeper = if options.data is some(folder) { load(folder.path()) } else { owner.in_memory() }
    tasks.cancel_when_with(edit keeper, () => listen(options), lent => lent.run())
  }
}

// The exit code is 2 for a bad option, and 1 for any other failure.
pub fn main() {
  has_listened = serve(cli.read<Options>("handoff"))
  if not has_listened { tasks.quit(1) }
}
