// handoff --listen HOST:PORT [--data FOLDER]
//
// Hands batches from producers to consumers. README.md describes the protocol.
import cli
import net
import tasks
import server/listener
import server/mailbox
import ./board { Board }
import ./calls { Requests }
import ./owner { Owner }
import ./talk

data Options is cli.Cli {
  listen: net.Address,  // where producers and consumers connect
  data: cli.File?,      // the folder that keeps the ledger through a restart
}

fn load(folder: Path, min_log_growth: Size) -> Owner {
  owner.open(folder, min_log_growth) catch e {
    Log.line("can't use the data in {folder}: {e}")
    tasks.quit(1)
  }
}

fn listen(options: Options) -> Bool {
  address = options.listen
  listener.serve(
    address.host,
    address.port,
    talk.options,
    port => Console.line("listening on {address.line_with_port(port)}"),
    connection => talk.handle_connection(edit connection, shares_writes: options.data is not none),
    talk.send_goodbye,
  )
}

fn serve(options: Options, min_log_growth: Size) -> Bool {
  with Requests = mailbox.new(), Board = board.new() {
    var keeper = if options.data is some(folder) {
      load(folder.path(), min_log_growth)
    } else {
      owner.in_memory()
    }

    tasks.cancel_when_with(edit keeper, () => listen(options), lent => lent.run())
  }
}

// Tests pass a small size, so that a few commands lead to a snapshot.
pub fn run(min_log_growth: Size) {
  has_listened = serve(cli.read<Options>("handoff"), min_log_growth)
  if not has_listened { tasks.quit(1) }
}

// The exit code is 2 for a bad option, and 1 for any other failure.
pub fn main() { run(min_log_growth: 4 << 20) }
