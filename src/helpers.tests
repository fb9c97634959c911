// Runs the real server on a simulated network, disk and clock, and talks to it.
import server/scenarios { close, kill, power_loss, send_sigterm, start, write_bytes }
import ./main

pub const full = "ERR full (the ledger has no room for it)"
pub const released = "ERR released (a released version can't change)"
pub const storage = "ERR storage (the disk is full or failing, so nothing was changed)"
pub const unknown = "ERR unknown (there's no such version)"

// ## Starting and stopping

// With `snapshots`, the server saves as usual, but takes a snapshot every few commands.
pub type Keeping = in_memory | saved | snapshots

fn main_keeping(keeping: Keeping) -> u8 {
  if keeping is not :snapshots { return main.main() }
  main.run(min_log_growth: 1) catch _ { return 2 }
  0
}

// A server that saves has the folder `kept`.
pub fn with_server(keeping: Keeping, autostart: Bool = true, scenario: fn()) {
  folder: [Str] = if keeping is :in_memory { [] } else { ["--data", "kept"] }
  settings = ["--listen", "127.0.0.1:8090"] + folder
  scenarios.run(() => main_keeping(keeping), autostart: autostart, settings: settings, scenario)
}

pub type Stop = kill | power_cut | shutdown

// Stops the server and starts it again. The next line that's sent on one of those connections goes
// to the new server.
pub fn restart(how: Stop, connections: [Str] = ["job", "ann", "bo"]) {
  for connection in connections { _ = receive(connection) }  // Only an open one can be closed.
  match how {
    :kill => kill()
    :power_cut => power_loss()
    :shutdown => send_sigterm()
  }

  for connection in connections { close(connection) }
  start([])
}

// ## Talking

// Sends lines on the named connection, which stays open, and returns the lines that come back
// within the time. If the last of those is cut off, it's returned as it is.
pub fn send(connection: Str, lines: [Text], patience: Duration = 1s) -> List<Text> {
  send_text(connection, text_of(lines), patience)
}

pub fn receive(connection: Str) -> List<Text> { send(connection, []) }

// Like `send`, but the text needn't end a line.
pub fn send_text(connection: Str, text: Str, patience: Duration = 1s) -> List<Text> {
  reply_to(connection, text, patience).lines().map(line => copy line)
}

// Like `send`, for a server that may crash as it replies. A line that's cut off is left out.
pub fn send_despite_crashes(connection: Str, lines: [Text]) -> List<Text> {
  reply = reply_to(connection, text_of(lines), 1s)
  reply.lines()[..reply.count("\n")].map(line => copy line)
}

fn text_of(lines: [Text]) -> Text { lines.map(line => "{line}\n").join("") }

fn reply_to(connection: Str, text: Str, patience: Duration) -> Text {
  write_bytes(connection, text, patience).bytes().utf8_lossy()
}
