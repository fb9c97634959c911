// Starts the built server and talks to it, for the scripts in this folder. The test runner sets
// PROGRAM and PORT.
import exec
import net
import settings
import system
import server/listener { Connection }

pub const million = 1_000_000
pub const lines_per_write = 1000

pub const full = "ERR full (the ledger has no room for it)"
pub const unknown = "ERR unknown (there's no such version)"
pub const empty_release = "OK released partitions=0/0 rows=0/0"

// A name of the greatest length, which takes the most memory and disk.
pub fn long_name(number: Int) -> Text { number.zero_pad(128) }

// ## The server

fn port() -> net.Port { settings.port("PORT") else panic("PORT isn't set") }

// Starts a server, which keeps its ledger in `folder` if there is one.
pub fn spawn(memory_limit: system.Setting, folder: Str? = none) -> exec.Child {
  program = Env.get("PROGRAM") else panic("PROGRAM isn't set")
  var words: List<Text> = ["--listen", "127.0.0.1:{port()}"]
  if folder is some(name) { words.append(["--data", name]) }
  options = exec.Start {
    settings: [exec.EnvVar { name: "STET_MEMORY", value: memory_limit }],
    output: :pipe,
    error: :inherit,
  }

  :started(server) =
    exec.start(exec.any_program(program, words), options) else panic("the server didn't start")
  server
}

// Waits for the server to say that it's listening, or to exit.
pub fn listens(server: exec.Child) -> Bool { Exec.stream(server, :output)?.next() is not none }

pub fn start(memory_limit: system.Setting, folder: Str? = none) -> exec.Child {
  server = spawn(memory_limit, folder)
  if not listens(server) { panic("the server didn't start") }
  server
}

pub fn stop(server: exec.Child) {
  if exec.stop(server, :term, 10s) is not :exited(0) { panic("the server didn't stop cleanly") }
}

pub fn kill(server: exec.Child) {
  if exec.stop(server, :kill, 10s) is not :killed(_) { panic("the server had already stopped") }
}

// Kills a server that has a folder, and starts another on it.
pub fn restart_if_saved(
  take server: exec.Child,
  memory_limit: system.Setting,
  folder: Str?,
) -> exec.Child {
  if folder is none { return server }
  kill(server)
  start(memory_limit, folder)
}

// Runs `script` against a new server, which then has to stop cleanly.
pub fn with_server<E>(memory_limit: system.Setting, script: fn() fails E) {
  server = start(memory_limit)
  script()
  stop(server)
}

// ## Clients

pub type Client { socket: net.Conn, connection: Connection }

pub fn connect() -> Client {
  socket = net.connect("127.0.0.1", port())
  connection = listener.wrap_outgoing(socket.id(), 60s)
  Client { socket, connection }
}

pub fn Client.send(edit self, lines: [Text]) {
  @connection.send(lines.join("\n") + "\n")
  @connection.flush()
}

pub fn Client.receive(edit self) -> Text { @connection.read_line(1024).utf8_lossy() }

pub fn Client.hears(edit self, expected: Str) {
  line = @receive()
  if line != expected { panic("expected {expected}, but got {line}") }
}

// Sends one line on a new connection.
pub fn check_reply(line: Text, expected: Str) {
  var producer = connect()
  producer.send([line])
  producer.hears(expected)
}

// Sends that many lines, a thousand at a time, within the time limit. Each has to get a reply that
// begins with `reply`.
pub fn send_many(count: Int, line: fn(Int) -> Text, reply: Str = "OK ", limit: Duration = forever) {
  var producer = connect()
  began = Clock.monotonic()
  for first in 0..count by lines_per_write {
    size = min(lines_per_write, count - first)
    producer.send(List.filled_by(size, at => line(first + at)))
    for _ in 0..size {
      heard = producer.receive()
      if not heard.starts_with(reply) { panic("{heard}") }
    }

    check_time("sending {first + size} lines like {line(0)}", began, limit)
  }
}

// Each of the lines has to get an OK.
pub fn send_all(lines: [Text]) { send_many(lines.size, at => lines[at]) }

pub fn check_time(what: Str, since: MonotonicTime, limit: Duration) {
  took = Clock.monotonic() - since
  if took > limit { panic("{what} took {took}") }
}

// ## Filling the ledger

// Sends lines until the ledger is full or `most` have gone, and returns the numbers of those that
// it took.
pub fn Client.fill(edit self, line: fn(Int) -> Text, per_write: Int, most: Int) -> List<Int> {
  var taken = List<Int>(), sent = 0
  while taken.size == sent and sent < most {
    @send(List.filled_by(per_write, at => line(sent + at)))
    for at in 0..per_write {
      reply = @receive()
      if reply.starts_with("OK ") {
        taken.push(sent + at)
      } else if reply != full {
        panic("{reply}")
      }
    }

    sent += per_write
  }

  taken
}

// The same on a new connection, until the ledger is full.
pub fn fill(line: fn(Int) -> Text, per_write: Int = lines_per_write) -> List<Int> {
  var producer = connect()
  producer.fill(line, per_write, most: Int.max_value())
}

// Adds small batches until not one more fits.
pub fn fill_up() {
  _ = fill(number => "PARTITION j{number} 1 0 1")
  _ = fill(number => "PARTITION k{number} 1 0 1", per_write: 1)
}

// ## Claiming

// A new consumer claims versions, which have to be the given ones, and all that there are.
pub fn check_claims(versions: [Text]) {
  var ann = connect()
  ann.send(["CONSUMER ann 0"])
  ann.hears("OK unseen=0")
  for at, version in versions {
    ann.send(["CLAIM 0"])
    ann.hears("BATCH {at + 1} {version}")
    ann.hears("OK claimed")
  }

  ann.send(["CLAIM 0"])
  ann.hears("OK none")
}

// Claims take the most memory with the longest names, and a new consumer for each batch. These are
// the empty batches that have the long names of those numbers.
pub fn check_costliest_claims(numbers: [Int]) {
  for number in numbers {
    var consumer = connect()
    consumer.send(["CONSUMER {long_name(number)} 0", "CLAIM"])
    consumer.hears("OK unseen=0")
    consumer.hears("BATCH 1 {long_name(number)} 1 partitions=0 rows=0")
    consumer.hears("OK claimed")
  }
}
