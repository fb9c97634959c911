// Starts the built server and talks to it, for the scripts in this folder. The test runner sets
// PROGRAM and PORT.
import exec
import net
import settings
import system
import server/listener { Connection }

fn port() -> net.Port { settings.port("PORT") else panic("PORT isn't set") }

// Runs `script` against a new server, which then has to stop cleanly.
pub fn with_server<E>(memory_limit: system.Setting, script: fn() fails E) {
  program = Env.get("PROGRAM") else panic("PROGRAM isn't set")
  command = exec.any_program(program, ["--listen", "127.0.0.1:{port()}"])
  start = exec.Start {
    settings: [exec.EnvVar { name: "STET_MEMORY", value: memory_limit }],
    output: :pipe,
    error: :inherit,
  }

  :started(server) = exec.start(command, start) else panic("the server didn't start")
  if Exec.stream(server, :output)?.next() is none { panic("the server didn't start") }

  script()
  if exec.stop(server, :term, 10s) is not :exited(0) { panic("the server didn't stop cleanly") }
}

pub type Client { socket: net.Conn, connection: Connection }

pub fn connect() -> Client {
  socket = net.connect("127.0.0.1", port())
  connection = listener.wrap_outgoing(socket.id(), 60s)
  Client { socket, connection }
}

pub fn Client.send(edit self, lines: [Text]) {
  @connection.send(lines.join("\n") + "\n")
  @connection.flush()
}

pub fn Client.receive(edit self) -> Text { @connection.read_line(1024).utf8_lossy() }

pub fn Client.hears(edit self, expected: Str) {
  line = @receive()
  if line != expected { panic("expected {expected}, but got {line}") }
}
