// These tests run the real main on a simulated network and clock.
import server/scenarios { checkpoint, send_sigterm, wait, write_bytes }

with scenarios

fn with_server(scenario: fn()) {
  scenarios.run(main, settings: ["--listen", "127.0.0.1:8090"], scenario)
}

// Sends a line on the named connection, which stays open, and returns the lines that come back.
fn send(connection: Str, line: Str) -> List<Text> { exchange(connection, "{line}\n") }

fn receive(connection: Str) -> List<Text> { exchange(connection, "") }

fn exchange(connection: Str, text: Str) -> List<Text> {
  write_bytes(connection, text, 1s).bytes().utf8_lossy().lines().map(line => copy line)
}

test "a batch begins at version 1" {
  with_server(() => {
    expect send("job", "PARTITION orders 2 0 250") == ["ERR unknown (there's no such version)"]
    expect send("job", "PARTITION orders 1 0 250\r") == ["OK open partitions=1/? rows=250/?"]
  })
}

test "a batch is released once separate jobs' partitions add up" {
  with_server(() => {
    expect send("job-0", "PARTITION orders 1 0 250") == ["OK open partitions=1/? rows=250/?"]
    expect send("lead", "COMPLETE orders 1 2 600") == ["OK waiting partitions=1/2 rows=250/600"]
    expect send("job-1", "PARTITION orders 1 1 300") == ["OK mismatch partitions=2/2 rows=550/600"]
    expect send("job-1", "PARTITION orders 1 1 350") == ["OK released partitions=2/2 rows=600/600"]

    expect send("job-1", "PARTITION orders 1 1 300")
      == ["ERR released (a released version can't change)"]
    expect send("lead", "STATUS orders 1") == ["OK released partitions=2/2 rows=600/600"]
    expect send("lead", "STATUS users 1") == ["ERR unknown (there's no such version)"]
  })
}

test "a bad field is named, and the connection carries on" {
  with_server(() => {
    expect send("job", "PARTITION orders 1 x 250\nPARTITION orders\nPARTITION orders 1 0 250") == [
      "ERR invalid partition (expected a number from 0 to 999999)",
      "ERR missing version (expected a number from 1 to 1000000000)",
      "OK open partitions=1/? rows=250/?",
    ]
  })
}

test "a line that isn't a command closes the connection" {
  with_server(() => {
    (line, start) = each(
      ("HELLO", "ERR invalid command ("),
      ("", "ERR missing command ("),
      ("PARTITION {"a".repeat(1024)}", "ERR invalid line ("),
    )
    reply = write_bytes("stranger", "{line}\nPARTITION orders 1 0 250\n", 1s)
    expect reply.bytes().starts_with(start) and reply.bytes().count(byte => byte == '\n') == 1
    expect reply.is_closed()
  })
}

test "a producer that's silent for a minute is disconnected" {
  with_server(() => {
    expect send("job", "PARTITION orders 1 0 250") == ["OK open partitions=1/? rows=250/?"]
    wait(61s)
    expect receive("job") == ["BYE idle"]
  })
}

test "a shutdown doesn't wait for an idle client" {
  with_server(() => {
    expect send("job", "PARTITION orders 1 0 250") == ["OK open partitions=1/? rows=250/?"]
    since = checkpoint()
    send_sigterm()
    expect since.exit_codes() == [0]
    expect receive("job") == ["BYE stopping"]
  })
}
