// What clients hear from the server in a single run.
import server/scenarios { checkpoint, close, send_sigterm, wait, write_bytes }
import ./helpers { receive, released, send, send_text, unknown, with_server }

with scenarios

fn join(consumer: Str) {
  expect send(consumer, ["CONSUMER {consumer} 0"]) == ["OK unseen=0"]
}

// Releases a version with one partition.
fn release(batch: Str, version: Int = 1, rows: Int = 5) {
  replies =
    send("job", ["PARTITION {batch} {version} 0 {rows}", "COMPLETE {batch} {version} 1 {rows}"])
  expect replies.last() == "OK released partitions=1/1 rows={rows}/{rows}"
}

// ## Producers

test "a batch begins at version 1" {
  with_server(:in_memory, () => {
    expect send("job", ["PARTITION orders 2 0 250"]) == [unknown]
    expect send("job", ["PARTITION orders 1 0 250\r"]) == ["OK open partitions=1/? rows=250/?"]
  })
}

test "a batch is released once separate jobs' partitions add up" {
  with_server(:in_memory, () => {
    expect send("job-0", ["PARTITION orders 1 0 250"]) == ["OK open partitions=1/? rows=250/?"]
    expect send("lead", ["COMPLETE orders 1 2 600"]) == ["OK waiting partitions=1/2 rows=250/600"]
    expect send("job-1", ["PARTITION orders 1 1 300"])
      == ["OK mismatch partitions=2/2 rows=550/600"]
    expect send("job-1", ["PARTITION orders 1 1 350"])
      == ["OK released partitions=2/2 rows=600/600"]

    expect send("job-1", ["PARTITION orders 1 1 300"]) == [released]
    expect send("lead", ["STATUS orders 1"]) == ["OK released partitions=2/2 rows=600/600"]
    expect send("lead", ["STATUS users 1"]) == [unknown]
  })
}

test "a rerun starts from nothing once the failed run is discarded, on any connection" {
  with_server(:in_memory, () => {
    _ = send("job", List.filled_by(200, at => "PARTITION orders 1 {at} 1"))
    join("ann")
    expect send(each("job", "lead", "ann"), ["DISCARD orders 1"]) == ["OK discarded"]
    expect send("job", ["COMPLETE orders 1 160 160"]) == ["OK waiting partitions=0/160 rows=0/160"]
    expect send("job", List.filled_by(160, at => "PARTITION orders 1 {at} 1")).last()
      == "OK released partitions=160/160 rows=160/160"
  })
}

// ## Consumers

test "a released batch goes to one consumer" {
  with_server(:in_memory, () => {
    release("orders")
    expect send("ann", ["CLAIM"]) == ["ERR anonymous (send CONSUMER first)"]
    join("ann")
    join("bo")
    expect send("ann", ["CLAIM"]) == ["BATCH 1 orders 1 partitions=1 rows=5", "OK claimed"]
    expect send("bo", ["CLAIM 0"]) == ["OK none"]
    expect send("bo", ["STATUS orders 1"]) == ["OK claimed partitions=1/1 rows=5/5 claimant=ann"]
    expect send("bo", ["CONSUMER cy 0"]) == ["ERR joined (this connection already has a consumer)"]
  })
}

test "consumers wait for a release, and the first to ask is served first" {
  with_server(:in_memory, () => {
    for consumer in ["cy", "ann", "bo"] { join(consumer) }
    for consumer in ["ann", "bo", "cy"] { expect send(consumer, ["CLAIM"]) == [] }
    wait(5m)

    // Someone who asks just after the releases doesn't get ahead.
    replies = send("late", ["CONSUMER late 0", "COMPLETE a 1 0 0", "COMPLETE b 1 0 0", "CLAIM 0"])
    expect replies.last() == "OK none"
    expect receive("ann") == ["BATCH 1 a 1 partitions=0 rows=0", "OK claimed"]
    expect receive("bo") == ["BATCH 1 b 1 partitions=0 rows=0", "OK claimed"]
    expect receive("cy") == []
  })
}

test "a consumer that stops waiting leaves the batch for the next" {
  with_server(:in_memory, () => {
    for consumer in ["gone", "hasty", "moved", "patient"] {
      join(consumer)
      expect send(consumer, [if consumer == "hasty" { "CLAIM 10" } else { "CLAIM" }]) == []
    }

    close("gone")
    wait(10s)
    expect receive("hasty") == ["OK none"]
    expect send("new", ["CONSUMER moved 0"]) == ["OK unseen=0"]
    expect receive("moved") == ["BYE replaced"]

    release("orders")
    expect receive("patient") == ["BATCH 1 orders 1 partitions=1 rows=5", "OK claimed"]
  })
}

test "a consumer that reconnects gets just the messages that it hasn't seen" {
  with_server(:in_memory, () => {
    release("orders")
    release("users")
    join("ann")
    _ = send("ann", ["CLAIM", "CLAIM"])
    close("ann")

    expect send("ann", ["CONSUMER ann 3"])
      == ["ERR ahead (that consumer hasn't had so many messages)"]
    expect send("ann", ["CONSUMER ann 1"]) == ["OK unseen=1", "BATCH 2 users 1 partitions=1 rows=5"]
    close("ann")
    expect send("ann", ["CONSUMER ann 2"]) == ["OK unseen=0"]
  })
}

test "a backlog of several pages arrives whole and in order" {
  with_server(:in_memory, () => {
    join("ann")
    names = List.filled_by(200, i => "b{i}")
    _ = send("ann", names.flat_map(name => ["COMPLETE {name} 1 0 0", "CLAIM"]))
    close("ann")
    backlog = List.filled_by(200, i => "BATCH {i + 1} b{i} 1 partitions=0 rows=0")
    expect send("ann", ["CONSUMER ann 0"]) == ["OK unseen=200"] + backlog
  })
}

test "a consumer's new connection replaces its old one" {
  with_server(:in_memory, () => {
    join("ann")
    expect send("new", ["CONSUMER ann 0"]) == ["OK unseen=0"]
    expect receive("ann") == ["BYE replaced"]
    release("orders")
    expect send("new", ["CLAIM"]) == ["BATCH 1 orders 1 partitions=1 rows=5", "OK claimed"]
  })
}

test "a CONSUMER that's refused doesn't replace anyone" {
  with_server(:in_memory, () => {
    for consumer in ["ann", "bo"] { join(consumer) }
    expect send("ann", ["CLAIM"]) == []
    expect send("new", ["CONSUMER ann 1"])
      == ["ERR ahead (that consumer hasn't had so many messages)"]
    expect send("bo", ["CONSUMER ann 0"]) == ["ERR joined (this connection already has a consumer)"]

    release("orders")
    expect receive("ann") == ["BATCH 1 orders 1 partitions=1 rows=5", "OK claimed"]
  })
}

test "commands that follow a CLAIM run once its wait is over" {
  with_server(:in_memory, () => {
    expect send("ann", ["CONSUMER ann 0", "CLAIM", "CORRECT orders 1"]) == ["OK unseen=0"]
    release("orders")
    expect receive("ann") == [
      "BATCH 1 orders 1 partitions=1 rows=5",
      "OK claimed",
      "OK version=2",
      "SUPERSEDED 2 orders 1 by=2",
    ]
  })
}

// ## Corrections

// Ann joins, and claims version 1 of orders.
fn claim_orders() {
  join("ann")
  release("orders")
  expect send("ann", ["CLAIM"]) == ["BATCH 1 orders 1 partitions=1 rows=5", "OK claimed"]
}

test "a correction makes a new version, leaves the old one alone, and tells its claimant" {
  with_server(:in_memory, () => {
    claim_orders()
    join("bo")
    expect send("job", ["CORRECT orders 1"]) == ["OK version=2"]
    expect receive("ann") == ["SUPERSEDED 2 orders 1 by=2"]
    expect send("job", ["CORRECT orders 1", "CORRECT orders 2"]) == [
      "ERR superseded (that version has already been corrected)",
      "ERR unreleased (only a released version can be corrected)",
    ]

    release("orders", version: 2, rows: 7)
    expect send("bo", ["CLAIM"]) == ["BATCH 1 orders 2 partitions=1 rows=7", "OK claimed"]
    expect send("ann", ["STATUS orders 1"])
      == ["OK superseded partitions=1/1 rows=5/5 claimant=ann"]
  })
}

test "a waiting consumer gets its notice at once, and keeps its place" {
  with_server(:in_memory, () => {
    claim_orders()
    join("bo")
    for consumer in ["ann", "bo"] { expect send(consumer, ["CLAIM"]) == [] }
    _ = send("job", ["CORRECT orders 1"])
    expect receive("ann") == ["SUPERSEDED 2 orders 1 by=2"]

    release("orders", version: 2)
    expect receive("ann") == ["BATCH 3 orders 2 partitions=1 rows=5", "OK claimed"]
    expect receive("bo") == []
  })
}

test "a notice waits for a consumer that's away" {
  with_server(:in_memory, () => {
    claim_orders()
    close("ann")
    _ = send("job", ["CORRECT orders 1"])
    expect send("ann", ["CONSUMER ann 1"]) == ["OK unseen=1", "SUPERSEDED 2 orders 1 by=2"]
    close("ann")
    expect send("ann", ["CONSUMER ann 2"]) == ["OK unseen=0"]
  })
}

// Ann joins, and claims enough batches for 100 KB of notices. Returns their names.
fn claim_many() -> List<Text> {
  names = List.filled_by(700, number => number.zero_pad(128))
  join("ann")
  for some_names in names.chunks(100) {
    _ = send("ann", some_names.flat_map(name => ["COMPLETE {name} 1 0 0", "CLAIM"]))
  }

  names
}

// Ann waits at the front of the queue, and stops reading while those notices fall due.
fn stall_ann() -> List<Text> {
  names = claim_many()
  join("bo")
  for consumer in ["ann", "bo"] { expect send(consumer, ["CLAIM"]) == [] }
  _ = send("job", names.map(name => "CORRECT {name} 1"))
  names
}

fn notices_for(names: [Text]) -> List<Text> {
  List.filled_by(700, at => "SUPERSEDED {701 + at} {names[at]} 1 by=2")
}

// Checks that the connection ends partway through those lines, with nothing repeated or out of
// place.
fn check_cut_off(connection: Str, lines: [Text]) {
  reply = write_bytes(connection, "", 1s)
  whole = lines.join("\n")
  expect reply.is_closed()
  expect reply.bytes().size < whole.size and whole.bytes.starts_with(reply.bytes())
}

test "a waiting consumer that reads slowly holds up nobody, and misses nothing" {
  with_server(:in_memory, () => {
    names = stall_ann()
    wait(each(0s, 28s))
    _ = send("job", ["COMPLETE a 1 0 0", "COMPLETE b 1 0 0"])
    expect receive("bo") == ["BATCH 1 b 1 partitions=0 rows=0", "OK claimed"]

    expect receive("ann")
      == notices_for(names) + ["BATCH 1401 a 1 partitions=0 rows=0", "OK claimed"]
  })
}

test "a waiting consumer that stops reading is dropped, and can resume" {
  with_server(:in_memory, () => {
    names = stall_ann()
    wait(31s)
    _ = send("job", ["COMPLETE a 1 0 0"])
    expect receive("bo") == ["BATCH 1 a 1 partitions=0 rows=0", "OK claimed"]
    check_cut_off("ann", notices_for(names))
    expect send("new", ["CONSUMER ann 1399"])
      == ["OK unseen=1", "SUPERSEDED 1400 {names[699]} 1 by=2"]
  })
}

test "a consumer that claims while stalled, and is then dropped, gets its batch when it resumes" {
  with_server(:in_memory, () => {
    names = stall_ann()
    _ = send("job", ["COMPLETE a 1 0 0"])
    wait(31s)
    check_cut_off("ann", notices_for(names))
    expect receive("bo") == []
    expect send("new", ["CONSUMER ann 1400"])
      == ["OK unseen=1", "BATCH 1401 a 1 partitions=0 rows=0"]
  })
}

test "a stalled connection that has been replaced claims nothing more" {
  with_server(:in_memory, () => {
    _ = stall_ann()
    expect send("new", ["CONSUMER ann 1400"]) == ["OK unseen=0"]
    _ = send("job", ["COMPLETE a 1 0 0"])
    expect receive("bo") == ["BATCH 1 a 1 partitions=0 rows=0", "OK claimed"]
  })
}

test "a stalled connection that has been replaced doesn't get its successor's messages" {
  with_server(:in_memory, () => {
    names = stall_ann()
    if each(false, true) {
      expect send("new", ["CONSUMER ann 1399"])
        == ["OK unseen=1", "SUPERSEDED 1400 {names[699]} 1 by=2"]
    } else {
      _ = send("job", ["COMPLETE a 1 0 0"])
      expect send("new", ["CONSUMER ann 1401"]) == ["OK unseen=0"]
      _ = send("job", ["CORRECT a 1"])
      expect receive("new") == ["SUPERSEDED 1402 a 1 by=2"]
    }

    // It finishes the page that it was writing, and no more.
    heard = receive("ann")
    expect heard.size < 700
    expect heard == notices_for(names)[..heard.size - 1] + ["BYE replaced"]
  })
}

test "a consumer that stops reading outside a CLAIM is dropped after a minute" {
  with_server(:in_memory, () => {
    names = claim_many()
    _ = send("job", names.map(name => "CORRECT {name} 1"))
    if each(false, true) {
      wait(58s)
      expect receive("ann") == notices_for(names)
    } else {
      wait(62s)
      check_cut_off("ann", notices_for(names))
    }
  })
}

// ## Connections

test "a line may have 1,024 bytes, and no more" {
  with_server(:in_memory, () => {
    ending = each("\n", "\r\n")
    line = "COMPLETE orders 1 0 0"
    expect send_text("job", line.pad_end(1024) + ending) == ["OK released partitions=0/0 rows=0/0"]
    expect send_text("job", line.pad_end(1025) + ending)
      == ["ERR invalid line (expected at most 1024 bytes)"]
  })
}

test "a consumer that stops partway through a line is disconnected" {
  with_server(:in_memory, () => {
    join("ann")
    expect send_text("ann", "CLA") == []
    wait(61s)
    expect write_bytes("ann", "", 1s).is_closed()
  })
}

test "a line that's cut off by a disconnect isn't run" {
  with_server(:in_memory, () => {
    expect send_text("job", "PARTITION orders 1 0 25") == []
    close("job")
    expect send("lead", ["STATUS orders 1"]) == [unknown]
  })
}

test "a batch may be named like a path or a URL" {
  with_server(
    :in_memory,
    () => release(each("/data/2027-01-07", "s3://lake/orders", "http://a/b", "*")),
  )
}

test "a bad field is named, and the connection carries on" {
  with_server(:in_memory, () => {
    expect send("job", ["PARTITION orders 1 x 250", "PARTITION orders", "PARTITION orders 1 0 250"])
      == [
        "ERR invalid partition (expected a number from 0 to 999999)",
        "ERR missing version (expected a number from 1 to 1000000000)",
        "OK open partitions=1/? rows=250/?",
      ]
  })
}

test "a DISCARD's bad field is named too" {
  with_server(each(:in_memory, :saved), () => {
    expect send("job", ["DISCARD", "DISCARD a", "DISCARD a 0", "DISCARD a 1 2"]) == [
      "ERR missing batch (expected 1 to 128 printable ASCII characters)",
      "ERR missing version (expected a number from 1 to 1000000000)",
      "ERR invalid version (expected a number from 1 to 1000000000)",
      "ERR invalid end (expected no more fields)",
    ]
  })
}

test "a line that isn't a command closes the connection" {
  with_server(:in_memory, () => {
    (line, start) = each(
      ("HELLO", "ERR invalid command ("),
      ("", "ERR missing command ("),
      ("PARTITION {"a".repeat(1024)}", "ERR invalid line ("),
    )
    reply = write_bytes("stranger", "{line}\nPARTITION orders 1 0 250\n", 1s)
    expect reply.bytes().starts_with(start) and reply.bytes().count(byte => byte == '\n') == 1
    expect reply.is_closed()
  })
}

test "a producer that's silent for a minute is disconnected, but a consumer isn't" {
  with_server(:in_memory, () => {
    join("ann")
    expect send("job", ["PARTITION orders 1 0 250"]) == ["OK open partitions=1/? rows=250/?"]
    wait(61s)
    expect receive("job") == ["BYE idle"]
    expect receive("ann") == []
  })
}

test "a shutdown doesn't wait for an idle client or a waiting consumer" {
  with_server(:in_memory, () => {
    expect send("ann", ["CONSUMER ann 0", "CLAIM"]) == ["OK unseen=0"]
    expect send("job", ["PARTITION orders 1 0 250"]) == ["OK open partitions=1/? rows=250/?"]
    since = checkpoint()
    send_sigterm()
    expect since.exit_codes() == [0] and checkpoint().at - since.at < 1000
    expect receive("job") == ["BYE stopping"]
    expect receive("ann") == ["OK none", "BYE stopping"]
  })
}

test "a shutdown doesn't wait for a consumer that has stopped reading" {
  with_server(:in_memory, () => {
    _ = stall_ann()
    since = checkpoint()
    send_sigterm()
    expect since.exit_codes() == [0]
    expect checkpoint().at - since.at <= 4000
  })
}

// What else may happen once a consumer has stopped reading.
type Event = nothing | release | takeover | half_a_line | hang_up

test "a shutdown takes at most four seconds, whatever a client is in the middle of" {
  with_server(:in_memory, () => {
    names = claim_many()
    _ = send("ann", [each("STATUS a 1", "CLAIM", "CLAIM 1", "CLAIM 10")])
    _ = send("job", names.map(name => "CORRECT {name} 1"))
    match each(Event.all) {
      :nothing => {}
      :release => release("orders")
      :takeover => _ = send("new", ["CONSUMER ann 1400"])
      :half_a_line => _ = send_text("job", "PARTITION orders")
      :hang_up => close("ann")
    }

    wait(each(0s, 20s))
    since = checkpoint()
    send_sigterm()
    expect since.exit_codes() == [0]
    expect checkpoint().at - since.at <= 4000
  })
}

test "a stalled consumer that reads on during a shutdown gets every line whole" {
  with_server(:in_memory, () => {
    names = stall_ann()
    _ = tasks.all(
      () => {
        wait(1s)
        expect receive("ann") == notices_for(names) + ["OK none", "BYE stopping"]
      },
      () => send_sigterm(),
    )
  })
}
