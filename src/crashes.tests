// Clients act at the same time while the server is killed, loses power or has its disk fail, at
// each of its writes in turn. What they were told then has to hold.
import tasks
import server/scenarios { start, wait }
import ./helpers { restart, send, send_despite_crashes, with_server }

with scenarios

fn status(batch: Str) -> Text { send("auditor", ["STATUS {batch} 1"])[0] }

fn messages(lines: [Text]) -> List<Text> {
  lines.filter(line => line.starts_with("BATCH") or line.starts_with("SUPERSEDED"))
}

fn feed_of(consumer: Str) -> List<Text> {
  messages(send("{consumer} again", ["CONSUMER {consumer} 0"]))
}

// A command that was answered is done unless it was refused. Those that weren't are done up to some
// point, and no further.
fn check_outcomes(heard: [Text], done: [Bool]) {
  replies = if heard.last() == "BYE stopping" { heard[..heard.size - 1] } else { heard }
  for at, reply in replies {
    expect reply.starts_with("OK ") or reply.starts_with("ERR storage ")
    expect done[at] == reply.starts_with("OK ")
  }

  for at in replies.size + 1..done.size { expect done[at - 1] or not done[at] }
}

// The consumer has the batch's BATCH exactly if it's the claimant, and what it heard still stands.
fn check_claim(consumer: Str, heard: [Text], feed: [Text]) {
  handed = feed.count(line => line.ends_with(" ready 1 partitions=0 rows=0"))
  expect handed == if status("ready").ends_with("claimant={consumer}") { 1 } else { 0 }
  expect messages(heard).all(line => feed.has(line))
  if heard.has("OK claimed") { expect handed == 1 }
  if heard.any(line => line == "OK none" or line.starts_with("ERR storage ")) { expect handed == 0 }
}

test "whatever fails, all that a client was told is still so" {
  with_server(:snapshots, () => {
    _ = send("setup", ["COMPLETE taken 1 0 0", "COMPLETE ready 1 0 0"])
    _ = send("ann", ["CONSUMER ann 0", "CLAIM"])
    _ = send("bo", ["CONSUMER bo 0"])

    (job, watched, ann, bo) = simulate(
      () => tasks.all(
        () => send_despite_crashes("job", [
          "COMPLETE x 1 0 1", "CORRECT taken 1", "COMPLETE y 1 0 1",
        ]),
        () => send_despite_crashes("watcher", ["STATUS x 1"]),
        () => send_despite_crashes("ann", ["CLAIM 0"]),
        () => send_despite_crashes("bo", ["CLAIM 0"]),
      )
    )

    // A failed sync may have left bytes that only seem to be saved, so build on them first.
    expect send("later", ["COMPLETE z 1 0 1"]) == ["OK mismatch partitions=0/0 rows=0/1"]
    before = ["x", "taken", "y", "ready", "z"].map(batch => send("later", ["STATUS {batch} 1"])[0])
    restart(:power_cut, [])
    expect ["x", "taken", "y", "ready", "z"].map(batch => status(batch)) == before

    is_corrected = status("taken").starts_with("OK superseded ")
    check_outcomes(job, [
      status("x").starts_with("OK"),
      is_corrected,
      status("y").starts_with("OK"),
    ])
    if watched.first() is some(seen) and seen.starts_with("OK") { expect status("x") == seen }

    feed = feed_of("ann")
    expect feed.first() == "BATCH 1 taken 1 partitions=0 rows=0"
    expect feed.count(line => line.ends_with(" taken 1 by=2")) == if is_corrected { 1 } else { 0 }
    check_claim("ann", ann, feed)
    check_claim("bo", bo, feed_of("bo"))
  })
}

// The lead gives up on a run just as its last job reports.
test "whatever fails, a version is either discarded or released, and stays so" {
  with_server(:snapshots, () => {
    _ = send("setup", ["PARTITION run 1 0 3", "COMPLETE run 1 2 7"])
    _ = send("ann", ["CONSUMER ann 0"])

    (lead, job, ann) = simulate(
      () => tasks.all(
        () => send_despite_crashes("lead", ["DISCARD run 1"]),
        () => send_despite_crashes("job", ["PARTITION run 1 1 4"]),
        () => send_despite_crashes("ann", ["CLAIM 0"]),
      )
    )

    before = send("later", ["STATUS run 1"])[0]
    restart(:power_cut, [])
    expect status("run") == before

    // Whether the discard and the partition were done.
    (is_discarded, has_partition) = match before {
      "OK waiting partitions=1/2 rows=3/7" => (false, false)
      "OK released partitions=2/2 rows=7/7" => (false, true)
      "OK claimed partitions=2/2 rows=7/7 claimant=ann" => (false, true)
      "ERR unknown (there's no such version)" => (true, false)
      "OK open partitions=1/? rows=4/?" => (true, true)
      else => panic("no order of those commands gives {before}")
    }

    check_outcomes(job, [has_partition])
    if lead.first() is some(reply) and reply.starts_with("ERR released ") {
      expect has_partition and not is_discarded
    } else {
      check_outcomes(lead, [is_discarded])
    }

    feed = feed_of("ann")
    expect feed.size == if before.starts_with("OK claimed ") { 1 } else { 0 }
    expect messages(ann).all(line => feed.has(line))
  })
}

test "a start that's cut short, even the first, leaves a folder that opens" {
  with_server(:snapshots, autostart: false, () => {
    has_data = each(false, true)
    if has_data {
      start([])
      _ = send("job", ["COMPLETE a 1 0 0"])
    }

    simulate(() => {
      start([])
      wait(20s)  // A simulation runs tasks late, so it may not be listening yet.
    })

    start([])  // The server may rightly have exited, as when it was refused its port.
    expect status("a").starts_with(if has_data { "OK released " } else { "ERR unknown " })
  })
}
