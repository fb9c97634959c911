// Checks that a ledger opens under its own memory limit, with the room that it had, whatever was
// corrected or discarded in it.
import io
import ./harness {
  check_claims, check_reply, empty_release, long_name, million, send_all, send_many, unknown,
}

// ## Versions that were corrected before anyone claimed them

const one_partition = "OK open partitions=1/? rows=1/?"

// The large batch is enough traffic for a snapshot.
fn many_batches_are_corrected_once(count: Int) {
  folder = "once{count}"
  first = harness.start("64M", folder)
  var lines = List<Text>()
  for at in 0..count { lines.append(["COMPLETE b{at} 1 0 0", "CORRECT b{at} 1"]) }
  send_all(lines)
  send_all(["COMPLETE ready 1 0 0"])
  send_many(300_000, at => "PARTITION big 1 {at} 1")
  harness.kill(first)

  second = harness.start("64M", folder)
  check_reply("PARTITION new 1 0 1", one_partition)
  check_reply("STATUS b0 1", "OK superseded partitions=0/0 rows=0/0")
  check_claims(["ready 1 partitions=0 rows=0"])
  harness.stop(second)
}

fn batches_are_corrected_round_after_round() {
  first = harness.start("64M", "rounds")
  for version in 1..=34 {
    var lines = List<Text>()
    for batch in 0..1000 {
      if version > 1 { lines.push("CORRECT b{batch} {version - 1}") }
      for number in 0..4 { lines.push("PARTITION b{batch} {version} {number} 10") }
      lines.push("COMPLETE b{batch} {version} 4 40")
    }

    send_all(lines)
  }

  harness.kill(first)
  second = harness.start("64M", "rounds")
  check_reply("PARTITION new 1 0 1", one_partition)
  check_claims(List.filled_by(1000, at => "b{at} 34 partitions=4 rows=40"))
  harness.stop(second)
}

// ## Versions that were discarded

// There's room for only one of these at a time, and so there is when the log is run again.
fn the_largest_versions_are_discarded() {
  batch = long_name(0)
  first = harness.start("64M", "largest")
  for version in 1..=2 {
    send_many(million, at => "PARTITION {batch} {version} {at} 1")
    check_reply("DISCARD {batch} {version}", "OK discarded")
    check_reply("COMPLETE {batch} {version} 0 0", empty_release)
    check_reply("CORRECT {batch} {version}", "OK version={version + 1}")
  }

  send_many(million, at => "PARTITION {batch} 3 {at} 1")
  harness.kill(first)
  second = harness.start("64M", "largest")
  check_reply("STATUS {batch} 3", "OK open partitions={million}/? rows={million}/?")
  harness.stop(second)
}

const pairs = 450
const batch_size = 512
const large_size = 140_000          // Its table fits only in the memory that the junk had.
const rows = 1_000_000_000_000_000  // A larger snapshot puts off the next one.

fn newer_log() -> Int {
  sizes = [0, 1].map(number => io.stat("gaps/ledger.{number}")?.size else 0)
  if sizes[0] > sizes[1] { 0 } else { 1 }
}

// The junk and the batches that are kept are begun in turn, so a snapshot mixes them. But they're
// filled one lot after the other, so in this run they lie apart in memory.
fn declare_batches() {
  var beginnings = List<Text>()
  for at in 0..pairs {
    beginnings.append(["PARTITION junk{at} 1 0 {rows}", "PARTITION kept{at} 1 0 {rows}"])
  }

  send_all(beginnings)
  for lot in ["junk", "kept"] {
    send_many(
      pairs * batch_size,
      at => "PARTITION {lot}{at / batch_size} 1 {at % batch_size} {rows}",
    )
  }

  before = newer_log()
  while newer_log() == before { send_many(1000, at => "PARTITION churn 1 0 {at}") }
}

// These discards free less memory when they're run again than they did at first.
fn discards_leave_gaps() {
  first = harness.start("32M", "gaps")
  var ann = harness.connect()
  ann.send(["COMPLETE claimed 1 0 0", "COMPLETE ready 1 0 0", "CONSUMER ann 0", "CLAIM"])
  for _ in 0..5 { _ = ann.receive() }

  declare_batches()
  send_many(pairs, at => "DISCARD junk{at} 1")
  send_many(large_size, at => "PARTITION large 1 {at} 1")
  harness.kill(first)

  second = harness.start("32M", "gaps")
  check_reply("STATUS large 1", "OK open partitions={large_size}/? rows={large_size}/?")
  for at in 0..pairs {
    check_reply("STATUS junk{at} 1", unknown)
    check_reply("STATUS kept{at} 1", "OK open partitions={batch_size}/? rows={batch_size * rows}/?")
  }

  ann = harness.connect()
  ann.send(["CONSUMER ann 0", "CLAIM"])
  ann.hears("OK unseen=1")
  ann.hears("BATCH 1 claimed 1 partitions=0 rows=0")
  ann.hears("BATCH 2 ready 1 partitions=0 rows=0")
  harness.stop(second)
  if io.exists("gaps/ledger.scratch") { panic("the start left its scratch file") }
}

fn main() {
  for count in [20_000, 14_000] { many_batches_are_corrected_once(count) }
  batches_are_corrected_round_after_round()
  the_largest_versions_are_discarded()
  discards_leave_gaps()
}
