// Checks that a ledger opens under its own memory limit, even if its discards free less memory when
// they're run again than they did at first.
import io
import ./harness { check_reply, send_all, send_many, unknown }

const pairs = 450
const batch_size = 512
const large_size = 140_000          // Its table fits only in the memory that the junk had.
const rows = 1_000_000_000_000_000  // A larger snapshot puts off the next one.

fn newer_log() -> Int {
  sizes = [0, 1].map(number => io.stat("gaps/ledger.{number}")?.size else 0)
  if sizes[0] > sizes[1] { 0 } else { 1 }
}

// The junk and the batches that are kept are begun in turn, so a snapshot mixes them. But they're
// filled one lot after the other, so in this run they lie apart in memory.
fn declare_batches() {
  var beginnings = List<Text>()
  for at in 0..pairs {
    beginnings.append(["PARTITION junk{at} 1 0 {rows}", "PARTITION kept{at} 1 0 {rows}"])
  }

  send_all(beginnings)
  for lot in ["junk", "kept"] {
    send_many(
      pairs * batch_size,
      at => "PARTITION {lot}{at / batch_size} 1 {at % batch_size} {rows}",
    )
  }

  before = newer_log()
  while newer_log() == before { send_many(1000, at => "PARTITION churn 1 0 {at}") }
}

fn main() {
  first = harness.start("32M", "gaps")
  var ann = harness.connect()
  ann.send(["COMPLETE claimed 1 0 0", "COMPLETE ready 1 0 0", "CONSUMER ann 0", "CLAIM"])
  for _ in 0..5 { _ = ann.receive() }

  declare_batches()
  send_many(pairs, at => "DISCARD junk{at} 1")
  send_many(large_size, at => "PARTITION large 1 {at} 1")
  harness.kill(first)

  second = harness.start("32M", "gaps")
  check_reply("STATUS large 1", "OK open partitions={large_size}/? rows={large_size}/?")
  for at in 0..pairs {
    check_reply("STATUS junk{at} 1", unknown)
    check_reply("STATUS kept{at} 1", "OK open partitions={batch_size}/? rows={batch_size * rows}/?")
  }

  ann = harness.connect()
  ann.send(["CONSUMER ann 0", "CLAIM"])
  ann.hears("OK unseen=1")
  ann.hears("BATCH 1 claimed 1 partitions=0 rows=0")
  ann.hears("BATCH 2 ready 1 partitions=0 rows=0")
  harness.stop(second)
  if io.exists("gaps/ledger.scratch") { panic("the start left its scratch file") }
}
