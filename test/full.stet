// Fills the ledger to its memory limit, and checks that every batch in it can still be claimed.
// That takes the most memory with the longest names, and a new consumer for each batch.
import ./harness

fn name(number: Int) -> Text { number.zero_pad(128) }

fn fill_and_empty() {
  var producer = harness.connect(), released = 0
  loop {
    producer.send(["COMPLETE {name(released)} 1 0 0"])
    if producer.receive() == "ERR full (the ledger has no room for it)" { break }
    released += 1
  }

  if released < 5000 { panic("only {released} batches fit") }

  for number in 0..released {
    var consumer = harness.connect()
    consumer.send(["CONSUMER {name(number)} 0", "CLAIM"])
    consumer.hears("OK unseen=0")
    consumer.hears("BATCH 1 {name(number)} 1 partitions=0 rows=0")
    consumer.hears("OK claimed")
  }
}

fn main() { harness.with_server("32M", fill_and_empty) }
