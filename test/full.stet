// Fills the ledger to its memory limit, and checks that every batch in it can still be claimed.
// That takes the most memory with the longest names, and a new consumer for each batch.
import ./harness

const full = "ERR full (the ledger has no room for it)"

fn name(number: Int) -> Text { number.zero_pad(128) }

fn fill_and_empty() {
  var producer = harness.connect(), released = 0
  loop {
    producer.send(["COMPLETE {name(released)} 1 0 0"])
    if producer.receive() == full { break }
    released += 1
  }

  if released < 5000 { panic("only {released} batches fit") }

  // Every other change is refused too, and STATUS shows that none was made.
  (first, refused) = (name(0), name(released))
  producer.send(["PARTITION {refused} 1 0 0", "RETRACT {first} 1 0", "CORRECT {first} 1"])
  for _ in 0..3 { producer.hears(full) }
  producer.send(["STATUS {first} 1", "STATUS {refused} 1"])
  producer.hears("OK released partitions=0/0 rows=0/0")
  producer.hears("ERR unknown (there's no such version)")

  for number in 0..released {
    var consumer = harness.connect()
    consumer.send(["CONSUMER {name(number)} 0", "CLAIM"])
    consumer.hears("OK unseen=0")
    consumer.hears("BATCH 1 {name(number)} 1 partitions=0 rows=0")
    consumer.hears("OK claimed")
  }
}

fn main() { harness.with_server("32M", fill_and_empty) }
