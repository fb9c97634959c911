// Fills the ledger to its memory limit, and checks that every batch in it can still be claimed.
import ./harness { Client }

const full = "ERR full (the ledger has no room for it)"

fn name(number: Int) -> Text { number.zero_pad(128) }

// Claims take the most memory with the longest names, and a new consumer for each batch.
fn fill_and_empty() {
  var producer = harness.connect(), released = 0
  loop {
    producer.send(["COMPLETE {name(released)} 1 0 0"])
    if producer.receive() == full { break }
    released += 1
  }

  if released < 5000 { panic("only {released} batches fit") }

  // A new partition is refused too, and STATUS shows that no change was made.
  (first, refused) = (name(0), name(released))
  producer.send(["PARTITION {refused} 1 0 0", "RETRACT {first} 1 0"])
  producer.hears(full)
  producer.hears("OK released partitions=0/0 rows=0/0")
  producer.send(["STATUS {first} 1", "STATUS {refused} 1"])
  producer.hears("OK released partitions=0/0 rows=0/0")
  producer.hears("ERR unknown (there's no such version)")

  for number in 0..released {
    var consumer = harness.connect()
    consumer.send(["CONSUMER {name(number)} 0", "CLAIM"])
    consumer.hears("OK unseen=0")
    consumer.hears("BATCH 1 {name(number)} 1 partitions=0 rows=0")
    consumer.hears("OK claimed")
  }
}

const ready_count = 100

// Sends the lines, and returns whether the ledger took them all.
fn fits(edit producer: Client, lines: [Text]) -> Bool {
  producer.send(lines)
  var has_fit = true
  for _ in lines {
    reply = producer.receive()
    if reply == full { has_fit = false } else if not reply.starts_with("OK ") { panic("{reply}") }
  }

  has_fit
}

fn partitions(batch: Str, first: Int) -> List<Text> {
  List.filled_by(512, at => "PARTITION {batch} 1 {first + at} 1")
}

// Adds a few ready batches, a large one, and then small ones until they reach `most` or the ledger
// is full. Returns how many small ones went in.
fn fill(edit producer: Client, large_size: Int, most: Int) -> Int {
  _ = fits(edit producer, List.filled_by(ready_count, number => "COMPLETE r{number} 1 0 0"))
  for first in 0..large_size by 512 {
    if not fits(edit producer, partitions("large", first)) { panic("only {first} partitions fit") }
  }

  var count = 0
  while count < most and fits(edit producer, partitions("b{count}", 0)) { count += 1 }
  count
}

// Consumers connect until the server says that it's busy. Each that it let in can then claim a
// batch, or wait for one.
fn crowd_in() {
  var consumers = List<Client>()
  loop {
    var consumer = harness.connect()
    consumer.send(["CONSUMER {name(consumers.size)} 0"])
    match consumer.receive() {
      "OK unseen=0" => consumers.push(consumer)
      "BYE busy" => break
      else => panic("a consumer was neither let in nor turned away")
    }
  }

  if consumers.size < 250 { panic("only {consumers.size} consumers fit") }
  for number, edit consumer in consumers[..ready_count] {
    consumer.send(["CLAIM"])
    consumer.hears("BATCH 1 r{number} 1 partitions=0 rows=0")
    consumer.hears("OK claimed")
  }

  for edit consumer in consumers { consumer.send(["CLAIM 1"]) }
  for edit consumer in consumers { consumer.hears("OK none") }
}

// The crowd comes to a ledger that filled up gradually, and then to one that was nearly full when
// its large batch outgrew its table.
fn crowd_at_a_full_ledger(large_size: Int) {
  var room = 0
  harness.with_server("32M", () => {
    var producer = harness.connect()
    room = fill(edit producer, large_size, Int.max_value())
    crowd_in()
  })

  harness.with_server("32M", () => {
    var producer = harness.connect()
    _ = fill(edit producer, large_size, room - 20)
    _ = fits(edit producer, partitions("large", large_size))
    crowd_in()
  })
}

fn main() {
  harness.with_server("32M", fill_and_empty)
  for large_size in [1 << 18, 1 << 19] { crowd_at_a_full_ledger(large_size) }
}
