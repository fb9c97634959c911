// Fills the ledger to its memory limit, and checks that every batch in it can still be claimed.
import ./harness {
  Client, check_costliest_claims, empty_release, fill, full, long_name, million, unknown,
}

fn fill_and_empty() {
  taken = fill(number => "COMPLETE {long_name(number)} 1 0 0", per_write: 1)
  if taken.size < 5000 { panic("only {taken.size} batches fit") }

  // A new partition is refused too, but a RETRACT that changes nothing gets its usual reply.
  (first, refused) = (long_name(0), long_name(taken.size))
  var producer = harness.connect()
  producer.send(["PARTITION {refused} 1 0 0", "RETRACT {first} 1 0"])
  producer.hears(full)
  producer.hears(empty_release)

  // STATUS shows that neither made a change.
  producer.send(["STATUS {first} 1", "STATUS {refused} 1"])
  producer.hears(empty_release)
  producer.hears(unknown)

  check_costliest_claims(taken)
}

const ready_count = 100
const small_size = 512

// Adds a few ready batches, a large one, and then small ones until they reach `most` or the ledger
// is full. Returns how many small ones went in.
fn add_batches(edit producer: Client, large_size: Int, most: Int) -> Int {
  _ = producer.fill(number => "COMPLETE r{number} 1 0 0", ready_count, most: ready_count)
  large = producer.fill(at => "PARTITION large 1 {at} 1", small_size, most: large_size)
  if large.size < large_size { panic("only {large.size} partitions fit") }

  small = producer.fill(
    at => "PARTITION b{at / small_size} 1 {at % small_size} 1",
    small_size,
    most: most * small_size,
  )
  small.size / small_size
}

// Consumers connect until the server says that it's busy. Each that it let in can then claim a
// batch, or wait for one.
fn crowd_in() {
  var consumers = List<Client>()
  loop {
    var consumer = harness.connect()
    consumer.send(["CONSUMER {long_name(consumers.size)} 0"])
    match consumer.receive() {
      "OK unseen=0" => consumers.push(consumer)
      "BYE busy" => break
      else => panic("a consumer was neither let in nor turned away")
    }
  }

  if consumers.size < 250 { panic("only {consumers.size} consumers fit") }
  for number, edit consumer in consumers[..ready_count] {
    consumer.send(["CLAIM"])
    consumer.hears("BATCH 1 r{number} 1 partitions=0 rows=0")
    consumer.hears("OK claimed")
  }

  for edit consumer in consumers { consumer.send(["CLAIM 1"]) }
  for edit consumer in consumers { consumer.hears("OK none") }
}

// The crowd comes to a ledger that filled up gradually, and then to one that was nearly full when
// its large batch outgrew its table.
fn crowd_at_a_full_ledger(large_size: Int) {
  var room = 0
  harness.with_server("32M", () => {
    var producer = harness.connect()
    room = add_batches(edit producer, large_size, most: million)
    crowd_in()
  })

  harness.with_server("32M", () => {
    var producer = harness.connect()
    _ = add_batches(edit producer, large_size, most: room - 20)
    _ = producer.fill(at => "PARTITION large 1 {large_size + at} 1", small_size, most: small_size)
    crowd_in()
  })
}

fn main() {
  harness.with_server("32M", fill_and_empty)
  for large_size in [1 << 18, 1 << 19] { crowd_at_a_full_ledger(large_size) }
}
