// Runs the built server at its largest sizes: a million partitions, each with the most rows that
// their total allows, and then a crowd of waiting consumers.
import ./harness { Client }

const partitions = 1_000_000
const lines_per_write = 500
const crowd_size = 300

fn largest_batch() {
  rows = Int.max_value() / partitions
  total = rows * partitions
  var producer = harness.connect()
  for first in 0..partitions by lines_per_write {
    producer.send(List.filled_by(lines_per_write, at => "PARTITION big 1 {first + at} {rows}"))
    for count in first + 1..=first + lines_per_write {
      producer.hears("OK open partitions={count}/? rows={count * rows}/?")
    }
  }

  producer.send(["COMPLETE big 1 {partitions} {total}", "CONSUMER ann 0", "CLAIM"])
  producer.hears("OK released partitions={partitions}/{partitions} rows={total}/{total}")
  producer.hears("OK unseen=0")
  producer.hears("BATCH 1 big 1 partitions={partitions} rows={total}")
}

fn crowd() {
  var consumers = List<Client>(), producer = harness.connect()
  for number in 0..crowd_size {
    consumers.push(harness.connect())
    consumers[number].send(["CONSUMER c{number} 0", "CLAIM"])
    consumers[number].hears("OK unseen=0")
  }

  producer.send(List.filled_by(crowd_size, number => "COMPLETE b{number} 1 0 0"))
  for _ in 0..crowd_size { producer.hears("OK released partitions=0/0 rows=0/0") }

  var claimed = Set<Text>()
  for edit consumer in consumers {
    line = consumer.receive()
    ["BATCH", "1", batch, "1", ..] = line.words().list() else panic("{line} isn't a batch")
    if not claimed.add(batch) { panic("{batch} was claimed twice") }
    consumer.hears("OK claimed")

    producer.send(["CORRECT {batch} 1"])
    producer.hears("OK version=2")
    consumer.hears("SUPERSEDED 2 {batch} 1 by=2")
  }
}

fn main() {
  harness.with_server("256M", () => {
    largest_batch()
    crowd()
  })
}
