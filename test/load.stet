// Runs the built server at its largest sizes: a million partitions, each with the most rows that
// their total allows, as many that are misnumbered and sent twice, and a crowd of consumers.
import ./harness { Client }

const partitions = 1_000_000
const lines_per_write = 500
const crowd_size = 300

fn largest_batch() {
  rows = Int.max_value() / partitions
  total = rows * partitions
  var producer = harness.connect()
  for first in 0..partitions by lines_per_write {
    producer.send(List.filled_by(lines_per_write, at => "PARTITION big 1 {first + at} {rows}"))
    for count in first + 1..=first + lines_per_write {
      producer.hears("OK open partitions={count}/? rows={count * rows}/?")
    }
  }

  producer.send(["COMPLETE big 1 {partitions} {total}", "CONSUMER ann 0", "CLAIM"])
  producer.hears("OK released partitions={partitions}/{partitions} rows={total}/{total}")
  producer.hears("OK unseen=0")
  producer.hears("BATCH 1 big 1 partitions={partitions} rows={total}")
}

// Sends partitions that are numbered from 1 by mistake, within the time limit.
fn send_misnumbered(edit producer: Client, count: Int, stage: Str, limit: Duration) {
  start = Clock.monotonic()
  for first in 1..=count by lines_per_write {
    producer.send(List.filled_by(lines_per_write, at => "PARTITION shifted 1 {first + at} 1"))
    for _ in 0..lines_per_write {
      if not producer.receive().starts_with("OK {stage} ") { panic("the batch isn't {stage}") }
    }

    if Clock.monotonic() - start > limit { panic("only {first} partitions went in {limit}") }
  }
}

// Sends 50,000 lines, going round the given ones, within the time limit.
fn repeat(edit producer: Client, lines: [Text], limit: Duration) {
  start = Clock.monotonic()
  for _ in 0..50_000 by lines_per_write {
    producer.send(List.filled_by(lines_per_write, at => lines[at % lines.size]))
    for _ in 0..lines_per_write { _ = producer.receive() }
    if Clock.monotonic() - start > limit { panic("repeating {lines} took over {limit}") }
  }
}

// Both counts match, so only the numbers hold this batch back. Running its jobs again should take
// about as long as the first time, and no other command may visit every partition either.
fn rerun_of_a_mismatch() {
  count = partitions - lines_per_write
  var producer = harness.connect()
  start = Clock.monotonic()
  send_misnumbered(edit producer, count, "open", forever)
  first_time = Clock.monotonic() - start

  producer.send(["COMPLETE shifted 1 {count} {count}"])
  producer.hears("OK mismatch partitions={count}/{count} rows={count}/{count}")
  send_misnumbered(edit producer, count, "mismatch", first_time * 20)

  rounds: List<List<Text>> = [
    ["COMPLETE shifted 1 {count + 1} {count}", "COMPLETE shifted 1 {count} {count}"],
    ["RETRACT shifted 1 {count}", "PARTITION shifted 1 {count} 1"],
    ["RETRACT shifted 1 1", "PARTITION shifted 1 1 1"],
    ["RETRACT shifted 1 0"],
    ["STATUS shifted 1", "CORRECT shifted 1"],
  ]
  for lines in rounds { repeat(edit producer, lines, first_time * 3) }

  producer.send(["RETRACT shifted 1 {count}", "PARTITION shifted 1 0 1"])
  producer.hears("OK waiting partitions={count - 1}/{count} rows={count - 1}/{count}")
  producer.hears("OK released partitions={count}/{count} rows={count}/{count}")
}

fn crowd() {
  var consumers = List<Client>(), producer = harness.connect()
  for number in 0..crowd_size {
    consumers.push(harness.connect())
    consumers[number].send(["CONSUMER c{number} 0", "CLAIM"])
    consumers[number].hears("OK unseen=0")
  }

  producer.send(List.filled_by(crowd_size, number => "COMPLETE b{number} 1 0 0"))
  for _ in 0..crowd_size { producer.hears("OK released partitions=0/0 rows=0/0") }

  var claimed = Set<Text>()
  for edit consumer in consumers {
    line = consumer.receive()
    ["BATCH", "1", batch, "1", ..] = line.words().list() else panic("{line} isn't a batch")
    if not claimed.add(batch) { panic("{batch} was claimed twice") }
    consumer.hears("OK claimed")

    producer.send(["CORRECT {batch} 1"])
    producer.hears("OK version=2")
    consumer.hears("SUPERSEDED 2 {batch} 1 by=2")
  }
}

fn main() {
  harness.with_server("256M", () => {
    largest_batch()
    rerun_of_a_mismatch()
    crowd()
  })
}
