// Runs the built server at its largest sizes: a million partitions, each with the most rows that
// their total allows, as many that are misnumbered and sent twice, and a crowd of consumers.
import ./harness { Client, check_reply, empty_release, lines_per_write, million, send_many }

const crowd_size = 300

fn largest_batch() {
  rows = Int.max_value() / million
  total = rows * million
  var producer = harness.connect()
  for first in 0..million by lines_per_write {
    producer.send(List.filled_by(lines_per_write, at => "PARTITION big 1 {first + at} {rows}"))
    for count in first + 1..=first + lines_per_write {
      producer.hears("OK open partitions={count}/? rows={count * rows}/?")
    }
  }

  producer.send(["COMPLETE big 1 {million} {total}", "CONSUMER ann 0", "CLAIM"])
  producer.hears("OK released partitions={million}/{million} rows={total}/{total}")
  producer.hears("OK unseen=0")
  producer.hears("BATCH 1 big 1 partitions={million} rows={total}")
}

// Sends partitions that are numbered from 1 by mistake.
fn send_misnumbered(count: Int, stage: Str, limit: Duration) {
  send_many(count, at => "PARTITION shifted 1 {at + 1} 1", reply: "OK {stage} ", limit: limit)
}

// Both counts match, so only the numbers hold this batch back. Running its jobs again should take
// about as long as the first time, and no other command may visit every partition either.
fn rerun_of_a_mismatch() {
  count = million - 1
  start = Clock.monotonic()
  send_misnumbered(count, "open", forever)
  first_time = Clock.monotonic() - start

  counts = "partitions={count}/{count} rows={count}/{count}"
  check_reply("COMPLETE shifted 1 {count} {count}", "OK mismatch {counts}")
  send_misnumbered(count, "mismatch", first_time * 20)

  rounds: List<List<Text>> = [
    ["COMPLETE shifted 1 {count + 1} {count}", "COMPLETE shifted 1 {count} {count}"],
    ["RETRACT shifted 1 {count}", "PARTITION shifted 1 {count} 1"],
    ["RETRACT shifted 1 1", "PARTITION shifted 1 1 1"],
    ["RETRACT shifted 1 0"],
    ["STATUS shifted 1", "CORRECT shifted 1"],
  ]
  for lines in rounds {
    send_many(50_000, at => lines[at % lines.size], reply: "", limit: first_time * 3)
  }

  var producer = harness.connect()
  producer.send(["RETRACT shifted 1 {count}", "PARTITION shifted 1 0 1"])
  producer.hears("OK waiting partitions={count - 1}/{count} rows={count - 1}/{count}")
  producer.hears("OK released {counts}")
}

fn crowd() {
  var consumers = List<Client>(), producer = harness.connect()
  for number in 0..crowd_size {
    consumers.push(harness.connect())
    consumers[number].send(["CONSUMER c{number} 0", "CLAIM"])
    consumers[number].hears("OK unseen=0")
  }

  producer.send(List.filled_by(crowd_size, number => "COMPLETE b{number} 1 0 0"))
  for _ in 0..crowd_size { producer.hears(empty_release) }

  var claimed = Set<Text>()
  for edit consumer in consumers {
    line = consumer.receive()
    ["BATCH", "1", batch, "1", ..] = line.words().list() else panic("{line} isn't a batch")
    if not claimed.add(batch) { panic("{batch} was claimed twice") }
    consumer.hears("OK claimed")

    producer.send(["CORRECT {batch} 1"])
    producer.hears("OK version=2")
    consumer.hears("SUPERSEDED 2 {batch} 1 by=2")
  }
}

fn main() {
  harness.with_server("256M", () => {
    largest_batch()
    rerun_of_a_mismatch()
    crowd()
  })
}
