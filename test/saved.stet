// Runs the built server with --data at its largest sizes, on a real disk.
import ./harness { Client }

const lines_per_write = 1000
const million = 1_000_000

// Sends that many lines, a thousand at a time. Each has to get OK.
fn send_all(count: Int, line: fn(Int) -> Text) {
  var producer = harness.connect()
  for first in 0..count by lines_per_write {
    size = min(lines_per_write, count - first)
    producer.send(List.filled_by(size, at => line(first + at)))
    for _ in 0..size {
      reply = producer.receive()
      if not reply.starts_with("OK ") { panic("{reply}") }
    }
  }
}

fn check_reply(line: Text, expected: Str) {
  var producer = harness.connect()
  producer.send([line])
  producer.hears(expected)
}

fn check_time(what: Str, since: MonotonicTime, limit: Duration) {
  took = Clock.monotonic() - since
  if took > limit { panic("{what} took {took}") }
}

fn a_million_partitions() {
  batch = "b".repeat(128)
  rows = Int.max_value() / million
  first = harness.start("64M", "million")
  began = Clock.monotonic()
  send_all(million, at => "PARTITION {batch} 1 {at} {rows}")
  check_time("declaring", began, 20s)

  harness.kill(first)
  killed = Clock.monotonic()
  second = harness.start("64M", "million")
  check_time("the restart", killed, 10s)

  total = rows * million
  check_reply(
    "COMPLETE {batch} 1 {million} {total}",
    "OK released partitions={million}/{million} rows={total}/{total}",
  )
  harness.stop(second)
}

fn main() { a_million_partitions() }
