// Runs the built server with --data at its largest sizes, on a real disk.
import io
import ./harness { check_reply, check_time, empty_release, long_name, million, send_many }

fn a_million_partitions() {
  batch = long_name(0)
  rows = Int.max_value() / million
  first = harness.start("64M", "million")
  send_many(million, at => "PARTITION {batch} 1 {at} {rows}", limit: 20s)

  harness.kill(first)
  killed = Clock.monotonic()
  second = harness.start("64M", "million")
  check_time("the restart", killed, 10s)

  total = rows * million
  check_reply(
    "COMPLETE {batch} 1 {million} {total}",
    "OK released partitions={million}/{million} rows={total}/{total}",
  )
  harness.stop(second)
}

fn check_small(folder: Path) {
  size = io.list(folder).sum(entry => entry.stat.size)
  if size >= 32_000_000 { panic("the folder has {size} bytes") }
}

// A start mustn't take what it found for the ledger's own size, or restarts would let the log grow.
fn one_partition_changed_three_million_times() {
  batch = long_name(0)
  var server = harness.start("64M", "churn")
  check_reply("COMPLETE early 1 0 0", empty_release)
  var changes = 0
  for count in [2_400_000] + List.filled(30, 20_000) {
    send_many(count, at => "PARTITION {batch} 1 0 {changes + at + 1}")
    changes += count
    check_small("churn")
    harness.kill(server)
    server = harness.start("64M", "churn")
  }

  check_reply("STATUS {batch} 1", "OK open partitions=1/? rows=3000000/?")
  check_reply("STATUS early 1", empty_release)
  harness.stop(server)
}

fn main() {
  a_million_partitions()
  one_partition_changed_three_million_times()
}
