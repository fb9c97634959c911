// Runs the built server with --data at its largest sizes, on a real disk.
import io
import ./harness { check_reply, check_time, send_all }

const million = 1_000_000

fn a_million_partitions() {
  batch = "b".repeat(128)
  rows = Int.max_value() / million
  first = harness.start("64M", "million")
  began = Clock.monotonic()
  send_all(million, at => "PARTITION {batch} 1 {at} {rows}")
  check_time("declaring", began, 20s)

  harness.kill(first)
  killed = Clock.monotonic()
  second = harness.start("64M", "million")
  check_time("the restart", killed, 10s)

  total = rows * million
  check_reply(
    "COMPLETE {batch} 1 {million} {total}",
    "OK released partitions={million}/{million} rows={total}/{total}",
  )
  harness.stop(second)
}

fn check_small(folder: Path) {
  size = io.list(folder).sum(entry => entry.stat.size)
  if size >= 32_000_000 { panic("the folder has {size} bytes") }
}

// A start mustn't take what it found for the ledger's own size, or restarts would let the log grow.
fn one_partition_changed_three_million_times() {
  batch = "b".repeat(128)
  var server = harness.start("64M", "churn")
  check_reply("COMPLETE early 1 0 0", "OK released partitions=0/0 rows=0/0")
  var changes = 0
  for count in [2_400_000] + List.filled(30, 20_000) {
    send_all(count, at => "PARTITION {batch} 1 0 {changes + at + 1}")
    changes += count
    check_small("churn")
    harness.kill(server)
    server = harness.start("64M", "churn")
  }

  check_reply("STATUS {batch} 1", "OK open partitions=1/? rows=3000000/?")
  check_reply("STATUS early 1", "OK released partitions=0/0 rows=0/0")
  harness.stop(server)
}

fn main() {
  a_million_partitions()
  one_partition_changed_three_million_times()
}
