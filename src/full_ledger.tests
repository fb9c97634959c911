// What clients hear from a ledger that stays full. The shortage is simulated here, and the scripts
// in test/ fill a real one.
import runtime
import tasks
import server/scenarios { read_file_bytes }
import ./helpers { Keeping, full, receive, restart, send, unknown, with_server }

with scenarios

fn what_would_release_or_notify_is_refused() {
  expect send("job", ["RETRACT m 1 1", "COMPLETE m 1 2 10", "CORRECT t 1"]) == [full, full, full]
  expect send("job", ["STATUS m 1", "STATUS t 2"])
    == ["OK mismatch partitions=2/1 rows=10/5", unknown]
  expect receive("ann") == []
}

fn each_command_is_judged_after_those_before_it() {
  lines: List<Text> = [
    "COMPLETE m 1 2 11",
    "PARTITION m 1 1 6",
    "RETRACT m 1 1",
    "PARTITION m 1 1 5",
    "PARTITION m 1 0 7",
  ]
  expect send("job", lines) == [
    "OK mismatch partitions=2/2 rows=10/11",
    full,
    "OK waiting partitions=1/2 rows=5/11",
    full,
    "OK waiting partitions=1/2 rows=7/11",
  ]
}

test "a full ledger refuses what would make it grow, and that changes nothing" {
  keeping: Keeping = each(:in_memory, :saved)
  with_server(keeping, () => {
    _ = send("job", ["COMPLETE t 1 0 0", "PARTITION m 1 0 5", "PARTITION m 1 1 5"])
    _ = send("job", ["COMPLETE m 1 1 5"])
    expect send("ann", ["CONSUMER ann 0", "CLAIM"])
      == ["OK unseen=0", "BATCH 1 t 1 partitions=0 rows=0", "OK claimed"]

    runtime.simulate_memory_shortage(true)
    what_would_release_or_notify_is_refused()
    each_command_is_judged_after_those_before_it()

    runtime.simulate_memory_shortage(false)  // No ledger could open during that shortage.
    if keeping is :saved { restart(:kill) }
    expect send("job", ["STATUS m 1"]) == ["OK waiting partitions=1/2 rows=7/11"]
  })
}

fn writes_so_far() -> u64 {
  read_file_bytes("kept/ledger.count")?.le64(0) else panic("it's there")
}

test "jobs that mend a version in a full ledger at the same time still share writes" {
  with_server(:saved, () => {
    _ = send("job", List.filled_by(300, at => "PARTITION a 1 {at} 1"))
    before = writes_so_far()
    runtime.simulate_memory_shortage(true)
    heard = tasks.map_index(3, job => {
      retractions = List.filled_by(100, at => "RETRACT a 1 {100 * job + at}")
      send("job {job}", retractions + ["PARTITION a 1 {100 * job} 1"])
    })

    for replies in heard {
      expect replies.size == 101 and replies[..100].all(reply => reply.starts_with("OK open"))
      expect replies[100] == full
    }

    expect writes_so_far() - before <= 15
    runtime.simulate_memory_shortage(false)
    restart(:kill)
    expect send("job", ["STATUS a 1"]) == ["OK open partitions=0/? rows=0/?"]
  })
}
