// What clients hear from a ledger that stays full. The shortage is simulated here, and the scripts
// in test/ fill a real one.
import runtime
import tasks
import server/scenarios { read_file_bytes }
import ./helpers { full, restart, send, with_server }

with scenarios

fn writes_so_far() -> u64 {
  read_file_bytes("kept/ledger.count")?.le64(0) else panic("it's there")
}

test "jobs that mend a version in a full ledger at the same time still share writes" {
  with_server(:saved, () => {
    _ = send("job", List.filled_by(300, at => "PARTITION a 1 {at} 1"))
    before = writes_so_far()
    runtime.simulate_memory_shortage(true)
    heard = tasks.map_index(3, job => {
      retractions = List.filled_by(100, at => "RETRACT a 1 {100 * job + at}")
      send("job {job}", retractions + ["PARTITION a 1 {100 * job} 1"])
    })

    for replies in heard {
      expect replies.size == 101 and replies[..100].all(reply => reply.starts_with("OK open"))
      expect replies[100] == full
    }

    expect writes_so_far() - before <= 15
    runtime.simulate_memory_shortage(false)
    restart(:kill)
    expect send("job", ["STATUS a 1"]) == ["OK open partitions=0/? rows=0/?"]
  })
}
