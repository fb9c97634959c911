// Checks that a discard gives back a version's memory, even if its partitions were retracted first.
import ./harness { check_reply, fill, send_all }

const million = 1_000_000

fn an_emptied_correction_gives_its_memory_back(folder: Str?) {
  var server = harness.start("64M", folder)
  send_all(2, at => ["COMPLETE big 1 0 0", "CORRECT big 1"][at])
  send_all(million, at => "PARTITION big 2 {at} 1")
  send_all(million, at => "RETRACT big 2 {at}")
  _ = fill(1000, at => "PARTITION o{at / 100} 1 {at % 100} 1")
  check_reply("DISCARD big 2", "OK discarded")
  check_reply("STATUS big 2", "OK open partitions=0/? rows=0/?")
  send_all(100_000, at => "PARTITION p{at / 100} 1 {at % 100} 1")

  server = harness.restart_if_saved(server, "64M", folder)
  check_reply("STATUS p999 1", "OK open partitions=100/? rows=100/?")
  harness.stop(server)
}

fn main() {
  an_emptied_correction_gives_its_memory_back(none)
  an_emptied_correction_gives_its_memory_back("emptied")
}
