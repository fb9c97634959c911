// Checks that a discard gives back a version's memory, even if its partitions were retracted first.
import ./harness { check_reply, fill, million, send_all, send_many }

fn an_emptied_correction_gives_its_memory_back(folder: Str?) {
  var server = harness.start("64M", folder)
  send_all(["COMPLETE big 1 0 0", "CORRECT big 1"])
  send_many(million, at => "PARTITION big 2 {at} 1")
  send_many(million, at => "RETRACT big 2 {at}")
  _ = fill(at => "PARTITION o{at / 100} 1 {at % 100} 1")
  check_reply("DISCARD big 2", "OK discarded")
  check_reply("STATUS big 2", "OK open partitions=0/? rows=0/?")
  send_many(100_000, at => "PARTITION p{at / 100} 1 {at % 100} 1")

  server = harness.restart_if_saved(server, "64M", folder)
  check_reply("STATUS p999 1", "OK open partitions=100/? rows=100/?")
  harness.stop(server)
}

// Whatever is left of the version, its table's room comes back, and a restart doesn't take it away.
fn the_room_comes_back(version: Int, is_retracted: Bool, has_totals: Bool) {
  (size, half_of_its_room) = (1 << 17, 30_000)
  folder = "room-{version}-{is_retracted}-{has_totals}"
  var server = harness.start("24M", folder)
  if version == 2 { send_all(["COMPLETE big 1 0 0", "CORRECT big 1"]) }

  send_many(size, at => "PARTITION big {version} {at} 1")
  if has_totals { send_all(["COMPLETE big {version} 1 2"]) }
  if is_retracted { send_many(size, at => "RETRACT big {version} {at}") }
  _ = fill(at => "PARTITION o{at / 100} 1 {at % 100} 1")
  check_reply("DISCARD big {version}", "OK discarded")

  for lot in ["before", "after"] {
    send_many(half_of_its_room, at => "PARTITION {lot}{at / 100} 1 {at % 100} 1")
    server = harness.restart_if_saved(server, "24M", folder)
  }

  harness.stop(server)
}

fn main() {
  for version in 1..=2 {
    for is_retracted in [false, true] {
      for has_totals in [false, true] { the_room_comes_back(version, is_retracted, has_totals) }
    }
  }

  an_emptied_correction_gives_its_memory_back(none)
  an_emptied_correction_gives_its_memory_back("emptied")
}
