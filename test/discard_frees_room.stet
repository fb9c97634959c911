// Checks that a discard gives a version's memory back, so that a full ledger can take more.
import ./harness { check_reply, empty_release, fill, million, send_all, send_many, unknown }

// ## Junk that fills the ledger

fn a_full_ledger_is_cleared() {
  first = harness.start("64M", "cleared")
  taken = fill(number => "PARTITION j{number} 1 0 1")
  send_many(taken.size, at => "DISCARD j{taken[at]} 1", limit: 10s)
  check_reply("COMPLETE fresh 1 0 0", empty_release)
  harness.kill(first)

  second = harness.start("64M", "cleared")
  check_reply("STATUS j0 1", unknown)
  check_reply("STATUS fresh 1", empty_release)
  harness.stop(second)
}

// Fills the ledger with batches of that many partitions, and discards them all. Returns how many
// partitions went in.
fn fill_and_clear(batch_size: Int) -> Int {
  taken = fill(at => "PARTITION j{at / batch_size} 1 {at % batch_size} 1")
  batches = Set.of(taken.map(at => at / batch_size)).keys()
  send_many(batches.size, at => "DISCARD j{batches[at]} 1")
  taken.size
}

// Many small batches leave a large table of versions, which is of no use to a few large ones.
fn the_memory_serves_batches_of_another_size(folder: Str?) {
  server = harness.start("32M", folder)
  room = fill_and_clear(512)
  for batch_size in [1, million] {
    _ = fill_and_clear(batch_size)
    again = fill_and_clear(512)
    if again < room * 9 / 10 { panic("{room} partitions fit at first, and then {again}") }
  }

  harness.kill(server)
  harness.stop(harness.start("32M", folder))
}

// ## Versions whose partitions may have been retracted first

fn an_emptied_correction_gives_its_memory_back(folder: Str?) {
  var server = harness.start("64M", folder)
  send_all(["COMPLETE big 1 0 0", "CORRECT big 1"])
  send_many(million, at => "PARTITION big 2 {at} 1")
  send_many(million, at => "RETRACT big 2 {at}")
  _ = fill(at => "PARTITION o{at / 100} 1 {at % 100} 1")
  check_reply("DISCARD big 2", "OK discarded")
  check_reply("STATUS big 2", "OK open partitions=0/? rows=0/?")
  send_many(100_000, at => "PARTITION p{at / 100} 1 {at % 100} 1")

  server = harness.restart_if_saved(server, "64M", folder)
  check_reply("STATUS p999 1", "OK open partitions=100/? rows=100/?")
  harness.stop(server)
}

// Whatever is left of the version, its table's room comes back, and a restart doesn't take it away.
fn the_room_comes_back(version: Int, is_retracted: Bool, has_totals: Bool) {
  (size, half_of_its_room) = (1 << 17, 30_000)
  folder = "room-{version}-{is_retracted}-{has_totals}"
  var server = harness.start("24M", folder)
  if version == 2 { send_all(["COMPLETE big 1 0 0", "CORRECT big 1"]) }

  send_many(size, at => "PARTITION big {version} {at} 1")
  if has_totals { send_all(["COMPLETE big {version} 1 2"]) }
  if is_retracted { send_many(size, at => "RETRACT big {version} {at}") }
  _ = fill(at => "PARTITION o{at / 100} 1 {at % 100} 1")
  check_reply("DISCARD big {version}", "OK discarded")

  for lot in ["before", "after"] {
    send_many(half_of_its_room, at => "PARTITION {lot}{at / 100} 1 {at % 100} 1")
    server = harness.restart_if_saved(server, "24M", folder)
  }

  harness.stop(server)
}

fn main() {
  a_full_ledger_is_cleared()
  the_memory_serves_batches_of_another_size(none)
  the_memory_serves_batches_of_another_size("resized")

  for version in 1..=2 {
    for is_retracted in [false, true] {
      for has_totals in [false, true] { the_room_comes_back(version, is_retracted, has_totals) }
    }
  }

  an_emptied_correction_gives_its_memory_back(none)
  an_emptied_correction_gives_its_memory_back("emptied")
}
