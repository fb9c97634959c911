// Fills the ledger with junk, and checks that discarding it gives the memory back.
import ./harness { check_reply, empty_release, fill, long_name, million, send_many, unknown }

fn a_full_ledger_is_cleared() {
  first = harness.start("64M", "cleared")
  taken = fill(number => "PARTITION j{number} 1 0 1")
  send_many(taken.size, at => "DISCARD j{taken[at]} 1", limit: 10s)
  check_reply("COMPLETE fresh 1 0 0", empty_release)
  harness.kill(first)

  second = harness.start("64M", "cleared")
  check_reply("STATUS j0 1", unknown)
  check_reply("STATUS fresh 1", empty_release)
  harness.stop(second)
}

// Fills the ledger with batches of that many partitions, and discards them all. Returns how many
// partitions went in.
fn fill_and_clear(batch_size: Int) -> Int {
  taken = fill(at => "PARTITION j{at / batch_size} 1 {at % batch_size} 1")
  batches = Set.of(taken.map(at => at / batch_size)).keys()
  send_many(batches.size, at => "DISCARD j{batches[at]} 1")
  taken.size
}

// Many small batches leave a large table of versions, which is of no use to a few large ones.
fn the_memory_serves_batches_of_another_size(folder: Str?) {
  server = harness.start("32M", folder)
  room = fill_and_clear(512)
  for batch_size in [1, million] {
    _ = fill_and_clear(batch_size)
    again = fill_and_clear(512)
    if again < room * 9 / 10 { panic("{room} partitions fit at first, and then {again}") }
  }

  harness.kill(server)
  harness.stop(harness.start("32M", folder))
}

// There's room for only one of these at a time, and so there is when the log is run again.
fn the_largest_versions_are_discarded() {
  batch = long_name(0)
  first = harness.start("64M", "largest")
  for version in 1..=2 {
    send_many(million, at => "PARTITION {batch} {version} {at} 1")
    check_reply("DISCARD {batch} {version}", "OK discarded")
    check_reply("COMPLETE {batch} {version} 0 0", empty_release)
    check_reply("CORRECT {batch} {version}", "OK version={version + 1}")
  }

  send_many(million, at => "PARTITION {batch} 3 {at} 1")
  harness.kill(first)
  second = harness.start("64M", "largest")
  check_reply("STATUS {batch} 3", "OK open partitions={million}/? rows={million}/?")
  harness.stop(second)
}

fn main() {
  a_full_ledger_is_cleared()
  the_memory_serves_batches_of_another_size(none)
  the_memory_serves_batches_of_another_size("resized")
  the_largest_versions_are_discarded()
}
