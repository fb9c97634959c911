// Fills a saved ledger to its memory limit, and checks that it opens again and can be claimed.
import exec
import io
import system
import ./harness {
  check_claims, check_costliest_claims, check_reply, empty_release, fill, long_name, million,
}

fn contents_of(folder: Path) -> List<List<u8>> {
  io.list_names(folder).map(name => io.read("{folder}/{name}"))
}

fn check_too_low(memory_limit: system.Setting, name: Str) {
  before = contents_of("./{name}")
  server = harness.spawn(memory_limit, name)
  if harness.listens(server) { panic("{name} opened under {memory_limit}") }
  if exec.wait_for_end(server) is not :exited(1) { panic("a refusal should exit with 1") }
  if contents_of("./{name}") != before { panic("a refused start changed {name}") }
}

fn a_full_ledger_of_batches() {
  first = harness.start("64M", "batches")
  count = fill(number => "COMPLETE b{number} 1 0 0", per_write: 1).size
  harness.kill(first)
  check_too_low("32M", "batches")

  second = harness.start("64M", "batches")
  check_claims(List.filled_by(count, number => "b{number} 1 partitions=0 rows=0"))
  harness.kill(second)

  third = harness.start("256M", "batches")
  check_reply("COMPLETE b{count} 1 0 0", empty_release)
  harness.stop(third)
}

fn a_full_ledger_with_the_costliest_claims() {
  first = harness.start("32M", "claims")
  taken = fill(number => "COMPLETE {long_name(number)} 1 0 0")
  harness.kill(first)

  second = harness.start("32M", "claims")
  check_costliest_claims(taken)
  harness.kill(second)
  harness.stop(harness.start("32M", "claims"))
}

// Nothing is set aside for partitions, so these ledgers have the least to spare. `place` gives the
// batch and the number of each partition in turn.
fn a_full_ledger_of_partitions(
  memory_limit: system.Setting,
  folder: Str,
  place: fn(Int) -> (Int, Int),
) {
  first = harness.start(memory_limit, folder)
  check_reply("COMPLETE early 1 0 0", empty_release)
  taken = fill(at => "PARTITION b{place(at).0} 1 {place(at).1} 1")
  harness.kill(first)

  second = harness.start(memory_limit, folder)
  last = place(taken.last() else panic("some fit")).0
  count = taken.count(at => place(at).0 == last)
  check_reply("STATUS b{last} 1", "OK open partitions={count}/? rows={count}/?")
  check_claims(["early 1 partitions=0 rows=0"])
  harness.stop(second)
}

fn main() {
  a_full_ledger_of_batches()
  a_full_ledger_with_the_costliest_claims()
  a_full_ledger_of_partitions("32M", "tiny", at => (at, 0))
  a_full_ledger_of_partitions("32M", "small", at => (at / 512, at % 512))
  check_too_low("16M", "small")

  // In these, a table's last doubling or many at once could take the ledger well past its limit.
  a_full_ledger_of_partitions("43M", "large", at => (at / million, at % million))
  a_full_ledger_of_partitions("54M", "larger", at => (at / million, at % million))
  a_full_ledger_of_partitions("32M", "abreast", at => (at % 300, at / 300))
}
