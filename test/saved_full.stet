// Fills a saved ledger to its memory limit, and checks that it opens again and can be claimed.
import exec
import io
import system
import ./harness { check_reply, fill }

const lines_per_write = 1000
const released = "OK released partitions=0/0 rows=0/0"

fn contents_of(folder: Path) -> List<List<u8>> {
  io.list_names(folder).map(name => io.read("{folder}/{name}"))
}

fn check_too_low(memory_limit: system.Setting, name: Str) {
  before = contents_of("./{name}")
  server = harness.spawn(memory_limit, name)
  if harness.listens(server) { panic("{name} opened under {memory_limit}") }
  if exec.wait_for_end(server) is not :exited(1) { panic("a refusal should exit with 1") }
  if contents_of("./{name}") != before { panic("a refused start changed {name}") }
}

fn a_full_ledger_of_batches() {
  first = harness.start("64M", "batches")
  count = fill(1, number => "COMPLETE b{number} 1 0 0").size
  harness.kill(first)
  check_too_low("32M", "batches")

  second = harness.start("64M", "batches")
  var consumer = harness.connect()
  consumer.send(["CONSUMER ann 0"])
  consumer.hears("OK unseen=0")
  for number in 0..count {
    consumer.send(["CLAIM 0"])
    consumer.hears("BATCH {number + 1} b{number} 1 partitions=0 rows=0")
    consumer.hears("OK claimed")
  }

  consumer.send(["CLAIM 0"])
  consumer.hears("OK none")
  harness.kill(second)

  third = harness.start("256M", "batches")
  check_reply("COMPLETE b{count} 1 0 0", released)
  harness.stop(third)
}

fn long_name(number: Int) -> Text { number.zero_pad(128) }

// Claims take the most memory with the longest names, and a new consumer for each batch.
fn a_full_ledger_with_the_costliest_claims() {
  first = harness.start("32M", "claims")
  taken = fill(lines_per_write, number => "COMPLETE {long_name(number)} 1 0 0")
  harness.kill(first)

  second = harness.start("32M", "claims")
  for number in taken {
    var consumer = harness.connect()
    consumer.send(["CONSUMER {long_name(number)} 0", "CLAIM"])
    consumer.hears("OK unseen=0")
    consumer.hears("BATCH 1 {long_name(number)} 1 partitions=0 rows=0")
    consumer.hears("OK claimed")
  }

  harness.kill(second)
  harness.stop(harness.start("32M", "claims"))
}

// Nothing is set aside for partitions, so these ledgers have the least to spare. `place` gives the
// batch and the number of each partition in turn.
fn a_full_ledger_of_partitions(
  memory_limit: system.Setting,
  folder: Str,
  place: fn(Int) -> (Int, Int),
) {
  first = harness.start(memory_limit, folder)
  check_reply("COMPLETE early 1 0 0", released)
  taken = fill(lines_per_write, at => "PARTITION b{place(at).0} 1 {place(at).1} 1")
  harness.kill(first)

  second = harness.start(memory_limit, folder)
  last = place(taken.last() else panic("some fit")).0
  count = taken.count(at => place(at).0 == last)
  check_reply("STATUS b{last} 1", "OK open partitions={count}/? rows={count}/?")
  var consumer = harness.connect()
  consumer.send(["CONSUMER ann 0", "CLAIM"])
  consumer.hears("OK unseen=0")
  consumer.hears("BATCH 1 early 1 partitions=0 rows=0")
  harness.stop(second)
}

fn main() {
  a_full_ledger_of_batches()
  a_full_ledger_with_the_costliest_claims()
  a_full_ledger_of_partitions("32M", "tiny", at => (at, 0))
  a_full_ledger_of_partitions("32M", "small", at => (at / 512, at % 512))
  check_too_low("16M", "small")

  // In these, a table's last doubling or many at once could take the ledger well past its limit.
  a_full_ledger_of_partitions("43M", "large", at => (at / 1_000_000, at % 1_000_000))
  a_full_ledger_of_partitions("54M", "larger", at => (at / 1_000_000, at % 1_000_000))
  a_full_ledger_of_partitions("32M", "abreast", at => (at % 300, at / 300))
}
