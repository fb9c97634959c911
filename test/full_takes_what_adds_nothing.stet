// Checks that when memory is short, a version can still be mended, a job can retry, and a batch
// that nobody has claimed can be withdrawn.
import io
import ./harness {
  check_claims, check_reply, fill, fill_up, long_name, send_all, send_many, unknown,
}

const refused = "ERR released (a released version can't change)"

// ## Mending and retrying

// One more partition would double this version's table, and there's no room for that.
fn a_count_is_replaced_in_a_large_version(folder: Str?) {
  server = harness.start("32M", folder)
  send_many(524_288, at => "PARTITION big 1 {at} 1")
  counts = "partitions=524288/524288 rows="
  check_reply("COMPLETE big 1 524288 524289", "OK mismatch {counts}524288/524289")
  for _ in 0..2 {
    check_reply("PARTITION big 1 7 2", "OK released {counts}524289/524289")
  }

  check_reply("PARTITION big 1 7 3", refused)
  harness.stop(server)
}

fn a_full_ledger_takes_what_adds_nothing(folder: Str?, per_write: Int) {
  var server = harness.start("64M", folder)
  setup: List<Text> = [
    "PARTITION a 1 0 5",
    "PARTITION a 1 1 5",
    "PARTITION done 1 0 5",
    "COMPLETE done 1 1 5",
  ]
  send_all(setup)
  fill_up()

  exchanges: List<(Text, Text)> = [
    ("RETRACT a 1 1", "OK open partitions=1/? rows=5/?"),
    ("PARTITION a 1 0 6", "OK open partitions=1/? rows=6/?"),
    ("PARTITION done 1 0 5", "OK released partitions=1/1 rows=5/5"),
    ("COMPLETE done 1 1 5", "OK released partitions=1/1 rows=5/5"),
    ("PARTITION done 1 0 6", refused),
    ("RETRACT never 1 0", unknown),
  ]
  var producer = harness.connect()
  for together in exchanges.chunks(per_write) {
    producer.send(together.map(((line, _)) => copy line))
    for (_, reply) in together { producer.hears(reply) }
  }

  server = harness.restart_if_saved(server, "64M", folder)
  check_reply("STATUS a 1", "OK open partitions=1/? rows=6/?")
  harness.stop(server)
}

fn writes_in(folder: Path) -> u64 {
  io.read("{folder}/ledger.count").le64(0) else panic("the count is cut short")
}

// The long name makes the replacements enough traffic for a snapshot.
fn a_large_version_is_mended_in_a_full_ledger() {
  (batch, size, kept) = (long_name(0), 200_000, 100_000)
  first = harness.start("32M", "mended")
  send_all(["COMPLETE ready 1 0 0"])
  send_many(size, at => "PARTITION {batch} 1 {at} 1")
  _ = fill(at => "PARTITION o{at / 2048} 1 {at % 2048} 1")
  fill_up()

  before = writes_in("mended")
  send_all(["COMPLETE {batch} 1 {kept} {3 * kept}"])
  send_many(size - kept, at => "RETRACT {batch} 1 {kept + at}", reply: "OK mismatch")
  send_many(kept, at => "PARTITION {batch} 1 {at} 2", reply: "OK mismatch")
  writes = writes_in("mended") - before
  if writes > 20_000 { panic("{size} commands took {writes} writes") }
  harness.kill(first)

  second = harness.start("32M", "mended")
  counts = "partitions={kept}/{kept} rows={2 * kept}/{3 * kept}"
  check_reply("STATUS {batch} 1", "OK mismatch {counts}")
  check_claims(["ready 1 partitions=0 rows=0"])
  harness.stop(second)
}

// ## Withdrawing

fn a_wrong_batch_is_not_handed_out(folder: Str?) {
  var server = harness.start("64M", folder)
  send_all(["PARTITION bad 1 0 5", "COMPLETE bad 1 1 5", "COMPLETE good 1 0 0"])
  fill_up()
  check_reply("CORRECT bad 1", "OK version=2")
  check_reply("STATUS bad 1", "OK superseded partitions=1/1 rows=5/5")
  check_claims(["good 1 partitions=0 rows=0"])

  server = harness.restart_if_saved(server, "64M", folder)
  check_reply("STATUS bad 2", "OK open partitions=0/? rows=0/?")
  harness.stop(server)
}

fn every_batch_is_withdrawn(folder: Str?, name: fn(Int) -> Text) {
  var server = harness.start("64M", folder)
  taken = fill(number => "COMPLETE {name(number)} 1 0 0")
  send_many(taken.size, at => "CORRECT {name(taken[at])} 1", reply: "OK version=2")

  server = harness.restart_if_saved(server, "64M", folder)
  check_claims([])
  harness.stop(server)
}

fn main() {
  a_large_version_is_mended_in_a_full_ledger()
  for per_write in [1, 6] {
    a_full_ledger_takes_what_adds_nothing(none, per_write)
    a_full_ledger_takes_what_adds_nothing("full{per_write}", per_write)
  }

  a_count_is_replaced_in_a_large_version(none)
  a_count_is_replaced_in_a_large_version("large")

  a_wrong_batch_is_not_handed_out(none)
  a_wrong_batch_is_not_handed_out("wrong")
  every_batch_is_withdrawn(none, number => "r{number}")
  every_batch_is_withdrawn("every", number => "r{number}")
  every_batch_is_withdrawn("longest", long_name)
}
