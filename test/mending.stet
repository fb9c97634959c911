// Checks that a version can be mended, and a job can retry, when memory is short.
import ./harness { check_reply, fill_up, send_all }

const refused = "ERR released (a released version can't change)"

// One more partition would double this version's table, and there's no room for that.
fn a_count_is_replaced_in_a_large_version(folder: Str?) {
  server = harness.start("32M", folder)
  send_all(524_288, at => "PARTITION big 1 {at} 1")
  counts = "partitions=524288/524288 rows="
  check_reply("COMPLETE big 1 524288 524289", "OK mismatch {counts}524288/524289")
  for _ in 0..2 {
    check_reply("PARTITION big 1 7 2", "OK released {counts}524289/524289")
  }

  check_reply("PARTITION big 1 7 3", refused)
  harness.stop(server)
}

fn a_full_ledger_takes_what_adds_nothing(folder: Str?, per_write: Int) {
  var server = harness.start("64M", folder)
  setup: List<Text> = [
    "PARTITION a 1 0 5",
    "PARTITION a 1 1 5",
    "PARTITION done 1 0 5",
    "COMPLETE done 1 1 5",
  ]
  send_all(setup.size, at => setup[at])
  fill_up()

  exchanges: List<(Text, Text)> = [
    ("RETRACT a 1 1", "OK open partitions=1/? rows=5/?"),
    ("PARTITION a 1 0 6", "OK open partitions=1/? rows=6/?"),
    ("PARTITION done 1 0 5", "OK released partitions=1/1 rows=5/5"),
    ("COMPLETE done 1 1 5", "OK released partitions=1/1 rows=5/5"),
    ("PARTITION done 1 0 6", refused),
    ("RETRACT never 1 0", "ERR unknown (there's no such version)"),
  ]
  var producer = harness.connect()
  for together in exchanges.chunks(per_write) {
    producer.send(together.map(((line, _)) => copy line))
    for (_, reply) in together { producer.hears(reply) }
  }

  server = harness.restart_if_saved(server, "64M", folder)
  check_reply("STATUS a 1", "OK open partitions=1/? rows=6/?")
  harness.stop(server)
}

fn main() {
  for per_write in [1, 6] {
    a_full_ledger_takes_what_adds_nothing(none, per_write)
    a_full_ledger_takes_what_adds_nothing("full{per_write}", per_write)
  }

  a_count_is_replaced_in_a_large_version(none)
  a_count_is_replaced_in_a_large_version("large")
}
