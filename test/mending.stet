// Checks that a version can be mended, and a job can retry, when memory is short.
import ./harness { check_reply, send_all }

const refused = "ERR released (a released version can't change)"

// One more partition would double this version's table, and there's no room for that.
fn a_count_is_replaced_in_a_large_version(folder: Str?) {
  server = harness.start("32M", folder)
  send_all(524_288, at => "PARTITION big 1 {at} 1")
  counts = "partitions=524288/524288 rows="
  check_reply("COMPLETE big 1 524288 524289", "OK mismatch {counts}524288/524289")
  for _ in 0..2 {
    check_reply("PARTITION big 1 7 2", "OK released {counts}524289/524289")
  }

  check_reply("PARTITION big 1 7 3", refused)
  harness.stop(server)
}

fn main() {
  a_count_is_replaced_in_a_large_version(none)
  a_count_is_replaced_in_a_large_version("large")
}
