// Checks that a batch that nobody has claimed can be withdrawn from a full ledger.
import ./harness { check_claims, check_reply, fill, fill_up, long_name, send_all, send_many }

fn a_wrong_batch_is_not_handed_out(folder: Str?) {
  var server = harness.start("64M", folder)
  send_all(["PARTITION bad 1 0 5", "COMPLETE bad 1 1 5", "COMPLETE good 1 0 0"])
  fill_up()
  check_reply("CORRECT bad 1", "OK version=2")
  check_reply("STATUS bad 1", "OK superseded partitions=1/1 rows=5/5")
  check_claims(["good 1 partitions=0 rows=0"])

  server = harness.restart_if_saved(server, "64M", folder)
  check_reply("STATUS bad 2", "OK open partitions=0/? rows=0/?")
  harness.stop(server)
}

fn every_batch_is_withdrawn(folder: Str?, name: fn(Int) -> Text) {
  var server = harness.start("64M", folder)
  taken = fill(number => "COMPLETE {name(number)} 1 0 0")
  send_many(taken.size, at => "CORRECT {name(taken[at])} 1", reply: "OK version=2")

  server = harness.restart_if_saved(server, "64M", folder)
  check_claims([])
  harness.stop(server)
}

fn main() {
  a_wrong_batch_is_not_handed_out(none)
  a_wrong_batch_is_not_handed_out("wrong")
  every_batch_is_withdrawn(none, number => "r{number}")
  every_batch_is_withdrawn("every", number => "r{number}")
  every_batch_is_withdrawn("longest", long_name)
}
