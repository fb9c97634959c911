// What a DISCARD throws away and what it keeps, before and after a restart.
import server/scenarios
import ./helpers { Stop, released, restart, send, unknown, with_server }

with scenarios

fn a_failed_run_is_discarded_and_run_again() {
  _ = send("job", ["PARTITION orders 1 0 100", "PARTITION orders 1 1 150"])
  _ = send("job", ["PARTITION orders 1 2 50"])
  expect send("job", ["COMPLETE orders 1 4 400", "DISCARD orders 1", "STATUS orders 1"])
    == ["OK waiting partitions=3/4 rows=300/400", "OK discarded", unknown]
  expect send("job", ["PARTITION orders 1 0 250", "COMPLETE orders 1 2 400"])
    == ["OK open partitions=1/? rows=250/?", "OK waiting partitions=1/2 rows=250/400"]
  expect send("job", ["PARTITION orders 1 1 150"]) == ["OK released partitions=2/2 rows=400/400"]
}

fn a_released_version_is_kept() {
  expect send("job", ["DISCARD orders 1"]) == [released]
  expect send("ann", ["CONSUMER ann 0", "CLAIM"])
    == ["OK unseen=0", "BATCH 1 orders 1 partitions=2 rows=400", "OK claimed"]
  expect send("job", ["DISCARD orders 1", "STATUS orders 1"])
    == [released, "OK claimed partitions=2/2 rows=400/400 claimant=ann"]
}

fn a_mistyped_batch_is_forgotten() {
  _ = send("job", ["PARTITION odrers 1 0 5"])
  expect send("job", ["COMPLETE odrers 1 1 6", "DISCARD odrers 1"])
    == ["OK mismatch partitions=1/1 rows=5/6", "OK discarded"]
  expect send("job", ["DISCARD odrers 1", "RETRACT odrers 1 0", "DISCARD never 1"])
    == List<Text>.filled(3, unknown)
}

fn a_discard_keeps_its_place_in_a_write(how: Stop) {
  lines: List<Text> = ["PARTITION x 1 0 5", "PARTITION y 1 0 7", "DISCARD x 1", "PARTITION x 1 1 9"]
  expect send("job", lines)[2] == "OK discarded"
  restart(how)
  expect send("job", ["STATUS x 1", "STATUS y 1", "STATUS odrers 1"])
    == ["OK open partitions=1/? rows=9/?", "OK open partitions=1/? rows=7/?", unknown]
}

test "only a version that isn't released can be discarded, and it stays gone" {
  with_server(:saved, () => {
    a_failed_run_is_discarded_and_run_again()
    a_released_version_is_kept()
    a_mistyped_batch_is_forgotten()
    a_discard_keeps_its_place_in_a_write(each(Stop.all))
  })
}
