// Checks that a ledger opens with the room that it had, however many of its versions were corrected
// before anyone claimed them.
import ./harness { check_claims, check_reply, send_all, send_many }

const one_partition = "OK open partitions=1/? rows=1/?"

// The large batch is enough traffic for a snapshot.
fn many_batches_are_corrected_once(count: Int) {
  folder = "once{count}"
  first = harness.start("64M", folder)
  var lines = List<Text>()
  for at in 0..count { lines.append(["COMPLETE b{at} 1 0 0", "CORRECT b{at} 1"]) }
  send_all(lines)
  send_all(["COMPLETE ready 1 0 0"])
  send_many(300_000, at => "PARTITION big 1 {at} 1")
  harness.kill(first)

  second = harness.start("64M", folder)
  check_reply("PARTITION new 1 0 1", one_partition)
  check_reply("STATUS b0 1", "OK superseded partitions=0/0 rows=0/0")
  check_claims(["ready 1 partitions=0 rows=0"])
  harness.stop(second)
}

fn batches_are_corrected_round_after_round() {
  first = harness.start("64M", "rounds")
  for version in 1..=34 {
    var lines = List<Text>()
    for batch in 0..1000 {
      if version > 1 { lines.push("CORRECT b{batch} {version - 1}") }
      for number in 0..4 { lines.push("PARTITION b{batch} {version} {number} 10") }
      lines.push("COMPLETE b{batch} {version} 4 40")
    }

    send_all(lines)
  }

  harness.kill(first)
  second = harness.start("64M", "rounds")
  check_reply("PARTITION new 1 0 1", one_partition)
  check_claims(List.filled_by(1000, at => "b{at} 34 partitions=4 rows=40"))
  harness.stop(second)
}

fn main() {
  for count in [20_000, 14_000] { many_batches_are_corrected_once(count) }
  batches_are_corrected_round_after_round()
}
