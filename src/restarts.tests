// What comes back when a server with --data is stopped and started again.
import codec
import server/scenarios { kill, start, write_file }
import ./helpers { Stop, released, restart, send, unknown, with_server }

with scenarios

fn an_unfinished_version_comes_back(how: Stop) {
  _ = send("job", ["PARTITION orders 1 0 250", "COMPLETE orders 1 2 600"])
  restart(how)
  expect send("job", ["STATUS orders 1", "PARTITION orders 1 1 350"])
    == ["OK waiting partitions=1/2 rows=250/600", "OK released partitions=2/2 rows=600/600"]
}

fn a_claim_comes_back(how: Stop) {
  expect send("ann", ["CONSUMER ann 0", "CLAIM"])
    == ["OK unseen=0", "BATCH 1 orders 1 partitions=2 rows=600", "OK claimed"]
  restart(how)
  expect send("job", ["COMPLETE orders 1 2 600", "PARTITION orders 1 1 351"])
    == ["OK claimed partitions=2/2 rows=600/600 claimant=ann", released]
  expect send("bo", ["CONSUMER bo 0", "CLAIM 0"]) == ["OK unseen=0", "OK none"]
}

fn a_correction_comes_back(how: Stop) {
  expect send("job", ["CORRECT orders 1"]) == ["OK version=2"]
  restart(how)
  expect send("job", ["CORRECT orders 1", "STATUS orders 2"]) == [
    "ERR superseded (that version has already been corrected)",
    "OK open partitions=0/? rows=0/?",
  ]
  expect send("ann", ["CONSUMER ann 1"]) == ["OK unseen=1", "SUPERSEDED 2 orders 1 by=2"]
  restart(how)
  expect send("ann", ["CONSUMER ann 3", "CONSUMER ann 2"])
    == ["ERR ahead (that consumer hasn't had so many messages)", "OK unseen=0"]
}

fn the_order_of_release_comes_back(how: Stop) {
  _ = send("job", ["PARTITION a 1 0 5", "COMPLETE c 1 0 0", "COMPLETE b 1 0 0"])
  _ = send("job", ["COMPLETE a 1 1 5", "CORRECT b 1"])
  restart(how)
  expect send("ann", ["CONSUMER ann 2", "CLAIM 0", "CLAIM 0", "CLAIM 0"]) == [
    "OK unseen=0",
    "BATCH 3 c 1 partitions=0 rows=0",
    "OK claimed",
    "BATCH 4 a 1 partitions=1 rows=5",
    "OK claimed",
    "OK none",
  ]
}

fn what_was_replaced_stays_gone(how: Stop) {
  _ = send("job", ["PARTITION m 1 0 5", "PARTITION m 1 7 9", "PARTITION m 1 0 6", "RETRACT m 1 7"])
  restart(how)
  expect send("job", ["STATUS m 1", "COMPLETE m 1 1 6"])
    == ["OK open partitions=1/? rows=6/?", "OK released partitions=1/1 rows=6/6"]
}

test "the ledger comes back after a kill, a power cut or a shutdown" {
  with_server(:saved, () => {
    how = each(Stop.all)
    an_unfinished_version_comes_back(how)
    a_claim_comes_back(how)
    a_correction_comes_back(how)
    the_order_of_release_comes_back(how)
    what_was_replaced_stays_gone(how)
  })
}

fn sums_past_the_largest_number_come_back() {
  most = Int.max_value()
  twice = "18446744073709551614"
  expect send("job", ["PARTITION huge 1 0 {most}", "PARTITION huge 01 001 {most}"])
    == ["OK open partitions=1/? rows={most}/?", "OK open partitions=2/? rows={twice}/?"]
  expect send("job", ["COMPLETE huge 1 2 {most}"])
    == ["OK mismatch partitions=2/2 rows={twice}/{most}"]
  restart(:kill)
  expect send("job", ["PARTITION huge 1 1 0", "CORRECT huge 1"])
    == ["OK released partitions=2/2 rows={most}/{most}", "OK version=2"]
}

fn versions_with_no_partitions_left_come_back() {
  _ = send("job", ["PARTITION e 1 3 5", "RETRACT e 1 3"])
  _ = send("job", ["COMPLETE huge 2 1 4", "PARTITION huge 2 7 4", "RETRACT huge 2 7"])
  restart(:kill)
  expect send("job", ["STATUS e 1", "STATUS huge 2", "DISCARD e 1", "STATUS e 1"]) == [
    "OK open partitions=0/? rows=0/?",
    "OK waiting partitions=0/1 rows=0/4",
    "OK discarded",
    unknown,
  ]
}

fn corrections_come_back_in_their_order_of_release() {
  _ = send("job", ["COMPLETE a 1 0 0", "COMPLETE b 1 0 0", "COMPLETE c 1 0 0"])
  _ = send("job", ["CORRECT c 1", "CORRECT a 1", "COMPLETE c 2 0 0", "COMPLETE a 2 0 0"])
  restart(:kill)
  expect send("ann", ["CONSUMER ann 0"]) == ["OK unseen=0"]
  for at, id in ["b 1", "c 2", "a 2"] {
    expect send("ann", ["CLAIM 0"]) == ["BATCH {at + 1} {id} partitions=0 rows=0", "OK claimed"]
  }

  expect send("ann", ["CLAIM 0"]) == ["OK none"]
}

test "huge sums, emptied versions and corrections come back, from the log or a snapshot" {
  with_server(each(:saved, :snapshots), () => {
    sums_past_the_largest_number_come_back()
    versions_with_no_partitions_left_come_back()
    corrections_come_back_in_their_order_of_release()
  })
}

// ## Folders that older builds wrote

// Starts the server again with that log and that count in its folder. Both are given in hex.
fn start_on(log_name: Str, log: [Text], count: Str) {
  kill()
  for (name, hex) in [(log_name, log.join("")), ("ledger.count", count)] {
    write_file("kept/{name}", codec.from_hex(hex) else panic("it's hex"))
  }

  start([])
}

// The last build without DISCARD wrote this log of three saves. It has each kind of change.
const older_log: List<Text> = [
  "0a323138343231333439362031200a0a333935323030333738332031352082766b63ec0165c2231f82766bf8",
  "c501416161c148b882af99a1df0000c2231f82766bf8c501416261c2008d0005c2231f82766bf8c501416261",
  "c2008d0106c2231f82766bf8c501416261c170da01c2231f82766bf8c501416261c148b882af99a1df09020a",
  "0a343833373638363434203133322082766b63ec0261c1d94643616e6e0a0a34323836323032353334203136",
  "322082766b63ec0362c1128f82766bf8c5014161c2231f82766bf8c502416161c2008d00070a0a3135343531",
  "3830363933203d3231340a",
]

test "a folder from before DISCARD opens, and what's in it can be discarded" {
  with_server(:saved, () => {
    start_on("ledger.0", older_log, count: "0300000000000000e3356c57")
    expect send("job", ["STATUS b 1", "DISCARD b 1", "STATUS a 2", "DISCARD a 2"]) == [
      "OK waiting partitions=1/2 rows=5/9",
      "OK discarded",
      "OK open partitions=1/? rows=7/?",
      "OK discarded",
    ]

    restart(:power_cut)
    expect send("job", ["STATUS b 1", "STATUS a 2"]) == [unknown, "OK open partitions=0/? rows=0/?"]
    expect send("ann", ["CONSUMER ann 0"])
      == ["OK unseen=2", "BATCH 1 a 1 partitions=0 rows=0", "SUPERSEDED 2 a 1 by=2"]
  })
}

// In this snapshot, a PARTITION and its RETRACT stand for each of two blank versions, e 1 and a 2.
const older_snapshot: List<Text> = [
  "0a0a0a0a0a0a0a0a0a0a0a0a0a0a0a0a0a0a0a0a0a0a0a0a0a0a0a0a0a0a0a0a0a0a0a0a0a0a0a0a0a0a0a0a",
  "0a0a33343432303733353839202332203137360a0a3235343135373638323020302082766b63ec0164c2231f",
  "82766bf8c501416562c2008d0000c170da00c2231f82766bf8c501416161c148b882af99a1df0000c1128f82",
  "766bf8c5014161c2231f82766bf8c502416162c2008d0000c170da000a0a323138343231333439362031200a",
]

test "a snapshot that declares a blank correction opens" {
  with_server(:saved, () => {
    start_on("ledger.1", older_snapshot, count: "0100000000000000adcf14c5")
    expect send("job", ["STATUS e 1", "STATUS a 1", "STATUS a 2"]) == [
      "OK open partitions=0/? rows=0/?",
      "OK superseded partitions=0/0 rows=0/0",
      "OK open partitions=0/? rows=0/?",
    ]
  })
}
