// These tests run the real main with --data, on a simulated disk.
import server/scenarios {
  checkpoint, close, kill, read_file_bytes, remove_file, send_sigterm, set_disk_fault, start,
  write_bytes_until, write_file,
}
import codec
import runtime
import tasks
import server/scenarios { read_file, run_command, write_bytes }
import ./helpers { Stop, full, released, restart, send, storage, unknown, with_server }
import ./main

with scenarios

// ## What comes back

fn an_unfinished_version_comes_back(how: Stop) {
  _ = send("job", ["PARTITION orders 1 0 250", "COMPLETE orders 1 2 600"])
  restart(how)
  expect send("job", ["STATUS orders 1", "PARTITION orders 1 1 350"])
    == ["OK waiting partitions=1/2 rows=250/600", "OK released partitions=2/2 rows=600/600"]
}

fn a_claim_comes_back(how: Stop) {
  expect send("ann", ["CONSUMER ann 0", "CLAIM"])
    == ["OK unseen=0", "BATCH 1 orders 1 partitions=2 rows=600", "OK claimed"]
  restart(how)
  expect send("job", ["COMPLETE orders 1 2 600", "PARTITION orders 1 1 351"])
    == ["OK claimed partitions=2/2 rows=600/600 claimant=ann", released]
  expect send("bo", ["CONSUMER bo 0", "CLAIM 0"]) == ["OK unseen=0", "OK none"]
}

fn a_correction_comes_back(how: Stop) {
  expect send("job", ["CORRECT orders 1"]) == ["OK version=2"]
  restart(how)
  expect send("job", ["CORRECT orders 1", "STATUS orders 2"]) == [
    "ERR superseded (that version has already been corrected)",
    "OK open partitions=0/? rows=0/?",
  ]
  expect send("ann", ["CONSUMER ann 1"]) == ["OK unseen=1", "SUPERSEDED 2 orders 1 by=2"]
  restart(how)
  expect send("ann", ["CONSUMER ann 3", "CONSUMER ann 2"])
    == ["ERR ahead (that consumer hasn't had so many messages)", "OK unseen=0"]
}

fn the_order_of_release_comes_back(how: Stop) {
  _ = send("job", ["PARTITION a 1 0 5", "COMPLETE c 1 0 0", "COMPLETE b 1 0 0"])
  _ = send("job", ["COMPLETE a 1 1 5", "CORRECT b 1"])
  restart(how)
  expect send("ann", ["CONSUMER ann 2", "CLAIM 0", "CLAIM 0", "CLAIM 0"]) == [
    "OK unseen=0",
    "BATCH 3 c 1 partitions=0 rows=0",
    "OK claimed",
    "BATCH 4 a 1 partitions=1 rows=5",
    "OK claimed",
    "OK none",
  ]
}

fn what_was_replaced_stays_gone(how: Stop) {
  _ = send("job", ["PARTITION m 1 0 5", "PARTITION m 1 7 9", "PARTITION m 1 0 6", "RETRACT m 1 7"])
  restart(how)
  expect send("job", ["STATUS m 1", "COMPLETE m 1 1 6"])
    == ["OK open partitions=1/? rows=6/?", "OK released partitions=1/1 rows=6/6"]
}

test "the ledger comes back after a kill, a power cut or a shutdown" {
  with_server(:saved, () => {
    how = each(Stop.all)
    an_unfinished_version_comes_back(how)
    a_claim_comes_back(how)
    a_correction_comes_back(how)
    the_order_of_release_comes_back(how)
    what_was_replaced_stays_gone(how)
  })
}

// Runs another server on that folder, which has to name it and exit with 1 before it listens.
fn check_refuses(folder: Str) {
  result = run_command("--listen 127.0.0.1:7001 --data {folder}")
  expect result.exit_code == 1 and result.stdout == "" and result.stderr.contains(folder)
}

test "a second server can't use the folder" {
  with_server(:saved, () => {
    _ = send("job", ["COMPLETE m 1 0 0"])
    check_refuses("kept")
    expect send("job", ["STATUS m 1"]) == ["OK released partitions=0/0 rows=0/0"]
  })
}

test "a plain file isn't a folder" {
  scenarios.run(main.main, autostart: false, files: [("plain.txt", "hello")], () => {
    check_refuses("plain.txt")
    expect read_file("plain.txt") == "hello"
  })
}

// ## Discards

fn a_failed_run_is_discarded_and_run_again() {
  _ = send("job", ["PARTITION orders 1 0 100", "PARTITION orders 1 1 150"])
  _ = send("job", ["PARTITION orders 1 2 50"])
  expect send("job", ["COMPLETE orders 1 4 400", "DISCARD orders 1", "STATUS orders 1"])
    == ["OK waiting partitions=3/4 rows=300/400", "OK discarded", unknown]
  expect send("job", ["PARTITION orders 1 0 250", "COMPLETE orders 1 2 400"])
    == ["OK open partitions=1/? rows=250/?", "OK waiting partitions=1/2 rows=250/400"]
  expect send("job", ["PARTITION orders 1 1 150"]) == ["OK released partitions=2/2 rows=400/400"]
}

fn a_released_version_is_kept() {
  expect send("job", ["DISCARD orders 1"]) == [released]
  expect send("ann", ["CONSUMER ann 0", "CLAIM"])
    == ["OK unseen=0", "BATCH 1 orders 1 partitions=2 rows=400", "OK claimed"]
  expect send("job", ["DISCARD orders 1", "STATUS orders 1"])
    == [released, "OK claimed partitions=2/2 rows=400/400 claimant=ann"]
}

fn a_mistyped_batch_is_forgotten() {
  _ = send("job", ["PARTITION odrers 1 0 5"])
  expect send("job", ["COMPLETE odrers 1 1 6", "DISCARD odrers 1"])
    == ["OK mismatch partitions=1/1 rows=5/6", "OK discarded"]
  expect send("job", ["DISCARD odrers 1", "RETRACT odrers 1 0", "DISCARD never 1"])
    == List<Text>.filled(3, unknown)
}

fn a_bad_field_is_named() {
  expect send("job", ["DISCARD", "DISCARD a", "DISCARD a 0", "DISCARD a 1 2"]) == [
    "ERR missing batch (expected 1 to 128 printable ASCII characters)",
    "ERR missing version (expected a number from 1 to 1000000000)",
    "ERR invalid version (expected a number from 1 to 1000000000)",
    "ERR invalid end (expected no more fields)",
  ]
}

fn a_discard_keeps_its_place_in_a_write(how: Stop) {
  lines: List<Text> = ["PARTITION x 1 0 5", "PARTITION y 1 0 7", "DISCARD x 1", "PARTITION x 1 1 9"]
  expect send("job", lines)[2] == "OK discarded"
  restart(how)
  expect send("job", ["STATUS x 1", "STATUS y 1", "STATUS odrers 1"])
    == ["OK open partitions=1/? rows=9/?", "OK open partitions=1/? rows=7/?", unknown]
}

test "only a version that isn't released can be discarded, and it stays gone" {
  with_server(:saved, () => {
    a_failed_run_is_discarded_and_run_again()
    a_released_version_is_kept()
    a_mistyped_batch_is_forgotten()
    a_bad_field_is_named()
    a_discard_keeps_its_place_in_a_write(each(Stop.all))
  })
}

test "a full disk refuses a discard, unless it would change nothing" {
  with_server(:saved, () => {
    _ = send("job", ["COMPLETE a 1 0 0", "CORRECT a 1", "PARTITION b 1 0 5"])
    set_disk_fault(:full)
    expect send("job", ["DISCARD b 1", "DISCARD a 1", "DISCARD a 2", "DISCARD c 1"])
      == [storage, released, "OK discarded", unknown]

    set_disk_fault(:ok)
    if each(false, true) { restart(each(Stop.all)) }
    expect send("job", ["STATUS b 1", "DISCARD b 1"])
      == ["OK open partitions=1/? rows=5/?", "OK discarded"]
  })
}

// The last build without DISCARD wrote this log of three saves. It has each kind of change.
const older_log: List<Text> = [
  "0a323138343231333439362031200a0a333935323030333738332031352082766b63ec0165c2231f82766bf8",
  "c501416161c148b882af99a1df0000c2231f82766bf8c501416261c2008d0005c2231f82766bf8c501416261",
  "c2008d0106c2231f82766bf8c501416261c170da01c2231f82766bf8c501416261c148b882af99a1df09020a",
  "0a343833373638363434203133322082766b63ec0261c1d94643616e6e0a0a34323836323032353334203136",
  "322082766b63ec0362c1128f82766bf8c5014161c2231f82766bf8c502416161c2008d00070a0a3135343531",
  "3830363933203d3231340a",
]

test "a folder from before DISCARD opens, and what's in it can be discarded" {
  with_server(:saved, () => {
    kill()
    for (name, hex) in [("0", older_log.join("")), ("count", "0300000000000000e3356c57")] {
      write_file("kept/ledger.{name}", codec.from_hex(hex) else panic("it's hex"))
    }

    start([])
    expect send("job", ["STATUS b 1", "DISCARD b 1", "STATUS a 2", "DISCARD a 2"]) == [
      "OK waiting partitions=1/2 rows=5/9",
      "OK discarded",
      "OK open partitions=1/? rows=7/?",
      "OK discarded",
    ]

    restart(:power_cut)
    expect send("job", ["STATUS b 1", "STATUS a 2"]) == [unknown, "OK open partitions=0/? rows=0/?"]
    expect send("ann", ["CONSUMER ann 0"])
      == ["OK unseen=2", "BATCH 1 a 1 partitions=0 rows=0", "SUPERSEDED 2 a 1 by=2"]
  })
}

// ## Commands that share a write

test "commands that arrive together are each answered, in order, up to one that can't be run" {
  with_server(:saved, () => {
    ending = each("\n", "\r\n")
    lines: List<Text> = [
      "PARTITION a 1 0 5",
      "CORRECT a 1",
      "COMPLETE a 1 1 5".pad_end(1024),
      "STATUS a",
      "CORRECT a 1",
      "CORRECT a 1",
      "PARTITION a 2 0 1",
      each("PARTITION a 2 1 1".pad_end(1025), "HELLO"),
      "PARTITION a 2 2 1",
    ]
    reply = write_bytes("job", lines.join(ending) + ending, 1s)
    expect reply.bytes().utf8_lossy().lines().map(line => line.words().list()[..2].join(" ")) == [
      "OK open",
      "ERR unreleased",
      "OK released",
      "ERR missing",
      "OK version=2",
      "ERR superseded",
      "OK open",
      "ERR invalid",
    ]

    close("job")
    restart(:power_cut)
    expect send("job", ["STATUS a 2"]) == ["OK open partitions=1/? rows=1/?"]
  })
}

test "a line that's cut off isn't run with those before it" {
  with_server(:saved, () => {
    _ = write_bytes("job", "PARTITION a 1 0 5\nPARTITION a 1 1 25", 1s)
    close("job")
    expect send("job", ["STATUS a 1"]) == ["OK open partitions=1/? rows=5/?"]
  })
}

test "producers that share a slow disk each get their own replies, in a few writes" {
  with_server(:saved, () => {
    set_disk_fault(:slow(100ms))
    _ = tasks.map_index(4, job => {
      count = 1 + 400 * job
      lines = List.filled_by(count, at => "PARTITION b{job} 1 {at} {job}\n").join("")
      heard = List.filled_by(count, at => "OK open partitions={at + 1}/? rows={job * (at + 1)}/?\n")
      expected = heard.join("")
      reply = write_bytes_until("job {job}", lines, 1s, got => got.bytes().size >= expected.size)
      expect reply.bytes() == expected.bytes
    })
  })
}

fn writes_so_far() -> u64 {
  read_file_bytes("kept/ledger.count")?.le64(0) else panic("it's there")
}

test "jobs that mend a version in a full ledger at the same time still share writes" {
  with_server(:saved, () => {
    _ = send("job", List.filled_by(300, at => "PARTITION a 1 {at} 1"))
    before = writes_so_far()
    runtime.simulate_memory_shortage(true)
    heard = tasks.map_index(3, job => {
      retractions = List.filled_by(100, at => "RETRACT a 1 {100 * job + at}")
      send("job {job}", retractions + ["PARTITION a 1 {100 * job} 1"])
    })

    for replies in heard {
      expect replies.size == 101 and replies[..100].all(reply => reply.starts_with("OK open"))
      expect replies[100] == full
    }

    expect writes_so_far() - before <= 15
    runtime.simulate_memory_shortage(false)
    restart(:kill)
    expect send("job", ["STATUS a 1"]) == ["OK open partitions=0/? rows=0/?"]
  })
}

// ## A full or failing disk

test "a full disk refuses every change, answers everything else, and then recovers" {
  with_server(:saved, () => {
    _ = send("job", ["COMPLETE a 1 0 0", "COMPLETE b 1 0 0", "PARTITION c 1 0 5"])
    _ = send("ann", ["CONSUMER ann 0", "CLAIM"])
    set_disk_fault(:full)
    expect send("job", ["PARTITION c 1 0 6", "COMPLETE d 1 0 0", "RETRACT c 1 0", "CORRECT a 1"])
      == List<Text>.filled(4, storage)
    expect send("ann", ["CLAIM"]) == [storage]
    expect send("job", ["PARTITION c 1 1 1", "PARTITION c 1 0 5", "CORRECT c 1", "STATUS d 1"]) == [
      storage,
      "OK open partitions=1/? rows=5/?",
      "ERR unreleased (only a released version can be corrected)",
      unknown,
    ]

    set_disk_fault(:ok)
    if each(false, true) {
      restart(each(Stop.all))
      expect send("ann", ["CONSUMER ann 1"]) == ["OK unseen=0"]
    }

    expect send("job", ["STATUS c 1", "STATUS d 1", "CORRECT a 1"])
      == ["OK open partitions=1/? rows=5/?", unknown, "OK version=2"]
    expect send("ann", ["CLAIM"])
      == ["SUPERSEDED 2 a 1 by=2", "BATCH 3 b 1 partitions=0 rows=0", "OK claimed"]
  })
}

test "a write that can't be taken back gets no reply, and stops the server" {
  with_server(:saved, () => {
    _ = send("job", ["COMPLETE a 1 0 0"])
    since = checkpoint()
    set_disk_fault(:error)
    reply = write_bytes("job", "COMPLETE b 1 0 0\n", 1s)
    expect reply.is_closed() and reply.bytes().is_empty()
    expect since.exit_codes() == [1]

    set_disk_fault(:ok)
    close("job")
    start([])
    expect send("job", ["STATUS a 1", "COMPLETE b 1 0 0"])
      == List<Text>.filled(2, "OK released partitions=0/0 rows=0/0")
  })
}

// ## Damage

const file_names: List<Text> = ["kept/ledger.0", "kept/ledger.1", "kept/ledger.count"]

fn saved_files() -> List<List<u8>?> { file_names.map(name => read_file_bytes(name)) }

fn largest_file() -> Text {
  file_names.max_by(name => read_file_bytes(name)?.size else 0) else panic("there are three")
}

fn declare_batches(count: Int) -> List<Text> {
  send("job", List.filled_by(count, number => "PARTITION b{number} 1 0 {number}"))
}

fn check_refuses_and_leaves_the_files() {
  before = saved_files()
  check_refuses("kept")
  expect saved_files() == before
}

type Damage = middle_byte | last_write | lost_end | emptied | removed

test "a damaged log is refused and left alone, even if only its last write is hit" {
  with_server(:saved, () => {
    _ = declare_batches(1000)
    if each(false, true) { kill() } else { send_sigterm() }

    name = largest_file()
    var contents = read_file_bytes(name) else panic("it's there")
    last = contents.find_bytes("b999") else panic("it has the last batch")
    damage = each(Damage.all)
    match damage {
      :middle_byte => contents[last / 2] ^= 1
      :last_write => contents[last] ^= 1
      :lost_end => contents.truncate(last / 2)
      :emptied | :removed => contents.clear()
    }

    if damage is :removed { remove_file(name) } else { write_file(name, contents) }
    check_refuses_and_leaves_the_files()
  })
}

test "a snapshot that's damaged or has lost its end is refused too" {
  with_server(:snapshots, () => {
    for first in 0..3000 by 1000 {
      _ = send("job", List.filled_by(1000, at => "COMPLETE b{first + at} 1 0 0"))
    }

    kill()
    name = largest_file()
    var contents = read_file_bytes(name) else panic("it's there")
    at = contents.find_bytes(each("b500", "b1500", "b2999")) else panic("it has every batch")
    if each(false, true) { contents[at] ^= 1 } else { contents.truncate(at) }
    write_file(name, contents)
    check_refuses_and_leaves_the_files()
  })
}

test "a folder that has lost both of its logs isn't taken for a new one" {
  with_server(:saved, () => {
    _ = declare_batches(1)
    kill()
    for name in file_names[..2] { remove_file(name) }
    check_refuses_and_leaves_the_files()
  })
}

test "a write that was cut short isn't damage, and nor is a spoiled count" {
  with_server(:saved, () => {
    _ = declare_batches(2)
    count = read_file_bytes("kept/ledger.count") else panic("it's there")
    _ = send("job", ["COMPLETE torn 1 0 0"])
    kill()

    // This is the folder as it was partway through that last write.
    name = largest_file()
    contents = read_file_bytes(name) else panic("it's there")
    cut = contents.find_bytes("torn") else panic("it has the last batch")
    write_file(name, contents[..cut])
    write_file("kept/ledger.count", each(count, count[..5], List.filled(12, u8(1))))

    close("job")
    start([])
    expect send("job", ["STATUS b1 1", "STATUS torn 1"])
      == ["OK open partitions=1/? rows=1/?", unknown]
  })
}
