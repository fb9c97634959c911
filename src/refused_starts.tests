// The server refuses a folder that's busy or damaged, and leaves it alone.
import server/scenarios {
  close, kill, read_file, read_file_bytes, remove_file, run_command, send_sigterm, start,
  write_file,
}
import ./helpers { send, unknown, with_server }
import ./main

with scenarios

// Runs another server on that folder, which has to name it and exit with 1 before it listens.
fn check_refuses(folder: Str) {
  result = run_command("--listen 127.0.0.1:7001 --data {folder}")
  expect result.exit_code == 1 and result.stdout == "" and result.stderr.contains(folder)
}

test "a second server can't use the folder" {
  with_server(:saved, () => {
    _ = send("job", ["COMPLETE m 1 0 0"])
    check_refuses("kept")
    expect send("job", ["STATUS m 1"]) == ["OK released partitions=0/0 rows=0/0"]
  })
}

test "a plain file isn't a folder" {
  scenarios.run(main.main, autostart: false, files: [("plain.txt", "hello")], () => {
    check_refuses("plain.txt")
    expect read_file("plain.txt") == "hello"
  })
}

// ## Damage

const file_names: List<Text> = ["kept/ledger.0", "kept/ledger.1", "kept/ledger.count"]

fn saved_files() -> List<List<u8>?> { file_names.map(name => read_file_bytes(name)) }

fn largest_file() -> Text {
  file_names.max_by(name => read_file_bytes(name)?.size else 0) else panic("there are three")
}

fn declare_batches(count: Int) -> List<Text> {
  send("job", List.filled_by(count, number => "PARTITION b{number} 1 0 {number}"))
}

fn check_refuses_and_leaves_the_files() {
  before = saved_files()
  check_refuses("kept")
  expect saved_files() == before
}

type Damage = middle_byte | last_write | lost_end | emptied | removed

test "a damaged log is refused and left alone, even if only its last write is hit" {
  with_server(:saved, () => {
    _ = declare_batches(1000)
    if each(false, true) { kill() } else { send_sigterm() }

    name = largest_file()
    var contents = read_file_bytes(name) else panic("it's there")
    last = contents.find_bytes("b999") else panic("it has the last batch")
    damage = each(Damage.all)
    match damage {
      :middle_byte => contents[last / 2] ^= 1
      :last_write => contents[last] ^= 1
      :lost_end => contents.truncate(last / 2)
      :emptied | :removed => contents.clear()
    }

    if damage is :removed { remove_file(name) } else { write_file(name, contents) }
    check_refuses_and_leaves_the_files()
  })
}

test "a snapshot that's damaged or has lost its end is refused too" {
  with_server(:snapshots, () => {
    for first in 0..3000 by 1000 {
      _ = send("job", List.filled_by(1000, at => "COMPLETE b{first + at} 1 0 0"))
    }

    kill()
    name = largest_file()
    var contents = read_file_bytes(name) else panic("it's there")
    at = contents.find_bytes(each("b500", "b1500", "b2999")) else panic("it has every batch")
    if each(false, true) { contents[at] ^= 1 } else { contents.truncate(at) }
    write_file(name, contents)
    check_refuses_and_leaves_the_files()
  })
}

test "a folder that has lost both of its logs isn't taken for a new one" {
  with_server(:saved, () => {
    _ = declare_batches(1)
    kill()
    for name in file_names[..2] { remove_file(name) }
    check_refuses_and_leaves_the_files()
  })
}

test "a write that was cut short isn't damage, and nor is a spoiled count" {
  with_server(:saved, () => {
    _ = declare_batches(2)
    count = read_file_bytes("kept/ledger.count") else panic("it's there")
    _ = send("job", ["COMPLETE torn 1 0 0"])
    kill()

    // This is the folder as it was partway through that last write.
    name = largest_file()
    contents = read_file_bytes(name) else panic("it's there")
    cut = contents.find_bytes("torn") else panic("it has the last batch")
    write_file(name, contents[..cut])
    write_file("kept/ledger.count", each(count, count[..5], List.filled(12, u8(1))))

    close("job")
    start([])
    expect send("job", ["STATUS b1 1", "STATUS torn 1"])
      == ["OK open partitions=1/? rows=1/?", unknown]
  })
}
