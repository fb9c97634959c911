// With --data, commands that arrive together are saved in one write.
import tasks
import server/scenarios { close, set_disk_fault, write_bytes_until }
import ./helpers { restart, send, send_text, with_server }

with scenarios

test "commands that arrive together are each answered, in order, up to one that can't be run" {
  with_server(:saved, () => {
    ending = each("\n", "\r\n")
    lines: List<Text> = [
      "PARTITION a 1 0 5",
      "CORRECT a 1",
      "COMPLETE a 1 1 5".pad_end(1024),
      "STATUS a",
      "CORRECT a 1",
      "CORRECT a 1",
      "PARTITION a 2 0 1",
      each("PARTITION a 2 1 1".pad_end(1025), "HELLO"),
      "PARTITION a 2 2 1",
    ]
    replies = send_text("job", lines.join(ending) + ending)
    expect replies.map(line => line.words().list()[..2].join(" ")) == [
      "OK open",
      "ERR unreleased",
      "OK released",
      "ERR missing",
      "OK version=2",
      "ERR superseded",
      "OK open",
      "ERR invalid",
    ]

    close("job")
    restart(:power_cut)
    expect send("job", ["STATUS a 2"]) == ["OK open partitions=1/? rows=1/?"]
  })
}

test "a line that's cut off isn't run with those before it" {
  with_server(:saved, () => {
    _ = send_text("job", "PARTITION a 1 0 5\nPARTITION a 1 1 25")
    close("job")
    expect send("job", ["STATUS a 1"]) == ["OK open partitions=1/? rows=5/?"]
  })
}

test "producers that share a slow disk each get their own replies, in a few writes" {
  with_server(:saved, () => {
    set_disk_fault(:slow(100ms))
    _ = tasks.map_index(4, job => {
      count = 1 + 400 * job
      lines = List.filled_by(count, at => "PARTITION b{job} 1 {at} {job}\n").join("")
      heard = List.filled_by(count, at => "OK open partitions={at + 1}/? rows={job * (at + 1)}/?\n")
      expected = heard.join("")
      reply = write_bytes_until("job {job}", lines, 1s, got => got.bytes().size >= expected.size)
      expect reply.bytes() == expected.bytes
    })
  })
}
