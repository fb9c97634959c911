// What clients hear while the disk is full or failing.
import server/scenarios { checkpoint, close, set_disk_fault, start, write_bytes }
import ./helpers { Stop, released, restart, send, storage, unknown, with_server }

with scenarios

test "a full disk refuses every change, answers everything else, and then recovers" {
  with_server(:saved, () => {
    _ = send("job", ["COMPLETE a 1 0 0", "COMPLETE b 1 0 0", "PARTITION c 1 0 5"])
    _ = send("ann", ["CONSUMER ann 0", "CLAIM"])
    set_disk_fault(:full)
    expect send("job", ["PARTITION c 1 0 6", "COMPLETE d 1 0 0", "RETRACT c 1 0", "CORRECT a 1"])
      == List<Text>.filled(4, storage)
    expect send("ann", ["CLAIM"]) == [storage]
    expect send("job", ["PARTITION c 1 1 1", "PARTITION c 1 0 5", "CORRECT c 1", "STATUS d 1"]) == [
      storage,
      "OK open partitions=1/? rows=5/?",
      "ERR unreleased (only a released version can be corrected)",
      unknown,
    ]

    set_disk_fault(:ok)
    if each(false, true) {
      restart(each(Stop.all))
      expect send("ann", ["CONSUMER ann 1"]) == ["OK unseen=0"]
    }

    expect send("job", ["STATUS c 1", "STATUS d 1", "CORRECT a 1"])
      == ["OK open partitions=1/? rows=5/?", unknown, "OK version=2"]
    expect send("ann", ["CLAIM"])
      == ["SUPERSEDED 2 a 1 by=2", "BATCH 3 b 1 partitions=0 rows=0", "OK claimed"]
  })
}

test "a full disk refuses a discard, unless it would change nothing" {
  with_server(:saved, () => {
    _ = send("job", ["COMPLETE a 1 0 0", "CORRECT a 1", "PARTITION b 1 0 5"])
    set_disk_fault(:full)
    expect send("job", ["DISCARD b 1", "DISCARD a 1", "DISCARD a 2", "DISCARD c 1"])
      == [storage, released, "OK discarded", unknown]

    set_disk_fault(:ok)
    if each(false, true) { restart(each(Stop.all)) }
    expect send("job", ["STATUS b 1", "DISCARD b 1"])
      == ["OK open partitions=1/? rows=5/?", "OK discarded"]
  })
}

test "a write that can't be taken back gets no reply, and stops the server" {
  with_server(:saved, () => {
    _ = send("job", ["COMPLETE a 1 0 0"])
    since = checkpoint()
    set_disk_fault(:error)
    reply = write_bytes("job", "COMPLETE b 1 0 0\n", 1s)
    expect reply.is_closed() and reply.bytes().is_empty()
    expect since.exit_codes() == [1]

    set_disk_fault(:ok)
    close("job")
    start([])
    expect send("job", ["STATUS a 1", "COMPLETE b 1 0 0"])
      == List<Text>.filled(2, "OK released partitions=0/0 rows=0/0")
  })
}
