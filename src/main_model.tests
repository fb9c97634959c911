// Runs generated steps on the real server and on a plain model of README.md, and compares every
// line that each client hears.
import server/scenarios { close }
import ./helpers { Stop, released, restart, send, with_server }

with scenarios

type Few = Int where 0 <= it <= 2

type Step =
  | release(batch: Few)
  | discard_a_run(batch: Few)
  | correct(batch: Few)
  | wait_in_line(consumer: Few)
  | poll(consumer: Few)
  | connect(consumer: Few, lost: Few)  // It has lost that many of its latest messages.
  | disconnect(consumer: Few)

type Steps = List<Step> where 20 <= it.size <= 40

const at_once = 10ms  // No reply here should have to wait.

data Consumer {
  feed: List<Text> = [],
  connection: Text? = none,
  heard: Int = 0,
  due: List<Text> = [],  // The lines that its connection should get next.
}

data Release { batch: Int, version: Int, claimant: Int? = none }

data Model {
  consumers: List<Consumer> = List.filled(3, Consumer {}),
  versions: List<Int> = [1, 1, 1],  // Each batch's latest.
  releases: List<Release> = [],     // Oldest first.
  line: List<Int> = [],
  connections: Int = 0,
}

// Each version has its own number of rows, and the first has none.
fn rows_in(batch: Int, version: Int) -> Int { (version - 1) * 10 + batch }

fn Model.latest_release(self, batch: Int) -> Release? {
  @releases.first_where(release => release.batch == batch and release.version == @versions[batch])
}

fn Model.post(edit self, to: Int, kind: Str, details: Str) {
  edit consumer = @consumers[to]
  message = "{kind} {consumer.feed.size + 1} {details}"
  consumer.feed.push(message)
  if consumer.connection is not none { consumer.due.push(message) }
}

// Gives the oldest versions to the consumers who have waited longest.
fn Model.serve_line(edit self) {
  for at in 0..@releases.size {
    Release { batch, version, claimant } = @releases[at]
    if claimant is not none or version < @versions[batch] { continue }
    if @line.is_empty() { return }
    first = @line.remove(0)
    @releases[at].claimant = first
    @post(first, "BATCH", "b{batch} {version} partitions=1 rows={rows_in(batch, version)}")
    @consumers[first].due.push("OK claimed")
  }
}

fn Model.release(edit self, batch: Int) {
  version = @versions[batch]
  rows = rows_in(batch, version)
  counts = "partitions=1/1 rows={rows}/{rows}"
  reply = match @latest_release(batch)?.claimant {
    some(claimant) => "OK claimed {counts} claimant=c{claimant}"
    none => "OK released {counts}"
  }

  id = "b{batch} {version}"
  expect send("job", ["PARTITION {id} 0 {rows}", "COMPLETE {id} 1 {rows}"], at_once).last() == reply
  if @latest_release(batch) is none { @releases.push(Release { batch, version }) }
  @serve_line()
}

// Any partition that outlived this would hold back the next release of the batch.
fn Model.discard_a_run(self, batch: Int) {
  id = "b{batch} {@versions[batch]}"
  replies = send("job", ["PARTITION {id} 1 7", "COMPLETE {id} 2 7", "DISCARD {id}"], at_once)
  if @latest_release(batch) is not none {
    expect replies == List<Text>.filled(3, released)
    return
  }

  expect replies
    == ["OK open partitions=1/? rows=7/?", "OK waiting partitions=1/2 rows=7/7", "OK discarded"]
}

fn Model.correct(edit self, batch: Int) {
  version = @versions[batch]
  [reply] =
    send("job", ["CORRECT b{batch} {version}"], at_once) else panic("a command has one reply")
  release = @latest_release(batch) else {
    expect reply.starts_with(if version == 1 { "ERR unknown (" } else { "ERR unreleased (" })
    return
  }

  expect reply == "OK version={version + 1}"
  @versions[batch] += 1
  if release.claimant is some(claimant) {
    @post(claimant, "SUPERSEDED", "b{batch} {version} by={version + 1}")
  }
}

// Sends the lines on the consumer's connection, which then has to hear just what's due.
fn Model.hear(edit self, who: Int, lines: [Text] = []) {
  edit consumer = @consumers[who]
  connection = consumer.connection else return
  expect send(connection, lines, at_once) == consumer.due
  consumer.due.clear()
  consumer.heard = consumer.feed.size
}

fn Model.claim_next(edit self, who: Int, will_wait: Bool) {
  if @consumers[who].connection is none { @connect(who, 0) }
  if @line.has(who) { return }
  @line.push(who)
  @serve_line()
  if not will_wait and @line.has(who) {
    @line.retain(other => other != who)
    @consumers[who].due.push("OK none")
  }

  @hear(who, [if will_wait { "CLAIM" } else { "CLAIM 0" }])
}

fn Model.connect(edit self, who: Int, lost: Int) {
  @connections += 1
  @line.retain(other => other != who)
  edit consumer = @consumers[who]
  replaced = replace(edit consumer.connection, "connection {@connections}")
  seen = max(consumer.heard - lost, 0)
  consumer.due.push("OK unseen={consumer.feed.size - seen}")
  consumer.due.extend(consumer.feed[seen..])
  @hear(who, ["CONSUMER c{who} {seen}"])

  if replaced is some(connection) {
    expect send(connection, [], at_once) == ["BYE replaced"]
    close(connection)
  }
}

fn Model.disconnect(edit self, who: Int) {
  if @consumers[who].connection.take() is some(connection) { close(connection) }
  @line.retain(other => other != who)
}

fn Model.take_step(edit self, step: Step) {
  match step {
    :release(batch) => @release(batch)
    :discard_a_run(batch) => @discard_a_run(batch)
    :correct(batch) => @correct(batch)
    :wait_in_line(who) => @claim_next(who, will_wait: true)
    :poll(who) => @claim_next(who, will_wait: false)
    :connect(who, lost) => @connect(who, lost)
    :disconnect(who) => @disconnect(who)
  }

  for who in 0..3 { @hear(who) }
}

test "every client hears what a plain model says" (steps: Steps) {
  with_server(:in_memory, () => {
    var model = Model {}
    for step in steps { model.take_step(step) }

    // Whoever was away catches up.
    for who in 0..3 { model.connect(who, 0) }
  })
}

// Only the connections and the places in line are lost.
fn Model.restart(edit self, how: Stop) {
  restart(how, ["job"])
  for who in 0..3 { @disconnect(who) }
}

test "with --data, they hear the same through crashes and snapshots" (steps: Steps, offset: Few) {
  with_server(:snapshots, () => {
    var model = Model {}
    for at, step in steps {
      model.take_step(step)
      if at % 6 == offset {
        model.restart(if at % 12 < 6 { :power_cut } else { :kill })
      }
    }

    model.restart(:power_cut)
    for who in 0..3 { model.connect(who, 0) }
  })
}
