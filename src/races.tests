// Scripted producers and consumers race each other against the real server, on simulated sockets.
import fake_net
import sim
import system { FakeEnv }
import test_peers { Client, PeerEvent, Step, with_peers }
import ./main

with fake_net, Env = FakeEnv { arguments: ["--listen", "127.0.0.1:7000"], trusts_arguments: true }

const port = 7000

// The simulated process has room for only 10 connections, so keep the peers few.
const batches: List<Text> = ["a", "b", "c"]
const consumers: List<Text> = ["flaky", "ann", "bo"]

// Delays are short, so that steps often fall in the same millisecond.
type Delay = Int where 0 <= it <= 3

const start_ms = 500  // The server is listening by then, however late its tasks run.

fn dial(after_ms: Int) -> Step { Step { after_ms, action: :dial(port) } }

fn correct(after_ms: Int, batch: Str) -> Step { test_peers.send(after_ms, "CORRECT {batch} 1\n") }

// A producer that sends one line for each batch.
fn producer(name: Str, delay: Int, line: fn(Str) -> Text) -> Client {
  Client {
    name,
    steps: [dial(start_ms)] + batches.map(batch => test_peers.send(delay, line(batch))),
  }
}

// What the peers have heard.
data Log {
  messages: Map<Text, List<Text>> = Map(),  // Each consumer's, without their numbers.
  dropped: Set<Text> = Set(),               // The lines that the flaky consumer has lost once.
  claims: Map<Text, Int> = Map(),           // How often each has heard "OK claimed".
  correctors: Map<Text, Size> = Map(),      // Which batch each has reached.
  corrected: List<Text> = [],
}

fn Log.hear(edit self, event: PeerEvent, edit received: List<u8>) -> List<Step> {
  is_consumer = consumers.has(event.peer)
  if event.kind is :opened and is_consumer {
    seen = @messages.get(event.peer)?.size else 0
    return [test_peers.send(0, "CONSUMER {event.peer} {seen}\nCLAIM\n")]
  }

  var steps = List<Step>()
  while test_peers.read_line(edit received) is some(bytes) {
    line = bytes.utf8_lossy()

    // If the server runs late, it can still be full of the flaky consumer's dead connections.
    if event.peer == "flaky" and line == "BYE busy" { return [dial(200)] }

    if event.peer == "flaky" and not line.starts_with("OK") and @dropped.add(line) {
      received.clear()
      return [Step { action: :reset }, dial(1)]
    }

    steps.append(if is_consumer { @consume(event.peer, line) } else { @produce(event.peer, line) })
  }

  steps
}

fn Log.consume(edit self, consumer: Str, line: Str) -> List<Step> {
  match line.words().list() {
    ["OK", "claimed"] => {
      // Each has its own BATCH, even if a correction took away the version that woke the consumer.
      // The flaky consumer gets its BATCH on a later connection, and so hears no "OK claimed".
      @claims.increment(consumer)
      handed = (@messages.get(consumer) else []).count(message => message.starts_with("BATCH"))
      if consumer != "flaky" { expect @claims.get(consumer) == handed }
      [test_peers.send(1, "CLAIM\n")]
    }
    ["OK", unseen] if unseen.starts_with("unseen=") => []
    [kind, number, batch, version, ..] if kind is "BATCH" | "SUPERSEDED" => {
      edit messages = @messages.get_or_insert(consumer, [])
      messages.push("{kind} {batch} {version}")
      expect number.to_int() == messages.size
      if kind == "BATCH" {
        expect line.ends_with(if version == "1" { "2 rows=7" } else { "1 rows=8" })
      }

      []
    }
    else => panic("{consumer} heard {line}")
  }
}

// A corrector tries each batch in turn, until it or its rival has corrected that one.
fn Log.produce(edit self, peer: Str, line: Str) -> List<Step> {
  edit at = @correctors.get(peer) else {
    expect line.starts_with("OK")
    return []
  }

  batch = batches[at]
  match line.words().list() {
    ["ERR", "unknown" | "unreleased", ..] => [correct(1, batch)]
    ["OK", "version=2"] => {
      @corrected.push(batch)
      [test_peers.send(1, "COMPLETE {batch} 2 1 8\n")]
    }
    ["OK", "waiting", ..] => [test_peers.send(1, "PARTITION {batch} 2 0 8\n")]
    ["ERR", "superseded", ..] | ["OK", "released", ..] => {
      at += 1
      if batches.get(at) is some(next) { [correct(0, next)] } else { [] }
    }
    else => panic("{peer} heard {line}")
  }
}

fn Log.who_heard(self, message: Str) -> List<Text> {
  consumers.flat_map(
    name => (@messages.get(name) else []).filter(it => it == message).map(_ => name)
  )
}

// The delays pace the two jobs, the lead, the consumers' arrivals and the two rival corrections.
fn race(delays: [Int]) -> Log {
  var clients = [
    producer("job 0", delays[0], batch => "PARTITION {batch} 1 0 3\n"),
    producer("job 1", delays[1], batch => "PARTITION {batch} 1 1 4\n"),
    producer("lead", delays[2], batch => "COMPLETE {batch} 1 2 7\n"),
  ].map(client => client)
  for at, name in consumers {
    clients.push(Client { name, steps: [dial(start_ms + at * delays[3])] })
  }

  var log = Log {}
  for at in 4..6 {
    name = "corrector {at}"
    clients.push(Client { name, steps: [dial(start_ms), correct(4 * delays[at], batches[0])] })
    log.correctors[name] = 0
  }

  outcome = with_peers(
    5s,
    [],
    clients,
    (event, received) => log.hear(event, edit received),
    () => main.main(),
  )

  // Every script runs to its end, except that a reset may cut off the flaky consumer's CLAIM.
  expect outcome.unfinished_steps.all(
    step => step.action is :send(rest) and "CLAIM\n".bytes.ends_with(rest)
  )
  log
}

fn check_rules(log: Log) {
  expect log.corrected.sorted() == batches
  for batch in batches {
    // Version 1 goes to nobody if the correction wins the race.
    claimants = log.who_heard("BATCH {batch} 1")
    expect claimants.size <= 1
    expect log.who_heard("SUPERSEDED {batch} 1") == claimants
    expect log.who_heard("BATCH {batch} 2").size == 1
    expect log.who_heard("SUPERSEDED {batch} 2").is_empty()
  }
}

test "whatever the timing, a version has one claimant, who gets one notice" (delays: [Delay; 6]) {
  check_rules(race(delays.map(delay => Int(delay))))
}

test "the same holds however the server's tasks are ordered or delayed" {
  check_rules(simulate(only: [], () => race([1, 0, 1, 0, 1, 1])))
}

test "a consumer that loses every message once still gets each exactly once" {
  // The flaky consumer has to claim well before the corrections, so no task may be late.
  sim.set_max_delay(0s)
  log = simulate(only: [], () => race([0, 0, 0, 100, 100, 100]))
  check_rules(log)
  expect log.dropped.any(line => line.starts_with("BATCH"))
  expect log.dropped.any(line => line.starts_with("SUPERSEDED"))
}

test "a correction that beats every claim sends no notice" {
  log = race([0, 0, 0, 100, 0, 0])
  check_rules(log)
  expect batches.any(batch => log.who_heard("BATCH {batch} 1").is_empty())
}

// Runs clients that only follow their scripts, and returns all that each of them heard.
fn all_heard_by(clients: [Client]) -> Map<Text, Text> {
  var heard = Map<Text, Text>()
  _ = with_peers(
    5s,
    [],
    clients,
    (event, received) => {
      heard[event.peer] = received.utf8_lossy()
      []
    },
    () => main.main(),
  )
  heard
}

// Every consumer is woken at about the same time, so only the queue keeps them in order.
test "a burst of releases goes to consumers in the order that they asked" {
  burst = batches.map(batch => "COMPLETE {batch} 1 0 0\n").join("")
  var clients = [
    Client { name: "job", steps: [dial(4 * start_ms), test_peers.send(0, burst)] },
  ].map(client => client)
  for at, name in consumers {
    asks = test_peers.send(0, "CONSUMER {name} 0\nCLAIM\n")
    clients.push(Client { name, steps: [dial((1 + at) * start_ms), asks] })
  }

  heard = simulate(only: [], () => all_heard_by(clients))
  for at, name in consumers {
    expect heard.get(name)
      == "OK unseen=0\nBATCH 1 {batches[at]} 1 partitions=0 rows=0\nOK claimed\n"
  }
}

test "a waiting consumer that closes its sending side leaves the batch for the next" {
  half_close = Step { after_ms: 200, action: :shutdown }
  heard = all_heard_by([
    Client {
      name: "bo",
      steps: [dial(start_ms), test_peers.send(0, "CONSUMER bo 0\nCLAIM\n"), half_close],
    },
    Client {
      name: "cy",
      steps: [dial(start_ms + 100), test_peers.send(0, "CONSUMER cy 0\nCLAIM\n")],
    },
    Client {
      name: "job",
      steps: [dial(start_ms + 1200), test_peers.send(0, "COMPLETE d 1 0 0\n")],
    },
    Client {
      name: "bo again",
      steps: [dial(start_ms + 1500), test_peers.send(0, "CONSUMER bo 0\n")],
    },
  ])

  expect heard.get("cy") == "OK unseen=0\nBATCH 1 d 1 partitions=0 rows=0\nOK claimed\n"
  expect heard.get("bo again") == "OK unseen=0\n"
}
