import random
import runtime
import sim
import tasks { StopReport }
import ./board { Board }
import ./calls { act, claim_next, read_feed }
import ./fields { VersionId }
import ./version { Declaration, Totals }

with Requests = mailbox.new(), Board = board.new()

fn hand_ann_a_batch() {
  empty = Totals { partitions: 0, rows: 0 }
  _ = act(VersionId { batch: "a", number: 1 }, :declare(:complete(empty)))
  expect claim_next("ann") is :claimed
}

test "a caller that asks for messages that don't exist is stopped, and the ledger lives on" {
  sim.allow_panics(1)
  (from, to) = each((0, 2), (-1, 1), (1, 0))
  tasks.cancel_when(
    () => {
      hand_ann_a_batch()
      expect tasks.isolated(() => read_feed("ann", from, to)) fails StopReport {
        reason: :panic,
        ..,
      }

      expect read_feed("ann", 0, 1) == "BATCH 1 a 1 partitions=0 rows=0\n"
    },
    () => {
      var keeper = in_memory()
      keeper.run()
    },
  )
}

// ## A full ledger

// With so few names and numbers, these often meet.
fn random_request(edit rng: random.Rng) -> Request {
  id = VersionId { batch: "b{rng.below(5)}", number: 1 + rng.below(3) / 2 }
  match rng.below(24) {
    0..=10 => :act(id, :declare(:partition(rng.below(3), rng.below(2))))
    11..=15 =>
      :act(id, :declare(:complete(Totals { partitions: rng.below(3), rows: rng.below(3) })))
    16..=18 => :act(id, :declare(:retract(rng.below(3))))
    19 | 20 => :act(id, :correct)
    21 => :act(id, :discard)
    22 => :act(id, :status)
    else => :claim_next("ann")
  }
}

// Tries the request on a copy, and keeps that unless the ledger has grown. A version may only be
// added in place of one that was ready.
fn answer_when_full(edit model: Ledger, request: Request) -> Reply {
  var after = copy model
  reply = answer(edit after, request)
  if request is :act(id, _) {
    is_withdrawn = model.stage(id) is :released and after.stage(id) is :superseded
    adds_version = after.size() > model.size() and not is_withdrawn
    adds_partition = after.partition_count(id) > model.partition_count(id)
    releases = after.ready_count > model.ready_count
    if adds_version or adds_partition or releases { return :lines(replies.refusal(:full)) }
  }

  model = after
  reply
}

test "a full ledger refuses just what would make it grow, alone or in a group" (seed: u64) {
  var rng = random.new(seed), keeper = in_memory()
  for _ in 0..40 { _ = answer(edit keeper.ledger, random_request(edit rng)) }

  var model = copy keeper.ledger
  requests = List.filled_by(40, _ => random_request(edit rng))
  expected = requests.map(request => answer_when_full(edit model, request))

  runtime.simulate_memory_shortage(true)
  answers = if each(false, true) {
    keeper.answer_all(requests)
  } else {
    requests.map(request => keeper.answer_in_memory([request]))
  }

  expect answers == expected and keeper.ledger.versions == model.versions
}

test "on a full ledger, commands that add nothing still share a write" {
  var ledger = Ledger()
  id = VersionId { batch: "a", number: 1 }
  for number in 0..3 { ledger.declare(id, :partition(number, 1)) }
  mends: List<Declaration> = [
    :complete(Totals { partitions: 2, rows: 9 }),
    :partition(0, 2),
    :retract(2),
    :partition(0, 3),
    :partition(1, 7),
    each(:partition(0, 2), :partition(2, 1), :complete(Totals { partitions: 2, rows: 10 })),
  ]

  runtime.simulate_memory_shortage(true)
  group = mends.map(declaration => Request.act(id, :declare(declaration)))
  expect room.count_that_fit(ledger, group, :saved) == mends.size - 1
}
