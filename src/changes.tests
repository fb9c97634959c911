import random
import ./board { Board }
import ./loading
import ./version { Totals }

with Board = board.new()

fn changes_of(ledger: Ledger) -> List<Change> {
  var all = List<Change>()
  snapshot(ledger, change => all.push(change))
  all
}

fn rebuilt(ledger: Ledger) -> Ledger {
  var again = Ledger()
  for change in changes_of(ledger) { loading.replay(edit again, change) }
  again
}

fn ready(ledger: Ledger) -> List<VersionId> {
  ledger.queue.filter_map(id => if ledger.stage(id) is :released { copy id } else { none })
}

fn check_same(left: Ledger, right: Ledger) {
  expect left.versions == right.versions and left.claimants == right.claimants
  expect left.feeds == right.feeds and ready(left) == ready(right)
}

// With so few names and numbers, these often meet.
fn random_change(edit rng: random.Rng) -> Change {
  id = VersionId { batch: "b{rng.below(12)}", number: 1 + rng.below(4) }
  match rng.below(19) {
    0 | 1 => :declare(id, [:partition(rng.below(2), rng.below(2))])
    2 | 3 => :declare(id, [:complete(Totals { partitions: 1, rows: 1 })])
    4 | 5 => :declare(id, [:retract(rng.below(2))])
    6..=9 => :correct(id)
    10 | 11 => :claim_next("c{rng.below(3)}")
    12..=14 => :discard(id)
    else => :declare(id, [:complete(Totals { partitions: 0, rows: 0 })])
  }
}

test "a ledger that's rebuilt from snapshots keeps pace with one that never is" (seed: u64) {
  var rng = random.new(seed), steady = Ledger(), restarted = Ledger()
  for _ in 0..12 {
    for _ in 0..30 {
      change = random_change(edit rng)
      loading.replay(edit steady, change)
      loading.replay(edit restarted, change)
    }

    restarted = rebuilt(restarted)
    check_same(restarted, steady)
  }
}

// What's set aside for claims, and what the queue itself takes, both count against the memory
// limit.
test "a snapshot never makes a ledger need more room" (seed: u64) {
  var rng = random.new(seed), steady = Ledger(), restarted = Ledger()
  for step in 0..360 {
    change = random_change(edit rng)
    loading.replay(edit steady, change)
    loading.replay(edit restarted, change)
    if step % 30 == 0 { restarted = rebuilt(restarted) }

    expect restarted.queue.size <= steady.queue.size
    expect restarted.ready_count == ready(steady).size
  }
}

const orders = VersionId { batch: "orders", number: 1 }

test "a version whose only partition was retracted still exists" {
  var ledger = Ledger()
  ledger.declare(orders, :partition(3, 5))
  ledger.declare(orders, :retract(3))
  check_same(rebuilt(ledger), ledger)
}

test "a blank correction comes back without any declaration of its own" {
  var ledger = Ledger()
  ledger.declare(orders, :complete(Totals { partitions: 0, rows: 0 }))
  if each(false, true) { _ = ledger.claim_next("ann") }
  second = ledger.correct(orders)
  ledger.declare(second, :partition(3, 5))
  ledger.declare(second, :retract(3))
  check_same(rebuilt(ledger), ledger)
  expect not changes_of(ledger).any(change => change is :declare(id, _) and id == second)
}

test "a batch's versions come back, whichever of them were claimed" (is_claimed: [Bool; 5]) {
  var ledger = Ledger(), id = copy orders
  for was_claimed in is_claimed {
    ledger.declare(id, :complete(Totals { partitions: 0, rows: 0 }))
    if was_claimed { _ = ledger.claim_next("ann") }
    check_same(rebuilt(ledger), ledger)
    id = ledger.correct(id)
    check_same(rebuilt(ledger), ledger)
  }
}

test "a large version is saved in pieces, and one with a partition too many stays held back" {
  count = each(piece_size - 1, piece_size, piece_size + 1, 2 * piece_size)
  var ledger = Ledger()
  for number in 0..count + each(0, 1) { ledger.declare(orders, :partition(number, 0)) }
  ledger.declare(orders, :complete(Totals { partitions: count, rows: 0 }))
  check_same(rebuilt(ledger), ledger)
  expect changes_of(ledger).all(change => change.weight() <= piece_size + 1)
}
