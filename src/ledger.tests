import random

const orders = VersionId { batch: "orders", number: 1 }

fn complete(partitions: Int, rows: Int) -> Declaration { :complete(Totals { partitions, rows }) }

// Makes the declarations in a new ledger, and returns the stage after each.
fn stages(declarations: [Declaration]) -> List<Stage> {
  var ledger = Ledger(), seen = List<Stage>()
  for declaration in declarations {
    ledger.declare(orders, declaration)
    seen.push(ledger.status(orders).stage)
  }

  seen
}

// COMPLETE may come first or last.
expect stages([:partition(1, 4), :partition(0, 6), complete(2, 10)]) == [:open, :open, :released]

expect stages([complete(2, 10), :partition(1, 4), :partition(0, 6)])
  == [:waiting, :waiting, :released]

expect stages([complete(0, 0)]) == [:released]
expect stages([complete(0, 1)]) == [:mismatch]

// The right total doesn't make up for a missing partition, even an empty one.
expect stages([complete(2, 10), :partition(0, 10), :partition(1, 0)])
  == [:waiting, :waiting, :released]

// Neither a repeated partition nor one that's out of range stands in for a missing one.
expect stages([complete(2, 10), :partition(0, 5), :partition(0, 5)]).last() == :waiting
expect stages([complete(2, 10), :partition(0, 5), :partition(2, 5)]).last() == :mismatch
expect stages([:partition(0, 10), :partition(1, 0), complete(1, 10)]).last() == :mismatch

// Either side of a mismatch can be declared again.
expect stages([:partition(0, 9), complete(1, 10), :partition(0, 10)])
  == [:open, :mismatch, :released]

expect stages([:partition(0, 9), complete(1, 10), complete(1, 9)]) == [:open, :mismatch, :released]

// A partition that was declared by mistake holds the version back until it's retracted.
expect stages([:partition(7, 3), :partition(0, 10), complete(1, 10), :retract(6), :retract(7)])
  == [:open, :open, :mismatch, :mismatch, :released]

// Partitions that were numbered from 1 are mended in the same way.
expect stages([:partition(1, 5), :partition(2, 5), complete(2, 10), :partition(0, 5), :retract(2)])
  == [:open, :open, :mismatch, :mismatch, :released]

expect stages([:retract(0)]) fails :unknown
expect Ledger().status(orders) fails :unknown

test "rows that would wrap around to the total don't match it" {
  most = Int.max_value()
  expect stages([:partition(0, most), :partition(1, most), :partition(2, 3), complete(3, 1)]).last()
    == :mismatch
}

test "a released version accepts a retry, and refuses a change" {
  var ledger = Ledger()
  for _ in 0..2 {
    ledger.declare(orders, :partition(0, 10))
    ledger.declare(orders, complete(1, 10))
  }

  before = copy ledger
  change: Declaration =
    each(:partition(0, 11), :partition(1, 0), complete(2, 10), complete(1, 11), :retract(0))
  expect ledger.declare(orders, change) fails :released
  expect ledger.versions == before.versions and ledger.queue == before.queue
  expect ledger.claimants == before.claimants and ledger.feeds == before.feeds
}

fn first(batch: Str) -> VersionId { VersionId { batch, number: 1 } }

fn Ledger.release(edit self, id: VersionId) { @declare(id, complete(0, 0)) }

test "versions are handed out once each, in the order of their release" {
  var ledger = Ledger()
  ledger.declare(first("slow"), complete(1, 5))
  expect ledger.claim_next("ann") is none

  ledger.release(first("quick"))
  ledger.declare(first("slow"), :partition(0, 5))
  expect ledger.claim_next("ann") == first("quick")

  ledger.release(first("quick"))  // A retry doesn't put it back.
  expect ledger.claim_next("bo") == first("slow")
  expect ledger.claim_next("bo") is none

  expect ledger.feeds.of("ann") == [:batch(first("quick"))]
  expect ledger.feeds.of("bo") == [:batch(first("slow"))]
  expect ledger.status(first("slow")) is Status { stage: :claimed, claimant: some("bo"), .. }
}

test "each correction tells the claimant of that version, once" {
  var ledger = Ledger()
  ledger.release(orders)
  _ = ledger.claim_next("ann")
  second = ledger.correct(orders)
  expect ledger.correct(orders) fails :superseded
  expect ledger.correct(second) fails :unreleased
  expect ledger.claim_next("bo") is none

  ledger.release(second)
  _ = ledger.claim_next("bo")
  expect ledger.correct(second).number == 3
  expect ledger.feeds.of("ann") == [:batch(orders), :superseded(orders)]
  expect ledger.feeds.of("bo") == [:batch(second), :superseded(second)]
}

test "a version that's corrected before it's claimed is never handed out" {
  var ledger = Ledger()
  for batch in ["a", "b", "c"] { ledger.release(first(batch)) }
  second = ledger.correct(first("b"))
  ledger.release(second)
  for _ in 0..4 { _ = ledger.claim_next("ann") }
  expect ledger.feeds.of("ann") == [:batch(first("a")), :batch(first("c")), :batch(second)]
}

test "a declaration can't supersede a version" {
  var ledger = Ledger()
  ledger.release(orders)
  declaration: Declaration = each(:partition(0, 1), complete(0, 0), :retract(0))
  expect ledger.declare(VersionId { ..orders, number: each(2, 3) }, declaration) fails :unknown
  expect ledger.claim_next("ann") == orders
}

// Left in place, the first run's partition 1 and totals would release the rerun at its first step.
test "nothing from before a discard counts toward a release" {
  var ledger = Ledger(), id = copy orders
  if each(false, true) {
    ledger.release(orders)
    id = ledger.correct(orders)
  }

  ledger.declare(id, :partition(1, 5))
  ledger.declare(id, complete(2, 10))
  ledger.discard(id)
  ledger.declare(id, :partition(0, 5))
  expect ledger.status(id) is Status { stage: :open, partitions: 1, rows: 5, declared: none, .. }
  ledger.declare(id, complete(2, 10))
  expect ledger.claim_next("ann") is none

  ledger.declare(id, :partition(1, 5))
  expect ledger.claim_next("ann") == id
}

test "a discard doesn't undo a correction" {
  var ledger = Ledger()
  ledger.release(orders)
  is_claimed = each(false, true)
  if is_claimed { _ = ledger.claim_next("ann") }
  second = ledger.correct(orders)
  corrected = copy ledger

  ledger.declare(second, complete(1, 5))
  for _ in 0..2 {
    ledger.discard(second)
    expect ledger.versions == corrected.versions and ledger.feeds == corrected.feeds
  }

  expect ledger.discard(orders) fails :released
  expect ledger.correct(orders) fails :superseded
  expect ledger.claim_next("bo") is none
}

// ## A plain model, written from the spec

type Few = Int where 0 <= it <= 2  // With so few values, random steps often meet.
type Target = a1 | a2 | a3 | b1 | another(batch: u8, corrections: Few)

type Step =
  | write(Target, partition: Few, rows: Few)
  | finish(Target, partitions: Few, rows: Few)
  | retract(Target, partition: Few)
  | discard(Target)
  | correct(Target)
  | claim_next(consumer: Few)

fn Target.id(self) -> VersionId {
  match self {
    :a1 => VersionId { batch: "a", number: 1 }
    :a2 => VersionId { batch: "a", number: 2 }
    :a3 => VersionId { batch: "a", number: 3 }
    :b1 => VersionId { batch: "b", number: 1 }
    :another(batch, corrections) => VersionId { batch: "n{batch}", number: 1 + corrections }
  }
}

data Sheet {
  rows: List<Int?> = [none, none, none],
  totals: (Int, Int)? = none,
  claimant: Int? = none,
  is_corrected: Bool = false,
}

fn Sheet.is_whole(self) -> Bool {
  (partitions, rows) = @totals else return false
  @rows[..partitions].all(count => count is not none)
    and @rows[partitions..].all(count => count is none)
    and @rows.sum(count => count else 0) == rows
}

data Model {
  sheets: Map<VersionId, Sheet> = Map(),
  released: List<VersionId> = [],
  feeds: List<List<feeds.Message>> = [[], [], []],
}

// Each of these returns whether the step is accepted.
fn Model.change(edit self, id: VersionId, make_edit: fn(edit Sheet)) -> Bool {
  if id.number > 1 and not @sheets.has(id) { return false }
  before = @sheets.get(id) else Sheet {}
  var after = copy before
  make_edit(edit after)
  if before.is_whole() { return after == before }
  if after.is_whole() { @released.push(id) }
  @sheets[id] = after
  true
}

// What's left is what there was before the first declaration: nothing, unless a correction made it.
fn Model.discard(edit self, id: VersionId) -> Bool {
  sheet = @sheets.get(id) else return false
  if sheet.is_whole() { return false }
  @sheets.retain((other, _) => other != id)
  if id.number > 1 { @sheets[id] = Sheet {} }
  true
}

fn Model.correct(edit self, id: VersionId) -> Bool {
  edit sheet = @sheets.get(id) else return false
  if not sheet.is_whole() or sheet.is_corrected { return false }
  sheet.is_corrected = true
  if sheet.claimant is some(claimant) { @feeds[claimant].push(:superseded(id)) }
  @sheets[VersionId { batch: id.batch, number: id.number + 1 }] = Sheet {}
  true
}

fn Model.claim_next(edit self, consumer: Int) -> Bool {
  for id in @released {
    edit sheet = @sheets.get(id) else panic("it was released")
    if sheet.claimant is none and not sheet.is_corrected {
      sheet.claimant = consumer
      @feeds[consumer].push(:batch(id))
      return true
    }
  }

  false
}

fn Model.accepts(edit self, step: Step) -> Bool {
  match step {
    :write(to, at, rows) => @change(to.id(), sheet => { sheet.rows[at] = rows })
    :finish(to, count, rows) => @change(to.id(), sheet => { sheet.totals = (count, rows) })
    :retract(to, at) =>
      @sheets.has(to.id()) and @change(to.id(), sheet => { sheet.rows[at] = none })
    :discard(to) => @discard(to.id())
    :correct(to) => @correct(to.id())
    :claim_next(consumer) => @claim_next(consumer)
  }
}

fn Ledger.accepts(edit self, step: Step) -> Bool {
  {
    match step {
      :write(to, at, rows) => @declare(to.id(), :partition(at, rows))
      :finish(to, count, rows) => @declare(to.id(), complete(count, rows))
      :retract(to, at) => @declare(to.id(), :retract(at))
      :discard(to) => @discard(to.id())
      :correct(to) => _ = @correct(to.id())
      :claim_next(consumer) => return @claim_next("c{consumer}") is not none
    }
  } catch _ {
    return false
  }

  true
}

fn Sheet.stage(self) -> Stage {
  (partitions, _) = @totals else return :open
  if @is_corrected { return :superseded }
  if @claimant is not none { return :claimed }
  if @is_whole() { return :released }
  if @rows.count(count => count is not none) < partitions { :waiting } else { :mismatch }
}

fn compare_with_model(steps: [Step]) {
  var ledger = Ledger(), model = Model {}
  for step in steps {
    expect ledger.accepts(step) == model.accepts(step)
    for consumer, feed in model.feeds { expect ledger.feeds.of("c{consumer}") == feed }
    expect ledger.size() == model.sheets.size
    for id, sheet in model.sheets {
      status = ledger.status(id)
      expect status.stage == sheet.stage()
      expect status.declared.map(totals => (Int(totals.partitions), Int(totals.rows)))
        == sheet.totals
      expect status.claimant == sheet.claimant.map(consumer => "c{consumer}")
      expect status.partitions == sheet.rows.count(count => count is not none)
      expect status.rows == sheet.rows.sum(count => count else 0)
    }
  }
}

test "the ledger agrees with a plain model" (steps: List<Step>) { compare_with_model(steps) }

// Generated steps seldom have more than two versions ready at once. These release faster than they
// claim, so a long queue builds up, with corrected versions in the middle of it.
test "it also agrees over a long run of many batches" (seed: u64) {
  var rng = random.new(seed), steps = List<Step>()
  for _ in 0..240 {
    target = Target.another(u8(rng.below(24)), rng.below(3))
    steps.push(match rng.below(14) {
      0 => :write(target, 0, rng.below(2))
      1 => :finish(target, 1, 1)
      2 => :retract(target, 0)
      3..=5 => :correct(target)
      6 => :claim_next(rng.below(3))
      7 | 8 => :discard(target)
      else => :finish(target, 0, 0)
    })
  }

  compare_with_model(steps + List.filled_by(24, at => Step.claim_next(at % 3)))
}
