// Every version of every batch, who claimed each, and what each consumer has been told. Nothing
// here waits or uses a port.
must not panic

import ./feeds { Feeds, Message }
import ./fields { Name, Partition, VersionId }
import ./version { Declaration, Totals, Version }

// The correction of a claimed version: that claim's position, and how many there had been by then.
pub data Notice { claim_at: Size, claims_before: Size }

pub type Ledger {
  pub readonly versions: Map<VersionId, Version> = Map(),
  pub readonly queue: Deque<VersionId> = Deque(),  // Versions to hand out, in the order of release.
  pub readonly ready_count: Size = 0,  // The queue may also hold some that were since corrected.
  pub readonly claimants: Map<VersionId, Name> = Map(),  // In the order of the claims.
  pub readonly notices: List<Notice> = [],  // In the order of the corrections.
  pub readonly feeds: Feeds = Feeds(),
  most_versions: Size = 0,  // The most that `versions` has held since it last gave memory back.
  releases: ProofOnly<List<VersionId>> = proof_only([]),  // Every release so far, oldest first.
}
  // A version is handed to its one claimant, once, and to nobody else.
  claim every consumer: Name, id: VersionId {
    @feeds.times_told(consumer, :batch(id)) == if @claimants.get(id) == consumer { 1 } else { 0 }
  }

  // A superseded version's claimant is told exactly once, and there are no other notices.
  claim every consumer: Name, id: VersionId {
    is_due = @claimants.get(id) == consumer and is_superseded(@versions, id)
    @feeds.times_told(consumer, :superseded(id)) == if is_due { 1 } else { 0 }
  }

  // Nobody is handed a version that isn't released.
  claim every id, _ in @claimants { is_released(@versions, id) }

  // A later version exists only to supersede one that was released.
  claim every id, _ in @versions {
    id.number == 1 or is_released(@versions, VersionId { ..id, number: id.number - 1 })
  }

  // No version that's ready is lost.
  claim every id: VersionId {
    if is_ready(@versions, @claimants, id) { @queue.has(id) }
  }

  // Each release is recorded as it happens, behind all the earlier ones.
  claim every id: VersionId { @releases.has(id) == is_released(@versions, id) }
  claim every method {
    (old @releases).is_prefix_of(@releases) and @releases.size <= (old @releases).size + 1
  }

  // The queue holds only releases, and has them in their order.
  claim @releases.all_distinct(id => id)
  claim every id in @queue.items() { @releases.has(id) }
  claim is_in_order(@queue.items(), @releases)

  // Memory is set aside for just the claims that the ledger could still answer.
  claim @ready_count == @releases.count(id => is_ready(@versions, @claimants, id))

  // A released version never changes, and a claim is never moved.
  claim every method {
    every id, version in old @versions {
      if version.is_released() { @versions.get(id) == version }
    }
  }
  claim every method {
    every id, consumer in old @claimants { @claimants.get(id) == consumer }
  }

  // A correction is never undone, so nobody is handed data that was withdrawn.
  claim every method {
    every id: VersionId {
      if is_superseded(old @versions, id) { is_superseded(@versions, id) }
    }
  }

  // A message keeps its number, so a consumer that resumes neither misses one nor gets one twice.
  claim every method {
    every consumer: Name { (old @feeds).of(consumer).is_prefix_of(@feeds.of(consumer)) }
  }

spec fn is_released(versions: Map<VersionId, Version>, id: VersionId) -> Bool {
  versions.get(id) is some(version) and version.is_released()
}

spec fn is_superseded(versions: Map<VersionId, Version>, id: VersionId) -> Bool {
  id.next() is some(next) and versions.has(next)
}

spec fn is_ready(
  versions: Map<VersionId, Version>,
  claimants: Map<VersionId, Name>,
  id: VersionId,
) -> Bool {
  is_released(versions, id) and not claimants.has(id) and not is_superseded(versions, id)
}

spec fn place_in(releases: [VersionId], id: VersionId) -> Int { releases.find(id) else -1 }

spec fn is_in_order(ids: [VersionId], releases: [VersionId]) -> Bool {
  every earlier in 0..ids.size, later in earlier + 1..ids.size {
    place_in(releases, ids[earlier]) < place_in(releases, ids[later])
  }
}

// Of the versions that are ready, the one that was released first.
pub spec fn Ledger.oldest_ready(self) -> VersionId? {
  @releases.first_where(id => is_ready(@versions, @claimants, id))
}

// What a producer declared of that version, if it's been released.
pub spec fn Ledger.released_totals(self, id: VersionId) -> Totals? {
  if @versions.get(id) is some(version) and version.is_released() {
    version.tally.declared
  } else {
    none
  }
}

// Whether that version is as it was in `earlier`, with the declaration recorded.
pub spec fn Ledger.has_recorded(
  self,
  earlier: Ledger,
  id: VersionId,
  declaration: Declaration,
) -> Bool {
  before = earlier.versions.get(id) else Version()
  @versions.get(id) is some(after) and after.records(before, declaration)
}

// Whether no more is known of that version than before its first declaration.
pub spec fn Ledger.has_forgotten(self, id: VersionId) -> Bool {
  match @versions.get(id) {
    some(version) => id.number > 1 and version.is_blank()
    none => id.number == 1
  }
}

// Whether that version has been superseded since `earlier`.
pub spec fn Ledger.has_corrected(self, earlier: Ledger, id: VersionId) -> Bool {
  is_superseded(@versions, id) and not is_superseded(earlier.versions, id)
}

// Whether nothing has happened since `earlier`, though memory may have been freed: spare room in
// the versions' tables, or places in the queue that no claim could get.
pub spec fn Ledger.is_same_as(self, earlier: Ledger) -> Bool {
  @versions == earlier.versions
    and identical(self, Ledger { ..earlier, versions: @versions, queue: @queue })
}

pub table Refusal | reason: Str {
  unknown         | "there's no such version"
  released        | "a released version can't change"
  unreleased      | "only a released version can be corrected"
  superseded      | "that version has already been corrected"
  full            | "the ledger has no room for it"
}

pub type Stage =
  | open      // It hasn't been declared complete.
  | waiting   // Fewer partitions have arrived than were declared.
  | mismatch  // Enough have arrived, but not the right ones, or their rows don't add up.
  | released
  | claimed
  | superseded

pub data Status { stage: Stage, partitions: Size, rows: i128, declared: Totals?, claimant: Name? }

// Whether the status is true of that version.
pub spec fn Ledger.describes(self, status: Status, id: VersionId) -> Bool {
  version = @versions.get(id) else return false
  has_stage = match status.stage {
    :open => version.tally.declared is none
    :waiting => version.tally.declared is some(totals) and status.partitions < totals.partitions
    :mismatch => version.tally.declared is some(totals)
      and status.partitions >= totals.partitions
      and not version.is_released()
    :released => is_ready(@versions, @claimants, id)
    :claimed => @claimants.has(id) and not is_superseded(@versions, id)
    :superseded => is_superseded(@versions, id)
  }

  has_stage
    and status.partitions == version.partitions.size
    and status.rows == version.partitions.values().sum()
    and status.declared == version.tally.declared
    and status.claimant == @claimants.get(id)
}

// Nobody is told that a version is out unless its counts are the declared ones, or that it's held
// back if it isn't. This would catch a slip that `status` and `describes` shared.
pub proof fn Ledger.misleads_nobody(self, status: Status, id: VersionId) {
  require @describes(status, id)
  claim (status.stage is :released | :claimed | :superseded) == is_released(@versions, id)
  claim if is_released(@versions, id) {
    status.declared is some(totals)
      and status.partitions == totals.partitions
      and status.rows == totals.rows
  }
}

// A feed has a BATCH only for a version that's released.
pub proof fn Ledger.tells_of_releases(self, consumer: Name) {
  claim every message in @feeds.of(consumer) {
    if message is :batch(id) { @released_totals(id) is not none }
  }
}

// After a discard, a version's next declaration is all that it holds. So it's released then only if
// it's declared to be empty, whatever the failed run had written.
pub proof fn Ledger.starts_afresh(self, discarded: Ledger, id: VersionId, first: Declaration) {
  require discarded.has_forgotten(id), @has_recorded(discarded, id, first)
  claim @versions.get(id) is some(version) and version.records(Version(), first)
  claim if is_released(@versions, id) { first == :complete(Totals { partitions: 0, rows: 0 }) }
}

// This is why sums of the count can't overflow.
pub proof fn Ledger.bounds_ready_count(self) {
  claim @ready_count <= @versions.size

  pigeonhole(@releases, id => id, @versions.keys())
}

pub fn Ledger.new() -> Ledger { Ledger {} }

pub fn Ledger.size(self) -> Size { @versions.size }

pub fn Ledger.partition_count(self, id: VersionId) -> Size {
  @versions.get(id)?.partitions.size else 0
}

pub fn Ledger.has_partition(self, id: VersionId, number: Partition) -> Bool {
  @versions.get(id) is some(version) and version.partitions.has(number)
}

// Whether `declare` would do anything, as opposed to refusing or hearing it again.
pub fn Ledger.would_declare(self, id: VersionId, declaration: Declaration) -> Bool {
  version = @versions.get(id) else return may_create(id, declaration)
  not version.is_released() and not version.agrees_with(declaration)
}

// Whether `declare` would add a version or a partition, or release a version.
pub spec fn Ledger.would_grow(self, id: VersionId, declaration: Declaration) -> Bool {
  version = @versions.get(id) else return may_create(id, declaration)
  version.would_grow(declaration)
}

pub fn Ledger.would_correct(self, id: VersionId) -> Bool {
  @stage(id) is :released | :claimed and id.next() is not none
}

pub fn Ledger.would_discard(self, id: VersionId) -> Bool {
  version = @versions.get(id) else return false
  not version.is_released() and not is_blank_correction(id, version)
}

// Whether it's a later version that holds nothing, just as its correction made it. Unlike a blank
// first version, it exists without any declaration, and a discard leaves it in place.
pub fn is_blank_correction(id: VersionId, version: Version) -> Bool {
  id.number > 1 and not version.has_declarations()
}

// A batch's first PARTITION or COMPLETE creates its version 1. Only `correct` creates others.
pub fn may_create(id: VersionId, declaration: Declaration) -> Bool {
  id.number == 1 and declaration is not :retract(_)
}

pub fn Ledger.declare(edit self, id: VersionId, declaration: Declaration) {
  // It's refused only if it would change a released version, or there's no version to take it.
  claim match (old @versions).get(id) {
    some(before) if before.is_released() and not before.records(before, declaration) =>
      fails Refusal.released
    none if id.number > 1 or declaration is :retract(_) => fails Refusal.unknown
    else => succeeds
  }

  // The version keeps all else that was declared of it, and no other version is touched.
  claim if succeeds { @has_recorded(old self, id, declaration) }
  claim every other: VersionId {
    other == id or @versions.get(other) == (old @versions).get(other)
  }

  claim identical(@claimants, old @claimants) and identical(@feeds, old @feeds)
  claim if fails { identical(self, old self) }
  claim if not (old self).would_declare(id, declaration) { identical(self, old self) }
  claim (old self).would_grow(id, declaration)
    == (@size() > (old self).size()
      or @partition_count(id) > (old self).partition_count(id)
      or @ready_count > old @ready_count)

  proof @bounds_ready_count()
  if not @versions.has(id) and not may_create(id, declaration) { fail Refusal.unknown }
  edit version = @versions.get_or_insert(id, Version())
  if version.agrees_with(declaration) { return }
  if version.is_released() { fail Refusal.released }

  version.declare(declaration)
  if version.is_released() {
    @queue.push_back(id)
    @ready_count += 1
    @releases = proof_only(@releases + [id])
  }
}

// Forgets all that was declared of a version that hasn't been released.
pub fn Ledger.discard(edit self, id: VersionId) {
  claim match (old @versions).get(id) {
    some(before) if before.is_released() => fails Refusal.released
    some(_) => succeeds and @has_forgotten(id)
    none => fails Refusal.unknown
  }

  // No other version is touched, and consumers can't tell that it happened.
  claim every other: VersionId {
    other == id or @versions.get(other) == (old @versions).get(other)
  }

  claim identical(@claimants, old @claimants) and identical(@feeds, old @feeds)
  claim identical(@releases, old @releases) and identical(@queue, old @queue)
  claim if fails { identical(self, old self) }
  claim if not (old self).would_discard(id) { @is_same_as(old self) }

  version = @versions.get(id) else fail Refusal.unknown
  if version.is_released() { fail Refusal.released }

  if id.number == 1 {
    @most_versions = max(@most_versions, @versions.size)
    @versions.swap_remove(id)
    if @versions.size <= @most_versions / 2 {
      @versions.shrink_to_fit()
      @most_versions = @versions.size
    }
  } else {
    // It has to stay, since it's what supersedes the one before. Even a blank one is replaced, to
    // free the table of any partitions that were retracted.
    @versions[id] = Version()
  }
}

// Gives back the memory of any partitions that a blank correction once had.
pub fn Ledger.free_table_if_blank(edit self, id: VersionId) {
  claim @is_same_as(old self)

  if @versions.get(id) is some(version) and is_blank_correction(id, version) {
    @versions[id] = Version()
  }
}

// Supersedes a released version with an empty one, which is then declared like any other.
pub fn Ledger.correct(edit self, id: VersionId) -> VersionId {
  claim if not (old @versions).has(id) {
    fails Refusal.unknown
  } else if not is_released(old @versions, id) {
    fails Refusal.unreleased
  } else if is_superseded(old @versions, id) {
    fails Refusal.superseded
  } else if id.next() is none {
    fails Refusal.full
  } else {
    succeeds and result == id.next()
  }

  // It adds one blank version, and no other version is touched.
  claim if succeeds {
    @versions.get(result) is some(added) and added.is_blank() and every other: VersionId {
      other == result or @versions.get(other) == (old @versions).get(other)
    }
  }

  // The claimant gets the notice, and nobody gets anything else.
  claim if succeeds {
    every consumer: Name {
      news: [Message] = if @claimants.get(id) == consumer { [:superseded(id)] } else { [] }
      @feeds.of(consumer) == (old @feeds).of(consumer) + news
    }
  }

  claim identical(@claimants, old @claimants)
  claim if fails { identical(self, old self) }
  claim succeeds == (old self).would_correct(id)

  version = @versions.get(id) else fail Refusal.unknown
  if not version.is_released() { fail Refusal.unreleased }
  next = id.next() else fail Refusal.full
  if @versions.has(next) { fail Refusal.superseded }

  @versions[next] = Version()
  if @claimants.position(id) is some(claim_at) {
    @notices.push(Notice { claim_at, claims_before: @claimants.size })
    @feeds.post(@claimants.value_at(claim_at), :superseded(id))
  } else {
    @ready_count -= 1

    // A snapshot corrects each such version right after its release, so none of those pile up.
    if @queue.last() == id { _ = @queue.pop_back() }
  }

  next
}

// Returns the version that the next claim will get, and drops any ahead of it that can't be
// claimed.
pub fn Ledger.next_ready(edit self) -> VersionId? {
  claim result == (old self).oldest_ready()
  claim identical(self, Ledger { ..old self, queue: @queue })

  while @queue.first() is some(id) {
    invariant is_in_order(@queue.items(), @releases)

    if @stage(id) is :released {
      proof first_ready_in_order(@queue.items(), @releases, @versions, @claimants)
      return id
    }

    _ = @queue.pop_front()
  }

  none
}

proof fn first_ready_in_order(
  queue: [VersionId],
  releases: [VersionId],
  versions: Map<VersionId, Version>,
  claimants: Map<VersionId, Name>,
) {
  require is_in_order(queue, releases), queue.size > 0
  require is_ready(versions, claimants, queue[0]), releases.has(queue[0])
  require every id in releases {
    if is_ready(versions, claimants, id) { queue.has(id) }
  }

  claim releases.first_where(id => is_ready(versions, claimants, id)) == queue[0]
}

// Hands the consumer the oldest version that's ready, or returns none if there isn't one.
pub fn Ledger.claim_next(edit self, consumer: Name) -> VersionId? {
  claim result == (old self).oldest_ready()

  // It hands out that version alone, and changes none.
  claim every id: VersionId {
    @claimants.get(id) == if result == id { consumer } else { (old @claimants).get(id) }
  }

  claim every reader: Name {
    news: [Message] = if result is some(id) and reader == consumer { [:batch(id)] } else { [] }
    @feeds.of(reader) == (old @feeds).of(reader) + news
  }

  claim identical(@versions, old @versions)
  claim if (old @ready_count) == 0 { @is_same_as(old self) }

  id = try @next_ready()
  @claimants[id] = consumer
  @ready_count -= 1
  @feeds.post(consumer, :batch(id))
  id
}

pub fn Ledger.status(self, id: VersionId) -> Status {
  claim if @versions.has(id) { succeeds } else { fails Refusal.unknown }
  claim if succeeds { @describes(result, id) }

  version = @versions.get(id) else fail Refusal.unknown
  Status {
    stage: @stage(id),
    partitions: version.partitions.size,
    rows: version.tally.rows,
    declared: version.tally.declared,
    claimant: @claimants.get(id),
  }
}

pub fn Ledger.stage(self, id: VersionId) -> Stage {
  version = @versions.get(id) else return :open
  if id.next() is some(next) and @versions.has(next) { return :superseded }
  if @claimants.has(id) { return :claimed }
  if version.is_released() { return :released }
  totals = version.tally.declared else return :open
  if version.partitions.size < totals.partitions { :waiting } else { :mismatch }
}
