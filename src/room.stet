// What there's memory for: which requests get `ERR full`, and whether a saved ledger can open.
//
// A request goes ahead if the most that it could add, with what's set aside, stays under 70% of the
// memory limit. Failing that, it still goes ahead if it needs no room at all.
import serving
import server/config
import ./calls { Request }
import ./fields { VersionId }
import ./ledger { Ledger, may_create }
import ./version { Draft, WouldGrow }

// Generous estimates, for the longest names. test/full_can_be_claimed.stet checks them.
const claim_bytes = 1536  // It also covers a correction that comes in place of the claim.
const version_bytes = 256
const command_bytes = 2560  // All that one command can add, with what's then set aside for it.

// What a table of partitions is taken to need for each, as it doubles. It can take more than the
// first figure, and a saved ledger that overshot wouldn't open.
pub table Keeping | partition_bytes: u8 {
  in_memory       | 24
  saved           | 40
}

// How many of the requests, from the first on, the ledger has room for. That's decided before any
// is saved.
pub fn count_that_fit(ledger: Ledger, requests: [Request], keeping: Keeping) -> Size {
  claim never panics
  claim result <= requests.size

  // A request is refused only if it's first, and doesn't fit.
  claim if requests.first() is some(first) and result == 0 { needs_room(ledger, first) }

  count = count_that_fit_at_worst(ledger, requests, keeping)
  if count == requests.size { count } else { max(count, count_needing_no_room(ledger, requests)) }
}

// ## While there's room

// How many fit if each is taken to add all that it can. A version's table of partitions doubles
// when it outgrows a power of two, which takes a partition that it doesn't have yet.
fn count_that_fit_at_worst(ledger: Ledger, requests: [Request], keeping: Keeping) -> Size {
  claim never panics
  claim result <= requests.size

  // Whatever its version's size, a request that adds no partition fits while the ledger has room.
  claim if requests.first() is some(first)
      and result == 0
      and not names_new_partition(ledger, first) {
    config.has_memory_for_growth(bytes_set_aside(ledger)) returned false
  }

  var bytes = bytes_set_aside(ledger)
  var doubled = Set<VersionId>()
  for at, request in requests {
    invariant if at == 0 { bytes == bytes_set_aside(ledger) }

    :act(id, action) = request else continue
    if action is :status | :discard { continue }

    if action is :declare(:partition(number, _)) and not ledger.has_partition(id, number) {
      count = ledger.partition_count(id)
      capacity = power_of_two_from(count)
      if count + at >= capacity and doubled.add(id) {
        bytes = bytes.checked_add(capacity * keeping.partition_bytes) else return at
      }
    }

    if not config.has_memory_for_growth(bytes) { return at }
    bytes = bytes.checked_add(command_bytes) else return at + 1
  }

  requests.size
}

// Each ready version is either claimed or withdrawn, and neither is ever refused.
pub fn bytes_for_claims(ledger: Ledger) -> Int {
  proof ledger.bounds_ready_count()
  ledger.ready_count * claim_bytes
}

// Memory is set aside for the claims, and so is enough for the table of versions to double.
fn bytes_set_aside(ledger: Ledger) -> Int {
  bytes_for_claims(ledger) + ledger.size() * version_bytes
}

spec fn names_new_partition(ledger: Ledger, request: Request) -> Bool {
  :act(id, :declare(:partition(number, _))) = request else return false
  version = ledger.versions.get(id) else return true
  not version.partitions.has(number)
}

// The least power of two that isn't below the count.
fn power_of_two_from(count: Size) -> Int {
  if count <= 1 { 1 } else { 1 << (count - 1).bit_width() }
}

// ## Once the ledger is full

// Correcting a version that's ready takes only what was set aside for its claim.
spec fn needs_room(ledger: Ledger, request: Request) -> Bool {
  match request {
    :act(id, :declare(declaration)) => ledger.would_grow(id, declaration)
    :act(id, :correct) => ledger.stage(id) is :claimed
    :act(_, :status | :discard) | :claim_next(_) | :read_feed(_, _, _) => false
  }
}

// How many of the requests, from the first on, are sure to need no room if they're run in order.
// Where that depends on an earlier claim, correction or discard, the count stops short.
fn count_needing_no_room(ledger: Ledger, requests: [Request]) -> Size {
  claim never panics
  claim result <= requests.size
  claim if requests.first() is some(first) { (result == 0) == needs_room(ledger, first) }

  var drafts = Map<VersionId, Draft>(), emptied = Set<VersionId>(), has_claim = false
  for at, request in requests {
    invariant if at == 0 { drafts.is_empty() and emptied.is_empty() and not has_claim }
    invariant if at > 0 { not needs_room(ledger, requests[0]) }

    match request {
      :act(id, :declare(_)) if emptied.has(id) => return at
      :act(id, :declare(declaration)) => match ledger.versions.get(id) {
        none => if may_create(id, declaration) { return at }
        some(version) if version.is_released() => {}
        some(version) => {
          edit draft = drafts.get_or_insert(id, version.draft())
          draft.declare_without_growth(declaration) catch WouldGrow(_) { return at }
        }
      }
      :act(id, :correct) => match ledger.stage(id) {
        :claimed => return at
        :released if has_claim => return at  // It may be claimed by then.
        :released => if id.next() is some(next) { emptied.add(next) }
        else => {}
      }
      :act(id, :discard) => emptied.add(id)
      :claim_next(_) => has_claim = true
      :act(_, :status) | :read_feed(_, _, _) => {}
    }
  }

  requests.size
}

// ## At a start

// A running ledger stops growing at 70% of the limit. The other 5% is so that a full one still
// opens, however differently it falls in memory.
const percent_at_start = 75
const page_bytes = 4096  // The unit that `lasts_past` counts in.

// Whether what has been loaded so far leaves that many bytes to spare.
pub fn fits_at_start(spare_bytes: Int) -> Bool {
  not serving.lasts_past(percent_at_start, spare_bytes.ceil_div(page_bytes))
}
