// Which requests a full ledger can still take.
import ./calls { Request }
import ./fields { VersionId }
import ./ledger { Ledger, may_create }
import ./version { Draft }

// Correcting a version that's ready takes only what was set aside for its claim.
pub spec fn needs_room(ledger: Ledger, request: Request) -> Bool {
  match request {
    :act(id, :declare(declaration)) => ledger.would_grow(id, declaration)
    :act(id, :correct) => ledger.stage(id) is :claimed
    :act(_, :status | :discard) | :claim_next(_) | :read_feed(_, _, _) => false
  }
}

// How many of the requests, from the first on, are sure to need no room if they're run in order.
// Where that depends on an earlier claim, correction or discard, the count stops short.
pub fn count_without(ledger: Ledger, requests: [Request]) -> Size {
  claim never panics
  claim result <= requests.size
  claim if requests.first() is some(first) { (result == 0) == needs_room(ledger, first) }

  var drafts = Map<VersionId, Draft>(), emptied = Set<VersionId>(), has_claim = false
  for at, request in requests {
    invariant if at == 0 { drafts.is_empty() and emptied.is_empty() and not has_claim }
    invariant if at > 0 { not needs_room(ledger, requests[0]) }

    match request {
      :act(id, :declare(_)) if emptied.has(id) => return at
      :act(id, :declare(declaration)) => match ledger.versions.get(id) {
        none => if may_create(id, declaration) { return at }
        some(version) if version.is_released => {}
        some(version) => {
          adds_nothing = drafts.get_or_insert(id, version.draft()).declare(declaration)
          if not adds_nothing { return at }
        }
      }
      :act(id, :correct) => match ledger.stage(id) {
        :claimed => return at
        :released if has_claim => return at  // It may be claimed by then.
        :released => if id.next() is some(next) { emptied.add(next) }
        else => {}
      }
      :act(id, :discard) => emptied.add(id)
      :claim_next(_) => has_claim = true
      :act(_, :status) | :read_feed(_, _, _) => {}
    }
  }

  requests.size
}
