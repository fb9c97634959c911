// Which requests a full ledger can still take.
import ./ledger { Ledger }
import ./owner { Request }

// How many of the requests, from the first on, are sure to need no more room than the ledger has
// set aside, if they're run in order.
pub fn count_without(ledger: Ledger, requests: [Request]) -> Size {
  claim never panics
  claim result <= requests.size

  var has_claim = false
  for at, request in requests {
    match request {
      :act(_, :declare(_)) => return at
      :act(id, :correct) => match ledger.stage(id) {
        :claimed => return at
        :released if has_claim => return at  // It may be claimed by then.
        else => {}
      }
      :claim_next(_) => has_claim = true
      :act(_, :status | :discard) | :read_feed(_, _, _) => {}
    }
  }

  requests.size
}
