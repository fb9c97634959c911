// What a connection can ask of the ledger's owner, and the calls that ask it.
import server/listener { EndReason }
import server/mailbox
import ./fields { Name, VersionId }
import ./protocol { Action }
import ./replies

pub type Request =
  | act(VersionId, Action)
  | claim_next(Name)
  | read_feed(consumer: Name, from: Int, to: Int)

pub type Reply = lines(Text) | claimed(Bool) | unsaved | out_of_range

// Several actions get one reply, with a line for each.
pub type Call = one(Request) | actions(List<Request>)

pub shared port Requests = mailbox.Mailbox<Call, Reply>

// Returns the reply to send.
pub fn act(id: VersionId, action: Action) -> Text { text_of(call(:one(:act(id, action)))) }

// Runs the actions in order, and returns the replies to send.
pub fn act_all(take actions: List<Request>) -> Text { text_of(call(:actions(actions))) }

pub fn text_of(take reply: Reply) -> Text {
  match take reply {
    :lines(text) => text
    :unsaved => replies.storage
    :claimed(_) | :out_of_range => panic("an action is answered with a line")
  }
}

// After `claimed`, the version is in the consumer's feed.
pub type ClaimOutcome = claimed | none_ready | unsaved

pub fn claim_next(consumer: Name) -> ClaimOutcome {
  match call(:one(:claim_next(consumer))) {
    :claimed(true) => :claimed
    :claimed(false) => :none_ready
    :unsaved => :unsaved
    :lines(_) | :out_of_range => panic("that isn't an answer to a claim")
  }
}

// Returns the lines for the positions `from..to` of the consumer's feed.
pub fn read_feed(consumer: Name, from: Int, to: Int) -> Text {
  :lines(text) = call(:one(:read_feed(consumer, from, to))) else panic("those messages exist")
  text
}

// A call fails only if this connection is being stopped. The owner may still apply the request, so
// there's no true reply to give.
fn call(take asked: Call) -> Reply {
  mailbox.call(Requests, asked) catch _ { fail EndReason.aborted }
}
