// The one task that holds the ledger. It applies requests in the order that they arrive. With a
// journal, it saves each change before it makes it, so the ledger never holds what a crash could
// undo, and a failed save leaves nothing to take back.
import server/config
import server/listener { EndReason }
import server/mailbox
import ./board { Board }
import ./changes { Change }
import ./fields { Name, VersionId }
import ./journal { Journal }
import ./ledger { Ledger, Refusal }
import ./protocol { Action }
import ./replies

// Generous estimates, for the longest names. test/full.stet checks them.
const claim_bytes = 1536
const version_bytes = 256
const partition_bytes = 24

pub type Request =
  | act(VersionId, Action)
  | claim_next(Name)
  | read_feed(consumer: Name, from: Int, to: Int)

pub type Reply = lines(Text) | claimed(Bool) | unsaved | out_of_range

pub shared port Requests = mailbox.Mailbox<Request, Reply>

// ## Calls from connections

// Returns the reply to send.
pub fn act(id: VersionId, action: Action) -> Text {
  match call(:act(id, action)) {
    :lines(text) => text
    :unsaved => replies.storage
    :claimed(_) | :out_of_range => panic("an action is answered with a line")
  }
}

// After `claimed`, the version is in the consumer's feed.
pub type ClaimOutcome = claimed | none_ready | unsaved

pub fn claim_next(consumer: Name) -> ClaimOutcome {
  match call(:claim_next(consumer)) {
    :claimed(true) => :claimed
    :claimed(false) => :none_ready
    :unsaved => :unsaved
    :lines(_) | :out_of_range => panic("that isn't an answer to a claim")
  }
}

// Returns the lines for the positions `from..to` of the consumer's feed.
pub fn read_feed(consumer: Name, from: Int, to: Int) -> Text {
  :lines(text) = call(:read_feed(consumer, from, to)) else panic("those messages exist")
  text
}

// A call fails only if this connection is being stopped. The owner may still apply the request, so
// there's no true reply to give.
fn call(take request: Request) -> Reply {
  mailbox.call(Requests, request) catch _ { fail EndReason.aborted }
}

// ## The owner

pub unique type Owner { ledger: Ledger = Ledger(), journal: Journal? = none }

pub fn in_memory() -> Owner { Owner {} }

// Loads the ledger that's saved in the folder, and posts its news on the board.
pub fn open(folder: Path) -> Owner {
  var ledger = Ledger()
  found = journal.read(folder, change => replay(edit ledger, change))
  Owner { ledger, journal: found.open() }
}

// Serves requests until it's canceled.
pub fn Owner.run(edit self) {
  mailbox.serve(Requests, request => @save_and_answer(request))
  if @journal is some(disk) { disk.sync_count() }
}

fn Owner.save_and_answer(edit self, request: Request) -> Reply {
  if not has_room(@ledger, request) { return :lines(replies.refusal(:full)) }
  if edit @journal is some(disk) and would_change(@ledger, request) {
    if not disk.save([request].filter_map(change_for)) { return :unsaved }
  }

  answer(edit @ledger, request)
}

fn would_change(ledger: Ledger, request: Request) -> Bool {
  match request {
    :act(id, :declare(declaration)) => ledger.would_declare(id, declaration)
    :act(id, :correct) => ledger.would_correct(id)
    :claim_next(_) => ledger.queue_size() > 0
    :act(_, :status) | :read_feed(_, _, _) => false
  }
}

fn change_for(request: Request) -> Change? {
  match request {
    :act(id, :declare(declaration)) => :declare(id, [declaration])
    :act(id, :correct) => :correct(id)
    :claim_next(consumer) => :claim_next(consumer)
    :act(_, :status) | :read_feed(_, _, _) => none
  }
}

// A saved change goes the same way as the request that it came from.
pub fn replay(edit ledger: Ledger, change: Change) {
  match change {
    :declare(id, declarations) => for declaration in declarations {
      _ = answer(edit ledger, :act(id, :declare(declaration)))
    }
    :correct(id) => _ = answer(edit ledger, :act(id, :correct))
    :claim_next(consumer) => _ = answer(edit ledger, :claim_next(consumer))
  }
}

// What this does to the ledger mustn't depend on anything else, or a replay could differ.
fn answer(edit ledger: Ledger, request: Request) -> Reply {
  claim never panics  // A panic here would end the server, and lose the ledger.

  // Nothing that was posted is lost, so no request can undo a claim or a notice.
  claim every consumer: Name {
    (old ledger).feeds.of(consumer).is_prefix_of(ledger.feeds.of(consumer))
  }

  // The board hears of each feed that grows, which wakes its consumer, and hears only true sizes.
  claim every consumer: Name {
    if ledger.feeds.of(consumer).size > (old ledger).feeds.of(consumer).size {
      any Board.set_feed_size(told, _) returned _ { told == consumer }
    }
  }

  claim every Board.set_feed_size(consumer, size) returned _ {
    size == ledger.feeds.of(consumer).size
  }

  // It also hears whether there's a version for the consumer at the front of the line.
  claim last Board.set_has_ready(has_ready) returned _
    and has_ready == (ledger.oldest_ready() is not none)

  claim match request {
    :act(_, _) => result is :lines(_)
    :claim_next(consumer) => match (old ledger).oldest_ready() {
      some(id) => result == :claimed(true)
        and ledger.feeds.of(consumer) == (old ledger).feeds.of(consumer) + [:batch(id)]
      none => result == :claimed(false)
    }
    :read_feed(consumer, from, to) => if 0 <= from <= to <= (old ledger).feeds.of(consumer).size {
      result is :lines(text) and text.bytes == lines_of(old ledger, consumer, from, to)
    } else {
      result is :out_of_range
    }
  }

  reply: Reply = match request {
    :act(id, action) => :lines(apply(edit ledger, id, action) catch why { replies.refusal(why) })
    :claim_next(consumer) => {
      has_claimed = ledger.claim_next(consumer) is not none
      if has_claimed { announce_feed(ledger, consumer) }
      :claimed(has_claimed)
    }
    :read_feed(consumer, from, to) if 0 <= from <= to <= ledger.feeds.of(consumer).size =>
      :lines(page(ledger, consumer, from, to))
    :read_feed(_, _, _) => :out_of_range  // The caller has a bug, so it's the one to panic.
  }

  // The proof is much quicker in two parts, before and after the queue is trimmed.
  prove every consumer: Name {
    (old ledger).feeds.of(consumer).is_prefix_of(ledger.feeds.of(consumer))
  }

  Board.set_has_ready(ledger.next_ready() is not none)
  reply
}

// Each message in that range of the feed, once and in order, and numbered by its place there.
spec fn lines_of(ledger: Ledger, consumer: Name, from: Int, to: Int) -> [u8] {
  require 0 <= from <= to <= ledger.feeds.of(consumer).size

  feed = ledger.feeds.of(consumer)
  range_list(from, to).flat_map(at => replies.line_for(ledger, at + 1, feed[at]))
}

fn page(ledger: Ledger, consumer: Name, from: Int, to: Int) -> Text {
  proved require 0 <= from <= to <= ledger.feeds.of(consumer).size
  claim never panics
  claim result.bytes == lines_of(ledger, consumer, from, to)

  proof ledger.tells_of_releases(consumer)
  var text = ""
  for at in from..to {
    invariant text.bytes == lines_of(ledger, consumer, from, at)

    text.add(replies.message(ledger, at + 1, ledger.feeds.of(consumer)[at]))
  }

  text
}

fn apply(edit ledger: Ledger, id: VersionId, action: Action) -> Text fails Refusal {
  claim if fails or action is :status { identical(ledger, old ledger) }

  // A producer never hears OK for a change that wasn't made.
  claim if succeeds {
    match action {
      :declare(declaration) => ledger.has_recorded(old ledger, id, declaration)
      :correct => ledger.has_corrected(old ledger, id)
      :status => true
    }
  }

  claim every consumer: Name {
    (old ledger).feeds.of(consumer).is_prefix_of(ledger.feeds.of(consumer))
  }

  match action {
    :declare(declaration) => ledger.declare(id, declaration)
    :correct => {
      next = ledger.correct(id)
      if ledger.status(id).claimant is some(claimant) { announce_feed(ledger, claimant) }
      return "OK version={next.number}\n"
    }
    :status => {}
  }

  replies.status(ledger.status(id))
}

// Claims are never refused, so that a full ledger can still be emptied. Their memory is set aside
// here, and so is enough for the table of versions to double. A version's table of partitions
// doubles when it outgrows a power of two.
fn has_room(ledger: Ledger, request: Request) -> Bool {
  :act(id, action) = request else return true
  if action is :status { return true }

  var bytes = ledger.queue_size() * claim_bytes + ledger.size() * version_bytes
  count = ledger.partition_count(id)
  if action is :declare(:partition(_, _)) and count.is_power_of_two() {
    bytes += count * partition_bytes
  }

  config.has_memory_for_growth(bytes)
}

fn announce_feed(ledger: Ledger, consumer: Name) {
  Board.set_feed_size(consumer, ledger.feeds.of(consumer).size)
}
