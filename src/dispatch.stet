// Runs one request on the ledger, words its reply, and posts any news on the board.
import ./board { Board }
import ./calls { Reply, Request }
import ./fields { Name, VersionId }
import ./ledger { Ledger, Refusal }
import ./protocol { Action }
import ./replies

pub fn would_change(ledger: Ledger, request: Request) -> Bool {
  match request {
    :act(id, :declare(declaration)) => ledger.would_declare(id, declaration)
    :act(id, :discard) => ledger.would_discard(id)
    :act(id, :correct) => ledger.would_correct(id)
    :claim_next(_) => ledger.ready_count > 0
    :act(_, :status) | :read_feed(_, _, _) => false
  }
}

// What this does to the ledger mustn't depend on anything else, or a replay could differ.
pub fn answer(edit ledger: Ledger, request: Request) -> Reply {
  claim never panics  // A panic here would end the server, and lose the ledger.

  // A request that goes unsaved, since it would change nothing, really doesn't.
  claim if not would_change(old ledger, request) { ledger.is_same_as(old ledger) }

  // Nothing that was posted is lost, so no request can undo a claim or a notice.
  claim every consumer: Name {
    (old ledger).feeds.of(consumer).is_prefix_of(ledger.feeds.of(consumer))
  }

  // The board hears of each feed that grows, which wakes its consumer, and hears only true sizes.
  claim every consumer: Name {
    if ledger.feeds.of(consumer).size > (old ledger).feeds.of(consumer).size {
      any Board.set_feed_size(told, _) returned _ { told == consumer }
    }
  }

  claim every Board.set_feed_size(consumer, size) returned _ {
    size == ledger.feeds.of(consumer).size
  }

  // It also hears whether there's a version for the consumer at the front of the line.
  claim last Board.set_has_ready(has_ready) returned _
    and has_ready == (ledger.oldest_ready() is not none)

  claim match request {
    :act(_, _) => result is :lines(_)
    :claim_next(consumer) => match (old ledger).oldest_ready() {
      some(id) => result == :claimed(true)
        and ledger.feeds.of(consumer) == (old ledger).feeds.of(consumer) + [:batch(id)]
      none => result == :claimed(false)
    }
    :read_feed(consumer, from, to) => if 0 <= from <= to <= (old ledger).feeds.of(consumer).size {
      result is :lines(text) and text.bytes == lines_of(old ledger, consumer, from, to)
    } else {
      result is :out_of_range
    }
  }

  reply: Reply = match request {
    :act(id, action) => :lines(apply(edit ledger, id, action) catch why { replies.refusal(why) })
    :claim_next(consumer) => {
      has_claimed = ledger.claim_next(consumer) is not none
      if has_claimed { announce_feed(ledger, consumer) }
      :claimed(has_claimed)
    }
    :read_feed(consumer, from, to) if 0 <= from <= to <= ledger.feeds.of(consumer).size =>
      :lines(page(ledger, consumer, from, to))
    :read_feed(_, _, _) => :out_of_range  // The caller has a bug, so it's the one to panic.
  }

  // The proof is much quicker in two parts, before and after the queue is trimmed.
  prove every consumer: Name {
    (old ledger).feeds.of(consumer).is_prefix_of(ledger.feeds.of(consumer))
  }

  Board.set_has_ready(ledger.next_ready() is not none)
  reply
}

// Each message in that range of the feed, once and in order, and numbered by its place there.
spec fn lines_of(ledger: Ledger, consumer: Name, from: Int, to: Int) -> [u8] {
  require 0 <= from <= to <= ledger.feeds.of(consumer).size

  feed = ledger.feeds.of(consumer)
  range_list(from, to).flat_map(at => replies.line_for(ledger, at + 1, feed[at]))
}

fn page(ledger: Ledger, consumer: Name, from: Int, to: Int) -> Text {
  proved require 0 <= from <= to <= ledger.feeds.of(consumer).size
  claim never panics
  claim result.bytes == lines_of(ledger, consumer, from, to)

  proof ledger.tells_of_releases(consumer)
  var text = ""
  for at in from..to {
    invariant text.bytes == lines_of(ledger, consumer, from, at)

    text.add(replies.message(ledger, at + 1, ledger.feeds.of(consumer)[at]))
  }

  text
}

fn apply(edit ledger: Ledger, id: VersionId, action: Action) -> Text fails Refusal {
  claim if fails or action is :status { identical(ledger, old ledger) }
  claim if not would_change(old ledger, :act(id, action)) {
    ledger.is_same_as(old ledger) and identical(ledger.queue, (old ledger).queue)
  }

  // A producer never hears OK for a change that wasn't made.
  claim if succeeds {
    match action {
      :declare(declaration) => ledger.has_recorded(old ledger, id, declaration)
      :discard => ledger.has_forgotten(id)
      :correct => ledger.has_corrected(old ledger, id)
      :status => true
    }
  }

  claim every consumer: Name {
    (old ledger).feeds.of(consumer).is_prefix_of(ledger.feeds.of(consumer))
  }

  match action {
    :declare(declaration) => ledger.declare(id, declaration)
    :discard => {
      ledger.discard(id)
      return "OK discarded\n"
    }
    :correct => {
      next = ledger.correct(id)
      if ledger.status(id).claimant is some(claimant) { announce_feed(ledger, claimant) }
      return "OK version={next.number}\n"
    }
    :status => {}
  }

  replies.status(ledger.status(id))
}

fn announce_feed(ledger: Ledger, consumer: Name) {
  Board.set_feed_size(consumer, ledger.feeds.of(consumer).size)
}
