// The one task that holds the ledger. It applies requests in the order that they arrive. With a
// journal, it saves each change before it makes it, so the ledger never holds what a crash could
// undo, and a failed save leaves nothing to take back.
import error
import serving
import server/config
import server/listener { EndReason }
import server/mailbox { Ticket }
import ./board { Board }
import ./changes { Change }
import ./fields { Name, VersionId }
import ./growth
import ./journal { Journal }
import ./ledger { Ledger, Refusal }
import ./protocol { Action }
import ./replies

// Generous estimates, for the longest names. test/full.stet checks them.
const claim_bytes = 1536  // It also covers a correction that comes in place of the claim.
const version_bytes = 256
const partition_bytes = 24

// A table can take more than that as it doubles, and a saved ledger that overshot wouldn't open.
const saved_partition_bytes = 40
const command_bytes = 2560  // All that one command can add, with what's then set aside for it.

// About how many requests share a write to the disk.
pub const group_size = 1024

pub type Request =
  | act(VersionId, Action)
  | claim_next(Name)
  | read_feed(consumer: Name, from: Int, to: Int)

pub type Reply = lines(Text) | claimed(Bool) | unsaved | out_of_range

// Several actions get one reply, with a line for each.
pub type Call = one(Request) | actions(List<Request>)

pub shared port Requests = mailbox.Mailbox<Call, Reply>

// ## Calls from connections

// Returns the reply to send.
pub fn act(id: VersionId, action: Action) -> Text { text_of(call(:one(:act(id, action)))) }

// Runs the actions in order, and returns the replies to send.
pub fn act_all(take actions: List<Request>) -> Text { text_of(call(:actions(actions))) }

fn text_of(take reply: Reply) -> Text {
  match take reply {
    :lines(text) => text
    :unsaved => replies.storage
    :claimed(_) | :out_of_range => panic("an action is answered with a line")
  }
}

// After `claimed`, the version is in the consumer's feed.
pub type ClaimOutcome = claimed | none_ready | unsaved

pub fn claim_next(consumer: Name) -> ClaimOutcome {
  match call(:one(:claim_next(consumer))) {
    :claimed(true) => :claimed
    :claimed(false) => :none_ready
    :unsaved => :unsaved
    :lines(_) | :out_of_range => panic("that isn't an answer to a claim")
  }
}

// Returns the lines for the positions `from..to` of the consumer's feed.
pub fn read_feed(consumer: Name, from: Int, to: Int) -> Text {
  :lines(text) = call(:one(:read_feed(consumer, from, to))) else panic("those messages exist")
  text
}

// A call fails only if this connection is being stopped. The owner may still apply the request, so
// there's no true reply to give.
fn call(take asked: Call) -> Reply {
  mailbox.call(Requests, asked) catch _ { fail EndReason.aborted }
}

// ## The owner

pub unique type Owner { ledger: Ledger = Ledger(), journal: Journal? = none }

pub fn in_memory() -> Owner { Owner {} }

// Loads the ledger that's saved in the folder, and posts its news on the board.
pub fn open(folder: Path, min_log_growth: Size) -> Owner {
  var ledger = Ledger(), has_gaps = false
  found = journal.read(folder, change => {
    replay(edit ledger, change)
    if change.may_free_a_table() { has_gaps = true }
    make_fit(edit ledger, edit has_gaps, folder, 0)
  })

  make_fit(edit ledger, edit has_gaps, folder, ledger.ready_count * claim_bytes)
  Owner { ledger, journal: found.open(min_log_growth) }
}

// Memory that a discard frees between other versions still counts as used, and a replay can leave
// more of those gaps than the first run did. A ledger that's built afresh has none.
fn make_fit(edit ledger: Ledger, edit has_gaps: Bool, folder: Path, more_bytes: Int) {
  if fits(more_bytes) { return }
  if has_gaps {
    sparse = replace(edit ledger, Ledger())
    journal.rebuild(folder, sparse, change => replay(edit ledger, change)) catch e {
      fail error.other("it couldn't be rebuilt to fit in memory: {e}")
    }

    has_gaps = false
  }

  if not fits(more_bytes) {
    fail error.other("its ledger needs a higher memory limit (STET_MEMORY)")
  }
}

// A ledger and the memory for its claims stop growing at 70% of the limit. The other 5% is so that
// a full one still opens, however differently it falls in memory.
fn fits(more_bytes: Int) -> Bool { not serving.lasts_past(75, more_bytes.ceil_div(4096)) }

// Serves requests until it's canceled.
pub fn Owner.run(edit self) {
  while mailbox.receive(Requests) is some((ticket, asked)) {
    match take asked {
      :one(request) if @journal is none => Requests.reply(ticket, @answer_in_memory([request]))
      other => @serve_waiting(ticket, other)
    }
  }

  Requests.close()
  if @journal is some(disk) { disk.sync_count() }
}

// With no write to share, a request needn't pay for the lists that a group takes.
fn Owner.answer_in_memory(edit self, alone: [Request; 1]) -> Reply {
  claim never panics
  claim answer called or identical(@ledger, old @ledger)

  if count_that_fit(@ledger, alone, partition_bytes) == 0 { return :lines(replies.refusal(:full)) }
  answer(edit @ledger, alone[0])
}

// Answers a call along with those behind it, so that they share a write.
fn Owner.serve_waiting(edit self, first: Ticket, take asked: Call) {
  var requests = asked.into_requests()
  var callers: List<(Ticket, Size)> = [(first, requests.size)]
  while requests.size < group_size and Requests.try_receive() is some((ticket, next)) {
    more = next.into_requests()
    callers.push((ticket, more.size))
    requests.append(more)
  }

  answers = @answer_all(requests)
  var at = 0
  for (ticket, count) in callers {
    Requests.reply(ticket, merged(answers[at..at + count]))
    at += count
  }

  if edit @journal is some(disk) { disk.compact(@ledger) }
}

fn Call.into_requests(take self) -> List<Request> {
  match take self {
    :one(request) => [request]
    :actions(requests) => requests
  }
}

fn merged(answers: [Reply]) -> Reply {
  if answers is [only] { only } else { :lines(answers.map(reply => text_of(reply)).join("")) }
}

fn Owner.answer_all(edit self, requests: [Request]) -> List<Reply> {
  claim never panics except [Journal.save]
  claim result.size == requests.size

  var answers = List<Reply>()
  while answers.size < requests.size {
    rest = requests[answers.size..]
    group = rest[..count_that_fit(@ledger, rest, saved_partition_bytes)]
    if group.is_empty() {
      answers.push(:lines(replies.refusal(:full)))
      continue
    }

    answers.append(@answer_group(group))
  }

  answers
}

fn Owner.answer_group(edit self, group: [Request]) -> List<Reply> {
  claim result.size == group.size

  // Nothing is changed, and so nothing new can be said, unless the journal has saved the group.
  claim before answer(ledger, request) {
    (old @journal) is none or not would_change(ledger, request) or Journal.save returned true
  }

  claim if (old @journal) is not none and not (Journal.save returned true) {
    @ledger.is_same_as(old @ledger)
  }

  // What's saved is the group's own commands, in order, and then none of them is turned away.
  claim before Journal.save(_, saved) { saved == group.filter_map(change_for) }
  claim if Journal.save returned true { not result.has(:unsaved) }

  has_saved = @save(group)
  var answers = List<Reply>()
  for request in group {
    invariant has_saved or @ledger.is_same_as(old @ledger)

    may_run = has_saved or not would_change(@ledger, request)
    answers.push(if may_run { answer(edit @ledger, request) } else { :unsaved })
  }

  answers
}

// Returns whether the requests may make changes. Which of them the ledger will refuse isn't known
// yet, so those are saved too, and a replay refuses them again.
fn Owner.save(edit self, group: [Request]) -> Bool {
  edit disk = @journal else return true
  group.any(request => would_change(@ledger, request)) and disk.save(group.filter_map(change_for))
}

fn would_change(ledger: Ledger, request: Request) -> Bool {
  match request {
    :act(id, :declare(declaration)) => ledger.would_declare(id, declaration)
    :act(id, :discard) => ledger.would_discard(id)
    :act(id, :correct) => ledger.would_correct(id)
    :claim_next(_) => ledger.ready_count > 0
    :act(_, :status) | :read_feed(_, _, _) => false
  }
}

fn change_for(request: Request) -> Change? {
  claim every ledger: Ledger {
    if would_change(ledger, request) { result is not none }
  }

  claim match result {
    some(:declare(id, saved)) => saved.size == 1 and request == :act(id, :declare(saved[0]))
    some(:discard(id)) => request == :act(id, :discard)
    some(:correct(id)) => request == :act(id, :correct)
    some(:claim_next(consumer)) => request == :claim_next(consumer)
    none => true
  }

  match request {
    :act(id, :declare(declaration)) => :declare(id, [declaration])
    :act(id, :discard) => :discard(id)
    :act(id, :correct) => :correct(id)
    :claim_next(consumer) => :claim_next(consumer)
    :act(_, :status) | :read_feed(_, _, _) => none
  }
}

// A saved change goes the same way as the request that it came from.
pub fn replay(edit ledger: Ledger, change: Change) {
  match change {
    :declare(id, declarations) => for declaration in declarations {
      _ = answer(edit ledger, :act(id, :declare(declaration)))

      // Discarding an emptied version frees its table, but changes nothing, so it may not have been
      // saved. It's done here, in case the later changes needed that room.
      if declaration is :retract(_) and not ledger.would_discard(id) {
        _ = answer(edit ledger, :act(id, :discard))
      }
    }
    :discard(id) => _ = answer(edit ledger, :act(id, :discard))
    :correct(id) => _ = answer(edit ledger, :act(id, :correct))
    :claim_next(consumer) => _ = answer(edit ledger, :claim_next(consumer))
  }
}

// What this does to the ledger mustn't depend on anything else, or a replay could differ.
fn answer(edit ledger: Ledger, request: Request) -> Reply {
  claim never panics  // A panic here would end the server, and lose the ledger.

  // A request that goes unsaved, since it would change nothing, really doesn't.
  claim if not would_change(old ledger, request) { ledger.is_same_as(old ledger) }

  // Nothing that was posted is lost, so no request can undo a claim or a notice.
  claim every consumer: Name {
    (old ledger).feeds.of(consumer).is_prefix_of(ledger.feeds.of(consumer))
  }

  // The board hears of each feed that grows, which wakes its consumer, and hears only true sizes.
  claim every consumer: Name {
    if ledger.feeds.of(consumer).size > (old ledger).feeds.of(consumer).size {
      any Board.set_feed_size(told, _) returned _ { told == consumer }
    }
  }

  claim every Board.set_feed_size(consumer, size) returned _ {
    size == ledger.feeds.of(consumer).size
  }

  // It also hears whether there's a version for the consumer at the front of the line.
  claim last Board.set_has_ready(has_ready) returned _
    and has_ready == (ledger.oldest_ready() is not none)

  claim match request {
    :act(_, _) => result is :lines(_)
    :claim_next(consumer) => match (old ledger).oldest_ready() {
      some(id) => result == :claimed(true)
        and ledger.feeds.of(consumer) == (old ledger).feeds.of(consumer) + [:batch(id)]
      none => result == :claimed(false)
    }
    :read_feed(consumer, from, to) => if 0 <= from <= to <= (old ledger).feeds.of(consumer).size {
      result is :lines(text) and text.bytes == lines_of(old ledger, consumer, from, to)
    } else {
      result is :out_of_range
    }
  }

  reply: Reply = match request {
    :act(id, action) => :lines(apply(edit ledger, id, action) catch why { replies.refusal(why) })
    :claim_next(consumer) => {
      has_claimed = ledger.claim_next(consumer) is not none
      if has_claimed { announce_feed(ledger, consumer) }
      :claimed(has_claimed)
    }
    :read_feed(consumer, from, to) if 0 <= from <= to <= ledger.feeds.of(consumer).size =>
      :lines(page(ledger, consumer, from, to))
    :read_feed(_, _, _) => :out_of_range  // The caller has a bug, so it's the one to panic.
  }

  // The proof is much quicker in two parts, before and after the queue is trimmed.
  prove every consumer: Name {
    (old ledger).feeds.of(consumer).is_prefix_of(ledger.feeds.of(consumer))
  }

  Board.set_has_ready(ledger.next_ready() is not none)
  reply
}

// Each message in that range of the feed, once and in order, and numbered by its place there.
spec fn lines_of(ledger: Ledger, consumer: Name, from: Int, to: Int) -> [u8] {
  require 0 <= from <= to <= ledger.feeds.of(consumer).size

  feed = ledger.feeds.of(consumer)
  range_list(from, to).flat_map(at => replies.line_for(ledger, at + 1, feed[at]))
}

fn page(ledger: Ledger, consumer: Name, from: Int, to: Int) -> Text {
  proved require 0 <= from <= to <= ledger.feeds.of(consumer).size
  claim never panics
  claim result.bytes == lines_of(ledger, consumer, from, to)

  proof ledger.tells_of_releases(consumer)
  var text = ""
  for at in from..to {
    invariant text.bytes == lines_of(ledger, consumer, from, at)

    text.add(replies.message(ledger, at + 1, ledger.feeds.of(consumer)[at]))
  }

  text
}

fn apply(edit ledger: Ledger, id: VersionId, action: Action) -> Text fails Refusal {
  claim if fails or action is :status { identical(ledger, old ledger) }
  claim if not would_change(old ledger, :act(id, action)) {
    ledger.differs_only_in_memory(old ledger)
  }

  // A producer never hears OK for a change that wasn't made.
  claim if succeeds {
    match action {
      :declare(declaration) => ledger.has_recorded(old ledger, id, declaration)
      :discard => ledger.has_forgotten(id)
      :correct => ledger.has_corrected(old ledger, id)
      :status => true
    }
  }

  claim every consumer: Name {
    (old ledger).feeds.of(consumer).is_prefix_of(ledger.feeds.of(consumer))
  }

  match action {
    :declare(declaration) => ledger.declare(id, declaration)
    :discard => {
      ledger.discard(id)
      return "OK discarded\n"
    }
    :correct => {
      next = ledger.correct(id)
      if ledger.status(id).claimant is some(claimant) { announce_feed(ledger, claimant) }
      return "OK version={next.number}\n"
    }
    :status => {}
  }

  replies.status(ledger.status(id))
}

// How many of the requests, from the first on, the ledger has room for. That's decided before any
// is saved.
fn count_that_fit(ledger: Ledger, requests: [Request], per_partition: u8) -> Size {
  claim never panics
  claim result <= requests.size

  // A request is refused only if it's first, and doesn't fit.
  claim if requests.first() is some(first) and result == 0 { growth.needs_room(ledger, first) }

  count = count_that_fit_at_worst(ledger, requests, per_partition)
  if count == requests.size { count } else { max(count, growth.count_without(ledger, requests)) }
}

// The same, if each is taken to add all that it can. A version's table of partitions doubles when
// it outgrows a power of two, which takes a partition that it doesn't have yet.
fn count_that_fit_at_worst(ledger: Ledger, requests: [Request], per_partition: u8) -> Size {
  claim never panics
  claim result <= requests.size

  // Whatever its version's size, a request that adds no partition fits while the ledger has room.
  claim if requests.first() is some(first)
      and result == 0
      and not names_new_partition(ledger, first) {
    config.has_memory_for_growth(bytes_set_aside(ledger)) returned false
  }

  var bytes = bytes_set_aside(ledger)
  var doubled = Set<VersionId>()
  for at, request in requests {
    invariant if at == 0 { bytes == bytes_set_aside(ledger) }

    :act(id, action) = request else continue
    if action is :status | :discard { continue }

    if action is :declare(:partition(number, _)) and not ledger.has_partition(id, number) {
      count = ledger.partition_count(id)
      capacity = power_of_two_from(count)
      if count + at >= capacity and doubled.add(id) {
        bytes = bytes.checked_add(capacity * per_partition) else return at
      }
    }

    if not config.has_memory_for_growth(bytes) { return at }
    bytes = bytes.checked_add(command_bytes) else return at + 1
  }

  requests.size
}

// Each ready version is either claimed or withdrawn, and neither is ever refused. So memory is set
// aside for that, and so is enough for the table of versions to double.
fn bytes_set_aside(ledger: Ledger) -> Int {
  proof ledger.bounds_ready_count()
  ledger.ready_count * claim_bytes + ledger.size() * version_bytes
}

spec fn names_new_partition(ledger: Ledger, request: Request) -> Bool {
  :act(id, :declare(:partition(number, _))) = request else return false
  version = ledger.versions.get(id) else return true
  not version.partitions.has(number)
}

// The least power of two that isn't below the count.
fn power_of_two_from(count: Size) -> Int {
  if count <= 1 { 1 } else { 1 << (count - 1).bit_width() }
}

fn announce_feed(ledger: Ledger, consumer: Name) {
  Board.set_feed_size(consumer, ledger.feeds.of(consumer).size)
}
