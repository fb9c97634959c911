// The one task that holds the ledger. It applies requests in the order that they arrive. With a
// journal, it saves each change before it makes it, so the ledger never holds what a crash could
// undo, and a failed save leaves nothing to take back.
import error
import serving
import server/config
import server/mailbox { Ticket }
import ./calls { Call, Reply, Request, Requests, text_of }
import ./changes { Change }
import ./dispatch { answer, would_change }
import ./fields { VersionId }
import ./growth
import ./journal { Journal }
import ./ledger { Ledger }
import ./replies

// Generous estimates, for the longest names. test/full.stet checks them.
const claim_bytes = 1536  // It also covers a correction that comes in place of the claim.
const version_bytes = 256
const partition_bytes = 24

// A table can take more than that as it doubles, and a saved ledger that overshot wouldn't open.
const saved_partition_bytes = 40
const command_bytes = 2560  // All that one command can add, with what's then set aside for it.

// About how many requests share a write to the disk.
pub const group_size = 1024

pub unique type Owner { ledger: Ledger = Ledger(), journal: Journal? = none }

pub fn in_memory() -> Owner { Owner {} }

// Loads the ledger that's saved in the folder, and posts its news on the board.
pub fn open(folder: Path, min_log_growth: Size) -> Owner {
  var ledger = Ledger(), has_gaps = false
  found = journal.read(folder, change => {
    replay(edit ledger, change)
    if change.may_free_a_table() { has_gaps = true }
    make_fit(edit ledger, edit has_gaps, folder, 0)
  })

  make_fit(edit ledger, edit has_gaps, folder, ledger.ready_count * claim_bytes)
  Owner { ledger, journal: found.open(min_log_growth) }
}

// Memory that a discard frees between other versions still counts as used, and a replay can leave
// more of those gaps than the first run did. A ledger that's built afresh has none.
fn make_fit(edit ledger: Ledger, edit has_gaps: Bool, folder: Path, more_bytes: Int) {
  if fits(more_bytes) { return }
  if has_gaps {
    sparse = replace(edit ledger, Ledger())
    journal.rebuild(folder, sparse, change => replay(edit ledger, change)) catch e {
      fail error.other("it couldn't be rebuilt to fit in memory: {e}")
    }

    has_gaps = false
  }

  if not fits(more_bytes) {
    fail error.other("its ledger needs a higher memory limit (STET_MEMORY)")
  }
}

// A ledger and the memory for its claims stop growing at 70% of the limit. The other 5% is so that
// a full one still opens, however differently it falls in memory.
fn fits(more_bytes: Int) -> Bool { not serving.lasts_past(75, more_bytes.ceil_div(4096)) }

// Serves requests until it's canceled.
pub fn Owner.run(edit self) {
  while mailbox.receive(Requests) is some((ticket, asked)) {
    match take asked {
      :one(request) if @journal is none => Requests.reply(ticket, @answer_in_memory([request]))
      other => @serve_waiting(ticket, other)
    }
  }

  Requests.close()
  if @journal is some(disk) { disk.sync_count() }
}

// With no write to share, a request needn't pay for the lists that a group takes.
fn Owner.answer_in_memory(edit self, alone: [Request; 1]) -> Reply {
  claim never panics
  claim answer called or identical(@ledger, old @ledger)

  if count_that_fit(@ledger, alone, partition_bytes) == 0 { return :lines(replies.refusal(:full)) }
  answer(edit @ledger, alone[0])
}

// Answers a call along with those behind it, so that they share a write.
fn Owner.serve_waiting(edit self, first: Ticket, take asked: Call) {
  var requests = requests_in(asked)
  var callers: List<(Ticket, Size)> = [(first, requests.size)]
  while requests.size < group_size and Requests.try_receive() is some((ticket, next)) {
    more = requests_in(next)
    callers.push((ticket, more.size))
    requests.append(more)
  }

  answers = @answer_all(requests)
  var at = 0
  for (ticket, count) in callers {
    Requests.reply(ticket, merged(answers[at..at + count]))
    at += count
  }

  if edit @journal is some(disk) { disk.compact(@ledger) }
}

fn requests_in(take asked: Call) -> List<Request> {
  match take asked {
    :one(request) => [request]
    :actions(requests) => requests
  }
}

fn merged(answers: [Reply]) -> Reply {
  if answers is [only] { only } else { :lines(answers.map(reply => text_of(reply)).join("")) }
}

fn Owner.answer_all(edit self, requests: [Request]) -> List<Reply> {
  claim never panics except [Journal.save]
  claim result.size == requests.size

  var answers = List<Reply>()
  while answers.size < requests.size {
    rest = requests[answers.size..]
    group = rest[..count_that_fit(@ledger, rest, saved_partition_bytes)]
    if group.is_empty() {
      answers.push(:lines(replies.refusal(:full)))
      continue
    }

    answers.append(@answer_group(group))
  }

  answers
}

fn Owner.answer_group(edit self, group: [Request]) -> List<Reply> {
  claim result.size == group.size

  // Nothing is changed, and so nothing new can be said, unless the journal has saved the group.
  claim before answer(ledger, request) {
    (old @journal) is none or not would_change(ledger, request) or Journal.save returned true
  }

  claim if (old @journal) is not none and not (Journal.save returned true) {
    @ledger.is_same_as(old @ledger)
  }

  // What's saved is the group's own commands, in order, and then none of them is turned away.
  claim before Journal.save(_, saved) { saved == group.filter_map(change_for) }
  claim if Journal.save returned true { not result.has(:unsaved) }

  has_saved = @save(group)
  var answers = List<Reply>()
  for request in group {
    invariant has_saved or @ledger.is_same_as(old @ledger)

    may_run = has_saved or not would_change(@ledger, request)
    answers.push(if may_run { answer(edit @ledger, request) } else { :unsaved })
  }

  answers
}

// Returns whether the requests may make changes. Which of them the ledger will refuse isn't known
// yet, so those are saved too, and a replay refuses them again.
fn Owner.save(edit self, group: [Request]) -> Bool {
  edit disk = @journal else return true
  group.any(request => would_change(@ledger, request)) and disk.save(group.filter_map(change_for))
}

fn change_for(request: Request) -> Change? {
  claim every ledger: Ledger {
    if would_change(ledger, request) { result is not none }
  }

  claim match result {
    some(:declare(id, saved)) => saved.size == 1 and request == :act(id, :declare(saved[0]))
    some(:discard(id)) => request == :act(id, :discard)
    some(:correct(id)) => request == :act(id, :correct)
    some(:claim_next(consumer)) => request == :claim_next(consumer)
    none => true
  }

  match request {
    :act(id, :declare(declaration)) => :declare(id, [declaration])
    :act(id, :discard) => :discard(id)
    :act(id, :correct) => :correct(id)
    :claim_next(consumer) => :claim_next(consumer)
    :act(_, :status) | :read_feed(_, _, _) => none
  }
}

// A saved change goes the same way as the request that it came from.
pub fn replay(edit ledger: Ledger, change: Change) {
  match change {
    :declare(id, declarations) => for declaration in declarations {
      _ = answer(edit ledger, :act(id, :declare(declaration)))

      // Discarding an emptied version frees its table, but changes nothing, so it may not have been
      // saved. It's done here, in case the later changes needed that room.
      if declaration is :retract(_) and not ledger.would_discard(id) {
        _ = answer(edit ledger, :act(id, :discard))
      }
    }
    :discard(id) => _ = answer(edit ledger, :act(id, :discard))
    :correct(id) => _ = answer(edit ledger, :act(id, :correct))
    :claim_next(consumer) => _ = answer(edit ledger, :claim_next(consumer))
  }
}

// How many of the requests, from the first on, the ledger has room for. That's decided before any
// is saved.
fn count_that_fit(ledger: Ledger, requests: [Request], per_partition: u8) -> Size {
  claim never panics
  claim result <= requests.size

  // A request is refused only if it's first, and doesn't fit.
  claim if requests.first() is some(first) and result == 0 { growth.needs_room(ledger, first) }

  count = count_that_fit_at_worst(ledger, requests, per_partition)
  if count == requests.size { count } else { max(count, growth.count_without(ledger, requests)) }
}

// The same, if each is taken to add all that it can. A version's table of partitions doubles when
// it outgrows a power of two, which takes a partition that it doesn't have yet.
fn count_that_fit_at_worst(ledger: Ledger, requests: [Request], per_partition: u8) -> Size {
  claim never panics
  claim result <= requests.size

  // Whatever its version's size, a request that adds no partition fits while the ledger has room.
  claim if requests.first() is some(first)
      and result == 0
      and not names_new_partition(ledger, first) {
    config.has_memory_for_growth(bytes_set_aside(ledger)) returned false
  }

  var bytes = bytes_set_aside(ledger)
  var doubled = Set<VersionId>()
  for at, request in requests {
    invariant if at == 0 { bytes == bytes_set_aside(ledger) }

    :act(id, action) = request else continue
    if action is :status | :discard { continue }

    if action is :declare(:partition(number, _)) and not ledger.has_partition(id, number) {
      count = ledger.partition_count(id)
      capacity = power_of_two_from(count)
      if count + at >= capacity and doubled.add(id) {
        bytes = bytes.checked_add(capacity * per_partition) else return at
      }
    }

    if not config.has_memory_for_growth(bytes) { return at }
    bytes = bytes.checked_add(command_bytes) else return at + 1
  }

  requests.size
}

// Each ready version is either claimed or withdrawn, and neither is ever refused. So memory is set
// aside for that, and so is enough for the table of versions to double.
fn bytes_set_aside(ledger: Ledger) -> Int {
  proof ledger.bounds_ready_count()
  ledger.ready_count * claim_bytes + ledger.size() * version_bytes
}

spec fn names_new_partition(ledger: Ledger, request: Request) -> Bool {
  :act(id, :declare(:partition(number, _))) = request else return false
  version = ledger.versions.get(id) else return true
  not version.partitions.has(number)
}

// The least power of two that isn't below the count.
fn power_of_two_from(count: Size) -> Int {
  if count <= 1 { 1 } else { 1 << (count - 1).bit_width() }
}
