// The one task that holds the ledger. It applies requests in the order that they arrive. With a
// journal, it saves each change before it makes it, so the ledger never holds what a crash could
// undo, and a failed save leaves nothing to take back.
import server/mailbox { Ticket }
import ./calls { Call, Reply, Request, Requests, text_of }
import ./changes { Change }
import ./dispatch { answer, would_change }
import ./journal { Journal }
import ./ledger { Ledger }
import ./loading
import ./replies
import ./room

// About how many requests share a write to the disk.
pub const group_size = 1024

pub unique type Owner { ledger: Ledger = Ledger(), journal: Journal? = none }

pub fn in_memory() -> Owner { Owner {} }

pub fn open(folder: Path, min_log_growth: Size) -> Owner {
  (ledger, found) = loading.load(folder)
  Owner { ledger, journal: found.open(min_log_growth) }
}

// Serves requests until it's canceled.
pub fn Owner.run(edit self) {
  while mailbox.receive(Requests) is some((ticket, asked)) {
    match take asked {
      :one(request) if @journal is none => Requests.reply(ticket, @answer_in_memory([request]))
      other => @serve_waiting(ticket, other)
    }
  }

  Requests.close()
  if @journal is some(disk) { disk.sync_count() }
}

// With no write to share, a request needn't pay for the lists that a group takes.
fn Owner.answer_in_memory(edit self, alone: [Request; 1]) -> Reply {
  claim never panics
  claim answer called or identical(@ledger, old @ledger)

  if room.count_that_fit(@ledger, alone, :in_memory) == 0 { return :lines(replies.refusal(:full)) }
  answer(edit @ledger, alone[0])
}

// Answers a call along with those behind it, so that they share a write.
fn Owner.serve_waiting(edit self, first: Ticket, take asked: Call) {
  var requests = requests_in(asked)
  var callers: List<(Ticket, Size)> = [(first, requests.size)]
  while requests.size < group_size and Requests.try_receive() is some((ticket, next)) {
    more = requests_in(next)
    callers.push((ticket, more.size))
    requests.append(more)
  }

  answers = @answer_all(requests)
  var at = 0
  for (ticket, count) in callers {
    Requests.reply(ticket, merged(answers[at..at + count]))
    at += count
  }

  if edit @journal is some(disk) { disk.compact(@ledger) }
}

fn requests_in(take asked: Call) -> List<Request> {
  match take asked {
    :one(request) => [request]
    :actions(requests) => requests
  }
}

fn merged(answers: [Reply]) -> Reply {
  if answers is [only] { only } else { :lines(answers.map(reply => text_of(reply)).join("")) }
}

fn Owner.answer_all(edit self, requests: [Request]) -> List<Reply> {
  claim never panics except [Journal.save]
  claim result.size == requests.size

  var answers = List<Reply>()
  while answers.size < requests.size {
    rest = requests[answers.size..]
    group = rest[..room.count_that_fit(@ledger, rest, :saved)]
    if group.is_empty() {
      answers.push(:lines(replies.refusal(:full)))
      continue
    }

    answers.append(@answer_group(group))
  }

  answers
}

fn Owner.answer_group(edit self, group: [Request]) -> List<Reply> {
  claim result.size == group.size

  // Nothing is changed, and so nothing new can be said, unless the journal has saved the group.
  claim before answer(ledger, request) {
    (old @journal) is none or not would_change(ledger, request) or Journal.save returned true
  }

  claim if (old @journal) is not none and not (Journal.save returned true) {
    @ledger.is_same_as(old @ledger)
  }

  // What's saved is the group's own commands, in order, and then none of them is turned away.
  claim before Journal.save(_, saved) { saved == group.filter_map(change_for) }
  claim if Journal.save returned true { not result.has(:unsaved) }

  has_saved = @save(group)
  var answers = List<Reply>()
  for request in group {
    invariant has_saved or @ledger.is_same_as(old @ledger)

    may_run = has_saved or not would_change(@ledger, request)
    answers.push(if may_run { answer(edit @ledger, request) } else { :unsaved })
  }

  answers
}

// Returns whether the requests may make changes. Which of them the ledger will refuse isn't known
// yet, so those are saved too, and a replay refuses them again.
fn Owner.save(edit self, group: [Request]) -> Bool {
  edit disk = @journal else return true
  group.any(request => would_change(@ledger, request)) and disk.save(group.filter_map(change_for))
}

fn change_for(request: Request) -> Change? {
  claim every ledger: Ledger {
    if would_change(ledger, request) { result is not none }
  }

  claim match result {
    some(:declare(id, saved)) => saved.size == 1 and request == :act(id, :declare(saved[0]))
    some(:discard(id)) => request == :act(id, :discard)
    some(:correct(id)) => request == :act(id, :correct)
    some(:claim_next(consumer)) => request == :claim_next(consumer)
    none => true
  }

  match request {
    :act(id, :declare(declaration)) => :declare(id, [declaration])
    :act(id, :discard) => :discard(id)
    :act(id, :correct) => :correct(id)
    :claim_next(consumer) => :claim_next(consumer)
    :act(_, :status) | :read_feed(_, _, _) => none
  }
}
