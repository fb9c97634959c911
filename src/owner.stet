// The one task that holds the ledger. It applies requests in the order that they arrive.
import server/mailbox
import ./ledger { Ledger }
import ./protocol { Command }

// Each reply is the text to send to the client.
pub shared port Requests = mailbox.Mailbox<Command, Text>

// Serves requests until it's canceled.
pub fn run() {
  var ledger = Ledger()
  mailbox.serve(Requests, command => apply(edit ledger, command))
}

fn apply(edit ledger: Ledger, command: Command) -> Text {
  :partition(id, partition, rows) = command
  ledger.put_partition(id, partition, rows) catch refusal { return "ERR {refusal.name}\n" }
  "OK open\n"
}
