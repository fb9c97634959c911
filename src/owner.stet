// The one task that holds the ledger. It applies requests in the order that they arrive.
import server/mailbox
import ./ledger { Ledger }
import ./protocol { Command }
import ./replies

// Each reply is the text to send to the client.
pub shared port Requests = mailbox.Mailbox<Command, Text>

// Serves requests until it's canceled.
pub fn run() {
  var ledger = Ledger()
  mailbox.serve(Requests, command => apply(edit ledger, command) catch why { replies.refusal(why) })
}

fn apply(edit ledger: Ledger, command: Command) -> Text {
  match command {
    :declare(id, declaration) => {
      ledger.declare(id, declaration)
      replies.status(ledger.status(id))
    }
    :status(id) => replies.status(ledger.status(id))
  }
}
