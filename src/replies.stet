// The lines that the server sends.
import ./feeds { Message }
import ./ledger { Ledger, Refusal, Status }
import ./protocol { ParseError }

pub fn status(of: Status) -> Text {
  (partitions, rows) = match of.declared {
    some(totals) => ("{of.partitions}/{totals.partitions}", "{of.rows}/{totals.rows}")
    none => ("{of.partitions}/?", "{of.rows}/?")
  }

  claimant = of.claimant.map(name => " claimant={name}") else ""
  "OK {of.stage.name} partitions={partitions} rows={rows}{claimant}\n"
}

// A message as README.md gives it. A BATCH has the counts that the producer declared.
pub spec fn line_for(ledger: Ledger, number: Int, told: Message) -> [u8] {
  match told {
    :batch(id) => {
      totals = ledger.released_totals(id) else return []
      "BATCH {number} {id.batch} {id.number} partitions={totals.partitions} rows={totals.rows}\n"
    }
    :superseded(id) => "SUPERSEDED {number} {id.batch} {id.number} by={id.number + 1}\n"
  }
}

pub fn message(ledger: Ledger, number: Int, told: Message) -> Text {
  proved require if told is :batch(id) { ledger.released_totals(id) is not none }
  claim never panics
  claim result.bytes == line_for(ledger, number, told)

  match told {
    :batch(id) => {
      Status { partitions, rows, .. } = ledger.status(id) catch _ {
        panic("a feed names only versions that exist")
      }

      "BATCH {number} {id.batch} {id.number} partitions={partitions} rows={rows}\n"
    }
    :superseded(id) => "SUPERSEDED {number} {id.batch} {id.number} by={id.number + 1}\n"
  }
}

pub const anonymous = "ERR anonymous (send CONSUMER first)\n"
pub const joined = "ERR joined (this connection already has a consumer)\n"
pub const ahead = "ERR ahead (that consumer hasn't had so many messages)\n"
pub const storage = "ERR storage (the disk is full or failing, so nothing was changed)\n"

pub fn refusal(why: Refusal) -> Text { "ERR {why.name} ({why.reason})\n" }

pub fn parse_error(error: ParseError) -> Text {
  match error {
    :missing(field) => "ERR missing {field.name} (expected {field.expected})\n"
    :invalid(field) => "ERR invalid {field.name} (expected {field.expected})\n"
  }
}
