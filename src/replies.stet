// The lines that the server sends.
import ./ledger { Refusal, Status }
import ./protocol { ParseError }

pub fn status(of: Status) -> Text {
  (partitions, rows) = match of.declared {
    some(totals) => ("{of.partitions}/{totals.partitions}", "{of.rows}/{totals.rows}")
    none => ("{of.partitions}/?", "{of.rows}/?")
  }

  "OK {of.stage.name} partitions={partitions} rows={rows}\n"
}

pub fn refusal(why: Refusal) -> Text { "ERR {why.name} ({why.reason})\n" }

pub fn parse_error(error: ParseError) -> Text {
  match error {
    :missing(field) => "ERR missing {field.name} (expected {field.expected})\n"
    :invalid(field) => "ERR invalid {field.name} (expected {field.expected})\n"
  }
}
