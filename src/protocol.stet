// Parses a line into one command, or fails with the first field that's at fault.
must not panic

import ./fields { max_name_size, max_partitions, max_version }
import ./fields { Name, Partition, PartitionCount, Rows, VersionId, VersionNumber }
import ./version { Declaration, Totals }

pub type Command =
  | act(VersionId, Action)
  | join(consumer: Name, seen: Int)
  | claim_next(timeout: Duration)

pub type Action = declare(Declaration) | correct | status

pub table Field | expected: Text {
  command       | "PARTITION, COMPLETE, RETRACT, CORRECT, STATUS, CONSUMER or CLAIM"
  batch         | "1 to {max_name_size} printable ASCII characters"
  version       | "a number from 1 to {max_version}"
  partition     | "a number from 0 to {max_partitions - 1}"
  partitions    | "a number from 0 to {max_partitions}"
  rows          | "a number from 0 to {Int.max_value()}"
  consumer      | "1 to {max_name_size} printable ASCII characters"
  seen          | "the number of the last message that arrived, or 0"
  seconds       | "a whole number, or nothing to wait without limit"
  end           | "no more fields"
}

pub type ParseError = missing(Field) | invalid(Field)

pub fn parse(line: [u8]) -> Command fails ParseError {
  var words = Words { rest: line }
  verb = words.next(:command)
  command: Command = match verb {
    "PARTITION" => :act(words.version_id(), :declare(:partition(words.partition(), words.rows())))
    "COMPLETE" => :act(words.version_id(), :declare(:complete(words.totals())))
    "RETRACT" => :act(words.version_id(), :declare(:retract(words.partition())))
    "CORRECT" => :act(words.version_id(), :correct)
    "STATUS" => :act(words.version_id(), :status)
    "CONSUMER" => :join(words.name(:consumer), words.number(:seen))
    "CLAIM" => :claim_next(words.timeout())
    else => fail ParseError.invalid(:command)
  }

  if not words.is_empty() { fail ParseError.invalid(:end) }
  command
}

// The part of a line that hasn't been parsed yet. Only spaces separate words, so a tab spoils one.
type Words { rest: [u8] }

fn Words.is_empty(self) -> Bool { @rest.trim_start_chars(" ").is_empty() }

fn Words.next(edit self, field: Field) -> [u8] {
  (word, rest) = @rest.trim_start_chars(" ").cut(' ')
  if word.is_empty() { fail ParseError.missing(field) }
  @rest = rest else []
  word
}

fn Words.name(edit self, field: Field) -> Name {
  text = @next(field).utf8() else fail ParseError.invalid(field)
  Name.of(text) else fail ParseError.invalid(field)
}

fn Words.number(edit self, field: Field) -> Int {
  digits = @next(field).parse_digits(10) else fail ParseError.invalid(field)
  Int.of(digits) else fail ParseError.invalid(field)
}

fn Words.version_id(edit self) -> VersionId {
  batch = @name(:batch)
  number = VersionNumber.of(@number(:version)) else fail ParseError.invalid(:version)
  VersionId { batch, number }
}

fn Words.partition(edit self) -> Partition {
  Partition.of(@number(:partition)) else fail ParseError.invalid(:partition)
}

fn Words.rows(edit self) -> Rows { Rows.of(@number(:rows)) else fail ParseError.invalid(:rows) }

fn Words.totals(edit self) -> Totals {
  partitions = PartitionCount.of(@number(:partitions)) else fail ParseError.invalid(:partitions)
  Totals { partitions, rows: @rows() }
}

fn Words.timeout(edit self) -> Duration {
  if @is_empty() { forever } else { Duration.from_seconds(@number(:seconds)) }
}
