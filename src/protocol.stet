// Parses a line into one command, or fails with the first field that's at fault.
must not panic

import ./fields { max_name_size, max_partitions, max_version }
import ./fields { Name, Partition, Rows, VersionId, VersionNumber }

pub type Command = partition(VersionId, Partition, Rows)

pub table Field | expected: Text {
  command       | "PARTITION"
  batch         | "1 to {max_name_size} printable ASCII characters"
  version       | "a number from 1 to {max_version}"
  partition     | "a number from 0 to {max_partitions - 1}"
  rows          | "a number from 0 to {Int.max_value()}"
  end           | "no more fields"
}

pub type ParseError = missing(Field) | invalid(Field)

pub fn parse(line: [u8]) -> Command fails ParseError {
  var words = Words { rest: line }
  verb = words.next(:command)
  command: Command = match verb {
    "PARTITION" => :partition(words.version_id(), words.partition(), words.rows())
    else => fail ParseError.invalid(:command)
  }

  if not words.rest.trim().is_empty() { fail ParseError.invalid(:end) }
  command
}

// The part of a line that hasn't been parsed yet.
type Words { rest: [u8] }

fn Words.next(edit self, field: Field) -> [u8] {
  (word, rest) = @rest.trim().cut(' ')
  if word.is_empty() { fail ParseError.missing(field) }
  @rest = rest else []
  word
}

fn Words.name(edit self, field: Field) -> Name {
  text = @next(field).utf8() else fail ParseError.invalid(field)
  Name.of(text) else fail ParseError.invalid(field)
}

fn Words.number(edit self, field: Field) -> Int {
  digits = @next(field).parse_digits(10) else fail ParseError.invalid(field)
  Int.of(digits) else fail ParseError.invalid(field)
}

fn Words.version_id(edit self) -> VersionId {
  batch = @name(:batch)
  number = VersionNumber.of(@number(:version)) else fail ParseError.invalid(:version)
  VersionId { batch, number }
}

fn Words.partition(edit self) -> Partition {
  Partition.of(@number(:partition)) else fail ParseError.invalid(:partition)
}

fn Words.rows(edit self) -> Rows { Rows.of(@number(:rows)) else fail ParseError.invalid(:rows) }
