// Parses a line into one command, or fails with the first field that's at fault.
must not panic

part grammar

import ./fields { max_name_size, max_partitions, max_version }
import ./fields { Name, Partition, PartitionCount, Rows, VersionId, VersionNumber }
import ./version { Declaration, Totals }

pub type Command =
  | act(VersionId, Action)
  | join(consumer: Name, seen: Int)
  | claim_next(timeout: Duration)

pub type Action = declare(Declaration) | discard | correct | status

pub table Field | expected: Text {
  command       | "PARTITION, COMPLETE, RETRACT, DISCARD, CORRECT, STATUS, CONSUMER or CLAIM"
  batch         | "1 to {max_name_size} printable ASCII characters"
  version       | "a number from 1 to {max_version}"
  partition     | "a number from 0 to {max_partitions - 1}"
  partitions    | "a number from 0 to {max_partitions}"
  rows          | "a number from 0 to {Int.max_value()}"
  consumer      | "1 to {max_name_size} printable ASCII characters"
  seen          | "the number of the last message that arrived, or 0"
  seconds       | "a whole number, or nothing to wait without limit"
  end           | "no more fields"
}

pub type ParseError = missing(Field) | invalid(Field)

pub fn parse(line: [u8]) -> Command fails ParseError {
  claim match first_fault(words_of(line)) {
    some(first) => fails error and error == first
    none => succeeds and spells(words_of(line), result)
  }

  var words = Words { rest: line }
  verb = words.next(:command)
  command: Command = match verb {
    "PARTITION" => :act(words.version_id(), :declare(:partition(words.partition(), words.rows())))
    "COMPLETE" => :act(words.version_id(), :declare(:complete(words.totals())))
    "RETRACT" => :act(words.version_id(), :declare(:retract(words.partition())))
    "DISCARD" => :act(words.version_id(), :discard)
    "CORRECT" => :act(words.version_id(), :correct)
    "STATUS" => :act(words.version_id(), :status)
    "CONSUMER" => :join(words.name(:consumer), words.number(:seen))
    "CLAIM" => :claim_next(words.timeout())
    else => fail ParseError.invalid(:command)
  }

  if not words.is_empty() { fail ParseError.invalid(:end) }
  command
}

// The part of a line that hasn't been parsed yet. Only spaces separate words, so a tab spoils one.
type Words { rest: [u8] }

spec fn Words.remaining(self) -> [List<u8>] { words_of(@rest) }

fn Words.is_empty(self) -> Bool {
  claim result == (@remaining().size == 0)

  proof split_first_word(@rest)
  @rest.trim_start_chars(" ").is_empty()
}

fn Words.next(edit self, field: Field) -> [u8] {
  claim match (old self).remaining().first() {
    some(word) => succeeds and result == word and @remaining() == (old self).remaining()[1..]
    none => fails error and error == ParseError.missing(field)
  }

  proof split_first_word(@rest)
  (word, rest) = @rest.trim_start_chars(" ").cut(' ')
  if word.is_empty() { fail ParseError.missing(field) }
  @rest = rest else []
  word
}

fn Words.name(edit self, field: Field) -> Name {
  claim match (old self).remaining().first() {
    some(word) if is_name(word) =>
      succeeds and result.bytes == word and @remaining() == (old self).remaining()[1..]
    some(_) => fails error and error == ParseError.invalid(field)
    none => fails error and error == ParseError.missing(field)
  }

  text = @next(field).utf8() else fail ParseError.invalid(field)
  Name.of(text) else fail ParseError.invalid(field)
}

fn Words.number(edit self, field: Field) -> Int {
  claim match (old self).remaining().first() {
    some(word) if word.parse_digits(10) is some(value) =>
      succeeds and result == value and @remaining() == (old self).remaining()[1..]
    some(_) => fails error and error == ParseError.invalid(field)
    none => fails error and error == ParseError.missing(field)
  }

  digits = @next(field).parse_digits(10) else fail ParseError.invalid(field)
  Int.of(digits) else fail ParseError.invalid(field)
}

fn Words.version_id(edit self) -> VersionId {
  batch = @name(:batch)
  number = VersionNumber.of(@number(:version)) else fail ParseError.invalid(:version)
  VersionId { batch, number }
}

fn Words.partition(edit self) -> Partition {
  Partition.of(@number(:partition)) else fail ParseError.invalid(:partition)
}

fn Words.rows(edit self) -> Rows { Rows.of(@number(:rows)) else fail ParseError.invalid(:rows) }

fn Words.totals(edit self) -> Totals {
  partitions = PartitionCount.of(@number(:partitions)) else fail ParseError.invalid(:partitions)
  Totals { partitions, rows: @rows() }
}

fn Words.timeout(edit self) -> Duration {
  if @is_empty() { forever } else { Duration.from_seconds(@number(:seconds)) }
}

// Taking words off the front, one at a time, gives the same ones as splitting the whole line.
proof fn split_first_word(line: [u8]) {
  decreases line.size

  spec trimmed = line.trim_start_chars(" ")
  spec parts = trimmed.cut(' ')
  claim words_of(line) == if trimmed.size == 0 { [] } else { [parts.0] + words_of(parts.1 else []) }

  if line.first() == ' ' { split_first_word(line[1..]) }
}
