// What a line means, as README.md gives it. The parser is proved against this, so it shares none of
// the parser's code or limits.
part of protocol

spec fn words_of(line: [u8]) -> [List<u8>] {
  opaque
  line.parts(' ').filter(word => word.size > 0)
}

spec fn is_name(word: [u8]) -> Bool {
  opaque
  1 <= word.size <= 128 and every byte in word { '!' <= byte <= '~' }
}

spec fn fits(field: Field, word: [u8]) -> Bool {
  number = word.parse_digits(10)
  match field {
    :batch | :consumer => is_name(word)
    :version => number is some(1..=1_000_000_000)
    :partition => number is some(0..=999_999)
    :partitions => number is some(0..=1_000_000)
    :rows | :seen | :seconds => number is not none
    :command | :end => false
  }
}

// The leftmost thing that's wrong with a line's words, or none if they're a command.
spec fn first_fault(words: [List<u8>]) -> ParseError? {
  verb = words.first() else return :missing(:command)
  in_id = fault(words, 1, :batch) else fault(words, 2, :version)
  match verb {
    "PARTITION" =>
      in_id else fault(words, 3, :partition) else fault(words, 4, :rows) else extra(words, 5)
    "COMPLETE" =>
      in_id else fault(words, 3, :partitions) else fault(words, 4, :rows) else extra(words, 5)
    "RETRACT" => in_id else fault(words, 3, :partition) else extra(words, 4)
    "DISCARD" | "CORRECT" | "STATUS" => in_id else extra(words, 3)
    "CONSUMER" => fault(words, 1, :consumer) else fault(words, 2, :seen) else extra(words, 3)
    "CLAIM" if words.size == 1 => none
    "CLAIM" => fault(words, 1, :seconds) else extra(words, 2)
    else => :invalid(:command)
  }
}

// What's wrong with the word that should hold that field, if anything.
spec fn fault(words: [List<u8>], at: Int, field: Field) -> ParseError? {
  word = words.get(at) else return :missing(field)
  if fits(field, word) { none } else { :invalid(field) }
}

spec fn extra(words: [List<u8>], count: Int) -> ParseError? {
  if words.size > count { :invalid(:end) } else { none }
}

// Whether the words say that command, with those values.
spec fn spells(words: [List<u8>], command: Command) -> Bool {
  match command {
    :act(id, action) => {
      (verb, numbers) = spelling(action)
      words.size == 3 + numbers.size
        and words[0] == verb
        and words[1] == id.batch.bytes
        and words[2].parse_digits(10) == id.number
        and every at, number in numbers { words[3 + at].parse_digits(10) == number }
    }
    :join(consumer, seen) => words is ["CONSUMER", name, digits]
      and name == consumer.bytes
      and digits.parse_digits(10) == seen
    :claim_next(timeout) => match words {
      ["CLAIM"] => timeout == forever
      ["CLAIM", digits] =>
        digits.parse_digits(10) is some(seconds) and timeout == Duration.from_seconds(seconds)
      else => false
    }
  }
}

// An action's first word, and the numbers that follow its batch and version.
spec fn spelling(action: Action) -> ([u8], [Int]) {
  match action {
    :declare(:partition(number, rows)) => ("PARTITION", [number, rows])
    :declare(:complete(totals)) => ("COMPLETE", [totals.partitions, totals.rows])
    :declare(:retract(number)) => ("RETRACT", [number])
    :discard => ("DISCARD", [])
    :correct => ("CORRECT", [])
    :status => ("STATUS", [])
  }
}
