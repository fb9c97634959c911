const orders = VersionId { batch: "orders", number: 1 }

fn declare(declaration: Declaration) -> Command { :act(orders, :declare(declaration)) }

expect parse("PARTITION orders 1 0 250") == declare(:partition(0, 250))
expect parse("  PARTITION  orders 1   0 250 ") == declare(:partition(0, 250))

expect parse("PARTITION orders 1 999999 9223372036854775807")
  == declare(:partition(999_999, Int.max_value()))

expect parse("COMPLETE orders 1 1000000 600")
  == declare(:complete(Totals { partitions: 1_000_000, rows: 600 }))

expect parse("RETRACT orders 1 7") == declare(:retract(7))
expect parse("DISCARD orders 1") == :act(orders, :discard)
expect parse("CORRECT orders 1") == :act(orders, :correct)
expect parse("STATUS orders 1") == :act(orders, :status)
expect parse("CONSUMER ann 3") == :join("ann", 3)
expect parse("CLAIM") == :claim_next(forever)
expect parse("CLAIM 30") == :claim_next(30s)

expect parse("") fails :missing(:command)
expect parse("partition orders 1 0 250") fails :invalid(:command)
expect parse("PARTITION") fails :missing(:batch)
expect parse("PARTITION caf\u{e9} 1 0 250") fails :invalid(:batch)
expect parse("PARTITION orders 0 0 250") fails :invalid(:version)
expect parse("PARTITION orders 1 1000000 250") fails :invalid(:partition)
expect parse("PARTITION orders 1 0") fails :missing(:rows)
expect parse("PARTITION orders 1 0 -1") fails :invalid(:rows)
expect parse("PARTITION orders 1 0 9223372036854775808") fails :invalid(:rows)
expect parse("PARTITION orders 1 0 250 more") fails :invalid(:end)
expect parse("COMPLETE orders 1 1000001 600") fails :invalid(:partitions)
expect parse("CONSUMER ann") fails :missing(:seen)
expect parse("CLAIM soon") fails :invalid(:seconds)
expect parse(concat(["STATUS ", [u8(0xff)], " 1"])) fails :invalid(:batch)
expect parse("STATUS orders 1000000001") fails :invalid(:version)

// Of several faults, the leftmost is named.
expect parse("PARTITION orders 0 x") fails :invalid(:version)
expect parse("COMPLETE orders 1 1000001 x more") fails :invalid(:partitions)

// A good line for each command, and the field that each of its words is.
const samples: List<(Text, List<Field>)> = [
  ("PARTITION orders 1 0 250", [:command, :batch, :version, :partition, :rows]),
  ("COMPLETE orders 1 2 600", [:command, :batch, :version, :partitions, :rows]),
  ("RETRACT orders 1 0", [:command, :batch, :version, :partition]),
  ("DISCARD orders 1", [:command, :batch, :version]),
  ("CORRECT orders 1", [:command, :batch, :version]),
  ("STATUS orders 1", [:command, :batch, :version]),
  ("CONSUMER ann 0", [:command, :consumer, :seen]),
  ("CLAIM 30", [:command, :seconds]),
]

fn error_in(line: [u8]) -> ParseError? {
  _ = parse(line) catch error { return error }
  none
}

test "whichever field is spoiled or left off, the error names it" {
  for (line, names) in samples {
    expect error_in(line) is none
    expect error_in("{line} 0") == :invalid(:end)

    words = line.words().list()
    for at, field in names {
      before = words[..at].join(" ")
      after = words[at + 1..].join(" ")
      var spoiled: List<Text> = ["a\rb", "1\t2", "\u{7f}", "\u{661}", "9".repeat(129)]
      for blank in ["\t", "\r", "\u{c}"] {
        spoiled.extend(["{blank}{words[at]}", "{words[at]}{blank}", "{blank}"])
      }

      if field is not :batch | :consumer { spoiled.extend(["-1", "+1", "1.0", "1e3", "1_0", "x"]) }
      for word in spoiled {
        expect error_in("{before} {word} {after}") == :invalid(field)
      }

      if field is not :seconds { expect error_in(before) == :missing(field) }
    }
  }
}

test "values of any size are read back as they were written" (
  number: VersionNumber,
  partition: Partition,
  rows: Rows,
) {
  id = VersionId { batch: "x".repeat(1 + rows % 128), number }
  expect parse("PARTITION {id.batch} {number} {partition} {rows}")
    == :act(id, :declare(:partition(partition, rows)))
}
