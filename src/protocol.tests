const orders = VersionId { batch: "orders", number: 1 }

fn declare(declaration: Declaration) -> Command { :act(orders, :declare(declaration)) }

expect parse("PARTITION orders 1 0 250") == declare(:partition(0, 250))
expect parse("  PARTITION  orders 1   0 250 ") == declare(:partition(0, 250))

expect parse("PARTITION orders 1 999999 9223372036854775807")
  == declare(:partition(999_999, Int.max_value()))

expect parse("COMPLETE orders 1 1000000 600")
  == declare(:complete(Totals { partitions: 1_000_000, rows: 600 }))

expect parse("RETRACT orders 1 7") == declare(:retract(7))
expect parse("CORRECT orders 1") == :act(orders, :correct)
expect parse("STATUS orders 1") == :act(orders, :status)
expect parse("CONSUMER ann 3") == :join("ann", 3)
expect parse("CLAIM") == :claim_next(forever)
expect parse("CLAIM 30") == :claim_next(30s)

expect parse("") fails :missing(:command)
expect parse("partition orders 1 0 250") fails :invalid(:command)
expect parse("PARTITION") fails :missing(:batch)
expect parse("PARTITION caf\u{e9} 1 0 250") fails :invalid(:batch)
expect parse("PARTITION orders 0 0 250") fails :invalid(:version)
expect parse("PARTITION orders 1 1000000 250") fails :invalid(:partition)
expect parse("PARTITION orders 1 0") fails :missing(:rows)
expect parse("PARTITION orders 1 0 -1") fails :invalid(:rows)
expect parse("PARTITION orders 1 0 9223372036854775808") fails :invalid(:rows)
expect parse("PARTITION orders 1 0 250 more") fails :invalid(:end)
expect parse("COMPLETE orders 1 1000001 600") fails :invalid(:partitions)
expect parse("CONSUMER ann") fails :missing(:seen)
expect parse("CLAIM soon") fails :invalid(:seconds)
