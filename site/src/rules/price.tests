expect read_price("$395") == Price.exactly(39_500)
expect read_price("  ") == Price.unlisted
expect read_price("0") == Price.exactly(0)
expect read_price("No charge") == Price.exactly(0)
expect read_price("N/A") == Price.not_offered

test "a range is known only by its lowest price" {
  for text in ["995-4500", "$995 – $4,500", "$4,500 to $995", "From $995", "995+"] {
    expect read_price(text) == Price.starting_at(99_500)
  }
}

test "anything else is turned down" {
  for text in ["-5", "995-", "call us", "from", "1-2-3"] { expect read_price(text) is none }
}

test "one amount is firm, and two never are" (first: Cents, second: Cents) {
  expect read_price(money.dollars(first)) == Price.exactly(first)
  for sign in ["-", " – ", "—", " to "] {
    range = "{money.plain(first)}{sign}{money.dollars(second)}"
    expect read_price(range) == Price.starting_at(min(first, second))
  }
}
