expect dollars(0) == "$0"
expect dollars(5) == "$0.05"
expect dollars(125_000) == "$1,250"
expect dollars(125_050) == "$1,250.50"

expect read_amount("395") == 39_500
expect read_amount(" $ 1,250.5 ") == 125_050
expect read_amount("12.") == 1_200
expect read_amount("1,000,000") == 100_000_000

test "an amount that is unclear or out of range isn't guessed at" {
  for text in ["", "$", "-5", "+5", "12,50", "1.250", "1,2345", "1e3", "ten", "1,000,000.01"] {
    expect read_amount(text) is none
  }
}

test "an amount reads back as it was written" (cents: Cents) {
  expect read_amount(dollars(cents)) == cents
}
