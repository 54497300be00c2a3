import ./estimate { estimates_for }

// These totals were worked out by hand.
test "the example's totals, separately and with each package" {
  totals = estimates_for(example_plan()).map(
    estimate => [estimate.separately.total() / 100]
      + estimate.packages.map(way => way.total() / 100)
  )
  expect totals == [[6545, 5980], [5860, 6770], [5150, 4915]]
}
