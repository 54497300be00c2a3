import ./example { example_plan }

expect read(write(example_plan())) == example_plan()

test "a file that isn't a sound plan is refused" {
  good = write(example_plan())
  damaged = [
    "\{\}",
    good[..good.size - 1],
    good.replace(`"id":2`, `"id":1`),
    good.replace("229500", "-1"),
    good.replace("Direct Cremation", "Traditional Burial"),
  ]

  for text in damaged { expect read(text) is none }
}
