fn guesses(text: Str) -> List<(Standard?, Price)> {
  read_list(text).map(finding => (finding.item, finding.price))
}

test "a list in the usual wording" {
  text = """
    GENERAL PRICE LIST, effective January 1, 2027. Call 555-0100.
    Basic Services of Funeral Director and Staff ........ $2,195.00
    Refrigeration of unembalmed remains (per day)\t$ 75
    Transfer of remains within 30 miles . . . . $395.
    Hearse for graveside service $350
    Use of facilities and staff for viewing

    $450.50
    Casket rental $900
    """

  expect guesses(text) == [
    (:basic_services, :exactly(219_500)),
    (:refrigeration, :exactly(7_500)),
    (:transfer, :exactly(39_500)),
    (:hearse, :exactly(35_000)),
    (:viewing, :exactly(45_050)),
    (:rental_casket, :exactly(90_000)),
  ]

  expect read_list(text)[2].line == "Transfer of remains within 30 miles $395."
}

test "a price that could go higher is only a starting price" {
  for price in [
    "$95 to $900",
    "$900–$95",
    "$95-900",
    "from $95",
    "$95+",
    "$95 & up",
    "$95 or more",
    "as low as $95",
    "from: $95",
    "$95/hr",
    "$95 per hour",
    "$95, then $3 a mile",
  ] {
    expect guesses("Urns {price}") == [(:urn, :starting_at(9_500))]
  }
}

test "a package, a repeat and an unknown line are left for the family to place" {
  text = "Direct cremation with container $1,500\nUrn $90\nUrn engraving $40\nReturn postage $25"
  expect read_list(text).map(finding => finding.item) == [none, :urn, none, none]
}

test "any text can be read, and no item is guessed twice" (lines: List<(Text, Standard, Text)>) {
  text = lines.map(((before, item, after)) => "{before} {item.label} $5{after}").join("\n")
  expect repeated_item(read_list(text)) is none
}

test "ordinary wording doesn't make a firm price an open one" {
  expect guesses("Transfer from the place of death $395") == [(:transfer, :exactly(39_500))]
  expect guesses("Viewing, up to 4 hours $450") == [(:viewing, :exactly(45_000))]
  expect guesses("Embalming $750 - not required by law") == [(:embalming, :exactly(75_000))]
  expect guesses("Headstone & upkeep $900") == [(:headstone, :exactly(90_000))]
}

test "a variant of a direct cremation isn't taken for the price of its container" {
  expect read_list("B. With alternative container $1,595").map(finding => finding.item) == [none]
}

test "an amount is found to the cent, and a range is never firm" (first: Cents, second: Cents) {
  expect guesses("Urn ..... {money.dollars(first)}.") == [(:urn, :exactly(first))]
  for sign in ["-", " – ", " to "] {
    range = "{money.dollars(first)}{sign}{money.dollars(second)}"
    expect guesses("Urns {range}") == [(:urn, :starting_at(min(first, second)))]
  }
}

test "a rate, or a price whose wording wraps, isn't taken for a firm price" {
  expect guesses("Obituary $12 per line") == [(:obituary, :starting_at(1_200))]
  expect guesses("Transfer $3/mile") == [(:transfer, :starting_at(300))]
  for text in [
    "Urns starting at\n$95",
    "Urns $95 to\n$900",
    "Urns $95\nand up",
    "Urns $95 and higher",
  ] {
    expect guesses(text) == [(:urn, :starting_at(9_500))]
  }
}
