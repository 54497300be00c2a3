import test_tabs { css, open_tab, role }
import ../rules/items
import ../shown { badges, column, no_saving, totals, way_totals }
import ../steps { add_home, add_list, ash_and_elm, enter, open_example, open_list, tick_box }

with test_tabs

test "the example's cards show totals that were worked out by hand" {
  tab = open_example()
  expect tab.texts(css("h1")) == ["Brookside Chapel has the lowest complete estimate, at $5,860."]
  expect tab.texts(css(".verdict p")) == [
    "Cedar Hill has 3 items with no firm price. It would cost less if those add under $945 to its total.",
  ]
  expect totals(tab) == ["$5,980", "$5,860", "at least $4,915"]
  expect badges(tab) == ["$120 more", "Lowest complete estimate", "Incomplete"]
  expect tab.texts(css(".home-card.best h3")) == ["Brookside Chapel"]
  expect tab.texts(css(".home-card dd"))
    == ["$4,695", "$860", "$425", "$1,990", "$3,400", "$470", "$3,495", "$995 + ?", "$425"]
  expect tab.texts(css(".home-card .notes p")) == [
    "With the “Farewell and Cremation” package, which saves $565.",
    no_saving,
    "With the “Simple Remembrance” package, which saves $235.",
    "No firm price for: Refrigeration, Urn, Rental casket.",
  ]
}

test "the bars are drawn to one scale" {
  tab = open_example()
  widths = tab.bounding_boxes(css(".bar [class*=share]")).map(box => box.width)
  amounts = [4695.0, 860.0, 425.0, 1990.0, 3400.0, 470.0, 3495.0, 995.0, 425.0]
  expect widths.size == amounts.size
  for i, width in widths {
    expect (width - widths[0] * amounts[i] / amounts[0]).abs() < 0.5
  }

  expect tab.count(css(".bar .unknown")) == 1
}

test "with no homes or no wishes, the comparison says what's needed" {
  tab = open_tab("/?step=compare")
  tab.click("Enter a price list")
  add_home(tab, "Ash")
  tab.click("Compare")
  tab.click("Choose your wishes")
  tab.click("Urn")
  tab.click("Compare")
  expect tab.texts(css("h1")) == ["No estimate is complete yet."]
  expect tab.texts(css(".home-card dd")) == ["?", "?"]
}

test "the example's table has the same rows for every home" {
  tab = open_example()
  expect tab.texts(css(".itemized th"))
    == ["Item", "Alder & Finch", "Brookside Chapel", "Cedar Hill"]
  included = "In the package"
  expected: List<List<Text>> = [
    ["Package", "$4,695 Farewell and Cremation", "None used", "$3,495 Simple Remembrance"],
    ["Basic services fee required", included, "$1,895", included],
    ["Records fee required", "No such fee", "$95", "No such fee"],
    ["Washing and dressing", included, "$250", "$295"],
    ["Refrigeration 4 days", "$85 3 in the package, 1 more × $85", "$280 4 × $70", "No price"],
    ["Viewing 1 day", included, "$425", "$550"],
    ["Memorial service", "$550", "$475", included],
    ["Transport to the funeral home", included, "$395", included],
    ["Cremation", included, "$450", included],
    ["Cremation container", included, "$95", included],
    ["Urn", "$225", "$180", "from $150"],
    ["Rental casket", included, "$850", "No price"],
    [
      "Death certificates 5 certificates, outside cost",
      "$110 5 × $22",
      "$110 5 × $22",
      "$110 5 × $22",
    ],
    ["Burial or cremation permit outside cost", "$35", "$35", "$35"],
    ["Newspaper obituary outside cost", "$280", "$325", "$280"],
    ["Total", "$5,980", "$5,860", "at least $4,915 incomplete"],
  ]

  for i in 0..4 { expect column(tab, i + 1) == expected.map(row => row[i]) }
}

test "with every wish ticked, the table still has them all" {
  tab = open_example()
  tab.click("Wishes")
  for item in items.standard_items()[1..] {
    if not tab.is_checked(tick_box(item.label())) { tab.click(tick_box(item.label())) }
  }

  tab.click("Compare")
  expect column(tab, 1).size == 30
}

test "every way of buying is shown, with the one that's used" {
  tab = open_example()
  expect way_totals(tab) == [
    "$6,545", "$5,980", "not available", "not available", "$5,860", "$6,770", "at least $5,150",
    "at least $4,915",
  ]
  expect tab.texts(css(".options .chosen .name"))
    == ["Farewell and Cremation", "Everything separately", "Simple Remembrance"]
  expect tab.texts(css(".options small"))[..4] == [
    "$4,695, plus $1,285 for what it leaves out. You didn’t ask for: Guest book and cards.",
    "Sold only for a cremation with no viewing or ceremony.",
    "Sold only for a burial.",
    "$5,450, plus $1,320 for what it leaves out. You didn’t ask for: Embalming, Funeral ceremony, Hearse, Guest book and cards.",
  ]
}

test "dropping the viewing brings in the direct cremation package" {
  tab = open_example()
  tab.click("Wishes")
  for label in ["Viewing", "Rental casket", "Washing and dressing"] { tab.click(tick_box(label)) }
  tab.click("Compare")
  expect totals(tab) == ["$3,280", "$4,335", "at least $4,070"]
  expect tab.texts(css("h1")) == ["Alder & Finch is the cheapest, at $3,280."]
}

test "answering the questions completes an estimate, which can then be the cheapest" {
  tab = open_example()
  enter(tab, "Price of Refrigeration at Cedar Hill", "50")
  enter(tab, "Price of Urn at Cedar Hill", "200")
  expect totals(tab) == ["$5,980", "$5,860", "at least $5,165"]
  expect tab.texts(css(".questions form p")) == ["Rental casket: What do you charge for this?"]
  enter(tab, "Price of Rental casket at Cedar Hill", "600")
  expect tab.texts(css("h1")) == ["Cedar Hill is the cheapest, at $5,765."]
  expect badges(tab) == ["$215 more", "$95 more", "Cheapest"]
}

test "a blank answer isn't saved, and a wrong one can be undone" {
  tab = open_example()
  tab.click("Save Urn at Cedar Hill")
  expect tab.is_visible("Write the price like 395, or 0 if it’s free.")
  enter(tab, "Price of Urn at Cedar Hill", "2000")
  expect totals(tab)[2] == "at least $6,765"
  tab.click("Undo")
  expect totals(tab)[2] == "at least $4,915"
}

test "Undo doesn't wipe out a newer price" {
  tab = open_example()
  enter(tab, "Price of Urn at Cedar Hill", "2000")
  open_list(tab, "Cedar Hill")
  enter(tab, "Urn", "200")
  tab.click("Undo")
  expect tab.value("Urn") == "200"
}

test "Undo brings back a home's own price for an outside cost, after an answer of n/a" {
  tab = open_example()
  open_list(tab, "Brookside Chapel")
  enter(tab, "Newspaper obituary", "from 400")
  tab.click("Compare")
  expect totals(tab) == ["$5,980", "at least $5,935", "at least $4,915"]

  // The family's own figure of $280 now stands in.
  enter(tab, "Price of Newspaper obituary at Brookside Chapel", "n/a")
  expect totals(tab) == ["$5,980", "$5,815", "at least $4,915"]
  tab.click("Undo")
  expect totals(tab) == ["$5,980", "at least $5,935", "at least $4,915"]
}

test "one home's n/a about an outside cost leaves the family's figure, and the other homes" {
  tab = open_example()
  tab.click("Wishes")
  enter(tab, "Cost of Newspaper obituary", "from 280")
  tab.click("Compare")
  enter(tab, "Price of Newspaper obituary at Cedar Hill", "n/a")
  expect totals(tab) == ["at least $5,980", "$5,860", "at least $4,915"]
  tab.click("Price lists")
  expect tab.value("Kind of price: Newspaper obituary") == "unlisted"
  tab.click(role(:tab, "Cedar Hill"))
  expect tab.value("Kind of price: Newspaper obituary") == "not_offered"
  tab.click("Undo")
  expect tab.value("Kind of price: Newspaper obituary") == "unlisted"
}

test "an Undo from the example doesn't reach the family's own prices" {
  tab = open_tab("/?step=lists")
  for name in ["Ash", "Birch", "Elm"] { add_home(tab, name) }
  enter(tab, "Urn", "2000")
  tab.click("Funeral Prices Side by Side")
  tab.click("Look through the example")

  // Cedar Hill and Elm are both the third home, and now have the same price.
  enter(tab, "Price of Urn at Cedar Hill", "2000")
  tab.click("Leave the example")
  tab.click("Undo")
  open_list(tab, "Elm")
  expect tab.value("Urn") == "2,000"
}

test "an answer that can't be read isn't saved, and a range leaves the question open" {
  tab = open_example()
  enter(tab, "Price of Rental casket at Cedar Hill", "about 600")
  expect tab.is_visible("Write the price like 395, or 0 if it’s free.")
  expect totals(tab)[2] == "at least $4,915"
  enter(tab, "Price of Rental casket at Cedar Hill", "600-900")
  expect totals(tab)[2] == "at least $5,515"
  expect tab.texts(css(".questions form p")).last()
    == "Rental casket: Prices start at $600. What is the firm price for us?"
}

test "an unknown outside cost leaves every estimate incomplete, until it's saved for all homes" {
  tab = open_example()
  tab.click("Wishes")
  tab.click(tick_box("Flowers"))
  tab.click("Compare")
  expect badges(tab) == ["Incomplete", "Incomplete", "Incomplete"]
  tab.type("Price of Flowers at Alder & Finch", "100")
  tab.click("Save for all homes: Flowers at Alder & Finch")
  expect totals(tab) == ["$6,080", "$5,960", "at least $5,015"]
}

test "the questions can be copied for an email" {
  tab = open_example()
  tab.click("Copy for an email to Cedar Hill")
  expect tab.copied() == """
    Hello,

    We have a few questions about your price list.

    1. Refrigeration: What do you charge per day for this? We’d need 4 days.
    2. Urn: Prices start at $150. What is the firm price for us?
    3. Rental casket: What do you charge for this?
    4. Can we add our other items to the “Simple Remembrance” package at your listed prices?
    5. Do you add a fee for arranging any of the outside costs?
    6. Is there anything else we’d have to pay, such as mileage, weekend charges or sales tax?

    Thank you.
    """
}

test "a package that fills the gaps isn't chosen unless it's sure to help, but is pointed out" {
  tab = open_example()
  open_list(tab, "Cedar Hill")
  tab.click("Change Simple Remembrance")
  tab.type("Price in dollars", "4400")
  for label in ["Refrigeration", "Urn", "Rental casket"] { tab.click(tick_box(label)) }
  tab.type("Number of days: Refrigeration", "4")
  tab.click("Save")
  tab.click("Compare")
  expect totals(tab)[2] == "at least $5,150"
  expect tab.texts(css(".verdict p")) == [
    "Cedar Hill has 3 items with no firm price. But one of its packages fills the gaps, and comes to only $5,670.",
  ]

  ceiling =
    "With the “Simple Remembrance” package everything has a price, so you needn’t pay over $5,670."
  expect tab.is_visible(ceiling)
  tab.click("Print")
  expect tab.is_visible(ceiling)
}

test "homes that tie share the lowest complete estimate, while a third could come in lower" {
  tab = ash_and_elm(
    wishes: ["Urn", "Hearse"],
    at_ash: [("Urn", "300"), ("Hearse", "200")],
    at_elm: [("Urn", "100"), ("Hearse", "400")],
  )
  add_list(tab, "Oak", [("Basic services fee", "2100")])
  tab.click("Compare")
  expect tab.texts(css("h1")) == ["Ash and Elm have the lowest complete estimate, at $2,500."]
  expect badges(tab) == ["Lowest complete estimate", "Lowest complete estimate", "Incomplete"]
  expect tab.texts(css(".verdict p")) == [
    "Oak has 2 items with no firm price. It would cost less if those add under $400 to its total.",
  ]
}
