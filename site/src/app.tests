import test_tabs { BrowserTab, css, open_tab, role }
import ./rules/items
import ./steps { add_home, add_package, choice, enter, open_example }

with test_tabs

test "each home keeps its own prices, through a reload" {
  tab = open_tab("/?step=lists")
  add_home(tab, "Ash")
  enter(tab, "Urn", "$1250.5")
  add_home(tab, "Birch")
  expect tab.value("Urn") == ""
  enter(tab, "Urn", "90")
  tab.reload()
  expect tab.texts(role(:tab)) == ["Ash", "Birch"]
  expect tab.value("Urn") == "1,250.50"
  tab.click(role(:tab, "Birch"))
  expect tab.value("Urn") == "90"
}

test "a range stays a starting price until someone says that it's firm" {
  tab = open_tab("/?step=lists")
  add_home(tab, "Ash")
  enter(tab, "Casket", "995-4,500")
  expect (tab.value("Casket"), tab.value("Kind of price: Casket")) == ("995", "starting")
  enter(tab, "Casket", "1200")
  expect tab.value("Kind of price: Casket") == "starting"
  tab.type("Kind of price: Casket", "Firm price")
  expect (tab.value("Casket"), tab.value("Kind of price: Casket")) == ("1,200", "firm")
  enter(tab, "Casket", "")
  expect tab.value("Kind of price: Casket") == "unlisted"
}

test "a price that can't be read stays in its field, and the page says what's saved" {
  tab = open_tab("/?step=lists")
  add_home(tab, "Ash")
  enter(tab, "Urn", "90")
  enter(tab, "Urn", "12,50")
  expect tab.value("Urn") == "12,50"
  expect tab.texts(css(".price-field small")) == ["Write it like 395 or 995-4,500. It’s still $90."]
  enter(tab, "Urn", "12.50")
  expect tab.count(css(".price-field small")) == 0
}

test "a home needs a name of its own, and can be renamed" {
  tab = open_tab("/?step=lists")
  add_home(tab, " ")
  expect tab.is_visible("Please give it a name.")
  enter(tab, "Name", "Ash")
  add_home(tab, "ash")
  expect tab.is_visible("“Ash” is already here. Please use another name.")
  tab.click("Cancel")
  tab.click("Name and phone")
  enter(tab, "Name", "ASH")
  expect tab.texts(role(:tab)) == ["ASH"]
}

test "a home is removed only after a yes" {
  tab = open_tab("/?step=lists")
  add_home(tab, "Ash")
  tab.click("Remove this home")
  tab.click("Cancel")
  expect tab.texts(role(:tab)) == ["Ash"]
  tab.click("Remove this home")
  tab.click("Remove")
  expect tab.is_visible("No price lists yet")
}

test "two tabs that enter prices by turns lose none" {
  first = open_tab("/?step=lists")
  add_home(first, "Ash")
  second = open_tab("/?step=lists")
  first.type("Urn", "90")
  enter(second, "Hearse", "300")
  first.press("enter")
  for tab in [first, second] {
    expect (tab.value("Urn"), tab.value("Hearse")) == ("90", "300")
  }
}

test "a package can be added, changed and removed" {
  tab = open_tab("/?step=lists")
  add_home(tab, "Ash")
  add_package(tab, "Simple", "1,995", ["Urn", "Refrigeration"])
  expect tab.texts(css(".package p")) == ["Basic services fee · Refrigeration (1 day) · Urn"]

  tab.click("Change Simple")
  tab.type("Name", "Plain")
  tab.type("Sold for", "A cremation")
  tab.click(choice("Urn"))
  tab.type("Number of days: Refrigeration", "3")
  tab.click("Save")
  expect tab.texts(css(".package h4 span")) == ["Plain", "$1,995"]
  expect tab.texts(css(".package p"))
    == ["Basic services fee · Refrigeration (3 days)", "Sold only for a cremation."]

  tab.click("Remove Plain")
  tab.click(css("dialog button", text: "Remove"))
  expect tab.count(css(".package")) == 0
}

test "a package with no price or a repeated name isn't saved, and Cancel keeps the old one" {
  tab = open_tab("/?step=lists")
  add_home(tab, "Ash")
  add_package(tab, "Simple", "", [])
  expect tab.is_visible("Please give the package one price, like 3,495.")
  enter(tab, "Price in dollars", "900")
  add_package(tab, "simple", "5", [])
  expect tab.is_visible("“Simple” is already here. Please use another name.")
  tab.click("Cancel")
  tab.click("Change Simple")
  tab.click(choice("Urn"))
  tab.click("Cancel")
  expect tab.texts(css(".package p")) == ["Basic services fee"]
}

test "a required fee can be in a package, and leaves it when it's removed" {
  tab = open_tab("/?step=lists")
  add_home(tab, "Ash")
  enter(tab, "Another fee that everyone has to pay here", "urn")
  expect tab.is_visible("“Urn” is already here. Please use another name.")
  enter(tab, "Another fee that everyone has to pay here", "Mileage")
  add_package(tab, "Simple", "900", ["Mileage"])
  expect tab.texts(css(".package p")) == ["Basic services fee · Mileage"]
  tab.click("Remove Mileage")
  tab.click(css("dialog button", text: "Remove"))
  expect tab.texts(css(".package p")) == ["Basic services fee"]
}

test "wishes, their numbers and outside costs are kept" {
  tab = open_tab("/?step=lists")
  tab.click("Choose what you’d like")
  tab.click("Death certificates")
  enter(tab, "Number of certificates: Death certificates", "6")
  enter(tab, "Cost of Death certificates", "24")
  tab.click("Urn")
  tab.click("Urn")
  tab.reload()
  expect tab.is_checked("Death certificates") and not tab.is_checked("Urn")
  expect tab.value("Number of certificates: Death certificates") == "6"
  expect tab.value("Cost of Death certificates") == "24"
}

test "a number that's out of range isn't kept" {
  tab = open_tab("/?step=wishes")
  tab.click("Viewing")
  for text in ["0", "100", "1.5", ""] {
    enter(tab, "Number of days: Viewing", text)
    tab.reload()
    expect tab.value("Number of days: Viewing") == "1"
  }
}

test "a wish of the family's own is ticked, and gets a place on each price list" {
  tab = open_tab("/?step=lists")
  add_home(tab, "Ash")
  tab.click("Wishes")
  enter(tab, "Something else from the funeral home", "Tea room")
  expect tab.is_checked("Tea room")
  tab.back()
  expect tab.value("Kind of price: Tea room") == "unlisted"
  tab.click("Wishes")
  tab.click("Remove Tea room")
  tab.click(css("dialog button", text: "Remove"))
  expect not tab.is_visible("Tea room")
}

test "the example's cards show totals that were worked out by hand" {
  tab = open_example()
  expect tab.texts(css("h1")) == ["Brookside Chapel has the lowest complete estimate, at $5,860."]
  expect tab.texts(css(".verdict p")) == [
    "Cedar Hill has 3 items with no firm price. It could cost less only if those add under $945 to its total.",
  ]
  expect tab.texts(css(".home-card .total")) == ["$5,980", "$5,860", "at least $4,915"]
  expect tab.texts(css(".home-card .badge"))
    == ["$120 more", "Lowest complete estimate", "Incomplete"]
  expect tab.texts(css(".home-card.best h3")) == ["Brookside Chapel"]
  expect tab.texts(css(".home-card dd"))
    == ["$4,695", "$860", "$425", "$1,990", "$3,400", "$470", "$3,495", "$995 + ?", "$425"]
  expect tab.texts(css(".home-card .notes p")) == [
    "With the “Farewell and Cremation” package, which saves $565.",
    "Bought separately, as no package would save money.",
    "With the “Simple Remembrance” package, which saves $235.",
    "No firm price for: Refrigeration, Urn, Rental casket.",
  ]
}

test "the bars are drawn to one scale" {
  tab = open_example()
  widths = tab.bounding_boxes(css(".bar [class*=share]")).map(box => box.width)
  amounts = [4695.0, 860.0, 425.0, 1990.0, 3400.0, 470.0, 3495.0, 995.0, 425.0]
  expect widths.size == amounts.size
  for i, width in widths {
    expect (width - widths[0] * amounts[i] / amounts[0]).abs() < 0.5
  }

  expect tab.count(css(".bar .unknown")) == 1
}

test "trying the example leaves the family's own lists alone" {
  tab = open_tab("/?step=lists")
  add_home(tab, "Ash")
  tab.click("Funeral Prices Side by Side")
  tab.click("Look through the example")
  tab.click("Price lists")
  enter(tab, "Urn", "1")
  add_home(tab, "Elm")
  tab.reload()
  expect tab.count(role(:tab)) == 4
  tab.click("Leave the example")
  expect tab.texts(role(:tab)) == ["Ash"]
  expect tab.value("Urn") == ""
}

test "with no homes or no wishes, the comparison says what's needed" {
  tab = open_tab("/?step=compare")
  tab.click("Enter a price list")
  add_home(tab, "Ash")
  tab.click("Compare")
  tab.click("Choose your wishes")
  tab.click("Urn")
  tab.click("Compare")
  expect tab.texts(css("h1")) == ["No estimate is complete yet."]
  expect tab.texts(css(".home-card dd")) == ["?", "?"]
}

fn column(tab: BrowserTab, number: Int) -> List<Text> {
  tab.texts(css(".itemized tbody td:nth-child({number})"))
}

test "the example's table has the same rows for every home" {
  tab = open_example()
  expect tab.texts(css(".itemized th"))
    == ["Item", "Alder & Finch", "Brookside Chapel", "Cedar Hill"]
  included = "In the package"
  expected: List<List<Text>> = [
    ["Package", "$4,695 Farewell and Cremation", "None used", "$3,495 Simple Remembrance"],
    ["Basic services fee required", included, "$1,895", included],
    ["Records fee required", "No such fee", "$95", "No such fee"],
    ["Washing and dressing", included, "$250", "$295"],
    ["Refrigeration 4 days", "$85 3 in the package, 1 more × $85", "$280 4 × $70", "No price"],
    ["Viewing 1 day", included, "$425", "$550"],
    ["Memorial service", "$550", "$475", included],
    ["Transport to the funeral home", included, "$395", included],
    ["Cremation", included, "$450", included],
    ["Cremation container", included, "$95", included],
    ["Urn", "$225", "$180", "from $150"],
    ["Rental casket", included, "$850", "No price"],
    [
      "Death certificates 5 certificates, outside cost",
      "$110 5 × $22",
      "$110 5 × $22",
      "$110 5 × $22",
    ],
    ["Burial or cremation permit outside cost", "$35", "$35", "$35"],
    ["Newspaper obituary outside cost", "$280", "$325", "$280"],
    ["Total", "$5,980", "$5,860", "at least $4,915 incomplete"],
  ]

  for i in 0..4 { expect column(tab, i + 1) == expected.map(row => row[i]) }
}

test "with every wish ticked, the table still has them all" {
  tab = open_example()
  tab.click("Wishes")
  for item in items.standard_items()[1..] {
    if not tab.is_checked(choice(item.label())) { tab.click(choice(item.label())) }
  }

  tab.click("Compare")
  expect column(tab, 1).size == 30
}

test "every way of buying is shown, with the one that's used" {
  tab = open_example()
  expect tab.texts(css(".options .sum")) == [
    "$6,545", "$5,980", "not available", "not available", "$5,860", "$6,770", "at least $5,150",
    "at least $4,915",
  ]
  expect tab.texts(css(".options .chosen .name"))
    == ["Farewell and Cremation", "Everything separately", "Simple Remembrance"]
  expect tab.texts(css(".options small"))[..4] == [
    "$4,695, plus $1,285 for what it leaves out. You didn’t ask for: Guest book and cards.",
    "Sold only for a cremation with no viewing or ceremony.",
    "Sold only for a burial.",
    "$5,450, plus $1,320 for what it leaves out. You didn’t ask for: Embalming, Funeral ceremony, Hearse, Guest book and cards.",
  ]
}

test "dropping the viewing brings in the direct cremation package" {
  tab = open_example()
  tab.click("Wishes")
  for label in ["Viewing", "Rental casket", "Washing and dressing"] { tab.click(choice(label)) }
  tab.click("Compare")
  expect tab.texts(css(".home-card .total")) == ["$3,280", "$4,335", "at least $4,070"]
  expect tab.texts(css("h1")) == ["Alder & Finch is the cheapest, at $3,280."]
}

fn totals(tab: BrowserTab) -> List<Text> { tab.texts(css(".home-card .total")) }

test "answering the questions completes an estimate, which can then be the cheapest" {
  tab = open_example()
  enter(tab, "Price of Refrigeration at Cedar Hill", "50")
  enter(tab, "Price of Urn at Cedar Hill", "200")
  expect totals(tab) == ["$5,980", "$5,860", "at least $5,165"]
  expect tab.texts(css(".questions form p")) == ["Rental casket: What do you charge for this?"]
  enter(tab, "Price of Rental casket at Cedar Hill", "600")
  expect tab.texts(css("h1")) == ["Cedar Hill is the cheapest, at $5,765."]
  expect tab.texts(css(".home-card .badge")) == ["$215 more", "$95 more", "Cheapest"]
}

test "a blank answer isn't saved, and a wrong one can be undone" {
  tab = open_example()
  tab.click("Save Urn at Cedar Hill")
  expect tab.is_visible("Write the price like 395, or 0 if it’s free.")
  enter(tab, "Price of Urn at Cedar Hill", "2000")
  expect totals(tab)[2] == "at least $6,765"
  tab.click("Undo")
  expect totals(tab)[2] == "at least $4,915"
}

test "Undo doesn't wipe out a newer price" {
  tab = open_example()
  enter(tab, "Price of Urn at Cedar Hill", "2000")
  tab.click("Price lists")
  tab.click(role(:tab, "Cedar Hill"))
  enter(tab, "Urn", "200")
  tab.click("Undo")
  expect tab.value("Urn") == "200"
}

test "an unknown outside cost leaves every estimate incomplete, until one answer fills them all" {
  tab = open_example()
  tab.click("Wishes")
  tab.click(choice("Flowers"))
  tab.click("Compare")
  expect tab.texts(css(".home-card .badge")) == ["Incomplete", "Incomplete", "Incomplete"]
  enter(tab, "Price of Flowers at Alder & Finch", "100")
  expect totals(tab) == ["$6,080", "$5,960", "at least $5,015"]
}

test "the questions can be copied for an email" {
  tab = open_example()
  tab.click("Copy for an email to Cedar Hill")
  expect tab.copied() == """
    Hello,

    We have a few questions about your price list.

    1. Refrigeration: What do you charge per day for this? We’d need 4 days.
    2. Urn: Prices start at $150. What is the firm price for us?
    3. Rental casket: What do you charge for this?
    4. Can we add our other items to the “Simple Remembrance” package at your listed prices?
    5. Do you add a fee for arranging any of the outside costs?
    6. Is there anything else we’d have to pay, such as mileage, weekend charges or sales tax?

    Thank you.
    """
}

fn sheet(number: Int, selector: Str) -> Text { css(".paper:nth-child({number}) {selector}") }

test "each home's sheet has the summary's rows and figures, and its own questions" {
  tab = open_example()
  tab.click("Print")
  expect tab.texts(css(".headline"))
    == ["Brookside Chapel has the lowest complete estimate, at $5,860."]
  expect tab.texts(sheet(1, "tbody tr:last-child .figure"))
    == ["Total", "$5,980", "$5,860", "at least $4,915"]
  for home in 2..=4 {
    expect tab.texts(sheet(home, "td:nth-child(1)")) == tab.texts(sheet(1, "td:nth-child(1)"))
    expect tab.texts(sheet(home, "td:nth-child(2)")) == tab.texts(sheet(1, "td:nth-child({home})"))
  }

  expect tab.texts(sheet(4, "ol strong")) == ["Refrigeration:", "Urn:", "Rental casket:"]
  expect tab.count(sheet(3, "ol strong")) == 0
}

test "a printout has the sheets, with the name, and none of the controls" {
  tab = open_example()
  tab.click("Print")
  tab.type("Name to put on the sheets (optional)", "Ada Byrne")
  expect tab.is_visible("Print or save as PDF") and tab.is_visible("Leave the example")
  tab.set_printing(true)
  expect not tab.is_visible("Print or save as PDF") and not tab.is_visible("Leave the example")
  expect tab.texts(css(".prepared"))
      .count(text => text.starts_with("Made-up example · For Ada Byrne · "))
    == 4
}

test "a fifth home goes in a second table of the summary" {
  tab = open_example()
  tab.click("Price lists")
  for name in ["Dale", "Elm"] { add_home(tab, name) }
  tab.click("Print")
  expect tab.texts(sheet(1, "th"))
    == ["Item", "Alder & Finch", "Brookside Chapel", "Cedar Hill", "Dale", "Item", "Elm"]
}

test "the running totals follow the wishes" {
  tab = open_example()
  tab.click("Wishes")
  enter(tab, "Number of days: Refrigeration", "1")
  expect tab.texts(css(".running strong")) == ["$5,895", "$5,650", "at least $4,915"]
  tab.click(choice("Livestream"))
  expect tab.texts(css(".running strong")) == ["$6,045", "at least $5,650", "at least $4,915"]
  expect tab.texts(css(".running .badge"))
    == ["Lowest complete estimate", "Incomplete", "Incomplete"]
}

test "a starting point asks before it replaces the family's own choices" {
  tab = open_tab("/?step=wishes")
  tab.click("Simple burial")
  tab.click("Simple cremation")
  expect tab.is_checked(choice("Cremation")) and not tab.is_checked(choice("Casket"))
  tab.click(choice("Urn"))
  tab.click("Simple burial")
  tab.click("Cancel")
  expect tab.is_checked(choice("Urn"))
  tab.click("Simple burial")
  tab.click("Replace")
  expect tab.is_checked(choice("Casket")) and not tab.is_checked(choice("Urn"))
}

test "a reminder adds its item, and then goes" {
  tab = open_tab("/?step=wishes")
  tab.click(choice("Cremation"))
  expect tab.count(css(".reminder")) == 2
  tab.click("Add cremation container")
  expect tab.is_checked(choice("Cremation container")) and tab.count(css(".reminder")) == 1
}

fn paste_list(tab: BrowserTab, text: Str) {
  tab.click("Paste its price list")
  tab.type("Text from its PDF, email or web page", text)
  tab.click("Find the prices")
}

test "pasted prices are saved as the family has checked them" {
  tab = open_example()
  tab.click("Price lists")
  paste_list(tab, "Urns $95 to $400\nMotor coach $310\nHearse washing $20")
  expect tab.texts(css(".found small")) == ["was $225", "was $375"]
  tab.type("Item for: Motor coach $310", "Hearse")
  tab.click("Save 3 prices")
  expect tab.is_visible("Two lines are set to “Hearse”. Please leave one out.")
  tab.type("Item for: Hearse washing $20", "Leave this out")
  tab.click("Save 2 prices")
  expect (tab.value("Urn"), tab.value("Kind of price: Urn")) == ("95", "starting")
  expect (tab.value("Hearse"), tab.value("Embalming")) == ("310", "825")
}

test "a paste that's canceled, or has no prices, changes nothing" {
  tab = open_example()
  tab.click("Price lists")
  paste_list(tab, "Urn 95")
  expect tab.is_visible("No prices were found. Each needs a $ sign.")
  tab.click("Cancel")
  paste_list(tab, "Urn $95")
  tab.click("Cancel")
  expect tab.value("Urn") == "225"
}

test "a price list marks what its estimate still needs, and so do the running totals" {
  tab = open_example()
  tab.click("Price lists")
  tab.click(role(:tab, "Cedar Hill"))
  expect tab.texts(css(".gap .label")) == ["Refrigeration", "Urn", "Rental casket"]
  enter(tab, "Refrigeration", "free")
  expect tab.texts(css(".gap .label")) == ["Urn", "Rental casket"]
  tab.click("Wishes")
  expect tab.texts(css(".running small")) == ["No firm price for: Urn, Rental casket."]
}

test "Enter saves a price and goes on to the next" {
  tab = open_tab("/?step=lists")
  add_home(tab, "Ash")
  enter(tab, "Basic services fee", "1900")
  expect tab.is_focused("Washing and dressing")
  tab.reload()
  expect tab.value("Basic services fee") == "1,900"
}

fn open_file(tab: BrowserTab, contents: [u8]) {
  tab.add_file("plan.json", "application/json", contents)
  tab.type(css("input[type=file]"), "plan.json")
}

test "a saved file opens in a relative's browser, once they agree to lose what's there" {
  tab = open_tab("/?step=lists")
  add_home(tab, "Ash")
  enter(tab, "Basic services fee", "1900")
  enter(tab, "Urn", "95")
  tab.click("Wishes")
  tab.click(choice("Urn"))
  tab.click("Save to a file")

  relative = open_tab("/?step=lists", browser: "relative")
  add_home(relative, "Elm")
  open_file(relative, tab.downloads()[0].body)
  relative.click("Cancel")
  expect relative.texts(role(:tab)) == ["Elm"]
  open_file(relative, tab.downloads()[0].body)
  relative.click("Replace")
  expect relative.texts(css("h1")) == ["Your wishes come to $1,995 at Ash."]
}

test "the wrong file changes nothing, and erasing takes a yes" {
  tab = open_tab("/?step=lists")
  add_home(tab, "Ash")
  open_file(tab, "\{\}".bytes)
  expect tab.is_visible("That isn’t a file that was saved from this page.")
  tab.click("Erase everything")
  tab.click("Cancel")
  expect tab.texts(role(:tab)) == ["Ash"]
  tab.click("Erase everything")
  tab.click("Erase")
  expect tab.is_visible("Start with your price lists")
  expect not tab.stored_keys(:local).any(key => (tab.stored(:local, key) else "").contains("Ash"))
}

test "damaged storage is reported, and is erased with the rest" {
  tab = open_tab("/")
  tab.store(:local, "funeral-plan", "oops")
  tab.reload()
  expect tab.is_visible(
    "What was saved in this browser couldn’t be read, so the page has started afresh."
  )
  tab.click("Price lists")
  add_home(tab, "Ash")
  tab.click("Erase everything")
  tab.click("Erase")
  expect tab.stored_keys(:local) == ["funeral-plan"]
}
