// What the page shows when a casket or an urn comes from another seller.
import test_tabs { BrowserTab, css }
import ../shown { card, no_package, no_saving, row, row_names, running_totals, totals, way_totals }
import ../steps { add_package, ash_and_elm, enter, open_as_relative, open_list, tick_box }
import ./casket_homes {
  casket_row, remove_casket, services, steel_and_poplar, with_no_casket_picked,
}

with test_tabs

const field = "Another seller’s price: Casket"

fn set_seller(tab: BrowserTab, typed: Str) {
  tab.click("Wishes")
  enter(tab, field, typed)
  tab.click("Compare")
}

fn expect_the_same_casket(tab: BrowserTab) {
  expect card(tab, 1) == ["Cheapest", "$4,100", no_saving]
  expect card(tab, 2) == ["$250 more", "$4,350", no_package]
  expect way_totals(tab) == ["$4,100", "$5,000", "$4,350"]
  expect tab.texts(css(".home-card dl div:last-child :is(dt, dd)"))
    == ["Outside costs", "$1,100", "Outside costs", "$1,100"]
  marked = "$1,100 from another seller"
  expect casket_row(tab) == ["Casket outside cost", marked, marked]
  expect tab.count(css(".picks")) == 0 and tab.count(css(".questions li")) == 2
}

test "another seller's casket counts at every home, until its field is cleared" {
  tab = steel_and_poplar()
  set_seller(tab, "1,100")
  expect_the_same_casket(tab)
  tab.reload()
  expect_the_same_casket(tab)
  expect_the_same_casket(open_as_relative(tab))

  set_seller(tab, "")
  expect totals(tab) == ["$4,200", "$4,650"]
  expect tab.texts(css(".picks option:checked")) == ["Steel, $1,800", "Poplar, $1,400"]
}

test "a home's Not offered doesn't count then, and nor does a pick that's still to be made" {
  tab = with_no_casket_picked()
  open_list(tab, "Elm")
  for name in ["Poplar", "Bronze"] { remove_casket(tab, name) }
  enter(tab, "Casket", "n/a")
  set_seller(tab, "1,100")
  expect_the_same_casket(tab)
}

test "anything but a firm price or a blank is turned down" {
  tab = with_no_casket_picked()
  set_seller(tab, "1,100")
  tab.click("Wishes")
  for typed in ["900 to 1,200", "from 900", "n/a", "cheap", "-5"] {
    enter(tab, field, typed)
    expect tab.is_visible("Write one firm price, like 1,100, or leave it blank. It’s still $1,100.")
    expect running_totals(tab) == ["$4,100", "$4,350"]
  }
}

test "its row is among the outside costs, and it counts only while it's wished" {
  tab = with_no_casket_picked()
  set_seller(tab, "1,100")
  tab.click("Wishes")
  for label in ["Livestream", "Flowers"] { tab.click(tick_box(label)) }
  tab.click("Compare")
  expect row_names(tab)[3..] == ["Livestream", "Casket", "Flowers", "Total"]
  tab.click("Wishes")
  tab.click(tick_box("Casket"))
  expect running_totals(tab) == ["at least $3,000", "at least $3,250"]
}

// "Simple" costs $2,800 here.
fn with_cheap_package() -> BrowserTab {
  tab = steel_and_poplar()
  open_list(tab, "Ash")
  tab.click("Change Simple")
  enter(tab, "Price in dollars", "2,800")
  set_seller(tab, "1,100")
  tab
}

test "the card and the sheet say what goes unused in the package" {
  tab = with_cheap_package()
  open_list(tab, "Elm")
  add_package(tab, "Classic", "3,000", services + ["Casket"])
  tab.click("Compare")
  notes: List<Text> = [
    "With the “Simple” package, which saves $200.",
    "The package’s casket allowance goes unused, as your casket is from another seller.",
    "With the “Classic” package, which saves $250.",
    "The package’s casket goes unused, as your casket is from another seller.",
  ]

  expect totals(tab) == ["$3,900", "$4,100"]
  expect tab.texts(css(".home-card .notes p")) == notes
  expect tab.count(css(".questions li")) == 2
  tab.click("Print")
  expect tab.texts(css(".two-parts p")) == notes
}

test "a package that's only with the home's casket isn't available without one" {
  tab = with_cheap_package()
  open_list(tab, "Ash")
  tab.click("Change Simple")
  tab.click(tick_box("Only with the home’s casket"))
  tab.click("Save")
  tab.reload()
  expect tab.texts(css(".package p")).last() == "Only with the home’s casket."
  unavailable: List<Text> = ["Simple", "not available", "Only with the home’s casket."]
  for step in ["Print", "Compare"] {
    tab.click(step)
    expect tab.texts(css(".options li:nth-child(2) :is(.name, .sum, small)")) == unavailable
  }

  expect card(tab, 1) == ["Cheapest", "$4,100", no_package]
  set_seller(tab, "")
  expect card(tab, 1) == ["Cheapest", "$3,100", "With the “Simple” package, which saves $1,700."]

  tab.click("Wishes")
  tab.click(tick_box("Casket"))
  tab.click("Compare")
  expect card(tab, 1) == ["Cheapest", "$3,000", no_package]
  expect tab.texts(css(".options li:nth-child(2) :is(.name, .sum, small)")) == unavailable
}

test "a starting price saves nothing, and free is a price of 0" {
  urn_field = "Another seller’s price: Urn"
  tab = ash_and_elm(wishes: ["Urn"], at_ash: [("Urn", "300")], at_elm: [("Urn", "400")])
  tab.click("Wishes")
  enter(tab, urn_field, "from 90")
  expect tab.texts(css(".other-seller small"))
    == ["Write one firm price, like 1,100, or leave it blank. Nothing is saved yet."]
  expect running_totals(tab) == ["$2,300", "$2,400"]

  enter(tab, urn_field, "free")
  expect tab.value(urn_field) == "0"
  expect tab.texts(css(".other-seller small"))
    == ["This counts at every home, in place of its own prices."]
  tab.click("Compare")
  expect totals(tab) == ["$2,000", "$2,000"]
  expect row(tab, 2)[1..] == ["No charge from another seller", "No charge from another seller"]
}

test "any kind of space counts as a blank" {
  tab = steel_and_poplar()
  set_seller(tab, "1,100")
  set_seller(tab, "\u{a0}")
  expect totals(tab) == ["$4,200", "$4,650"]
}
