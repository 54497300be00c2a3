// Entering a package's allowances, and what the page then shows.
import test_tabs { BrowserTab, css }
import ../shown { card, column, way_totals }
import ../steps { add_list, add_package, enter, give_allowance, open_with_wishes, tick_box }

with test_tabs

const vault = "Grave liner or vault"

// Leaves Oak's list open.
fn oak() -> BrowserTab {
  tab = open_with_wishes(["Casket", vault])
  add_list(tab, "Oak", [("Basic services fee", "1500"), ("Casket", "900"), (vault, "1300")])
  add_package(tab, "Plain", "3000", [])
  tab.click("Change Plain")
  give_allowance(tab, "Casket", "1,200")
  give_allowance(tab, vault, "1,000")
  tab.click("Save")
  tab
}

test "each allowance comes off its own item, and what's left of one is lost" {
  tab = oak()
  tab.click("Compare")
  expect card(tab, 1) == ["Complete", "$3,300", "With the “Plain” package, which saves $400."]
  cells: List<Text> = [
    "$3,000 Plain",
    "In the package",
    "In the package $900 within the $1,200 allowance",
    "$300 $1,300 less the $1,000 allowance",
    "$3,300",
  ]

  expect column(tab, 2) == cells
  tab.click("Print")
  expect column(tab, 2) == cells + cells
}

test "an allowance leaves a blank or Not offered as a gap" {
  tab = oak()
  enter(tab, vault, "")
  tab.click("Compare")
  unpriced: List<Text> = [
    "Incomplete",
    "at least $2,400",
    "Bought separately, as no package is sure to save money.",
    "No firm price for: {vault}.",
  ]

  sums: List<Text> = ["at least $2,400", "at least $3,000"]
  expect card(tab, 1) == unpriced and way_totals(tab) == sums
  tab.click("Not offered: {vault} at Oak")
  expect column(tab, 2)[2] == "Not offered"
  expect card(tab, 1) == unpriced and way_totals(tab) == sums
  tab.click("Undo")
  expect column(tab, 2)[2] == "No price"
}

fn contents(tab: BrowserTab) -> Text { tab.texts(css(".package p"))[0] }

test "an allowance has to be firm, and goes when it's cleared or its item is unticked" {
  tab = oak()
  tab.reload()
  expect contents(tab)
    == "Basic services fee · Casket ($1,200 allowance) · {vault} ($1,000 allowance)"
  tab.click("Change Plain")
  expect tab.value("Allowance: Casket") == "1,200"
  for typed in ["900 to 1,200", "from 900", "n/a", "lots"] {
    enter(tab, "Allowance: Casket", typed)
    expect tab.is_visible("Please give the casket allowance as one amount, like 1,500.")
  }

  tab.type("Allowance: Casket", "")
  tab.click(tick_box(vault))
  give_allowance(tab, "Urn", "0")
  tab.click("Save")
  expect contents(tab) == "Basic services fee · Urn ($0 allowance) · Casket"
}
