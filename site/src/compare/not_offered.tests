// What the cards and the sheets show when a home won't sell something by itself.
import test_tabs { BrowserTab, css }
import ../shown { badges, card, column, no_saving, totals, way_totals }
import ../steps { add_home, add_package, enter, open_with_wishes, toggle_wish, transport }

with test_tabs

const basic_fee = "Basic services fee"

const cremation_wishes: [Str] = [transport, "Cremation", "Cremation container"]

fn mark_not_offered(tab: BrowserTab, label: Str) {
  tab.type("Kind of price: {label}", "Not offered")
}

// Leaves Society's list open, with one package and no prices.
fn elm_and_society() -> BrowserTab {
  tab = open_with_wishes(cremation_wishes)
  add_home(tab, "Elm")
  enter(tab, basic_fee, "1900")
  for i, price in ["400", "350", "95"] { enter(tab, cremation_wishes[i], price) }
  add_package(tab, "Direct", "1895", cremation_wishes)
  add_home(tab, "Society")
  add_package(tab, "Direct", "995", cremation_wishes)
  tab
}

fn expect_society_is_cheapest(tab: BrowserTab) {
  expect totals(tab) == ["$1,895", "$995"]
  expect badges(tab) == ["$900 more", "Cheapest"]
  expect tab.texts(css(".home-card.best h3")) == ["Society"]
  expect tab.texts(css("h1")) == ["Society is the cheapest, at $995."]
  included = "In the package"
  cells: List<Text> = ["$995 Direct", included, included, included, included, "$995"]
  expect column(tab, 3) == cells
  expect tab.count(css(".questions form")) == 0

  tab.click("Print")
  expect tab.texts(css(".headline")) == ["Society is the cheapest, at $995."]
  expect tab.texts(css(".paper:nth-child(3) td:nth-child(2)")) == cells
  expect tab.count(css(".paper .answerable")) == 0
}

test "a home that sells only a package is priced at that package" {
  tab = elm_and_society()
  mark_not_offered(tab, basic_fee)
  for label in cremation_wishes { mark_not_offered(tab, label) }
  tab.click("Compare")
  expect_society_is_cheapest(tab)
}

test "a way that's passed over for what isn't offered has no figure, and says what that is" {
  tab = elm_and_society()
  for label in [basic_fee] + cremation_wishes { mark_not_offered(tab, label) }
  refused = "{basic_fee}, {cremation_wishes.join(", ")}"
  for step in ["Compare", "Print"] {
    tab.click(step)
    expect tab.texts(css(".options :is(.name, .sum, small)"))[4..] == [
      "Everything separately",
      "not available",
      "The home won’t sell these by themselves: {refused}.",
      "Direct",
      "$995",
    ]
  }
}

fn package_reason(name: Str, supplied: Str) -> Text {
  "With the “{name}” package, which has what the home won’t sell by itself: {supplied}."
}

fn price_questions(tab: BrowserTab) -> List<Text> { tab.texts(css(".questions form strong")) }

test "blank prices don't justify the package, until one is answered with n/a" {
  tab = elm_and_society()
  tab.click("Compare")
  expect totals(tab) == ["$1,895", "at least $0"]
  expect badges(tab) == ["Lowest complete estimate", "Incomplete"]
  expect tab.is_visible(
    "With the “Direct” package everything has a price, so you needn’t pay over $995."
  )

  enter(tab, "Price of Cremation at Society", "n/a")
  expect tab.texts(css(".method"))[1] == package_reason("Direct", "Cremation")
  expect_society_is_cheapest(tab)
}

// Ash has a livestream only in its two dearer packages, which are sold for `terms`.
fn ash_with_livestream(terms: Str) -> BrowserTab {
  tab = open_with_wishes(["Urn", "Livestream"])
  add_home(tab, "Ash")
  enter(tab, basic_fee, "1000")
  enter(tab, "Urn", "200")
  mark_not_offered(tab, "Livestream")
  add_package(tab, "Plain", "1100", ["Urn"])
  for (name, price) in [("Grand", "2600"), ("Full", "2000")] {
    add_package(tab, name, price, ["Urn", "Livestream"])
    tab.click("Change {name}")
    tab.type("Sold for", terms)
    tab.click("Save")
  }

  tab
}

test "a dearer package is used for what only it has, and claims no saving" {
  tab = ash_with_livestream("Any funeral")
  tab.click("Compare")
  expect card(tab, 1) == ["Complete", "$2,000", package_reason("Full", "Livestream")]
  ways: List<Text> = ["not available", "not available", "$2,600", "$2,000"]
  expect way_totals(tab) == ways
  refusal = "The home won’t sell this by itself: Livestream."
  expect tab.texts(css(".options small")) == [refusal, refusal]
  tab.click("Print")
  expect tab.texts(css(".two-parts p")) == [package_reason("Full", "Livestream")]
  expect way_totals(tab) == ways

  toggle_wish(tab, "Livestream")
  expect card(tab, 1) == ["Complete", "$1,100", "With the “Plain” package, which saves $100."]
}

test "what no way of buying has is named and asked about" {
  tab = ash_with_livestream("Any funeral")
  mark_not_offered(tab, "Limousine")
  toggle_wish(tab, "Limousine")
  expect card(tab, 1) == [
    "Incomplete",
    "at least $2,000",
    package_reason("Full", "Livestream"),
    "No firm price for: Limousine.",
  ]
  expect price_questions(tab) == ["Limousine:"]
  tab.click("Print")
  expect tab.texts(css(".answerable strong")) == ["Limousine:"]
}

test "a package that isn't sold for these wishes supplies nothing" {
  tab = ash_with_livestream("A cremation")
  tab.click("Compare")
  expect card(tab, 1) == [
    "Incomplete",
    "at least $1,100",
    "With the “Plain” package, which saves $100.",
    "No firm price for: Livestream.",
  ]

  // Buying separately lacks no more than "Plain" does, so it keeps its figure.
  expect way_totals(tab)[..2] == ["at least $1,200", "at least $1,100"]
}

test "a package has to supply every day that's wanted" {
  days = "Number of days: Refrigeration"
  tab = open_with_wishes(["Refrigeration"])
  add_home(tab, "Ash")
  enter(tab, basic_fee, "1000")
  mark_not_offered(tab, "Refrigeration")
  add_package(tab, "Care", "1300", ["Refrigeration"])
  tab.click("Change Care")
  tab.type(days, "3")
  tab.click("Save")

  tab.click("Wishes")
  enter(tab, days, "3")
  tab.click("Compare")
  expect card(tab, 1) == ["Complete", "$1,300", package_reason("Care", "Refrigeration")]

  tab.click("Wishes")
  enter(tab, days, "5")
  tab.click("Compare")
  expect card(tab, 1) == [
    "Incomplete",
    "at least $1,000",
    "Bought separately, as no package is sure to save money.",
    "No firm price for: Refrigeration.",
  ]
}

test "an outside cost never justifies a package, since someone else sells it" {
  tab = open_with_wishes(["Flowers"])
  add_home(tab, "Ash")
  enter(tab, basic_fee, "1000")
  mark_not_offered(tab, "Flowers")
  add_package(tab, "Bloom", "1200", ["Flowers"])
  tab.click("Compare")
  unpriced: List<Text> = [
    "Incomplete",
    "at least $1,000",
    "Bought separately, as no package is sure to save money.",
    "No firm price for: Flowers.",
    "With the “Bloom” package everything has a price, so you needn’t pay over $1,200.",
  ]
  expect card(tab, 1) == unpriced
  enter(tab, "Price of Flowers at Ash", "n/a")
  expect tab.is_visible("Flowers: not offered") and card(tab, 1) == unpriced

  tab.click("Wishes")
  enter(tab, "Cost of Flowers", "80")
  tab.click("Compare")
  expect card(tab, 1) == ["Complete", "$1,080", no_saving]
}

test "a question's Not offered button does what typing n/a does" {
  label = each("Basic services fee", "Urn", "Flowers")
  tab = open_with_wishes(["Urn", "Flowers"])
  add_home(tab, "Ash")
  tab.click("Compare")
  unanswered = card(tab, 1)
  enter(tab, "Price of {label} at Ash", "n/a")
  (saved, shown) = (tab.stored(:local, "funeral-plan"), tab.texts(css("main")))
  tab.click("Undo")
  expect tab.stored(:local, "funeral-plan") != saved

  tab.click("Not offered: {label} at Ash")
  expect tab.stored(:local, "funeral-plan") == saved and tab.texts(css("main")) == shown
  expect tab.is_visible("{label}: not offered")
  tab.click("Undo")
  expect tab.stored(:local, "funeral-plan") != saved and card(tab, 1) == unanswered
}
