// What the cards and the sheets show when a home won't sell something by itself.
import test_tabs { BrowserTab, css, open_tab }
import ../steps { add_home, add_package, choice, enter }

with test_tabs

const basic_fee = "Basic services fee"

const cremation_wishes: [Str] = [
  "Transport to the funeral home",
  "Cremation",
  "Cremation container",
]

fn wishing(labels: [Str]) -> BrowserTab {
  tab = open_tab("/?step=wishes")
  for label in labels { tab.click(choice(label)) }
  tab.click("Price lists")
  tab
}

fn mark_not_offered(tab: BrowserTab, label: Str) {
  tab.type("Kind of price: {label}", "Not offered")
}

// Leaves Society's list open, with one package and no prices.
fn elm_and_society() -> BrowserTab {
  tab = wishing(cremation_wishes)
  add_home(tab, "Elm")
  enter(tab, basic_fee, "1900")
  for i, price in ["400", "350", "95"] { enter(tab, cremation_wishes[i], price) }
  add_package(tab, "Direct", "1895", cremation_wishes)
  add_home(tab, "Society")
  add_package(tab, "Direct", "995", cremation_wishes)
  tab
}

fn expect_society_is_cheapest(tab: BrowserTab) {
  expect tab.texts(css(".home-card .total")) == ["$1,895", "$995"]
  expect tab.texts(css(".home-card .badge")) == ["$900 more", "Cheapest"]
  expect tab.texts(css(".home-card.best h3")) == ["Society"]
  expect tab.texts(css("h1")) == ["Society is the cheapest, at $995."]
  included = "In the package"
  column: List<Text> = ["$995 Direct", included, included, included, included, "$995"]
  expect tab.texts(css(".itemized td:nth-child(3)")) == column
  expect tab.count(css(".questions form")) == 0

  tab.click("Print")
  expect tab.texts(css(".headline")) == ["Society is the cheapest, at $995."]
  expect tab.texts(css(".paper:nth-child(3) td:nth-child(2)")) == column
  expect tab.count(css(".paper .answerable")) == 0
}

test "a home that sells only a package is priced at that package" {
  tab = elm_and_society()
  mark_not_offered(tab, basic_fee)
  for label in cremation_wishes { mark_not_offered(tab, label) }
  tab.click("Compare")
  expect_society_is_cheapest(tab)
}
