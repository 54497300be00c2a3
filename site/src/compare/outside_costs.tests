// Which homes an answer about an outside cost reaches.
import test_tabs { BrowserTab, css, open_tab }
import ../steps { add_home, choice, enter }

with test_tabs

const transport = "Transport to the funeral home"

fn add_priced_home(tab: BrowserTab, name: Str, basic_fee: Str) {
  add_home(tab, name)
  enter(tab, "Basic services fee", basic_fee)
  enter(tab, transport, "400")
}

// Nobody has a price for the flowers.
fn ash_and_elm() -> BrowserTab {
  tab = open_tab("/?step=wishes")
  for label in [transport, "Flowers"] { tab.click(choice(label)) }
  tab.click("Price lists")
  add_priced_home(tab, "Ash", "1600")
  add_priced_home(tab, "Elm", "1500")
  tab
}

fn totals(tab: BrowserTab) -> List<Text> { tab.texts(css(".home-card .total")) }

fn badges(tab: BrowserTab) -> List<Text> { tab.texts(css(".home-card .badge")) }

fn family_figure(tab: BrowserTab) -> Text {
  tab.click("Wishes")
  figure = tab.value("Cost of Flowers")
  tab.click("Compare")
  figure
}

test "one home's free flowers aren't free at another" {
  tab = ash_and_elm()
  tab.click("Compare")
  enter(tab, "Price of Flowers at Ash", "0")
  expect totals(tab) == ["$2,000", "at least $1,900"]
  expect badges(tab) == ["Lowest complete estimate", "Incomplete"]
  expect tab.texts(css(".itemized tr:nth-child(3) .figure")) == ["Flowers", "No charge", "No price"]
  expect family_figure(tab) == ""

  tab.type("Price of Flowers at Elm", "150")
  tab.click("Save Flowers at Elm")
  expect totals(tab) == ["$2,000", "$2,050"]
  expect badges(tab) == ["Cheapest", "$50 more"]
  expect family_figure(tab) == ""
}
