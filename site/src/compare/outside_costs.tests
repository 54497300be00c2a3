// Which homes an answer about an outside cost reaches.
import test_tabs { BrowserTab, css, open_tab }
import ../steps { add_home, choice, enter }

with test_tabs

const transport = "Transport to the funeral home"

fn add_priced_home(tab: BrowserTab, name: Str, basic_fee: Str) {
  add_home(tab, name)
  enter(tab, "Basic services fee", basic_fee)
  enter(tab, transport, "400")
}

// Nobody has a price for the flowers.
fn ash_and_elm() -> BrowserTab {
  tab = open_tab("/?step=wishes")
  for label in [transport, "Flowers"] { tab.click(choice(label)) }
  tab.click("Price lists")
  add_priced_home(tab, "Ash", "1600")
  add_priced_home(tab, "Elm", "1500")
  tab
}

fn totals(tab: BrowserTab) -> List<Text> { tab.texts(css(".home-card .total")) }

fn badges(tab: BrowserTab) -> List<Text> { tab.texts(css(".home-card .badge")) }

fn family_figure(tab: BrowserTab) -> Text {
  tab.click("Wishes")
  figure = tab.value("Cost of Flowers")
  tab.click("Compare")
  figure
}

test "one home's free flowers aren't free at another" {
  tab = ash_and_elm()
  tab.click("Compare")
  enter(tab, "Price of Flowers at Ash", "0")
  expect totals(tab) == ["$2,000", "at least $1,900"]
  expect badges(tab) == ["Lowest complete estimate", "Incomplete"]
  expect tab.texts(css(".itemized tr:nth-child(3) .figure")) == ["Flowers", "No charge", "No price"]
  expect family_figure(tab) == ""

  tab.type("Price of Flowers at Elm", "150")
  tab.click("Save Flowers at Elm")
  expect totals(tab) == ["$2,000", "$2,050"]
  expect badges(tab) == ["Cheapest", "$50 more"]
  expect family_figure(tab) == ""
}

fn save_for_all(tab: BrowserTab, text: Str) {
  tab.type("Price of Flowers at Ash", text)
  tab.click("Save for all homes: Flowers at Ash")
}

test "an amount that's saved for all homes counts at those with none of their own" {
  tab = ash_and_elm()
  add_priced_home(tab, "Oak", "1700")
  enter(tab, "Flowers", "90")
  tab.click("Compare")
  save_for_all(tab, "150")
  expect tab.is_visible("Flowers: $150 for all homes")
  expect totals(tab) == ["$2,150", "$2,050", "$2,190"]
  expect badges(tab) == ["$100 more", "Cheapest", "$140 more"]
  expect family_figure(tab) == "150"

  tab.click("Undo")
  expect totals(tab) == ["at least $2,000", "at least $1,900", "$2,190"]
  expect family_figure(tab) == ""
}

test "n/a and a blank can't be saved for all homes" {
  tab = ash_and_elm()
  tab.click("Compare")
  saved = tab.stored(:local, "funeral-plan")
  save_for_all(tab, "")
  expect tab.is_visible("Write the price like 395, or 0 if it’s free.")
  save_for_all(tab, "n/a")
  expect tab.is_visible("“Not offered” can only be saved for this home.")
  expect tab.stored(:local, "funeral-plan") == saved and not tab.is_visible("Undo")
}

test "only an outside cost that the home has no amount for can be saved for all homes" {
  tab = ash_and_elm()
  enter(tab, transport, "")
  tab.click("Compare")
  for_all = css("button", text: "Save for all homes")
  expect tab.count(css(".questions form")) == 3 and tab.count(for_all) == 2
  enter(tab, "Price of Flowers at Ash", "from 100")
  expect totals(tab) == ["at least $2,100", "at least $1,500"]
  expect tab.count(css(".questions form")) == 3 and tab.count(for_all) == 1

  tab.click("Undo")
  expect totals(tab) == ["at least $2,000", "at least $1,500"]
  expect tab.count(for_all) == 2
}
