// Which homes an answer about an outside cost reaches.
import test_tabs { BrowserTab, css }
import ../shown { badges, totals }
import ../steps { add_list, ash_and_elm, enter, open_list, transport }

with test_tabs

fn with_unpriced_flowers() -> BrowserTab {
  ash_and_elm(
    wishes: [transport, "Flowers"],
    at_ash: [("Basic services fee", "1600"), (transport, "400")],
    at_elm: [("Basic services fee", "1500"), (transport, "400")],
  )
}

fn family_figure(tab: BrowserTab) -> Text {
  tab.click("Wishes")
  figure = tab.value("Cost of Flowers")
  tab.click("Compare")
  figure
}

test "one home's free flowers aren't free at another" {
  tab = with_unpriced_flowers()
  tab.click("Compare")
  enter(tab, "Price of Flowers at Ash", "0")
  expect totals(tab) == ["$2,000", "at least $1,900"]
  expect badges(tab) == ["Lowest complete estimate", "Incomplete"]
  expect tab.texts(css(".itemized tr:nth-child(3) .figure")) == ["Flowers", "No charge", "No price"]
  expect family_figure(tab) == ""

  tab.type("Price of Flowers at Elm", "150")
  tab.click("Save Flowers at Elm")
  expect totals(tab) == ["$2,000", "$2,050"]
  expect badges(tab) == ["Cheapest", "$50 more"]
  expect family_figure(tab) == ""
}

fn save_for_all(tab: BrowserTab, text: Str) {
  tab.type("Price of Flowers at Ash", text)
  tab.click("Save for all homes: Flowers at Ash")
}

test "an amount that's saved for all homes counts at those with none of their own" {
  tab = with_unpriced_flowers()
  add_list(tab, "Oak", [("Basic services fee", "1700"), (transport, "400"), ("Flowers", "90")])
  tab.click("Compare")
  save_for_all(tab, "150")
  expect tab.is_visible("Flowers: $150 for all homes")
  expect totals(tab) == ["$2,150", "$2,050", "$2,190"]
  expect badges(tab) == ["$100 more", "Cheapest", "$140 more"]
  expect family_figure(tab) == "150"

  tab.click("Undo")
  expect totals(tab) == ["at least $2,000", "at least $1,900", "$2,190"]
  expect family_figure(tab) == ""
}

test "n/a and a blank can't be saved for all homes" {
  tab = with_unpriced_flowers()
  tab.click("Compare")
  saved = tab.stored(:local, "funeral-plan")
  save_for_all(tab, "")
  expect tab.is_visible("Write the price like 395, or 0 if it’s free.")
  save_for_all(tab, "n/a")
  expect tab.is_visible("“Not offered” can only be saved for this home.")
  expect tab.stored(:local, "funeral-plan") == saved and not tab.is_visible("Undo")
}

test "only an outside cost that the home has no amount for can be saved for all homes" {
  tab = with_unpriced_flowers()
  open_list(tab, "Elm")
  enter(tab, transport, "")
  tab.click("Compare")
  for_all = css("button", text: "Save for all homes")
  expect tab.count(css(".questions form")) == 3 and tab.count(for_all) == 2
  enter(tab, "Price of Flowers at Ash", "from 100")
  expect totals(tab) == ["at least $2,100", "at least $1,500"]
  expect tab.count(css(".questions form")) == 3 and tab.count(for_all) == 1

  tab.click("Undo")
  expect totals(tab) == ["at least $2,000", "at least $1,500"]
  expect tab.count(for_all) == 2
}
