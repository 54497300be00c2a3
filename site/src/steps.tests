// Where page tests start, and the steps that many of them take.
import json
import test_tabs { BrowserTab, css, open_blank_tab, open_tab, role }
import ./rules/plan { Plan }

pub const transport = "Transport to the funeral home"

// Starts afresh with these wishes, and goes on to the price lists.
pub fn open_with_wishes(labels: [Str]) -> BrowserTab {
  tab = open_tab("/?step=wishes")
  for label in labels { tab.click(tick_box(label)) }
  tab.click("Price lists")
  tab
}

// Each home's basic fee is $2,000, unless its prices give another. Ash's list is left open.
pub fn ash_and_elm(
  wishes: [Str] = [],
  at_ash: [(Str, Str)] = [],
  at_elm: [(Str, Str)] = [],
) -> BrowserTab {
  tab = open_with_wishes(wishes)
  add_list(tab, "Ash", [("Basic services fee", "2000")] + at_ash)
  add_list(tab, "Elm", [("Basic services fee", "2000")] + at_elm)
  open_list(tab, "Ash")
  tab
}

pub fn open_example() -> BrowserTab {
  tab = open_tab("/")
  tab.click("Look through the example")
  tab
}

// The plan goes straight into a new browser's storage, since a file would get its homes new ids.
pub fn open_saved_plan(plan: Plan, browser: Str) -> BrowserTab {
  tab = open_blank_tab(browser: browser)
  tab.store(:local, "funeral-plan", json.encode(plan))
  tab.visit("/?step=compare")
  tab
}

// Saves the tab's plan to a file, and opens that in a relative's browser, which shows Compare.
pub fn open_as_relative(tab: BrowserTab) -> BrowserTab {
  file = save_file(tab)
  relative = open_tab("/", browser: "relative")
  open_file(relative, file.bytes)
  relative
}

// A tick box, on Wishes or in a dialog. A price's field can have the same label.
pub fn tick_box(label: Str) -> Text { role(:checkbox, label) }

pub fn enter(tab: BrowserTab, field: Str, text: Str) {
  tab.type(field, text)
  tab.press("enter")
}

pub fn add_home(tab: BrowserTab, name: Str) {
  tab.click("Add a funeral home")
  tab.type("Name", name)
  tab.click("Save")
}

// Adds a home, and types each price in the field with its label.
pub fn add_list(tab: BrowserTab, name: Str, prices: [(Str, Str)]) {
  add_home(tab, name)
  for (label, price) in prices { enter(tab, label, price) }
}

pub fn open_list(tab: BrowserTab, home: Str) {
  tab.click("Price lists")
  tab.click(role(:tab, home))
}

// Ticks or unticks a wish, and then opens Compare.
pub fn toggle_wish(tab: BrowserTab, label: Str) {
  tab.click("Wishes")
  tab.click(tick_box(label))
  tab.click("Compare")
}

pub fn add_package(tab: BrowserTab, name: Str, price: Str, contents: [Str]) {
  tab.click("Add a package")
  tab.type("Name", name)
  tab.type("Price in dollars", price)
  tab.type("Sold for", "Any funeral")
  for label in contents { tab.click(tick_box(label)) }
  tab.click("Save")
}

pub fn add_model(tab: BrowserTab, product: Str, name: Str, price: Str) {
  tab.click("Add a model of {product}")
  tab.type("Name", name)
  tab.type("Price in dollars", price)
  tab.click("Save")
}

// In a package's dialog.
pub fn give_allowance(tab: BrowserTab, label: Str, amount: Str) {
  tab.click(tick_box(label))
  tab.type("Allowance: {label}", amount)
}

pub fn begin_paste(tab: BrowserTab, text: Str) {
  tab.click("Paste its price list")
  tab.paste("Text from its PDF, email or web page", text)
}

pub fn paste_list(tab: BrowserTab, text: Str) {
  begin_paste(tab, text)
  tab.click("Find the prices")
}

// Returns the file's text.
pub fn save_file(tab: BrowserTab) -> Text {
  tab.click("Save to a file")
  tab.downloads().last()?.text() else panic("nothing was downloaded")
}

pub fn open_file(tab: BrowserTab, contents: [u8]) {
  tab.add_file("plan.json", "application/json", contents)
  tab.click("Open a file")
  tab.type(css("input[type=file]"), "plan.json")
}
