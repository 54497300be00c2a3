// Steps that many page tests take.
import test_tabs { BrowserTab, css, open_tab, role }

pub fn add_home(tab: BrowserTab, name: Str) {
  tab.click("Add a funeral home")
  tab.type("Name", name)
  tab.click("Save")
}

pub fn enter(tab: BrowserTab, field: Str, text: Str) {
  tab.type(field, text)
  tab.press("enter")
}

// A tick box in the open dialog. The page behind it has fields with the same names.
pub fn choice(label: Str) -> Text { role(:checkbox, label) }

pub fn add_package(tab: BrowserTab, name: Str, price: Str, contents: [Str]) {
  tab.click("Add a package")
  tab.type("Name", name)
  tab.type("Price in dollars", price)
  tab.type("Sold for", "Any funeral")
  for label in contents { tab.click(choice(label)) }
  tab.click("Save")
}

pub fn add_model(tab: BrowserTab, product: Str, name: Str, price: Str) {
  tab.click("Add a model of {product}")
  tab.type("Name", name)
  tab.type("Price in dollars", price)
  tab.click("Save")
}

// In a package's dialog.
pub fn give_allowance(tab: BrowserTab, label: Str, amount: Str) {
  tab.click(choice(label))
  tab.type("Allowance: {label}", amount)
}

pub fn begin_paste(tab: BrowserTab, text: Str) {
  tab.click("Paste its price list")
  tab.paste("Text from its PDF, email or web page", text)
}

pub fn paste_list(tab: BrowserTab, text: Str) {
  begin_paste(tab, text)
  tab.click("Find the prices")
}

// Ash and Elm each have a basic fee of $2,000, and Elm has these prices too. Ash's list is left
// open.
pub fn two_homes(wishes: [Str], at_elm: [(Str, Str)]) -> BrowserTab {
  tab = open_tab("/?step=wishes")
  for label in wishes { tab.click(choice(label)) }
  tab.click("Price lists")
  for name in ["Ash", "Elm"] {
    add_home(tab, name)
    enter(tab, "Basic services fee", "2000")
  }

  for (label, price) in at_elm { enter(tab, label, price) }
  tab.click(role(:tab, "Ash"))
  tab
}

// Opens the comparison, and reads each home's badge and total.
pub fn standings(tab: BrowserTab) -> List<Text> {
  tab.click("Compare")
  tab.texts(css(".home-card :is(.badge, .total)"))
}

pub fn open_example() -> BrowserTab {
  tab = open_tab("/")
  tab.click("Look through the example")
  tab
}

pub fn open_file(tab: BrowserTab, contents: [u8]) {
  tab.add_file("plan.json", "application/json", contents)
  tab.click("Open a file")
  tab.type(css("input[type=file]"), "plan.json")
}
