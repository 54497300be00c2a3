// The two homes that the tests of models and other sellers share, and ways to read their figures.
import test_tabs { BrowserTab, css, open_tab, role }
import ../steps { add_home, add_model, add_package, choice, enter, give_allowance }

pub const services: [Str] = ["Transport to the funeral home", "Graveside service"]

// Nothing is picked. This leaves the comparison open.
pub fn ash_and_elm() -> BrowserTab {
  tab = open_tab("/?step=wishes")
  for label in services + ["Casket"] { tab.click(choice(label)) }
  tab.click("Price lists")
  add_list(tab, "Ash", ["2000", "400", "600", "995 to 8,000"])
  for (name, price) in [("Pine", "995"), ("Steel", "1800"), ("Cherry", "3200")] {
    add_model(tab, "casket", name, price)
  }

  add_package(tab, "Simple", "3900", services)
  tab.click("Change Simple")
  give_allowance(tab, "Casket", "1500")
  tab.click("Save")

  add_list(tab, "Elm", ["2300", "450", "500", "from 1,200"])
  for (name, price) in [("Poplar", "1400"), ("Bronze", "2600")] {
    add_model(tab, "casket", name, price)
  }

  tab.click("Compare")
  tab
}

fn add_list(tab: BrowserTab, name: Str, prices: [Str]) {
  add_home(tab, name)
  for i, label in ["Basic services fee"] + services + ["Casket"] { enter(tab, label, prices[i]) }
}

// The reload clears the notices, so that the next Undo is the only one.
pub fn steel_and_poplar() -> BrowserTab {
  tab = ash_and_elm()
  pick(tab, "Ash", "Steel, $1,800")
  pick(tab, "Elm", "Poplar, $1,400")
  tab.reload()
  tab
}

pub fn pick(tab: BrowserTab, home: Str, option: Str) {
  tab.type("Model of casket at {home}", option)
}

pub fn open_list(tab: BrowserTab, home: Str) {
  tab.click("Price lists")
  tab.click(role(:tab, home))
}

pub fn remove_casket(tab: BrowserTab, name: Str) {
  tab.click("Remove the casket {name}")
  tab.click("Remove")
}

pub fn card(tab: BrowserTab, number: Int) -> List<Text> {
  tab.texts(css(".home-card:nth-child({number}) :is(.badge, .total, .notes p)"))
}

// The casket's row is the last before the total.
pub fn casket_row(tab: BrowserTab) -> List<Text> {
  tab.texts(css(".itemized tr:nth-last-child(2) td"))
}
