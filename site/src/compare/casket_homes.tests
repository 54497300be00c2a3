// Ash and Elm with models of casket, for the tests of picks and other sellers.
import test_tabs { BrowserTab, css }
import ../steps { add_model, add_package, ash_and_elm, give_allowance, open_list, transport }

const graveside = "Graveside service"
pub const services: [Str] = [transport, graveside]

// This leaves the comparison open.
pub fn with_no_casket_picked() -> BrowserTab {
  tab = ash_and_elm(
    wishes: services + ["Casket"],
    at_ash: [(transport, "400"), (graveside, "600"), ("Casket", "995 to 8,000")],
    at_elm: [
      ("Basic services fee", "2300"),
      (transport, "450"),
      (graveside, "500"),
      ("Casket", "from 1,200"),
    ],
  )
  for (name, price) in [("Pine", "995"), ("Steel", "1800"), ("Cherry", "3200")] {
    add_model(tab, "casket", name, price)
  }

  add_package(tab, "Simple", "3900", services)
  tab.click("Change Simple")
  give_allowance(tab, "Casket", "1500")
  tab.click("Save")

  open_list(tab, "Elm")
  for (name, price) in [("Poplar", "1400"), ("Bronze", "2600")] {
    add_model(tab, "casket", name, price)
  }

  tab.click("Compare")
  tab
}

// The reload clears the notices, so that the next Undo is the only one.
pub fn steel_and_poplar() -> BrowserTab {
  tab = with_no_casket_picked()
  pick(tab, "Ash", "Steel, $1,800")
  pick(tab, "Elm", "Poplar, $1,400")
  tab.reload()
  tab
}

pub fn pick(tab: BrowserTab, home: Str, option: Str) {
  tab.type("Model of casket at {home}", option)
}

pub fn remove_casket(tab: BrowserTab, name: Str) {
  tab.click("Remove the casket {name}")
  tab.click("Remove")
}

// The casket's row is the last before the total.
pub fn casket_row(tab: BrowserTab) -> List<Text> {
  tab.texts(css(".itemized tr:nth-last-child(2) td"))
}
