// A package that simply includes a casket doesn't say which one, so the home has to be asked.
import test_tabs { BrowserTab, css }
import ../shown { standings }
import ../steps { add_model, add_package, ash_and_elm, enter, open_list, transport }
import ./casket_homes { pick, remove_casket }

with test_tabs

const question = "Which casket does the “Classic” package include, and what would our pick add?"

fn classic_with_bronze() -> BrowserTab {
  tab = ash_and_elm(wishes: [transport, "Casket"], at_ash: [(transport, "450")], at_elm: [
    (transport, "400"),
    ("Casket", "1500"),
  ])
  add_model(tab, "casket", "Bronze", "6000")
  add_package(tab, "Classic", "3600", [transport, "Casket"])
  tab.click("Compare")
  pick(tab, "Ash", "Bronze, $6,000")
  tab
}

// Checks the totals, and then looks on the screen, in the email and on the sheet.
fn places_that_ask(tab: BrowserTab) -> List<Bool> {
  tab.click("Compare")
  expect standings(tab) == ["Cheapest", "$3,600", "$300 more", "$3,900"]
  on_screen = tab.texts(css(".questions:first-child li")).has(question)
  tab.click("Copy for an email to Ash")
  in_email = tab.copied()?.contains(question) == true
  tab.click("Print")
  [on_screen, in_email, tab.texts(css(".paper:nth-child(2) ol li")).has(question)]
}

test "the home is asked which casket its package includes, and its estimate stays complete" {
  expect places_that_ask(classic_with_bronze()) == [true, true, true]
}

test "it isn't asked that about an allowance, or if it has no models" {
  tab = classic_with_bronze()
  open_list(tab, "Ash")
  if each(true, false) {
    tab.click("Change Classic")
    enter(tab, "Allowance: Casket", "6000")
  } else {
    remove_casket(tab, "Bronze")
    enter(tab, "Casket", "6000")
  }

  expect places_that_ask(tab) == [false, false, false]
}
