import test_tabs { BrowserTab, css, open_tab }
import ../shown { card, no_package }
import ../steps {
  add_model, add_package, ash_and_elm, enter, open_as_relative, open_list, tick_box,
}
import ./casket_homes {
  casket_row, pick, remove_casket, services, steel_and_poplar, with_no_casket_picked,
}

with test_tabs

const gap = "No firm price for: Casket."

fn saves(package: Str, amount: Str) -> Text {
  "With the “{package}” package, which saves {amount}."
}

test "with no pick, the casket is a gap, and its question lists the models" {
  tab = with_no_casket_picked()
  expect card(tab, 1) == ["Incomplete", "at least $3,900", saves("Simple", "at least $95"), gap]
  expect card(tab, 2) == ["Incomplete", "at least $4,450", no_package, gap]
  expect casket_row(tab) == ["Casket", "from $0 from $995 less the $1,500 allowance", "from $1,200"]

  question = "Casket: We have yet to pick a model. You list Pine at $995, Steel at $1,800 and "
    + "Cherry at $3,200. Can we see what’s available?"
  expect tab.texts(css(".questions form p"))[0] == question
  expect tab.count(css(".questions input")) == 0
  expect tab.texts(css(".questions form button"))
    == ["Pick Pine", "Pick Steel", "Pick Cherry", "Pick Poplar", "Pick Bronze"]
  tab.click("Copy for an email to Ash")
  expect (tab.copied() else "").lines().has("1. {question}")
  tab.click("Print")
  expect tab.texts(css(".answerable span:first-child"))[0] == question
  open_list(tab, "Ash")
  expect tab.texts(css(".item .badge")) == ["Pick one on Compare"]
}

const steel = "$300 Steel, $1,800 less the $1,500 allowance"

fn expect_steel_and_poplar(tab: BrowserTab) {
  expect card(tab, 1) == ["Cheapest", "$4,200", saves("Simple", "$600")]
  expect card(tab, 2) == ["$450 more", "$4,650", no_package]
  expect casket_row(tab) == ["Casket", steel, "$1,400 Poplar"]
  expect tab.texts(css(".picks option:checked")) == ["Steel, $1,800", "Poplar, $1,400"]
  expect tab.count(css(".questions form")) == 0
}

test "a pick is the home's firm price, on the sheet, after a reload and from a file too" {
  tab = with_no_casket_picked()
  pick(tab, "Ash", "Steel, $1,800")
  tab.click("Pick Poplar: Casket at Elm")
  expect_steel_and_poplar(tab)
  tab.reload()
  expect_steel_and_poplar(tab)

  expect_steel_and_poplar(open_as_relative(tab))
  tab.click("Print")
  expect casket_row(tab)[3..] == ["Casket", steel, "Casket", "$1,400 Poplar"]
}

test "a pick can be changed or cleared, with Undo" {
  tab = steel_and_poplar()
  pick(tab, "Ash", "Pine, $995")
  expect tab.is_visible("Casket at Ash: Pine")
  expect card(tab, 1) == ["Cheapest", "$3,900", saves("Simple", "$95")]
  expect casket_row(tab)[1] == "In the package Pine, $995 within the $1,500 allowance"
  tab.click("Undo")
  expect_steel_and_poplar(tab)

  pick(tab, "Ash", "Not picked yet")
  expect card(tab, 1)[..2] == ["Incomplete", "at least $3,900"]
  tab.click("Undo")
  expect_steel_and_poplar(tab)
}

fn correct_steel(tab: BrowserTab) {
  open_list(tab, "Ash")
  tab.click("Change the casket Steel")
  tab.type("Name", "Grey steel")
  enter(tab, "Price in dollars", "2,000")
  tab.click("Compare")
}

test "a pick follows its model's corrections, and goes when the model is removed" {
  tab = steel_and_poplar()
  correct_steel(tab)
  expect card(tab, 1)[1] == "$4,400"
  expect casket_row(tab)[1] == "$500 Grey steel, $2,000 less the $1,500 allowance"

  open_list(tab, "Ash")
  remove_casket(tab, "Grey steel")
  tab.click("Compare")
  expect card(tab, 1)[..2] == ["Incomplete", "at least $3,900"]
  expect tab.value("Model of casket at Ash") == ""
  expect card(tab, 2)[..2] == ["Lowest complete estimate", "$4,650"]
}

test "Undo finds a model that has been renamed, and keeps another tab's newer pick" {
  tab = steel_and_poplar()
  pick(tab, "Ash", "Pine, $995")
  correct_steel(tab)
  tab.click("Undo")
  expect card(tab, 1)[1] == "$4,400"

  pick(tab, "Ash", "Pine, $995")
  pick(open_tab("/?step=compare"), "Ash", "Cherry, $3,200")
  tab.click("Undo")
  expect card(tab, 1)[1] == "$5,600"
}

test "a pick's Undo from the example doesn't reach the family's own pick" {
  tab = ash_and_elm(wishes: ["Urn"], at_elm: [("Urn", "400")])
  add_model(tab, "urn", "Tin", "100")
  tab.click("Compare")
  tab.type("Model of urn at Ash", "Tin, $100")
  tab.reload()

  // Alder & Finch and Ash have the same id, and so will their models.
  tab.click("Funeral Prices Side by Side")
  tab.click("Look through the example")
  open_list(tab, "Alder & Finch")
  add_model(tab, "urn", "Tin", "100")
  tab.click("Compare")
  tab.type("Model of urn at Alder & Finch", "Tin, $100")
  tab.click("Leave the example")
  tab.click("Undo")
  tab.click("Compare")
  expect tab.texts(css(".picks option:checked")) == ["Tin, $100"]
  expect tab.texts(css("h1")) == ["Ash is the cheapest, at $2,100."]
}

test "a package that simply includes the casket allows the lowest price, while there are models" {
  tab = with_no_casket_picked()
  open_list(tab, "Elm")
  add_package(tab, "Classic", "4100", services + ["Casket"])
  tab.click("Change Classic")
  note = "This home has models, so simply including the casket allows the lowest price, $1,200."
  expect tab.is_visible(note)
  tab.click("Cancel")
  tab.click("Compare")
  expect card(tab, 2) == ["Incomplete", "at least $4,100", saves("Classic", "$350"), gap]
  pick(tab, "Elm", "Poplar, $1,400")
  expect card(tab, 2)[1..] == ["$4,300", saves("Classic", "$350")]
  expect casket_row(tab)[2] == "$200 Poplar, $1,400 less the $1,200 allowance"
  pick(tab, "Elm", "Bronze, $2,600")
  expect card(tab, 2)[1..] == ["$5,500", saves("Classic", "$350")]
  expect casket_row(tab)[2] == "$1,400 Bronze, $2,600 less the $1,200 allowance"

  open_list(tab, "Elm")
  for name in ["Poplar", "Bronze"] { remove_casket(tab, name) }
  tab.click("Change Classic")
  expect tab.is_checked(tick_box("Casket")) and tab.count(css("dialog small")) == 0
  tab.click("Cancel")
  tab.click("Compare")
  expect card(tab, 2)[1..] == ["$4,100", saves("Classic", "at least $350")]
  expect casket_row(tab)[2] == "In the package"
  expect tab.texts(css(".picks h3")) == ["Ash"]
}

test "models, picks and allowances fit a small phone, even with a long name" {
  set_time_limit(5m)
  tab = with_no_casket_picked()
  tab.resize(340, 700)
  open_list(tab, "Ash")
  name = "W".repeat(60)
  add_model(tab, "casket", name, "999,999.99")
  tab.click("Change Simple")
  expect not tab.overflows_horizontally(css("dialog"))
  tab.click("Cancel")
  for option in ["{name}, $999,999.99", "Steel, $1,800"] {
    for step in ["Price lists", "Wishes", "Print", "Compare"] {
      tab.click(step)
      expect not tab.overflows_horizontally(css("html"))
    }

    pick(tab, "Ash", option)
    tab.reload()
  }

  expect card(tab, 1)[1] == "$4,200"
}
