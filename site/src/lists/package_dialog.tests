// Adding and changing a package.
import json
import test_tabs { BrowserTab, css, open_tab, role }
import ../rules/home { Terms }
import ../rules/plan { Plan }
import ../shown { standings }
import ../steps {
  add_home, add_package, ash_and_elm, enter, give_allowance, open_file, save_file, tick_box,
  transport,
}

with test_tabs

test "a package can be added, changed and removed" {
  tab = open_tab("/?step=lists")
  add_home(tab, "Ash")
  add_package(tab, "Simple", "1,995", ["Urn", "Refrigeration"])
  expect tab.texts(css(".package p")) == ["Basic services fee · Refrigeration (1 day) · Urn"]

  tab.click("Change Simple")
  tab.type("Name", "Plain")
  tab.type("Sold for", "A cremation")
  tab.click(tick_box("Urn"))
  tab.type("Number of days: Refrigeration", "3")
  tab.click("Save")
  expect tab.texts(css(".package h4 span")) == ["Plain", "$1,995"]
  expect tab.texts(css(".package p"))
    == ["Basic services fee · Refrigeration (3 days)", "Sold only for a cremation."]

  tab.click("Remove Plain")
  tab.click(css("dialog button", text: "Remove"))
  expect tab.count(css(".package")) == 0
}

test "a package with no price or a repeated name isn't saved, and Cancel keeps the old one" {
  tab = open_tab("/?step=lists")
  add_home(tab, "Ash")
  add_package(tab, "Simple", "", [])
  expect tab.is_visible("Please give the package a price, like 3,495 or 1,495-2,100.")
  enter(tab, "Price in dollars", "900")
  add_package(tab, "simple", "5", [])
  expect tab.is_visible("“Simple” is already here. Please use another name.")
  tab.click("Cancel")
  tab.click("Change Simple")
  tab.click(tick_box("Urn"))
  tab.click("Cancel")
  expect tab.texts(css(".package p")) == ["Basic services fee"]
}

test "a package's price is typed as an item's is, but has to be an amount" {
  tab = open_tab("/?step=lists")
  add_home(tab, "Ash")
  for typed in ["n/a", "900 and up"] {
    add_package(tab, "Simple", typed, [])
    expect tab.is_visible("Please give the package a price, like 3,495 or 1,495-2,100.")
    tab.click("Cancel")
  }

  for typed in ["$900", "free", "from 900", "900+", "1,200-900"] {
    add_package(tab, typed, typed, [])
  }

  expect tab.texts(css(".package .price")) == ["$900", "$0", "from $900", "from $900", "from $900"]
}

// Opens the one package, fills in these fields in turn, and returns the price that's saved.
fn price_after(tab: BrowserTab, fields: [(Str, Str)]) -> Text {
  tab.click("Change Simple")
  for (field, text) in fields { tab.type(field, text) }
  tab.click("Save")
  tab.texts(css(".package .price"))[0]
}

test "a package's starting price becomes firm only when someone says that it is" {
  (price, kind) = ("Price in dollars", "Kind of price")
  tab = open_tab("/?step=lists")
  add_home(tab, "Ash")
  add_package(tab, "Simple", "900", [])
  expect price_after(tab, [(kind, "Starting price")]) == "from $900"
  expect price_after(tab, [(price, "950")]) == "from $950"
  expect price_after(tab, [(price, ""), ("Name", "Simple"), (price, "975")]) == "from $975"
  expect price_after(tab, [(kind, "Firm price")]) == "$975"
  expect price_after(tab, [(price, "800-900"), (kind, "Firm price")]) == "$800"
  expect price_after(tab, [(price, "700+"), ("Name", "Simple"), (price, "750")]) == "from $750"

  tab.click("Change Simple")
  tab.type(kind, "Firm price")
  enter(tab, price, "600 to 700")
  expect tab.texts(css(".package .price")) == ["from $600"]
}

test "a new package doesn't replace one of its name that this tab hasn't heard of" {
  tab = open_tab("/?step=lists")
  add_home(tab, "Ash")
  add_package(tab, "Plain", "900", [])
  renamed = tab.stored(:local, "funeral-plan")?.replace("Plain", "Simple")
  tab.store(:local, "funeral-plan", renamed, is_heard: false)
  add_package(tab, "Simple", "5", [])
  expect tab.texts(css(".package h4 span")) == ["Simple", "$900"]
  expect tab.is_visible("“Simple” is already here. Please use another name.")
}

test "a new package doesn't replace one that came from a file with no name" {
  tab = open_tab("/?step=lists")
  add_home(tab, "Ash")
  add_package(tab, "Plain", "900", [])
  open_file(tab, save_file(tab).replace("Plain", "").bytes)
  tab.click("Replace")
  tab.click("Price lists")
  add_package(tab, "Simple", "5", [])
  expect tab.texts(css(".package .price")) == ["$900", "$5"]
}

test "a half-filled package doesn't go to another home when a second tab removes its own" {
  first = open_tab("/?step=lists")
  for name in ["Ash", "Birch"] { add_home(first, name) }
  first.click("Add a package")
  first.type("Name", "Simple")
  second = open_tab("/?step=lists")
  second.click(role(:tab, "Birch"))
  second.click("Remove this home")
  second.click("Remove")
  expect first.texts(role(:tab)) == ["Ash"]
  expect first.count(css("dialog")) == 0 and first.count(css(".package")) == 0
}

const no_terms = "Please choose what the package is sold for."

test "a direct cremation doesn't become the base of a burial because Sold for was overlooked" {
  tab = ash_and_elm(
    wishes: [transport, "Viewing", "Casket"],
    at_ash: [(transport, "900"), ("Viewing", "500"), ("Casket", "1000")],
    at_elm: [(transport, "400"), ("Viewing", "500"), ("Casket", "1000")],
  )
  tab.click("Add a package")
  tab.type("Name", "Direct cremation")
  tab.type("Price in dollars", "1200")
  for label in [transport, "Cremation"] { tab.click(tick_box(label)) }
  tab.click("Save")
  expect tab.count(css(".package")) == 0 and tab.texts(role(:alert)) == [no_terms]
  expect (tab.value("Name"), tab.value("Price in dollars")) == ("Direct cremation", "1200")
  expect tab.is_checked(tick_box(transport)) and tab.is_checked(tick_box("Cremation"))

  tab.type("Sold for", "A cremation with no viewing or ceremony")
  tab.click("Save")
  tab.click("Change Direct cremation")
  expect tab.value("Sold for") == "direct_cremation"
  tab.click("Save")
  expect tab.count(css("dialog")) == 0
  tab.click("Compare")
  expect standings(tab) == ["$500 more", "$4,400", "Cheapest", "$3,900"]
}

fn saved_terms(tab: BrowserTab) -> List<Terms> {
  plan = json.decode<Plan>(tab.stored(:local, "funeral-plan") else panic("nothing is saved"))
  plan.homes[0].packages.map(package => package.terms)
}

test "each package is saved only with the terms that were chosen for it, and keeps them" {
  tab = ash_and_elm()
  is_by_enter = each(false, true)
  for i, terms in Terms.all {
    tab.click("Add a package")
    expect tab.value("Sold for") == ""
    tab.type("Name", terms.name)
    tab.type("Price in dollars", "900")
    if is_by_enter { tab.press("enter") } else { tab.click("Save") }
    expect saved_terms(tab) == Terms.all[..i] and tab.texts(role(:alert)) == [no_terms]

    tab.type("Sold for", terms.label)
    tab.click("Save")
    tab.click("Change {terms.name}")
    tab.click("Save")
    expect saved_terms(tab) == Terms.all[..i + 1] and tab.count(css("dialog")) == 0
  }
}

test "Save asks for one thing at a time, and ignores an allowance whose item is unticked" {
  tab = ash_and_elm(wishes: ["Urn"], at_ash: [("Urn", "300")], at_elm: [("Urn", "300")])
  tab.click("Add a package")
  give_allowance(tab, "Urn", "lots")
  tab.click("Save")
  expect tab.texts(role(:alert)) == ["Please give it a name."]
  for (field, text, problem) in [
    ("Name", "Bare", "Please give the package a price, like 3,495 or 1,495-2,100."),
    ("Price in dollars", "500", "Please choose what the package is sold for."),
    ("Sold for", "Any funeral", "Please give the urn allowance as one amount, like 1,500."),
  ] {
    tab.type(field, text)
    tab.click("Save")
    expect tab.texts(role(:alert)) == [problem]
  }

  for label in ["Urn", "Basic services fee"] { tab.click(tick_box(label)) }
  tab.click("Save")
  expect tab.texts(css(".package p")) == ["Nothing is ticked as included."]
  tab.click("Compare")
  expect tab.texts(css("h1")) == ["Ash and Elm are the cheapest, at $2,300."]
  expect tab.texts(css(".options li:nth-child(2) :is(.name, .sum, small)"))
    == ["Bare", "$2,800", "$500, plus $2,300 for what it leaves out."]
}
