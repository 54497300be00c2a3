// What a package is sold for has to be the family's own choice.
import json
import test_tabs { BrowserTab, css, role }
import ../rules/home { Terms }
import ../rules/plan { Plan }
import ../shown { standings }
import ../steps { ash_and_elm, tick_box, transport }

with test_tabs

const refusal = "Please choose what the package is sold for."

test "a direct cremation doesn't become the base of a burial because Sold for was overlooked" {
  tab = ash_and_elm(
    wishes: [transport, "Viewing", "Casket"],
    at_ash: [(transport, "900"), ("Viewing", "500"), ("Casket", "1000")],
    at_elm: [(transport, "400"), ("Viewing", "500"), ("Casket", "1000")],
  )
  tab.click("Add a package")
  tab.type("Name", "Direct cremation")
  tab.type("Price in dollars", "1200")
  for label in [transport, "Cremation"] { tab.click(tick_box(label)) }
  tab.click("Save")
  expect tab.count(css(".package")) == 0 and tab.texts(role(:alert)) == [refusal]
  expect (tab.value("Name"), tab.value("Price in dollars")) == ("Direct cremation", "1200")
  expect tab.is_checked(tick_box(transport)) and tab.is_checked(tick_box("Cremation"))

  tab.type("Sold for", "A cremation with no viewing or ceremony")
  tab.click("Save")
  tab.click("Change Direct cremation")
  expect tab.value("Sold for") == "direct_cremation"
  tab.click("Save")
  expect tab.count(css("dialog")) == 0
  tab.click("Compare")
  expect standings(tab) == ["$500 more", "$4,400", "Cheapest", "$3,900"]
}

fn saved_terms(tab: BrowserTab) -> List<Terms> {
  plan = json.decode<Plan>(tab.stored(:local, "funeral-plan") else panic("nothing is saved"))
  plan.homes[0].packages.map(package => package.terms)
}

test "each package is saved only with the terms that were chosen for it, and keeps them" {
  tab = ash_and_elm()
  is_by_enter = each(false, true)
  for i, terms in Terms.all {
    tab.click("Add a package")
    expect tab.value("Sold for") == ""
    tab.type("Name", terms.name)
    tab.type("Price in dollars", "900")
    if is_by_enter { tab.press("enter") } else { tab.click("Save") }
    expect saved_terms(tab) == Terms.all[..i] and tab.texts(role(:alert)) == [refusal]

    tab.type("Sold for", terms.label)
    tab.click("Save")
    tab.click("Change {terms.name}")
    tab.click("Save")
    expect saved_terms(tab) == Terms.all[..i + 1] and tab.count(css("dialog")) == 0
  }
}
