import test_tabs { css }
import ../shown { no_saving }
import ../steps { add_home, open_example }

with test_tabs

fn sheet(number: Int, selector: Str) -> Text { css(".paper:nth-child({number}) {selector}") }

test "each home's sheet has the summary's rows and figures, and its own questions" {
  tab = open_example()
  tab.click("Print")
  expect tab.texts(css(".headline"))
    == ["Brookside Chapel has the lowest complete estimate, at $5,860."]
  expect tab.texts(sheet(1, "tbody tr:last-child .figure"))
    == ["Total", "$5,980", "$5,860", "at least $4,915"]
  for home in 2..=4 {
    expect tab.texts(sheet(home, "td:nth-child(1)")) == tab.texts(sheet(1, "td:nth-child(1)"))
    expect tab.texts(sheet(home, "td:nth-child(2)")) == tab.texts(sheet(1, "td:nth-child({home})"))
  }

  expect tab.texts(sheet(4, "ol strong")) == ["Refrigeration:", "Urn:", "Rental casket:"]
  expect tab.count(sheet(3, "ol strong")) == 0
}

test "a printout has the sheets, with the name, and none of the controls" {
  tab = open_example()
  tab.click("Print")
  tab.type("Name to put on the sheets (optional)", "Ada Byrne")
  expect tab.is_visible("Print or save as PDF") and tab.is_visible("Leave the example")
  tab.set_printing(true)
  expect not tab.is_visible("Print or save as PDF") and not tab.is_visible("Leave the example")
  expect tab.texts(css(".prepared"))
      .count(text => text.starts_with("Made-up example · For Ada Byrne · "))
    == 4
}

test "a fifth home goes in a second table of the summary" {
  tab = open_example()
  tab.click("Price lists")
  for name in ["Dale", "Elm"] { add_home(tab, name) }
  tab.click("Print")
  expect tab.texts(sheet(1, "th"))
    == ["Item", "Alder & Finch", "Brookside Chapel", "Cedar Hill", "Dale", "Item", "Elm"]
}

test "each sheet says how its own home was priced" {
  tab = open_example()
  tab.click("Print")
  expect tab.texts(css(".two-parts p")) == [
    "With the “Farewell and Cremation” package, which saves $565.",
    no_saving,
    "With the “Simple Remembrance” package, which saves $235.",
  ]

  expect tab.texts(sheet(3, ".options .sum")) == ["$5,860", "$6,770"]
}
