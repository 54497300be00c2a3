import test_tabs { css, open_tab, role }
import ../shown { running_totals }
import ../steps { add_home, ash_and_elm, enter, open_example, tick_box }

with test_tabs

test "wishes, their numbers and outside costs are kept" {
  tab = open_tab("/?step=lists")
  tab.click("Choose what you’d like")
  tab.click("Death certificates")
  enter(tab, "Number of certificates: Death certificates", "6")
  enter(tab, "Cost of Death certificates", "24")
  tab.click("Urn")
  tab.click("Urn")
  tab.reload()
  expect tab.is_checked("Death certificates") and not tab.is_checked("Urn")
  expect tab.value("Number of certificates: Death certificates") == "6"
  expect tab.value("Cost of Death certificates") == "24"
}

test "a number that's out of range isn't kept" {
  tab = open_tab("/?step=wishes")
  tab.click("Viewing")
  for text in ["0", "100", "1.5", ""] {
    enter(tab, "Number of days: Viewing", text)
    tab.reload()
    expect tab.value("Number of days: Viewing") == "1"
  }
}

test "a wish of the family's own is ticked, and gets a place on each price list" {
  tab = open_tab("/?step=lists")
  add_home(tab, "Ash")
  tab.click("Wishes")
  enter(tab, "Something else from the funeral home", "Tea room")
  expect tab.is_checked("Tea room")
  tab.back()
  expect tab.value("Kind of price: Tea room") == "unlisted"
  tab.click("Wishes")
  tab.click("Remove Tea room")
  tab.click(css("dialog button", text: "Remove"))
  expect not tab.is_visible("Tea room")
}

test "the running totals follow the wishes" {
  tab = open_example()
  tab.click("Wishes")
  enter(tab, "Number of days: Refrigeration", "1")
  expect running_totals(tab) == ["$5,895", "$5,650", "at least $4,915"]
  tab.click(tick_box("Livestream"))
  expect running_totals(tab) == ["$6,045", "at least $5,650", "at least $4,915"]
  expect tab.texts(css(".running .badge"))
    == ["Lowest complete estimate", "Incomplete", "Incomplete"]
}

test "a starting point asks before it replaces the family's own choices" {
  tab = open_tab("/?step=wishes")
  tab.click("Simple burial")
  tab.click("Simple cremation")
  expect tab.is_checked(tick_box("Cremation")) and not tab.is_checked(tick_box("Casket"))
  tab.click(tick_box("Urn"))
  tab.click("Simple burial")
  tab.click("Cancel")
  expect tab.is_checked(tick_box("Urn"))
  tab.click("Simple burial")
  tab.click("Replace")
  expect tab.is_checked(tick_box("Casket")) and not tab.is_checked(tick_box("Urn"))
}

test "a reminder adds its item, and then goes" {
  tab = open_tab("/?step=wishes")
  tab.click(tick_box("Cremation"))
  expect tab.count(css(".reminder")) == 2
  tab.click("Add cremation container")
  expect tab.is_checked(tick_box("Cremation container")) and tab.count(css(".reminder")) == 1
}

test "an outside cost of the family's own is added at every home" {
  tab = open_example()
  tab.click("Wishes")
  enter(tab, "Another outside cost", "Organist")
  enter(tab, "Cost of Organist", "120.50")
  expect running_totals(tab) == ["$6,100.50", "$5,980.50", "at least $5,035.50"]
}

test "n/a isn't taken as the family's figure for an outside cost" {
  tab = open_example()
  tab.click("Wishes")
  enter(tab, "Cost of Death certificates", "n/a")
  expect running_totals(tab) == ["$5,980", "$5,860", "at least $4,915"]
  expect tab.texts(css(".price-field small")) == ["Write it like 395 or 995-4,500. It’s still $22."]
}

test "the family's figure for an outside cost stays a starting one until it's made firm" {
  field = "Cost of Flowers"
  tab = ash_and_elm(wishes: ["Flowers"])
  tab.click("Wishes")
  enter(tab, field, "lots")
  expect tab.texts(role(:alert)) == ["Write it like 395 or 995-4,500. Nothing is saved yet."]
  enter(tab, field, "100-200")
  expect running_totals(tab) == ["at least $2,100", "at least $2,100"]
  enter(tab, field, "150")
  expect running_totals(tab) == ["at least $2,150", "at least $2,150"]
  tab.type("Kind of price: {field}", "Firm price")
  expect running_totals(tab) == ["$2,150", "$2,150"]
}
