// What has been typed and isn't saved yet. A test's tab says no when it's asked whether to leave.
import test_tabs
import ./steps { choice, open_example }

with test_tabs

test "Back doesn't lose a half-filled package" {
  tab = open_example()
  tab.click("Price lists")
  tab.click("Add a package")
  tab.type("Name", "Simple")
  tab.click(choice("Urn"))
  tab.back()
  expect tab.value("Name") == "Simple" and tab.is_checked(choice("Urn"))
}

test "going on to print doesn't lose answers that weren't saved, and asks just once" {
  tab = open_example()
  tab.type("Price of Urn at Cedar Hill", "200")
  tab.type("Price of Rental casket at Cedar Hill", "600")
  tab.click("Print")
  expect tab.value("Price of Urn at Cedar Hill") == "200"
  tab.set_allowed(:dialogs, true)
  tab.click("Print")
  expect tab.is_visible("Estimates to take with you") and tab.browser_messages().size == 2
}

test "a reload asks before it loses a price that's being typed" {
  tab = open_example()
  tab.click("Price lists")
  tab.type("Urn", "95")
  tab.reload()
  expect tab.browser_messages() == ["Leave site?"]
}
