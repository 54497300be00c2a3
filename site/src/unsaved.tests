// What has been typed and isn't saved yet. A test's tab says no when it's asked whether to leave.
import test_tabs { BrowserTab, css }
import ./steps { choice, open_example }

with test_tabs

test "Back doesn't lose a half-filled package" {
  tab = open_example()
  tab.click("Price lists")
  tab.click("Add a package")
  tab.type("Name", "Simple")
  tab.click(choice("Urn"))
  tab.back()
  expect tab.value("Name") == "Simple" and tab.is_checked(choice("Urn"))
}

test "going on to print doesn't lose answers that weren't saved, and asks just once" {
  tab = open_example()
  tab.type("Price of Urn at Cedar Hill", "200")
  tab.type("Price of Rental casket at Cedar Hill", "600")
  tab.click("Print")
  expect tab.value("Price of Urn at Cedar Hill") == "200"
  tab.set_allowed(:dialogs, true)
  tab.click("Print")
  expect tab.is_visible("Estimates to take with you") and tab.browser_messages().size == 2
}

test "a reload asks before it loses a price that's being typed" {
  tab = open_example()
  tab.click("Price lists")
  tab.type("Urn", "95")
  tab.reload()
  expect tab.browser_messages() == ["Leave site?"]
}

const typed_in = ":is(input:not([type=checkbox], [type=file]), textarea)"

// Goes through the fields in `part` with the Tab key, and types in each.
fn expect_no_field_loses_typing(tab: BrowserTab, part: Str) {
  (focused, address) = (css("{part} {typed_in}:focus"), tab.address())
  fields = tab.count(css("{part} {typed_in}"))
  expect fields > 0
  for _ in 0..fields {
    tab.press("tab")
    while tab.count(focused) == 0 { tab.press("tab") }
    (original, stored) = (tab.value(focused), tab.stored(:session, "funeral-example"))
    tab.type(focused, "77")
    if tab.stored(:session, "funeral-example") == stored {
      tab.back()
      expect tab.address() == address and tab.value(focused) == "77"
    }

    tab.type(focused, original)
  }
}

test "whatever is typed on a screen is saved at once, or else Back asks first" {
  set_time_limit(5m)
  for step in ["Price lists", "Wishes", "Compare", "Print"] {
    tab = open_example()
    tab.click("Funeral Prices Side by Side")
    tab.click(step)
    expect_no_field_loses_typing(tab, "main")

    // With each field as it was, there's nothing to ask about.
    tab.click("Funeral Prices Side by Side")
    expect tab.is_visible("Look through the example")
    tab.close()
  }
}

test "so is whatever is typed in a dialog" {
  set_time_limit(5m)
  for button in [
    "Add a funeral home",
    "Name and phone",
    "Paste its price list",
    "Add a package",
    "Change Direct Cremation",
  ] {
    tab = open_example()
    tab.click("Price lists")
    tab.click(button)
    expect_no_field_loses_typing(tab, "dialog")
    tab.click("Cancel")
    tab.back()
    expect tab.is_visible("Item by item")
    tab.close()
  }
}

test "a price that leaving its field has saved doesn't hold up a link" {
  tab = open_example()
  tab.click("Price lists")
  tab.type("Urn", "95")
  tab.click("Compare")
  expect tab.texts(css(".home-card .total"))[0] == "$5,850" and tab.browser_messages().is_empty()
}
