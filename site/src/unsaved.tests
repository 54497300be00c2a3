// What has been typed and isn't saved yet. A test's tab says no when it's asked whether to leave.
import test_tabs { BrowserTab, css, open_tab, role }
import ./rules/example { example_plan }
import ./rules/plan_file
import ./shown { home_shown, totals }
import ./steps { add_home, ash_and_elm, enter, open_example, open_file, tick_box, transport }

with test_tabs

test "Back doesn't lose a half-filled package" {
  tab = open_example()
  tab.click("Price lists")
  tab.click("Add a package")
  tab.type("Name", "Simple")
  tab.click(tick_box("Urn"))
  tab.back()
  expect tab.value("Name") == "Simple" and tab.is_checked(tick_box("Urn"))
}

test "going on to print doesn't lose answers that weren't saved, and asks just once" {
  tab = open_example()
  tab.type("Price of Urn at Cedar Hill", "200")
  tab.type("Price of Rental casket at Cedar Hill", "600")
  tab.click("Print")
  expect tab.value("Price of Urn at Cedar Hill") == "200"
  tab.set_allowed(:dialogs, true)
  tab.click("Print")
  expect tab.is_visible("Estimates to take with you") and tab.browser_messages().size == 2
}

test "a reload asks before it loses a price that's being typed" {
  tab = open_example()
  tab.click("Price lists")
  tab.type("Urn", "95")
  tab.reload()
  expect tab.browser_messages() == ["Leave site?"]
}

const typed_in = ":is(input:not([type=checkbox], [type=file]), textarea)"

// Goes through the fields in `part` with the Tab key, and types in each.
fn expect_no_field_loses_typing(tab: BrowserTab, part: Str) {
  (focused, address) = (css("{part} {typed_in}:focus"), tab.address())
  fields = tab.count(css("{part} {typed_in}"))
  expect fields > 0
  for _ in 0..fields {
    tab.press("tab")
    while tab.count(focused) == 0 { tab.press("tab") }
    (original, stored) = (tab.value(focused), tab.stored(:session, "funeral-example"))
    tab.type(focused, "77")
    if tab.stored(:session, "funeral-example") == stored {
      tab.back()
      expect tab.address() == address and tab.value(focused) == "77"
    }

    tab.type(focused, original)
  }
}

test "whatever is typed on a screen is saved at once, or else Back asks first" {
  set_time_limit(5m)
  for step in ["Price lists", "Wishes", "Compare", "Print"] {
    tab = open_example()
    tab.click("Funeral Prices Side by Side")
    tab.click(step)
    expect_no_field_loses_typing(tab, "main")

    // With each field as it was, there's nothing to ask about.
    tab.click("Funeral Prices Side by Side")
    expect tab.is_visible("Look through the example")
    tab.close()
  }
}

test "so is whatever is typed in a dialog" {
  set_time_limit(5m)
  for button in [
    "Add a funeral home",
    "Name and phone",
    "Paste its price list",
    "Add a package",
    "Add a model of casket",
    "Change Direct Cremation",
  ] {
    tab = open_example()
    tab.click("Price lists")
    tab.click(button)
    expect_no_field_loses_typing(tab, "dialog")
    tab.click("Cancel")
    tab.back()
    expect tab.is_visible("Item by item")
    tab.close()
  }
}

test "a price that leaving its field has saved doesn't hold up a link" {
  tab = open_example()
  tab.click("Price lists")
  tab.type("Urn", "95")
  tab.click("Compare")
  expect totals(tab)[0] == "$5,850" and tab.browser_messages().is_empty()
}

const leaving = "Leave without saving what you’ve typed?"

test "choosing another home's list asks before it loses a price that can't be read" {
  tab = ash_and_elm(at_ash: [(transport, "400")])
  tab.type(transport, "475 weekends")
  tab.click(role(:tab, "Elm"))
  expect tab.is_visible(leaving)
  tab.click("Stay")
  expect (home_shown(tab), tab.value(transport)) == ("Ash", "475 weekends")
  expect tab.is_visible("Write it like 395 or 995-4,500. It’s still $400.")

  tab.click(role(:tab, "Elm"))
  tab.click("Leave")
  expect home_shown(tab) == "Elm"
  tab.click(role(:tab, "Ash"))
  expect (home_shown(tab), tab.value(transport)) == ("Ash", "400")
}

test "a price that can be read is saved, and another list opens with no question" {
  tab = ash_and_elm(at_ash: [(transport, "400")])
  tab.type(transport, "475")
  tab.click(role(:tab, "Elm"))
  expect home_shown(tab) == "Elm" and not tab.is_visible(leaving)
  tab.click(role(:tab, "Ash"))
  expect tab.value(transport) == "475"
}

// One of each kind of field that can hold text which isn't saved.
table Draft    | step: Str     | field: Str {
  price        | "Price lists" | "Urn"
  fee          | "Price lists" | "Another fee that everyone has to pay here"
  outside_cost | "Wishes"      | "Cost of Newspaper obituary"
  other_seller | "Wishes"      | "Another seller’s price: Urn"
  wish         | "Wishes"      | "Something else from the funeral home"
  answer       | "Compare"     | "Price of Urn at Cedar Hill"
}

const unsaved_text = "475 weekends"

fn example_with(draft: Draft) -> BrowserTab {
  tab = open_example()
  tab.click(draft.step)
  tab.type(draft.field, unsaved_text)
  tab
}

// The buttons come from the screen, so one that's added later is tried too.
test "whichever button is pressed, typing is saved or kept, unless the family says to leave" {
  set_time_limit(5m)
  draft = each(Draft.all)
  first = example_with(draft)
  labels = first.texts(css("main button"))
  first.close()
  expect labels.has("Leave the example")
  for label in labels.filter(text => labels.count(other => other == text) == 1) {
    tab = example_with(draft)

    // A click could miss, since the message about a price moves the buttons below it.
    tab.press_in(css("main button", text: label), "enter")
    if tab.is_visible(leaving) { tab.click("Stay") }
    if tab.count(css("dialog")) > 0 { tab.press("escape") }

    is_saved = (tab.stored(:session, "funeral-example") else "").contains(unsaved_text)
    expect is_saved or tab.value(draft.field) == unsaved_text
    tab.close()
  }
}

test "leaving the example asks about any typing, and goes after a yes" {
  draft = each(Draft.all)
  tab = example_with(draft)
  tab.click("Leave the example")
  tab.click("Leave")
  expect tab.is_visible("No price lists yet") and tab.browser_messages().is_empty()

  // What was typed has gone, so there's nothing more to ask about.
  add_home(tab, "Ash")
  expect home_shown(tab) == "Ash"
}

test "an arrow key or a new home would open another list too, so they ask" {
  tab = ash_and_elm(at_ash: [(transport, "400")])
  enter(tab, transport, unsaved_text)
  tab.press_in(role(:tab, "Ash"), "right")
  tab.click("Stay")
  tab.click("Add a funeral home")
  tab.click("Stay")
  expect (home_shown(tab), tab.value(transport)) == ("Ash", unsaved_text)

  tab.click(role(:tab, "Ash"))
  expect not tab.is_visible(leaving)
  tab.click("Add a funeral home")
  tab.click("Leave")
  enter(tab, "Name", "Oak")
  expect home_shown(tab) == "Oak" and not tab.is_visible(leaving)
}

test "opening a file asks about typing, even if there's no saved work to replace" {
  tab = open_tab("/?step=wishes")
  tab.type(Draft.wish.field, unsaved_text)
  open_file(tab, plan_file.write(example_plan()).bytes)
  tab.click("Stay")
  expect tab.value(Draft.wish.field) == unsaved_text
}
