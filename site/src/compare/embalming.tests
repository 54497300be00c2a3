// What the page shows when a home requires embalming for a viewing.
import test_tabs { BrowserTab, css }
import ../shown { card, no_package, row, row_names, standings, totals }
import ../steps {
  add_package, ash_and_elm, enter, open_as_relative, open_list, paste_list, tick_box, toggle_wish,
  transport,
}

with test_tabs

const box = "Required for a viewing"
const wishes: [Str] = [transport, "Viewing"]
const note = "required for a viewing"

// This leaves the comparison open, as the other steps here do.
fn with_no_tick() -> BrowserTab {
  tab = ash_and_elm(
    wishes: wishes,
    at_ash: [(transport, "400"), ("Viewing", "450"), ("Embalming", "795")],
    at_elm: [
      ("Basic services fee", "2300"),
      (transport, "450"),
      ("Viewing", "500"),
      ("Embalming", "700"),
    ],
  )
  tab.click("Compare")
  tab
}

fn ticked_at_ash() -> BrowserTab {
  tab = with_no_tick()
  click_box(tab, "Ash")
  tab
}

fn click_box(tab: BrowserTab, home: Str) {
  open_list(tab, home)
  tab.click(box)
  tab.click("Compare")
}

fn set_embalming(tab: BrowserTab, home: Str, typed: Str) {
  open_list(tab, home)
  enter(tab, "Embalming", typed)
  tab.click("Compare")
}

fn add_ash_package(tab: BrowserTab, name: Str, price: Str, contents: [Str]) {
  open_list(tab, "Ash")
  add_package(tab, name, price, contents)
  tab.click("Compare")
}

// It comes after the basic fee's, while no home uses a package.
fn embalming_row(tab: BrowserTab) -> List<Text> { row(tab, 2) }

fn questions_at(tab: BrowserTab, number: Int) -> List<Text> {
  tab.texts(css(".questions:nth-child({number}) form p"))
}

fn expect_ticked_at_ash_alone(tab: BrowserTab) {
  for home in ["Ash", "Elm"] {
    open_list(tab, home)
    expect tab.is_checked(box) == (home == "Ash")
  }

  tab.click("Compare")
}

fn expect_ash_to_add_embalming(tab: BrowserTab) {
  expect standings(tab) == ["$395 more", "$3,645", "Cheapest", "$3,250"]
  expect tab.texts(css(".home-card:first-child :is(dt, dd)"))
    == ["Required fees", "$2,000", "Items bought separately", "$1,645"]
  expect row_names(tab)
    == ["Basic services fee", "Embalming", "Viewing", "Transport to the funeral home", "Total"]
  expect embalming_row(tab) == ["Embalming", "$795 {note}", "Not required"]

  // The summary comes first, and then each home's sheet.
  tab.click("Print")
  expect embalming_row(tab)[..3] == ["Embalming", "$795 {note}", "Not required"]
  expect embalming_row(tab)[3..] == ["Embalming", "$795 {note}", "Embalming", "Not required"]
  tab.click("Wishes")
  expect not tab.is_checked(tick_box("Embalming"))
  expect_ticked_at_ash_alone(tab)
}

test "a home that requires embalming is charged for it, after a reload and from a file too" {
  tab = with_no_tick()
  expect standings(tab) == ["Cheapest", "$2,850", "$400 more", "$3,250"]
  click_box(tab, "Ash")
  expect_ash_to_add_embalming(tab)
  tab.reload()
  expect_ash_to_add_embalming(tab)
  expect_ash_to_add_embalming(open_as_relative(tab))

  click_box(tab, "Ash")
  expect standings(tab) == ["Cheapest", "$2,850", "$400 more", "$3,250"]
}

test "it's charged once for two days of viewing, and not at all with no viewing" {
  tab = ticked_at_ash()
  tab.click("Wishes")
  enter(tab, "Number of days: Viewing", "2")
  tab.click("Compare")
  expect standings(tab) == ["$345 more", "$4,095", "Cheapest", "$3,750"]
  toggle_wish(tab, "Viewing")
  expect standings(tab) == ["Cheapest", "$2,400", "$350 more", "$2,750"]
  expect row_names(tab) == ["Basic services fee", "Transport to the funeral home", "Total"]
}

test "no other service brings it in" {
  tab = ticked_at_ash()
  for label in ["Viewing", "Funeral ceremony", "Memorial service", "Graveside service"] {
    toggle_wish(tab, label)
  }

  expect totals(tab) == ["at least $2,400", "at least $2,750"]
  expect not row_names(tab).has("Embalming")
}

test "embalming that's wished too is charged once" {
  tab = ticked_at_ash()
  toggle_wish(tab, "Embalming")
  expect standings(tab) == ["Cheapest", "$3,645", "$305 more", "$3,950"]
  expect embalming_row(tab) == ["Embalming", "$795", "$700"]
}

test "each home that requires it charges its own price" {
  tab = ticked_at_ash()
  click_box(tab, "Elm")
  expect standings(tab) == ["Cheapest", "$3,645", "$305 more", "$3,950"]
  expect embalming_row(tab) == ["Embalming", "$795 {note}", "$700 {note}"]
}

test "a home that doesn't require it needs no price for it" {
  tab = ticked_at_ash()
  set_embalming(tab, "Elm", "")
  expect card(tab, 2) == ["Cheapest", "$3,250", no_package]
  expect questions_at(tab, 2).is_empty()
  expect embalming_row(tab) == ["Embalming", "$795 {note}", "Not required"]
}

test "a home that requires it and has no price is asked, and Undo leaves the tick" {
  tab = ticked_at_ash()
  set_embalming(tab, "Ash", "")
  unpriced: List<Text> = ["Incomplete", "at least $2,850", "Lowest complete estimate", "$3,250"]
  expect standings(tab) == unpriced and embalming_row(tab)[1] == "No price {note}"
  expect questions_at(tab, 1) == ["Embalming: What do you charge for this?"]
  enter(tab, "Price of Embalming at Ash", "795")
  expect standings(tab) == ["$395 more", "$3,645", "Cheapest", "$3,250"]
  tab.click("Undo")
  expect standings(tab) == unpriced and embalming_row(tab)[1] == "No price {note}"
  expect_ticked_at_ash_alone(tab)
}

test "a starting price or Not offered is a gap, as it is for a wish" {
  tab = ticked_at_ash()
  set_embalming(tab, "Ash", "from 795")
  expect standings(tab) == ["Incomplete", "at least $3,645", "Cheapest", "$3,250"]
  expect embalming_row(tab)[1] == "from $795 {note}"
  expect questions_at(tab, 1) == ["Embalming: Prices start at $795. What is the firm price for us?"]
  set_embalming(tab, "Ash", "n/a")
  expect standings(tab) == ["Incomplete", "at least $2,850", "Lowest complete estimate", "$3,250"]
  expect embalming_row(tab)[1] == "Not offered {note}"
  expect questions_at(tab, 1)
    == ["Embalming: You don’t offer this by itself. Can it be arranged, and at what price?"]
}

test "it's charged on top of a package that leaves it out" {
  tab = ticked_at_ash()
  add_ash_package(tab, "Farewell", "2,600", wishes)
  expect card(tab, 1) == ["$145 more", "$3,395", "With the “Farewell” package, which saves $250."]
  expect tab.texts(css(".options :is(.name, .sum)"))[..4]
    == ["Everything separately", "$3,645", "Farewell", "$3,395"]
}

test "it isn't charged again beside a package that includes it" {
  tab = ticked_at_ash()
  add_ash_package(tab, "Tribute", "3,200", wishes + ["Embalming"])
  expect card(tab, 1) == ["Cheapest", "$3,200", "With the “Tribute” package, which saves $445."]
  expect row(tab, 3) == ["Embalming", "In the package {note}", "Not required"]
  set_embalming(tab, "Ash", "n/a")
  expect card(tab, 1) == [
    "Cheapest",
    "$3,200",
    "With the “Tribute” package, which has what the home won’t sell by itself: Embalming.",
  ]
}

test "pasting a list leaves the tick alone" {
  tab = ticked_at_ash()
  for (home, line) in [("Ash", "Embalming $800"), ("Elm", "Embalming, required for viewing $710")] {
    open_list(tab, home)
    paste_list(tab, line)
    tab.type("Item for: {line}", "Embalming")
    tab.click("Save 1 price")
  }

  expect_ticked_at_ash_alone(tab)
  expect standings(tab) == ["$400 more", "$3,650", "Cheapest", "$3,250"]
}

test "the box can be ticked on a small phone" {
  set_time_limit(5m)
  tab = with_no_tick()
  tab.resize(340, 700)
  open_list(tab, "Ash")
  tab.tap(box)
  for step in ["Price lists", "Print", "Compare"] {
    tab.click(step)
    expect not tab.overflows_horizontally(css("html"))
  }

  expect standings(tab) == ["$395 more", "$3,645", "Cheapest", "$3,250"]
}
