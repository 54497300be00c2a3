// What the page shows when a package has only a starting price.
import test_tabs { BrowserTab, css }
import ../shown { card, no_saving, way_totals }
import ../steps { add_package, ash_and_elm, enter, open_as_relative, open_list, transport }

with test_tabs

const wishes: [Str] = [transport, "Cremation", "Cremation container"]

const prices: [(Str, Str)] = [
  ("Basic services fee", "1900"),
  (transport, "400"),
  ("Cremation", "350"),
  ("Cremation container", "95"),
]

// Separately, each home comes to $2,745. This leaves Ash's list open.
fn with_ash_package_at(ash_price: Str) -> BrowserTab {
  tab = ash_and_elm(wishes: wishes, at_ash: prices, at_elm: prices)
  for (home, price) in [("Elm", "1895"), ("Ash", ash_price)] {
    open_list(tab, home)
    add_package(tab, "Direct", price, wishes)
    expect tab.count(css(".package")) == 1
  }

  tab
}

const not_firm = "With the “Direct” package, whose price isn’t firm."
const gap = "No firm price for: “Direct” package."
const ceiling = "Bought separately, everything has a price, so you needn’t pay over $2,745."
const question = "“Direct” package: Prices start at $1,495. What is the firm price for us?"

fn expect_ash_is_incomplete(tab: BrowserTab) {
  expect tab.texts(css("h1")) == ["Elm has the only complete estimate, at $1,895."]
  expect card(tab, 1) == ["Incomplete", "at least $1,495", not_firm, gap, ceiling]
  expect card(tab, 2)[..2] == ["Lowest complete estimate", "$1,895"]
  expect tab.texts(css(".home-card dd")) == ["$1,495 + ?", "$1,895"]
  expect tab.texts(css(".itemized tr:first-child .figure")) == ["Package", "from $1,495", "$1,895"]
  expect tab.texts(css(".questions form p")) == [question]
}

test "a package with a range isn't called the cheapest, after a reload or from a file either" {
  tab = with_ash_package_at("1,495 to 2,100")
  expect tab.texts(css(".package .price")) == ["from $1,495"]
  tab.click("Compare")
  expect_ash_is_incomplete(tab)
  tab.reload()
  expect_ash_is_incomplete(tab)

  expect_ash_is_incomplete(open_as_relative(tab))
}

test "the sheet and the email say that the package's price isn't firm, and ask for it" {
  tab = with_ash_package_at("1,495 to 2,100")
  tab.click("Compare")
  tab.click("Copy for an email to Ash")
  expect (tab.copied() else "").lines().has("1. {question}")
  tab.click("Print")
  expect tab.texts(css(".paper:nth-child(2) .two-parts p")) == [not_firm, ceiling]
  expect tab.texts(css(".paper:nth-child(2) tr:first-child .figure")) == ["Package", "from $1,495"]
  expect tab.texts(css(".answerable span:first-child")) == [question]
}

const answer = "Price of “Direct” package at Ash"

test "an answer about the package has the ways weighed again, and can be undone" {
  tab = with_ash_package_at("1,495 to 2,100")
  tab.click("Compare")
  expect tab.texts(css(".questions form button")) == ["Save"]
  enter(tab, answer, "1,695")
  expect card(tab, 1) == ["Cheapest", "$1,695", "With the “Direct” package, which saves $1,050."]
  expect card(tab, 2)[0] == "$200 more"
  tab.click("Undo")
  expect_ash_is_incomplete(tab)

  enter(tab, answer, "2,900")
  expect card(tab, 1) == ["$850 more", "$2,745", no_saving]
  expect card(tab, 2)[0] == "Cheapest"
  tab.click("Undo")

  enter(tab, answer, "n/a")
  expect tab.is_visible("Write the price like 395, or 0 if it’s free.")
  expect_ash_is_incomplete(tab)

  enter(tab, answer, "from 1,600")
  expect card(tab, 1) == ["Incomplete", "at least $1,600", not_firm, gap, ceiling]
}

test "Undo doesn't wipe out a package's newer price" {
  tab = with_ash_package_at("1,495 to 2,100")
  tab.click("Compare")
  enter(tab, answer, "1,695")
  tab.click("Price lists")
  tab.click("Change Direct")
  enter(tab, "Price in dollars", "1,700")
  tab.click("Undo")
  expect tab.texts(css(".package .price")) == ["$1,700"]
}

test "a package that starts above a firm one can't come in any lower" {
  tab = with_ash_package_at("from 2,000")
  tab.click("Compare")
  expect card(tab, 1) == ["Incomplete", "at least $2,000", not_firm, gap, ceiling]
  expect card(tab, 2)[0] == "Cheapest"
  expect tab.texts(css(".verdict p"))
    == ["Ash has 1 item with no firm price, but can’t come in any lower."]
}

test "a package that starts at the price of buying separately isn't used" {
  tab = with_ash_package_at("2,745+")
  tab.click("Compare")
  expect card(tab, 1) == ["$850 more", "$2,745", no_saving]
  expect tab.count(css(".questions form")) == 0
  expect way_totals(tab)[..2] == ["$2,745", "at least $2,745"]
}

test "a starting package is still used for what only it has, with no ceiling" {
  tab = with_ash_package_at("1,495 to 2,100")
  enter(tab, "Basic services fee", "n/a")
  for label in wishes { enter(tab, label, "n/a") }
  tab.click("Compare")
  supplied = "Basic services fee, {wishes.join(", ")}"
  reason = "{not_firm} It has what the home won’t sell by itself: {supplied}."
  expect card(tab, 1) == ["Incomplete", "at least $1,495", reason, gap]
  expect tab.texts(css(".questions form p")) == [question]
}
