import test_tabs { BrowserTab, css, open_tab, role }
import ../steps {
  add_home, add_list, add_package, enter, open_example, open_file, open_list, paste_list, save_file,
}

with test_tabs

test "each home keeps its own prices, through a reload" {
  tab = open_tab("/?step=lists")
  add_home(tab, "Ash")
  enter(tab, "Urn", "$1250.5")
  add_home(tab, "Birch")
  expect tab.value("Urn") == ""
  enter(tab, "Urn", "90")
  tab.reload()
  expect tab.texts(role(:tab)) == ["Ash", "Birch"]
  expect tab.value("Urn") == "1,250.50"
  tab.click(role(:tab, "Birch"))
  expect tab.value("Urn") == "90"
}

test "a range stays a starting price until someone says that it's firm" {
  tab = open_tab("/?step=lists")
  add_home(tab, "Ash")
  enter(tab, "Casket", "995-4,500")
  expect (tab.value("Casket"), tab.value("Kind of price: Casket")) == ("995", "starting")
  enter(tab, "Casket", "1200")
  expect tab.value("Kind of price: Casket") == "starting"
  tab.type("Kind of price: Casket", "Firm price")
  expect (tab.value("Casket"), tab.value("Kind of price: Casket")) == ("1,200", "firm")
  enter(tab, "Casket", "")
  expect tab.value("Kind of price: Casket") == "unlisted"
}

test "a price that can't be read stays in its field, and the page says what's saved" {
  tab = open_tab("/?step=lists")
  add_home(tab, "Ash")
  enter(tab, "Urn", "90")
  enter(tab, "Urn", "12,50")
  expect tab.value("Urn") == "12,50"
  expect tab.texts(css(".price-field small")) == ["Write it like 395 or 995-4,500. It’s still $90."]
  enter(tab, "Urn", "12.50")
  expect tab.count(css(".price-field small")) == 0
}

test "choosing a kind of price drops text that can't be read" {
  tab = open_tab("/?step=lists")
  add_list(tab, "Ash", [("Urn", "90"), ("Urn", "12,50")])
  expect tab.attribute("Urn", "aria-invalid") == "true"
  tab.type("Kind of price: Urn", "Starting price")
  expect tab.value("Urn") == "90" and tab.count(css(".price-field small")) == 0
  tab.click("Wishes")
  expect tab.is_visible("What would you like?")
}

test "a home needs a name of its own, and can be renamed" {
  tab = open_tab("/?step=lists")
  add_home(tab, " ")
  expect tab.is_visible("Please give it a name.")
  enter(tab, "Name", "Ash")
  add_home(tab, "ash")
  expect tab.is_visible("“Ash” is already here. Please use another name.")
  tab.click("Cancel")
  tab.click("Name and phone")
  enter(tab, "Name", "ASH")
  expect tab.texts(role(:tab)) == ["ASH"]
}

test "a home is removed only after a yes" {
  tab = open_tab("/?step=lists")
  add_home(tab, "Ash")
  tab.click("Remove this home")
  tab.click("Cancel")
  expect tab.texts(role(:tab)) == ["Ash"]
  tab.click("Remove this home")
  tab.click("Remove")
  expect tab.is_visible("No price lists yet")
}

test "two tabs that enter prices by turns lose none" {
  first = open_tab("/?step=lists")
  add_home(first, "Ash")
  second = open_tab("/?step=lists")
  first.type("Urn", "90")
  enter(second, "Hearse", "300")
  first.press("enter")
  for tab in [first, second] {
    expect (tab.value("Urn"), tab.value("Hearse")) == ("90", "300")
  }
}

test "a required fee can be in a package, and leaves it when it's removed" {
  tab = open_tab("/?step=lists")
  add_home(tab, "Ash")
  enter(tab, "Another fee that everyone has to pay here", "urn")
  expect tab.is_visible("“Urn” is already here. Please use another name.")
  enter(tab, "Another fee that everyone has to pay here", "Mileage")
  add_package(tab, "Simple", "900", ["Mileage"])
  expect tab.texts(css(".package p")) == ["Basic services fee · Mileage"]
  tab.click("Remove Mileage")
  tab.click(css("dialog button", text: "Remove"))
  expect tab.texts(css(".package p")) == ["Basic services fee"]
}

test "a price list marks what its estimate still needs, and so do the running totals" {
  tab = open_example()
  open_list(tab, "Cedar Hill")
  expect tab.texts(css(".gap .label")) == ["Refrigeration", "Urn", "Rental casket"]
  enter(tab, "Refrigeration", "free")
  expect tab.texts(css(".gap .label")) == ["Urn", "Rental casket"]
  tab.click("Wishes")
  expect tab.texts(css(".running small")) == ["No firm price for: Urn, Rental casket."]
}

test "Enter saves a price and goes on to the next" {
  tab = open_tab("/?step=lists")
  add_home(tab, "Ash")
  enter(tab, "Basic services fee", "1900")
  expect tab.is_focused("Washing and dressing")
  tab.reload()
  expect tab.value("Basic services fee") == "1,900"
}

test "an item can be marked as not offered" {
  tab = open_tab("/?step=lists")
  add_home(tab, "Ash")
  tab.type("Kind of price: Livestream", "Not offered")
  tab.reload()
  expect tab.value("Kind of price: Livestream") == "not_offered"
}

test "a yes to removing a home doesn't remove one that another tab has added since" {
  first = open_tab("/?step=lists")
  add_home(first, "Ash")
  first.click("Remove this home")
  second = open_tab("/?step=lists")
  second.click("Remove this home")
  second.click("Remove")
  add_home(second, "Birch")
  first.click("Remove")
  expect second.texts(role(:tab)) == ["Birch"]
}

type Unfinished = removal | fee_removal | renaming | package | paste | unread_price
type Replacement = removed | erased | file_opened

// Starts something at the open home, and returns the button that would finish it.
fn begin(tab: BrowserTab, unfinished: Unfinished) -> Text? {
  match unfinished {
    :removal => tab.click("Remove this home")
    :fee_removal => tab.click("Remove Mileage")
    :renaming => tab.click("Name and phone")
    :package => add_package(tab, "Simple", "", [])
    :paste => paste_list(tab, "Urn $95")
    :unread_price => {
      enter(tab, "Urn", "12,50")
      return none
    }
  }

  if unfinished == :package { tab.type("Price in dollars", "900") }
  css("dialog button", text: match unfinished {
    :removal | :fee_removal => "Remove"
    :paste => "Save 1 price"
    else => "Save"
  })
}

fn add_home_with_fee(tab: BrowserTab, name: Str) {
  add_home(tab, name)
  enter(tab, "Another fee that everyone has to pay here", "Mileage")
}

fn replace_with_birch(tab: BrowserTab, how: Replacement) {
  if how == :file_opened {
    relative = open_tab("/?step=lists", browser: "relative")
    add_home_with_fee(relative, "Birch")
    open_file(tab, save_file(relative).bytes)
    tab.click("Replace")
    return
  }

  tab.click(if how == :erased { "Erase everything" } else { "Remove this home" })
  tab.click(if how == :erased { "Erase" } else { "Remove" })
  tab.click("Price lists")
  add_home_with_fee(tab, "Birch")
}

test "nothing that's begun at one home reaches a home that takes its place" {
  set_time_limit(5m)
  (unfinished, how) = (each(Unfinished.all), each(Replacement.all))
  first = open_tab("/?step=lists")
  add_home_with_fee(first, "Ash")
  finish = begin(first, unfinished)
  second = open_tab("/?step=lists")
  replace_with_birch(second, how)
  saved = second.stored(:local, "funeral-plan")
  if finish is some(button) and first.count(button) > 0 { first.click(button) }
  expect second.stored(:local, "funeral-plan") == saved
  expect first.texts(role(:tab)) == ["Birch"] and first.value("Urn") == ""
}
