// From a paste, through the check of its guesses, to which home is called the cheapest.
import random
import test_tabs { BrowserTab, css, open_tab }
import ../shown { standings }
import ../steps { add_home, ash_and_elm, begin_paste, enter, open_example, paste_list }

with test_tabs

test "pasted prices are saved as the family has checked them" {
  tab = open_example()
  tab.click("Price lists")
  paste_list(tab, "Urns $95 to $400\nMotor coach $310\nHearse washing $20")
  expect tab.texts(css(".found small")) == ["was $225", "was $375"]
  tab.type("Item for: Motor coach $310", "Hearse")
  tab.click("Save 3 prices")
  expect tab.is_visible("Two lines are set to “Hearse”. Please leave one out.")
  tab.type("Item for: Hearse washing $20", "Leave this out")
  tab.click("Save 2 prices")
  expect (tab.value("Urn"), tab.value("Kind of price: Urn")) == ("95", "starting")
  expect (tab.value("Hearse"), tab.value("Embalming")) == ("310", "825")
}

const several_note = "This may be the price of several. Please enter the price of one by hand."

test "a pasted price for several starts as left out, with a note" {
  tab = open_tab("/?step=lists")
  add_home(tab, "Ash")
  several: List<Text> = [
    "Refrigeration (3 days) $225",
    "Death certificates, 10 copies $220",
    "Visitation (two days) $900",
  ]
  others: List<Text> = [
    "Visitation (1 day) $500",
    "Limousine (7 passengers) $300",
    "Transfer of remains (within 2 days) $395",
  ]

  paste_list(tab, (several + others).join("\n"))
  expect tab.texts(css(".left-out .source")) == several
  expect tab.texts(css("dialog .note")) == [several_note, several_note, several_note]
    and tab.count(css(".left-out .note")) == 3
  tab.click("Save 3 prices")
  expect (tab.value("Refrigeration"), tab.value("Death certificates")) == ("", "")
  for (label, price) in [
    ("Viewing", "500"),
    ("Limousine", "300"),
    ("Transport to the funeral home", "395"),
  ] {
    expect (tab.value(label), tab.value("Kind of price: {label}")) == (price, "firm")
  }
}

test "a paste that's canceled, or has no prices, changes nothing" {
  tab = open_example()
  tab.click("Price lists")
  paste_list(tab, "Urn 95")
  expect tab.is_visible("No prices were found. Each needs a $ sign.")
  tab.click("Cancel")
  paste_list(tab, "Urn $95")
  tab.click("Cancel")
  expect tab.value("Urn") == "225"
}

test "a pasted starting price doesn't make its home the cheapest" {
  tab = ash_and_elm(wishes: ["Casket"], at_elm: [("Casket", "1200")])
  paste_list(
    tab,
    each(
      "Caskets—starting at $995",
      "Caskets from only $995",
      "Caskets from US$995",
      "Caskets–from $995",
      "Caskets from\u{202f}$995",
    ),
  )
  tab.click("Save 1 price")
  tab.click("Compare")
  expect standings(tab) == ["Incomplete", "at least $2,995", "Lowest complete estimate", "$3,200"]
}

test "a daily rate isn't the whole price of an item that isn't counted in days" {
  tab = ash_and_elm(wishes: ["Rental casket"], at_elm: [("Rental casket", "500")])
  paste_list(tab, "Rental casket $300 per day")
  tab.click("Save 1 price")
  tab.click("Compare")
  expect standings(tab) == ["Incomplete", "at least $2,300", "Lowest complete estimate", "$2,500"]
}

test "whether a rate is firm follows the item that the family chooses for it" {
  tab = ash_and_elm()
  (line, item, shown, kind) = each(
    ("Viewing $300 per day", "Rental casket", "from $300", "starting"),
    ("Rental casket $300 per day", "Viewing", "$300", "firm"),
    ("Chapel $300 per day", "Limousine", "from $300", "starting"),
    ("Chapel $300 per day", "Viewing", "$300", "firm"),
  )

  paste_list(tab, line)
  tab.type("Item for: {line}", item)
  expect tab.texts(css(".found strong")) == [shown]
  tab.click("Save 1 price")
  expect (tab.value(item), tab.value("Kind of price: {item}")) == ("300", kind)
}

fn lines_shown(tab: BrowserTab) -> List<Text> { tab.texts(css("dialog .source")) }

test "a price is read with the line below that qualifies it" {
  tab = ash_and_elm(wishes: ["Viewing"], at_elm: [("Viewing", "400")])
  paste_list(tab, "Viewing $150\n(per hour)")
  expect lines_shown(tab) == ["Viewing $150 (per hour)"]
  expect tab.texts(css(".found strong")) == ["from $150"]
  tab.click("Save 1 price")
  tab.click("Compare")
  expect standings(tab) == ["Incomplete", "at least $2,150", "Lowest complete estimate", "$2,400"]
  expect tab.texts(css(".questions form p"))
    == ["Viewing: Prices start at $150. What is the firm price per day for us? We’d need 1 day."]
}

test "the check shows a heading and a footnote in their places" {
  tab = ash_and_elm()
  paste_list(tab, "MERCHANDISE\nCaskets $995*\n* Oak costs more")
  expect lines_shown(tab) == ["MERCHANDISE", "Caskets $995*", "* Oak costs more"]
  expect tab.count(css("dialog select")) == 1
  tab.click("Save 1 price")
  expect tab.value("Casket") == "995"
}

fn prices_shown(tab: BrowserTab) -> List<Text> { tab.texts(css(".found :is(strong, small)")) }

test "a page number isn't the end of a range, and stays between its neighbors" {
  tab = ash_and_elm()
  paste_list(tab, "Hearse $350\n- 2 -\nLimousine $300")
  expect lines_shown(tab) == ["Hearse $350", "- 2 -", "Limousine $300"]
  expect prices_shown(tab) == ["$350", "$300", "per car"]
  expect tab.value("Item for: Hearse $350") == "hearse"
  expect tab.value("Item for: Limousine $300") == "limousine"
}

test "a line that begins with Or is read with the price above it" {
  tab = ash_and_elm()
  paste_list(tab, "Hearse $350\nOr similar vehicle")
  expect lines_shown(tab) == ["Hearse $350 Or similar vehicle"]
  expect prices_shown(tab) == ["from $350"]
}

test "an amount with no dash isn't read with the price above it, and has no note" {
  tab = ash_and_elm()
  paste_list(tab, "Caskets $995\n$12,000")
  expect prices_shown(tab) == ["$995", "$12,000"]
  expect tab.texts(css("dialog option:checked")) == ["Casket", "Leave this out"]
  expect tab.count(css("dialog .note")) == 0
}

test "a price whose remark mentions a package starts as left out, with no note" {
  tab = ash_and_elm()
  paste_list(tab, "Basic services fee $2,395\n(Included in our direct cremations.)")
  expect lines_shown(tab) == ["Basic services fee $2,395 (Included in our direct cremations.)"]
  expect prices_shown(tab) == ["$2,395"]
  expect tab.texts(css("dialog option:checked")) == ["Leave this out"]
  expect tab.count(css("dialog .note")) == 0 and tab.is_disabled("Save 0 prices")
}

test "a count is noticed before an en dash" {
  tab = ash_and_elm()
  paste_list(tab, "Refrigeration (3–day) $225")
  expect tab.texts(css(".left-out .note")) == [several_note]
}

const usual_lines: List<Text> = [
  "GENERAL PRICE LIST", "Embalming", "Hearse $350", "Hearse $400", "Urns from", "$95", "$795",
  "(per hour)", "– $12,000", "* Oak costs more", "Caskets $12,50", "Refrigeration, 3 days $225",
]

test "the check shows every word and amount of a paste, in order" {
  set_time_limit(120s)
  tab = ash_and_elm()
  var rng = random.new(1)
  for _ in 0..30 {
    var lines = List.filled_by(rng.below(8), _ => usual_lines[rng.below(usual_lines.size)])
    lines.insert(rng.below(lines.size + 1), "Vault $900")
    paste_list(tab, lines.join("\n"))
    expect lines_shown(tab).join(" ") == lines.join(" ")
    tab.click("Cancel")
  }
}

const stray_note =
  "This paste has prices apart from their items. Please choose the item that this is for."

test "amounts that were copied a column at a time are left for the family to place" {
  tab = ash_and_elm(wishes: ["Embalming"], at_elm: [("Embalming", "700")])
  paste_list(tab, "Hearse\nEmbalming\n$350\n$795\nUrn $95")
  expect lines_shown(tab) == ["Hearse", "Embalming", "$350", "$795", "Urn $95"]
  expect tab.texts(css(".left-out .source")) == ["$350", "$795"]
  expect tab.texts(css("dialog .note")) == [stray_note, stray_note]
  expect tab.value("Item for: Urn $95") == "urn"
  tab.type("Item for: $795", "Embalming")
  tab.click("Save 2 prices")
  tab.click("Compare")
  expect standings(tab) == ["$95 more", "$2,795", "Cheapest", "$2,700"]
}

const rival_note = "Another line gives this item a different price. Please choose one."

test "two prices for one item are both left out, until the family chooses" {
  tab = ash_and_elm(wishes: ["Cremation"], at_elm: [("Cremation", "450")])
  lines: List<Text> = ["Cremation with Memorial Service $3,495", "Crematory fee $395"]
  paste_list(tab, lines.join("\n"))
  expect tab.texts(css(".left-out .source")) == lines
  expect tab.texts(css("dialog .note")) == [rival_note, rival_note]
  tab.type("Item for: Crematory fee $395", "Cremation")
  tab.click("Save 1 price")
  tab.click("Compare")
  expect standings(tab) == ["Cheapest", "$2,395", "$55 more", "$2,450"]
}

const find = "Find the prices"

test "a double click or a second Enter leaves the guesses on the screen, unsaved" {
  set_time_limit(120s)
  tab = ash_and_elm()
  enter(tab, "Casket", "2400")
  begin_paste(tab, "Infant casket $200\nEmbalming $795\nHearse $350")

  // Asking about layout moves the test to Chromium, where a click goes to whatever is under it.
  expect tab.bounding_box(css("html")).width <= 1280.0
  if each(true, false) {
    tab.double_click(find)
  } else {
    tab.press_in(find, "enter")
    tab.press("enter")
  }

  expect tab.texts(css(".found small")) == ["was $2,400"]
  tab.click("Cancel")
  expect (tab.value("Casket"), tab.value("Embalming"), tab.value("Hearse")) == ("2,400", "", "")
}

type Repeat = double_click | enter_twice | enter_held | space_twice

fn press_again(tab: BrowserTab, how: Repeat) {
  match how {
    :double_click => tab.double_click(find)
    :enter_twice | :space_twice => {
      key = if how == :enter_twice { "enter" } else { "space" }
      tab.press_in(find, key)
      tab.press(key)
    }
    :enter_held => {
      tab.focus(find)
      tab.key_down("enter")
      for _ in 0..3 { tab.key_repeat("enter") }
      tab.key_up("enter")
    }
  }
}

const priced_lines: List<Text> = [
  "Casket $200", "Embalming $795", "Hearse $350", "Urn $95", "Vault $900", "Viewing $450",
  "Permit $35", "Flowers $150", "Obituary $250", "Limousine $300",
]

// The length of the list and the size of the window decide what comes under the pointer. They make
// no difference to a key.
test "however Find the prices is pressed again, the page is as one press leaves it" {
  set_time_limit(5m)
  (width, height) = each((1280, 800), (390, 800))
  tab = ash_and_elm()
  tab.resize(width, height)
  stored = tab.stored(:local, "funeral-plan")
  for count in 1..=priced_lines.size {
    text = priced_lines[..count].join("\n")
    begin_paste(tab, text)
    pressed = tab.bounding_box(find)
    tab.click(find)

    // A shaky hand's double click reaches the page as two single ones.
    expect not tab.bounding_boxes(css("dialog button")).any(button => button.overlaps(pressed))
    after_one = tab.screen()
    tab.click("Cancel")
    for how in Repeat.all {
      if how != :double_click and count != 3 { continue }
      begin_paste(tab, text)
      press_again(tab, how)
      expect tab.stored(:local, "funeral-plan") == stored
      expect tab.screen() == after_one and tab.count(css("dialog select:focus")) == 0
      tab.click("Cancel")
    }
  }
}

test "the guesses can be saved by the keyboard alone" {
  tab = ash_and_elm()
  begin_paste(tab, "Embalming $795")
  tab.press_in(find, "enter")
  for control in ["Item for: Embalming $795", "Cancel", "Save 1 price"] {
    tab.press("tab")
    expect tab.is_focused(control)
  }

  tab.press("enter")
  expect tab.value("Embalming") == "795"
}
