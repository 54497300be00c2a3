// What the page shows when a package has only a starting price.
import test_tabs { BrowserTab, css, open_tab, role }
import ../steps { add_home, add_package, choice, enter, open_file }

with test_tabs

const wishes: [Str] = ["Transport to the funeral home", "Cremation", "Cremation container"]

// Separately, each home comes to $2,745. This leaves Ash's list open.
fn ash_and_elm(ash_package: Str) -> BrowserTab {
  tab = open_tab("/?step=wishes")
  for label in wishes { tab.click(choice(label)) }
  tab.click("Price lists")
  for (name, package) in [("Ash", ash_package), ("Elm", "1895")] {
    add_home(tab, name)
    enter(tab, "Basic services fee", "1900")
    for i, price in ["400", "350", "95"] { enter(tab, wishes[i], price) }
    add_package(tab, "Direct", package, wishes)
    expect tab.count(css(".package")) == 1
  }

  tab.click(role(:tab, "Ash"))
  tab
}

fn card(tab: BrowserTab, number: Int) -> List<Text> {
  tab.texts(css(".home-card:nth-child({number}) :is(.badge, .total, .notes p)"))
}

const not_firm = "With the “Direct” package, whose price isn’t firm."
const gap = "No firm price for: “Direct” package."
const ceiling = "Bought separately, everything has a price, so you needn’t pay over $2,745."
const question = "“Direct” package: Prices start at $1,495. What is the firm price for us?"

fn expect_ash_is_incomplete(tab: BrowserTab) {
  expect tab.texts(css("h1")) == ["Elm has the only complete estimate, at $1,895."]
  expect card(tab, 1) == ["Incomplete", "at least $1,495", not_firm, gap, ceiling]
  expect card(tab, 2)[..2] == ["Lowest complete estimate", "$1,895"]
  expect tab.texts(css(".home-card dd")) == ["$1,495 + ?", "$1,895"]
  expect tab.texts(css(".itemized tr:first-child .figure")) == ["Package", "from $1,495", "$1,895"]
  expect tab.texts(css(".questions form p")) == [question]
}

test "a package with a range isn't called the cheapest, after a reload or from a file either" {
  tab = ash_and_elm("1,495 to 2,100")
  expect tab.texts(css(".package .price")) == ["from $1,495"]
  tab.click("Compare")
  expect_ash_is_incomplete(tab)
  tab.reload()
  expect_ash_is_incomplete(tab)

  tab.click("Save to a file")
  relative = open_tab("/", browser: "relative")
  open_file(relative, tab.downloads()[0].body)
  expect_ash_is_incomplete(relative)
}
