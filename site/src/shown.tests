// What page tests read back from the screen that's open. Nothing here clicks or types.
// Homes, rows and columns are numbered from 1.
import test_tabs { BrowserTab, css }

pub const no_package = "Bought separately, as no package is listed for these wishes."
pub const no_saving = "Bought separately, as no package would save money."

// The name of the home whose price list is open.
pub fn home_shown(tab: BrowserTab) -> Text { tab.texts(css(".heading h2"))[0] }

pub fn totals(tab: BrowserTab) -> List<Text> { tab.texts(css(".home-card .total")) }

pub fn badges(tab: BrowserTab) -> List<Text> { tab.texts(css(".home-card .badge")) }

// Each home's badge, and then its total.
pub fn standings(tab: BrowserTab) -> List<Text> { tab.texts(css(".home-card :is(.badge, .total)")) }

// One home's badge, total and notes.
pub fn card(tab: BrowserTab, number: Int) -> List<Text> {
  tab.texts(css(".home-card:nth-child({number}) :is(.badge, .total, .notes p)"))
}

// The totals beside the wishes.
pub fn running_totals(tab: BrowserTab) -> List<Text> { tab.texts(css(".running strong")) }

// The figure for each way of buying, at one home after another.
pub fn way_totals(tab: BrowserTab) -> List<Text> { tab.texts(css(".options .sum")) }

// These read every itemized table. On Print, that's the summary's and then each home's.
pub fn row(tab: BrowserTab, number: Int) -> List<Text> {
  tab.texts(css(".itemized tr:nth-child({number}) td"))
}

pub fn column(tab: BrowserTab, number: Int) -> List<Text> {
  tab.texts(css(".itemized td:nth-child({number})"))
}

pub fn row_names(tab: BrowserTab) -> List<Text> {
  tab.texts(css(".itemized td:first-child .figure"))
}
