import json
import test_tabs { BrowserTab, css, open_blank_tab }
import ../rules/helpers { home_with, wishing }

with test_tabs

// Each home's total is $12,345.50.
fn open_homes(count: Int, step: Str) -> BrowserTab {
  var plan = wishing([(:urn, 1)])
  for id in 1..=count {
    var home = home_with("Home {id}", [(:basic_services, 12_000)])
    home.id = id
    home.prices[:standard(:urn)] = :exactly(34_550)
    plan.homes.push(home)
  }

  tab = open_blank_tab(browser: "{count} homes")
  tab.store(:local, "funeral-plan", json.encode(plan))
  tab.visit("/?step={step}")
  tab
}

// A figure on two lines would be about twice as tall as the word "Total".
fn are_totals_whole(tab: BrowserTab) -> Bool {
  boxes = tab.bounding_boxes(css(".itemized tr:last-child .figure"))
  boxes.all(box => box.height < 1.5 * boxes[0].height)
}

test "a total isn't split across lines on a tablet with five homes" {
  set_time_limit(120s)
  tab = open_homes(5, "compare")
  tab.resize(820, 1100)
  expect are_totals_whole(tab)
}
