import test_tabs { BrowserTab, css }
import ../rules/helpers { home_with, wishing }
import ../steps { open_saved_plan }

with test_tabs

// Each home's total is $12,345.50.
fn open_homes(count: Int) -> BrowserTab {
  var plan = wishing([(:urn, 1)])
  for id in 1..=count {
    var home = home_with("Home {id}", [(:basic_services, 12_000)])
    home.id = id
    home.prices[:standard(:urn)] = :exactly(34_550)
    plan.homes.push(home)
  }

  open_saved_plan(plan, "{count} homes")
}

// A figure on two lines would be about twice as tall as the word "Total".
fn are_totals_whole(tab: BrowserTab) -> Bool {
  boxes = tab.bounding_boxes(css(".itemized tr:last-child .figure"))
  boxes.all(box => box.height < 1.5 * boxes[0].height)
}

test "a total isn't split across lines on a tablet with five homes" {
  set_time_limit(120s)
  tab = open_homes(5)
  tab.resize(820, 1100)
  expect are_totals_whole(tab)
}

test "totals stay whole for any number of homes, on any screen and on paper" {
  set_time_limit(5m)
  for count in [1, 4, 6, 9] {
    tab = open_homes(count)
    for step in ["Compare", "Print"] {
      tab.click(step)
      for width in [340, 700, 780, 1024, 1280] {
        tab.resize(width, 900)
        expect are_totals_whole(tab) and not tab.overflows_horizontally(css("html"))
      }
    }

    // This is the width inside the margins of A4, where nothing can be scrolled to.
    tab.set_printing(true)
    tab.resize(678, 1000)
    expect are_totals_whole(tab) and not tab.overflows_horizontally(css(".itemized"))
    tab.close()
  }
}
