// No claim says what a view draws. So these open random plans, read the screens back, and compare
// them with the slow check.
import test_tabs { BrowserTab, css }
import ./rules/home { Home }
import ./rules/money { dollars }
import ./rules/plan { Plan }
import ./shown { badges, running_totals, totals, way_totals }
import ./slow_check {
  SlowWay, best_at, random_plan, random_plan_with_products, ways_at, with_embalming,
}
import ./steps { open_saved_plan }

with test_tabs

const plan_count = 110

fn plan_of(seed: Int) -> Plan {
  match seed {
    0..=59 => random_plan(seed)
    60..=89 => random_plan_with_products(seed)
    else => with_embalming(random_plan(seed), seed)
  }
}

fn open_plan(seed: Int) -> (BrowserTab, Plan) {
  plan = plan_of(seed)
  (open_saved_plan(plan, "family {seed}"), plan)
}

fn estimates_of(plan: Plan) -> List<SlowWay> { plan.homes.map(home => best_at(plan, home)) }

fn figure(way: SlowWay) -> Text {
  if way.gaps.is_empty() { dollars(way.total) } else { "at least {dollars(way.total)}" }
}

// The packages that aren't sold for these wishes come last.
fn listed_sums(plan: Plan, home: Home) -> List<Text> {
  (ways, fewest) = (ways_at(plan, home), best_at(plan, home).refusals)
  no_figure: Text = "not available"
  ways.map(way => if way.refusals > fewest { no_figure } else { figure(way) })
    + List.filled(home.packages.size + 1 - ways.size, no_figure)
}

fn lowest_complete(all: [SlowWay]) -> Int? {
  all.filter(way => way.gaps.is_empty()).map(way => way.total).min()
}

fn badge(way: SlowWay, all: [SlowWay]) -> Text {
  if not way.gaps.is_empty() { return "Incomplete" }
  if all.size == 1 { return "Complete" }
  lowest = lowest_complete(all) else panic("this one is complete")
  if way.total > lowest { return "{dollars(way.total - lowest)} more" }
  if all.any(other => other.total < lowest) { "Lowest complete estimate" } else { "Cheapest" }
}

// The amount in a text such as "from $1,250.50", or 0 if it has none.
fn cents_in(text: Str) -> Int {
  rest = text.cut('$').1 else return 0
  money.read_amount(rest.cut(' ').0) else panic("there's no amount in {text}")
}

test "the cards and the running totals show what the slow check works out" {
  set_time_limit(5m)
  var seen = Set<Text>()
  for seed in 0..plan_count {
    (tab, plan) = open_plan(seed)
    all = estimates_of(plan)
    ranks = all.map(way => badge(way, all))
    expect tab.texts(css(".home-card h3")) == plan.homes.map(home => home.name)
    expect totals(tab) == all.map(figure)
    expect badges(tab) == ranks
    for i, way in all {
      expect_card(tab, i + 1, way, ranks[i])
      expect_true_notes(tab, i + 1, way, ways_at(plan, plan.homes[i]))
    }

    expect tab.texts(css(".options .chosen .name")) == all.map(way => way.name)
    expect way_totals(tab) == plan.homes.flat_map(home => listed_sums(plan, home))
    expect tab.texts(css(".questions form strong"))
      == all.flat_map(way => way.gaps.map(label => "{label}:"))

    tab.click("Wishes")
    expect running_totals(tab) == all.map(figure)
    expect tab.texts(css(".running .badge")) == ranks
    for text in ranks {
      seen.add(if text.ends_with(" more") { "Dearer" } else { text })
    }

    tab.close()
  }

  expect seen.keys().sorted()
    == ["Cheapest", "Complete", "Dearer", "Incomplete", "Lowest complete estimate"]
}

fn expect_card(tab: BrowserTab, number: Int, way: SlowWay, rank: Str) {
  within = ".home-card:nth-child({number})"
  expect (tab.count(css("{within}.best")) == 1) == (rank is "Cheapest" | "Lowest complete estimate")
  expect tab.texts(css("{within} .gaps"))
    == if way.gaps.is_empty() { [] } else { ["No firm price for: {way.gaps.join(", ")}."] }
  shares = tab.texts(css("{within} dd"))
  expect shares.sum(text => cents_in(text)) == way.total
  expect shares.any(text => text.ends_with("?")) == not way.gaps.is_empty()
}

fn expect_true_notes(tab: BrowserTab, number: Int, chosen: SlowWay, ways: [SlowWay]) {
  notes = tab.texts(css(".home-card:nth-child({number}) .notes p"))
  is_starting = chosen.gaps.has("“{chosen.name}” package")
  expect notes[0].contains("isn’t firm") == is_starting
  if is_starting { expect not notes[0].contains("save") }
  ceiling = notes.first_where(text => text.contains("needn’t pay over"))?.cut('$').1
  expect ceiling.map(amount => cents_in("${amount}"))
    == if chosen.gaps.is_empty() { none } else { lowest_complete(ways) }
}

test "each printed column adds up to its own home's total, and marks its gaps" {
  set_time_limit(5m)
  for seed in 0..plan_count {
    (tab, plan) = open_plan(seed)
    all = estimates_of(plan)
    for i, way in all { expect_column(tab, ".itemized", i + 2, way) }

    tab.click("Print")
    for i, way in all {
      sheet = ".paper:nth-child({i + 2})"
      expect tab.texts(css("{sheet} h2")) == [plan.homes[i].name]
      expect_column(tab, sheet, 2, way)
      expect tab.texts(css("{sheet} .answerable strong")) == way.gaps.map(label => "{label}:")
    }

    // The summary has a table for every four homes.
    expect tab.texts(css(".paper:first-child tbody tr:last-child td:not(:first-child) .figure"))
      == all.map(figure)
    tab.close()
  }
}

fn expect_column(tab: BrowserTab, within: Str, number: Int, way: SlowWay) {
  cells = tab.texts(css("{within} td:nth-child({number}) .figure"))
  expect cells.last() == figure(way)
  expect cells[..cells.size - 1].sum(text => cents_in(text)) == way.total
  marked = "{within} tr:has(td:nth-child({number}) .tone-missing) td:first-child .figure"
  rows: List<Text> =
    way.gaps.map(label => if label.ends_with("” package") { "Package" } else { label })
  expect tab.texts(css(marked)) == if rows.is_empty() { [] } else { rows + ["Total"] }
}

test "the verdict is true of every way of buying, on the screen and on paper" {
  set_time_limit(5m)
  var seen = Set<Text>()
  for seed in 0..plan_count {
    (tab, plan) = open_plan(seed)
    (headline, details) = (tab.texts(css("h1"))[0], tab.texts(css(".verdict p")))
    expect_true_verdict(plan, headline, details)
    for phrase in phrases {
      if ([headline] + details).any(text => text.contains(phrase)) { seen.add(phrase) }
    }

    tab.click("Print")
    expect tab.texts(css(".paper:first-child > p")) == [headline] + details
    tab.close()
  }

  expect seen == Set.of(phrases)
}

const phrases: List<Text> = [
  "No estimate is complete", "Your wishes come to", "is the cheapest", "are the cheapest",
  "the only complete", "the lowest complete", "can’t come in any lower", "comes to only",
  "would cost less",
]

fn expect_true_verdict(plan: Plan, headline: Str, details: [Text]) {
  all = estimates_of(plan)
  lowest = lowest_complete(all) else {
    expect headline == "No estimate is complete yet."
    return
  }

  expect headline.contains(" {dollars(lowest)}")
  expect headline.contains("cheapest") == (all.size > 1 and all.all(way => way.total >= lowest))
  expect details.size == all.count(way => not way.gaps.is_empty())
  for i, home in plan.homes {
    expect headline.contains(home.name) == (all[i].gaps.is_empty() and all[i].total == lowest)
    sentence = details.first_where(text => text.starts_with(home.name)) else ""
    expect sentence.is_empty() == all[i].gaps.is_empty()
    if headline.contains("cheapest") or sentence.contains("can’t come in any lower") {
      expect ways_at(plan, home).all(way => way.refusals > 0 or way.total >= lowest)
    }
  }
}
