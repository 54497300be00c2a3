import ./helpers { home_with, package_of, wishing }
import ./home { Package }
import ./items { Count, Item, Standard }
import ./price { Price }

fn summary(estimate: Estimate) -> Text {
  gaps = estimate.chosen.gaps().map(gap => gap.label())
  "{estimate.chosen.package?.name else "separately"} {estimate.total() / 100} [{gaps.join(", ")}]"
}

fn urn_and_hearse(packages: List<Package>) -> Estimate {
  home = home_with("Ash", [(:basic_services, 1000), (:urn, 200), (:hearse, 300)], packages)
  estimate_for(wishing([(:urn, 1), (:hearse, 1)]), home)
}

test "a package is chosen only if it costs less, with its extras" {
  for (price, expected) in [(1199, "Set 1499 []"), (1200, "separately 1500 []")] {
    package = package_of("Set", price, [(:basic_services, 1), (:urn, 1), (:casket, 1)])
    expect summary(urn_and_hearse([package])) == expected
  }
}

test "a required fee is added to a package that leaves it out" {
  package = package_of("Set", 400, [(:urn, 1), (:hearse, 1)])
  expect summary(urn_and_hearse([package])) == "Set 1400 []"
}

test "a package that isn't sold for these wishes is passed over" {
  package = Package { ..package_of("Set", 1, [(:basic_services, 1)]), terms: :cremation }
  expect summary(urn_and_hearse([package])) == "separately 1500 []"
}

test "only the days beyond a package's are charged" {
  package = package_of("Set", 1100, [(:basic_services, 1), (:refrigeration, 3)])
  home = home_with("Ash", [(:basic_services, 1000), (:refrigeration, 80)], [package])
  expect summary(estimate_for(wishing([(:refrigeration, 5)]), home)) == "Set 1260 []"
  expect summary(estimate_for(wishing([(:refrigeration, 2)]), home)) == "Set 1100 []"
}

test "a missing basic fee is a gap like any other" {
  estimate = estimate_for(wishing([(:urn, 1)]), home_with("Ash", []))
  expect summary(estimate) == "separately 0 [Basic services fee, Urn]"
}

test "a package that fills a gap is chosen only if it can't be the dearer" {
  plan = wishing([(:urn, 1)])
  contents: List<(Standard, Int)> = [(:basic_services, 1), (:urn, 1)]
  level = home_with("Ash", [(:basic_services, 1000)], [package_of("Set", 1000, contents)])
  expect summary(estimate_for(plan, level)) == "Set 1000 []"

  dearer = home_with("Ash", [(:basic_services, 1000)], [package_of("Set", 1001, contents)])
  estimate = estimate_for(plan, dearer)
  expect summary(estimate) == "separately 1000 [Urn]"
  expect estimate.sure_alternative()?.total() == 100_100
}

// With so few items and amounts, wishes, prices and packages often overlap and tie.
type Few = Int where 0 <= it <= 3
type Listing = firm(Few) | from(Few) | blank | not_offered
data Row { wanted: Few, listing: Listing, in_first: Few, in_second: Few }

const few_items: [Standard] = [:basic_services, :viewing, :limousine, :urn, :certificates]

// This slow check buys one unit at a time. It returns the number of items that the home won't sell,
// the cost, and the number of gaps. Death certificates come from someone else.
fn slow_cost(
  rows: [Row],
  package_price: Int,
  is_firm: Bool,
  allowance: fn(Row) -> Int,
) -> (Int, Int, Int) {
  var refused = Set<Int>(), cost = package_price, unpriced = Set<Int>()
  for position, row in rows {
    wanted = if position == 0 and row.wanted == 0 { 1 } else { row.wanted }
    for _ in allowance(row)..wanted {
      if row.listing is :firm(amount) | :from(amount) { cost += amount }
      if row.listing is not :firm(_) { unpriced.add(position) }
      if row.listing == :not_offered and few_items[position] != :certificates {
        refused.add(position)
      }
    }
  }

  (refused.size, cost, unpriced.size + if is_firm { 0 } else { 1 })
}

fn counts_of(rows: [Row], count: fn(Row) -> Int) -> Map<Item, Count> {
  var counts = Map<Item, Count>()
  for position, row in rows {
    if count(row) > 0 { counts[:standard(few_items[position])] = count(row) }
  }

  counts
}

test "an estimate agrees with buying one unit at a time" (
  rows: [Row; 5],
  first: Few,
  second: Few,
  are_firm: [Bool; 2],
) {
  var home = Home { id: 1, name: "Ash" }
  for position, row in rows {
    home.prices[:standard(few_items[position])] = match row.listing {
      :firm(amount) => Price.exactly(amount)
      :from(amount) => Price.starting_at(amount)
      :blank => Price.unlisted
      :not_offered => Price.not_offered
    }
  }

  home.packages = [
    Package {
      name: "First",
      price: first * 2,
      contents: counts_of(rows, row => row.in_first),
      is_firm: are_firm[0],
    },
    Package {
      name: "Second",
      price: second * 3,
      contents: counts_of(rows, row => row.in_second),
      is_firm: are_firm[1],
    },
  ]

  ways = [
    (slow_cost(rows, 0, true, _ => 0), ""),
    (slow_cost(rows, first * 2, are_firm[0], row => row.in_first), "First"),
    (slow_cost(rows, second * 3, are_firm[1], row => row.in_second), "Second"),
  ]

  // The family has heard the same about the certificates as the home's list says.
  var plan = Plan { wishes: counts_of(rows, row => row.wanted) }
  plan.outside_costs[:standard(:certificates)] = home.listed(:standard(:certificates))

  ((_, cost, unpriced), name) = ways.min() else panic("there are three ways")
  chosen = estimate_for(plan, home).chosen
  expect (chosen.package?.name else "", chosen.total(), chosen.gaps().size)
    == (name, cost, unpriced)
}
