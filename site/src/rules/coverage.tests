import ./card_notes { method }
import ./estimate { Estimate, estimate_for }
import ./helpers { home_with, package_of, wishing }
import ./items { Product }
import ./price { Price }
import ./way_rows { way_rows }

const urn_and_hearse = wishing([(:urn, 1), (:hearse, 1)])

// The package has the $1,000 fee for $1,100, and allows $200 for an urn and $900 for a casket,
// which isn't wanted.
fn urn_at(price: Price) -> Estimate {
  var package = package_of("Set", 1100, [(:basic_services, 1)])
  package.allowances = Map.of_pairs([(Product.urn, Cents(20_000)), (Product.casket, Cents(90_000))])
  var home = home_with("Ash", [(:basic_services, 1000), (:hearse, 300)], [package])
  home.prices[:standard(:urn)] = price
  estimate_for(urn_and_hearse, home)
}

test "what's left of an allowance pays for nothing else" {
  expect urn_at(:exactly(15_000)).total() == 140_000
  expect urn_at(:exactly(25_000)).total() == 145_000
  expect way_rows(urn_and_hearse, urn_at(:exactly(15_000)))[1].notes.last()
    == "You didn’t ask for: Casket."
}

test "an allowance doesn't supply an item or settle its price" {
  price = each(Price.starting_at(5_000), Price.unlisted, Price.not_offered)
  estimate = urn_at(price)
  expect estimate.chosen.package is none
  expect estimate.packages[0].gaps() == [:item(:standard(:urn))]
  expect estimate.packages[0].refusals() == estimate.separately.refusals()
}

test "a saving is exact once the starting price uses up the allowance" {
  expect method(urn_at(:starting_at(19_900))).ends_with("saves at least $99.")
  expect method(urn_at(:starting_at(20_000))).ends_with("saves $100.")
}
