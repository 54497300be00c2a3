import ./estimate { estimate_for }
import ./helpers { home_with, package_of, wishing }
import ./items { Standard }
import ./way_rows { way_rows }

fn method_with_set_at(amount: Int) -> Text {
  set = package_of("Set", amount, [(:basic_services, 1), (:urn, 1)])
  method(estimate_for(wishing([(:urn, 1)]), home_with("Ash", [(:basic_services, 900)], [set])))
}

expect method_with_set_at(850) == "With the “Set” package, which saves at least $50."
expect method_with_set_at(900) == "With the “Set” package, which leaves less unpriced."
expect method_with_set_at(950) == "Bought separately, as no package is sure to save money."

test "a package with fewer refusals claims no saving even if it's cheaper, and names only those" {
  contents: List<(Standard, Int)> = [(:basic_services, 1), (:urn, 1), (:viewing, 1), (:casket, 1)]
  var home = home_with("Ash", [(:basic_services, 900)], [package_of("Set", 500, contents)])
  home.add_fee("Records fee")
  home.packages[0].contents[:fee("Records fee")] = 1
  home.prices[:fee("Records fee")] = :not_offered
  for standard in [Standard.urn, :viewing, :casket] {
    home.prices[:standard(standard)] = :not_offered
  }

  // The casket isn't wanted, and the package has only one of the two days of viewing.
  expect method(estimate_for(wishing([(:urn, 1), (:viewing, 2)]), home))
    == "With the “Set” package, which has what the home won’t sell by itself: Records fee, Urn."
}

test "a package that might cost more isn't chosen, but is offered as a ceiling" {
  packages = [
    package_of("Grand", 3000, [(:basic_services, 1), (:urn, 1), (:hearse, 1)]),
    package_of("Set", 1100, [(:basic_services, 1), (:urn, 1)]),
  ]

  home = home_with("Ash", [(:basic_services, 900), (:hearse, 300)], packages)
  plan = wishing([(:urn, 1), (:hearse, 1)])
  estimate = estimate_for(plan, home)
  expect way_rows(plan, estimate).map(row => (row.total, row.is_chosen))
    == [("at least $1,200", true), ("$3,000", false), ("$1,400", false)]
  expect ceiling_text(estimate)
    == "With the “Set” package everything has a price, so you needn’t pay over $1,400."
}
