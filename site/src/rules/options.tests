import ./estimate { estimate_for }
import ./helpers { home_with, package_of, wishing }
import ./home { Package }

test "a package that might cost more isn't chosen, but is offered as a ceiling" {
  packages = [
    package_of("Grand", 3000, [(:basic_services, 1), (:urn, 1), (:hearse, 1)]),
    package_of("Set", 1100, [(:basic_services, 1), (:urn, 1)]),
  ]

  home = home_with("Ash", [(:basic_services, 900), (:hearse, 300)], packages)
  plan = wishing([(:urn, 1), (:hearse, 1)])
  estimate = estimate_for(plan, home)
  expect options(plan, estimate).map(option => (option.total, option.is_chosen))
    == [("at least $1,200", true), ("$3,000", false), ("$1,400", false)]
  expect ceiling_text(estimate)
    == "With the “Set” package everything has a price, so you needn’t pay over $1,400."
}

test "a starting package is named first among its way's gaps" {
  package = Package { ..package_of("Set", 500, [(:basic_services, 1)]), is_firm: false }
  home = home_with("Ash", [(:basic_services, 900), (:hearse, 300)], [package])
  plan = wishing([(:urn, 1), (:hearse, 1)])
  expect options(plan, estimate_for(plan, home))[1].notes
    == ["From $500, plus $300 for what it leaves out.", "No firm price for: “Set” package, Urn."]
}

test "a package that isn't available gives each reason" {
  package = Package { ..package_of("Set", 500, []), terms: :burial, needs_home_casket: true }
  (burial, casket) = ("Sold only for a burial.", "Only with the home’s casket.")
  expect unmet_terms(wishing([(:casket, 1)]), package).is_empty()
  expect unmet_terms(wishing([(:rental_casket, 1)]), package) == [casket]
  expect unmet_terms(wishing([(:cremation, 1), (:casket, 1)]), package) == [burial]
  expect unmet_terms(wishing([(:cremation, 1)]), package) == [burial, casket]
}
