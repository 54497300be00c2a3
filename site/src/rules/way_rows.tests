import ./estimate { estimate_for }
import ./helpers { home_with, package_of, wishing }
import ./home { Package }

test "a starting package is named first among its way's gaps" {
  package = Package { ..package_of("Set", 500, [(:basic_services, 1)]), is_firm: false }
  home = home_with("Ash", [(:basic_services, 900), (:hearse, 300)], [package])
  plan = wishing([(:urn, 1), (:hearse, 1)])
  expect way_rows(plan, estimate_for(plan, home))[1].notes
    == ["From $500, plus $300 for what it leaves out.", "No firm price for: “Set” package, Urn."]
}

test "a package that isn't available gives each reason" {
  package = Package { ..package_of("Set", 500, []), terms: :burial, needs_home_casket: true }
  (burial, casket) = ("Sold only for a burial.", "Only with the home’s casket.")
  expect unmet_terms(wishing([(:casket, 1)]), package).is_empty()
  expect unmet_terms(wishing([(:rental_casket, 1)]), package) == [casket]
  expect unmet_terms(wishing([(:cremation, 1), (:casket, 1)]), package) == [burial]
  expect unmet_terms(wishing([(:cremation, 1)]), package) == [burial, casket]
}
