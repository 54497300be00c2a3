// An estimate is no use if the home won't sell it, and a dearer package is no use if the family can
// do without it. These proofs go by the price list itself, and not by a quote's lines. None of this
// runs in the page.
import ./estimate { estimate_for }
import ./home { Home, Package }
import ./items { Item }
import ./plan { Plan }

// Someone else sells an outside cost, so it doesn't matter whether the home does.
spec fn is_withheld(home: Home, item: Item) -> Bool {
  home.prices.get(item) == :not_offered and item.group() != :outside
}

spec fn supplied(package: read Package?, item: Item) -> Int { package?.contents.get(item) else 0 }

// With none for `package`, this is about buying everything separately.
spec fn is_on_sale(plan: Plan, home: Home, package: read Package?) -> Bool {
  every item, count in plan.needs(home) {
    if is_withheld(home, item) { supplied(package, item) >= count }
  }
}

pub proof fn an_estimate_is_on_sale_if_any_way_is(plan: Plan, home: Home, way: Package?) {
  require if way is some(package) { home.packages.has(package) and package.suits(plan.wishes) }
  require is_on_sale(plan, home, way)
  claim is_on_sale(plan, home, estimate_for(plan, home).chosen.package)
}

pub proof fn a_dearer_package_supplies_something_withheld(plan: Plan, home: Home) {
  spec estimate = estimate_for(plan, home)
  claim if estimate.total() > estimate.separately.total() {
    any item, count in plan.needs(home) {
      is_withheld(home, item) and supplied(estimate.chosen.package, item) >= count
    }
  }
}
