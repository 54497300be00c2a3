// An estimate is no use if the home won't sell it, and a dearer package is no use if the family can
// do without it. These proofs go by the price list itself, and not by a way's lines.
import ../estimate { estimate_for }
import ../home { Entry, Home, Package }
import ../items { Item }
import ../money { Cents }
import ../plan { Plan }
import ../way { Line, Way, is_fair, way_for }
import ./bills { are_same_needs, bill }

// Someone else sells an outside cost, so it doesn't matter whether the home does. Nor does it if
// the family has another seller. A home that has models of an item sells it, whatever its list
// says.
spec fn is_withheld(plan: Plan, home: Home, item: Item) -> Bool {
  home.prices.get(item) == :not_offered
    and item.group() != :outside
    and plan.other_seller_price(item) is none
    and home.models(item).is_empty()
}

// How many of a withheld item come with a package. An allowance supplies none.
spec fn supplied(package: read Package?, item: Item) -> Int {
  if package?.allowance(item) is none { package?.contents.get(item) else 0 } else { 0 }
}

// With none for `package`, this is about buying everything separately.
spec fn is_on_sale(plan: Plan, home: Home, package: read Package?) -> Bool {
  every item, count in plan.needs(home) {
    if is_withheld(plan, home, item) { supplied(package, item) >= count }
  }
}

// The way is one of the home's, is sold for these wishes, and needs nothing that's withheld.
pub spec fn can_buy(plan: Plan, home: Home, package: Package?) -> Bool {
  (if package is some(used) {
    plan.can_use(used) and any listed in home.packages { identical(listed, used) }
  })
    and way_for(plan, home, package) returns _
    and is_on_sale(plan, home, package)
}

pub proof fn refusals_are_the_withheld_needs(plan: Plan, home: Home, package: Package?) {
  spec needs = plan.needs(home)
  claim way_for(plan, home, package).refusals() == needs.keys()
    .count(item => is_withheld(plan, home, item) and supplied(package, item) < needs[item])

  spec ordered = items.in_order(needs.keys())
  spec way = way_for(plan, home, package)
  lines_follow_the_list(way, plan, home)
  prove way.lines.map(line => line.item) == ordered
  prove way.refusals() == way.lines.count(
    line => is_withheld(plan, home, line.item) and supplied(package, line.item) < needs[line.item]
  )
  prove way.refusals() == ordered.count(
    item => is_withheld(plan, home, item) and supplied(package, item) < needs[item]
  )
}

proof fn lines_follow_the_list(way: Way, plan: Plan, home: Home) {
  require is_fair(way, plan, home)
  claim every line in way.lines { line.is_withheld() == is_withheld(plan, home, line.item) }
  claim every line in way.lines {
    if line.is_withheld() {
      (line.extra() > 0) == (supplied(way.package, line.item) < line.count)
    }
  }
}

pub proof fn an_estimate_is_on_sale_if_any_way_is(plan: Plan, home: Home, package: Package?) {
  require can_buy(plan, home, package)

  spec chosen = estimate_for(plan, home).chosen
  claim is_on_sale(plan, home, chosen.package)

  spec other = way_for(plan, home, package)
  prove is_on_sale(plan, home, other.package)
  on_sale_means_no_refusals(other, plan, home)

  // The chosen way has no more refusals than that one, so it has none either.
  on_sale_means_no_refusals(chosen, plan, home)
}

// However else the family might buy its wishes at a home, that can't come to less than the
// estimate.
pub proof fn nothing_on_sale_is_below_the_estimate(
  plan: Plan,
  home: Home,
  package: Package?,
  answers: Map<Entry, Cents>,
) {
  require can_buy(plan, home, package)
  claim estimate_for(plan, home).total() <= bill(way_for(plan, home, package), answers)

  on_sale_means_no_refusals(way_for(plan, home, package), plan, home)
  prove way_for(plan, home, package).refusals() == 0
  prove estimate_for(plan, home).total() <= way_for(plan, home, package).total()
  bills.a_total_is_the_bill_or_below_it(way_for(plan, home, package), answers)
}

// The family could really have what the page gives as the most that it need pay.
pub proof fn the_sure_alternative_can_be_bought(
  plan: Plan,
  home: Home,
  answers: Map<Entry, Cents>,
) {
  claim if estimate_for(plan, home).sure_alternative() is some(sure) {
    can_buy(plan, home, sure.package)
      and is_fair(sure, plan, home)
      and bill(sure, answers) == sure.total()
  }

  if estimate_for(plan, home).sure_alternative() is some(sure) {
    prove every way in estimate_for(plan, home).ways() { is_fair(way, plan, home) }
    prove is_fair(sure, plan, home)
    prove if sure.package is some(package) {
      plan.can_use(package) and any listed in home.packages { identical(listed, package) }
    }

    prove way_for(plan, home, sure.package) returns _
    prove sure.refusals() == 0
    on_sale_means_no_refusals(sure, plan, home)
    bills.a_total_is_the_bill_or_below_it(sure, answers)
  }
}

proof fn on_sale_means_no_refusals(way: Way, plan: Plan, home: Home) {
  require is_fair(way, plan, home)
  claim is_on_sale(plan, home, way.package) == (way.refusals() == 0)

  lines_follow_the_list(way, plan, home)
}

// The page gives these items as its reason for a package, in place of a saving.
pub proof fn the_reason_is_what_only_the_package_supplies(plan: Plan, home: Home, item: Item) {
  spec estimate = estimate_for(plan, home)
  claim estimate.only_in_package().has(item)
    == (plan.needs(home).get(item) is some(count)
      and is_withheld(plan, home, item)
      and supplied(estimate.chosen.package, item) >= count)

  lines_follow_the_list(estimate.chosen, plan, home)
  prove estimate.only_in_package().has(item) == any line in estimate.chosen.lines {
    line.item == item and line.extra() == 0 and line.is_withheld()
  }
}

pub proof fn a_dearer_package_has_a_reason(plan: Plan, home: Home) {
  spec estimate = estimate_for(plan, home)
  claim (estimate.saving() is none)
    == (not estimate.only_in_package().is_empty() or estimate.chosen.has_starting_package())
  claim if estimate.total() > estimate.separately.total() {
    any item, count in plan.needs(home) {
      is_withheld(plan, home, item) and supplied(estimate.chosen.package, item) >= count
    }
  }

  each_item_supplied_is_one_refusal_less(estimate.chosen.lines, estimate.separately.lines)

  // So the package has fewer refusals just when it supplies something that's withheld.
  prove estimate.separately.refusals() - estimate.chosen.refusals()
    == estimate.only_in_package().size
  if estimate.only_in_package().first() is some(item) {
    the_reason_is_what_only_the_package_supplies(plan, home, item)
  }
}

proof fn each_item_supplied_is_one_refusal_less(packaged: [Line], separate: [Line]) {
  require are_same_needs(packaged, separate)
  claim separate.count(line => line.extra() > 0 and line.is_withheld())
    == packaged.count(line => line.extra() > 0 and line.is_withheld())
      + packaged.count(line => line.extra() == 0 and line.is_withheld())

  if packaged.size > 0 {
    last = packaged.size - 1
    each_item_supplied_is_one_refusal_less(packaged[..last], separate[..last])
  }
}
