// Proofs that what the page says while a model is still to be picked is true after the pick,
// whichever it is. The code that picks is `Catalog.pick`.
import ../estimate { Estimate, estimate_for, has_chosen_the_best }
import ../home { Home, Package }
import ../items { Item, Product }
import ../plan { Plan }
import ../ranking { standing }
import ../verdict { badge, prospects }
import ../way { Line, Way, way_for }
import ./bills { are_same_needs }

// `later` is `home` with picks for some of the items that had none. Its catalogs' models are the
// same.
spec fn has_more_picks(later: Home, home: Home) -> Bool {
  identical(later, Home { ..home, catalogs: later.catalogs }) and every item: Item {
    later.models(item) == home.models(item)
      and if home.picked(item) is not none { later.picked(item) == home.picked(item) }
  }
}

fn with_pick(home: Home, product: Product, id: Int) -> Home {
  var later = home
  if edit later.catalogs.get(product) is some(catalog) { catalog.pick(id) }
  later
}

// So the proofs below cover whichever model is picked.
pub proof fn a_first_pick_only_adds_a_pick(home: Home, product: Product, id: Int) {
  require home.picked(product.item()) is none
  claim has_more_picks(with_pick(home, product, id), home)
}

// The line is the same, except that a starting price may have become a firm one that's no lower.
spec fn is_settled(after: Line, before: Line) -> Bool {
  after.item == before.item
    and after.count == before.count
    and after.included == before.included
    and after.allowance == before.allowance
    and (after.price == before.price
      or (before.price is :starting_at(lowest)
        and after.price is :exactly(cents)
        and lowest <= cents))
}

spec fn are_settled(after: [Line], before: [Line]) -> Bool {
  after.size == before.size and every i in 0..after.size { is_settled(after[i], before[i]) }
}

proof fn a_pick_keeps_the_lowest_price(home: Home, later: Home, item: Item) {
  require has_more_picks(later, home)
  claim later.lowest_price(item) == home.lowest_price(item)
  claim later.asking_price(item) == home.asking_price(item)
    or (home.asking_price(item) is :starting_at(lowest)
      and later.asking_price(item) is :exactly(cents)
      and lowest <= cents)
}

proof fn a_pick_settles_lines(plan: Plan, home: Home, later: Home, package: Package?) {
  require has_more_picks(later, home)
  claim are_settled(way_for(plan, later, package).lines, way_for(plan, home, package).lines)

  prove identical(plan.needs(later), plan.needs(home))

  spec after = way_for(plan, later, package).lines
  spec before = way_for(plan, home, package).lines
  prove after.size == before.size
  prove every i in 0..after.size { is_settled(after[i], before[i]) } by {
    a_pick_keeps_the_lowest_price(home, later, before[i].item)
  }
}

spec fn charges(lines: [Line]) -> Int { lines.sum(line => line.charge()) }

proof fn settling_lowers_nothing(after: [Line], before: [Line]) {
  require are_settled(after, before)
  claim charges(after) >= charges(before)
  claim if not before.any(line => line.is_gap()) {
    charges(after) == charges(before) and not after.any(line => line.is_gap())
  }

  claim after.count(line => line.extra() > 0 and line.is_withheld())
    == before.count(line => line.extra() > 0 and line.is_withheld())

  if after.size > 0 {
    last = after.size - 1
    settling_lowers_nothing(after[..last], before[..last])
    a_settled_line_costs_no_less(after[last], before[last])
  }
}

proof fn a_settled_line_costs_no_less(after: Line, before: Line) {
  require is_settled(after, before)
  claim after.charge() >= before.charge()
}

spec fn is_no_cheaper(after: Way, before: Way) -> Bool {
  after.package_price() + charges(after.lines) >= before.package_price() + charges(before.lines)
    and after.refusals() == before.refusals()
}

pub proof fn no_way_gets_cheaper(plan: Plan, home: Home, later: Home, package: Package?) {
  require has_more_picks(later, home)

  spec before = way_for(plan, home, package)
  spec after = way_for(plan, later, package)
  claim is_no_cheaper(after, before)
  claim if before.is_complete() { after.is_complete() and after.total() == before.total() }

  a_pick_settles_lines(plan, home, later, package)
  settling_lowers_nothing(after.lines, before.lines)
}

// The ways are weighed again, and another may then be chosen.
pub proof fn at_least_stays_true(plan: Plan, home: Home, later: Home) {
  require has_more_picks(later, home)

  spec before = estimate_for(plan, home)
  spec after = estimate_for(plan, later)
  claim after.total() >= before.total()

  spec on_offer = home.packages.filter(package => plan.can_use(package))
  prove after.packages.size == on_offer.size and before.packages.size == on_offer.size
  no_way_gets_cheaper(plan, home, later, none)
  prove is_no_cheaper(after.separately, before.separately)
  prove every i in 0..on_offer.size { is_no_cheaper(after.packages[i], before.packages[i]) } by {
    no_way_gets_cheaper(plan, home, later, on_offer[i])
  }

  the_best_gets_no_cheaper(after, before)
}

proof fn the_best_gets_no_cheaper(after: Estimate, before: Estimate) {
  require has_chosen_the_best(after) and has_chosen_the_best(before)
  require is_no_cheaper(after.separately, before.separately)
  require after.packages.size == before.packages.size
  require every i in 0..after.packages.size { is_no_cheaper(after.packages[i], before.packages[i]) }
  claim after.total() >= before.total()
}

pub proof fn cannot_come_in_lower_stays_true(plan: Plan, home: Home, later: Home, to_beat: Int) {
  require has_more_picks(later, home)
  claim if prospects(estimate_for(plan, home), to_beat).ends_with("can’t come in any lower.") {
    to_beat <= estimate_for(plan, later).total()
  }

  at_least_stays_true(plan, home, later)
}

// The cheapest estimate is complete, so `no_way_gets_cheaper` says that a pick leaves its own
// total.
pub proof fn cheapest_stays_true(
  plan: Plan,
  all: List<Estimate>,
  estimate: Estimate,
  rival: Int,
  home: Home,
  later: Home,
) {
  require 0 <= rival < all.size and identical(all[rival], estimate_for(plan, home))
  require has_more_picks(later, home) and badge(standing(estimate, all)) == "Cheapest"
  claim if estimate.total() returns cheapest
      and all[rival].total() returns _
      and estimate_for(plan, later).total() returns rivals_total {
    cheapest <= rivals_total
  }

  at_least_stays_true(plan, home, later)
}

pub proof fn a_saving_stays_true(plan: Plan, home: Home, later: Home) {
  require has_more_picks(later, home)

  spec before = estimate_for(plan, home)
  spec packaged = way_for(plan, later, before.chosen.package)
  spec separate = way_for(plan, later, none)
  claim if before.saving() is some(saving) {
    if before.is_saving_exact() {
      separate.total() - packaged.total() == saving
    } else {
      separate.total() - packaged.total() >= saving
    }
  }

  a_pick_settles_lines(plan, home, later, before.chosen.package)
  a_pick_settles_lines(plan, home, later, none)
  prove are_same_needs(before.chosen.lines, before.separately.lines)
  prove are_same_needs(packaged.lines, separate.lines)
  settling_saves_no_less(
    before.chosen.lines, before.separately.lines, packaged.lines, separate.lines,
  )
}

proof fn settling_saves_no_less(
  packaged: [Line],
  separate: [Line],
  packaged_later: [Line],
  separate_later: [Line],
) {
  require are_same_needs(packaged, separate) and are_same_needs(packaged_later, separate_later)
  require are_settled(packaged_later, packaged) and are_settled(separate_later, separate)

  spec saved = charges(separate) - charges(packaged)
  spec saved_later = charges(separate_later) - charges(packaged_later)
  claim saved_later >= saved
  claim if not packaged.any(line => line.may_save_more()) { saved_later == saved }

  if packaged.size > 0 {
    last = packaged.size - 1
    settling_saves_no_less(
      packaged[..last],
      separate[..last],
      packaged_later[..last],
      separate_later[..last],
    )
  }
}
