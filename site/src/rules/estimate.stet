// A home's estimate: every way to buy the wishes there, and the one that's chosen.
import ./home { Home }
import ./items { Item, Product }
import ./plan { Plan }
import ./way { Way, is_fair, way_for }

pub data Estimate { home: Home, separately: Way, packages: List<Way>, chosen: Way }

pub fn estimates_for(plan: Plan) -> List<Estimate> {
  // Each home gets its own estimate, once, in the family's order.
  claim result.size == plan.homes.size
  claim every i, estimate in result {
    identical(estimate.home, plan.homes[i])
      and identical(estimate, estimate_for(plan, plan.homes[i]))
  }

  plan.homes.map(home => estimate_for(plan, home))
}

pub fn estimate_for(plan: Plan, home: Home) -> Estimate {
  claim result.home == home and is_fair(result.chosen, plan, home)
  claim identical(result.separately, way_for(plan, home, none))
  claim result.chosen == way_for(plan, home, result.chosen.package)

  // Each package that's sold for these wishes is priced, once, and no other is.
  spec on_offer = home.packages.filter(package => plan.can_use(package))
  claim result.packages.size == on_offer.size
  claim every i, way in result.packages { identical(way, way_for(plan, home, on_offer[i])) }

  // A package is chosen only if it's the home's and is sold for these wishes.
  claim if result.chosen.package is some(package) {
    home.packages.has(package) and plan.can_use(package)
  }

  // Unless it has fewer refusals than buying separately, its total also has to be no higher. At the
  // same total, it has to leave fewer gaps.
  claim has_chosen_the_best(result)
  claim if result.chosen.package is not none
      and result.chosen.refusals() == result.separately.refusals()
      and result.total() == result.separately.total() {
    result.chosen.gaps().size < result.separately.gaps().size
  }

  // No package is passed over that has fewer refusals, or as few and would cost less, or ties on
  // both and leaves fewer gaps.
  claim every package in home.packages {
    if plan.can_use(package) { is_as_good(result.chosen, way_for(plan, home, package)) }
  }

  separately = way_for(plan, home, none)
  suitable = home.packages.filter(package => plan.can_use(package))
  packages = suitable.map(package => way_for(plan, home, package))
  chosen = best_of(separately, packages)
  Estimate { home, separately, packages, chosen }
}

// The chosen way is one of those that were priced, and is as good as any of them.
pub spec fn has_chosen_the_best(estimate: Estimate) -> Bool {
  (identical(estimate.chosen, estimate.separately)
      or any way in estimate.packages { identical(estimate.chosen, way) })
    and is_as_good(estimate.chosen, estimate.separately)
    and every way in estimate.packages { is_as_good(estimate.chosen, way) }
}

spec fn is_as_good(chosen: Way, other: Way) -> Bool {
  if chosen.refusals() != other.refusals() { return chosen.refusals() < other.refusals() }
  if chosen.total() != other.total() { return chosen.total() < other.total() }
  chosen.gaps().size <= other.gaps().size
}

fn best_of(separately: Way, packages: [Way]) -> Way {
  claim identical(result, separately) or any way in packages { identical(result, way) }
  claim is_as_good(result, separately)
  claim result == separately or is_better(result, separately)
  claim every other in packages { is_as_good(result, other) }

  var best = separately
  for candidate in packages {
    if is_better(candidate, best) { best = candidate }
  }

  best
}

// Refusals come first, since a low total is no use if the home won't sell it. A missing price
// counts for nothing in a total, so a package has to win even if all that's unpriced turns out to
// be free. At the same total, it only helps if it leaves less unpriced.
fn is_better(candidate: Way, best: Way) -> Bool {
  (candidate.refusals(), candidate.total(), candidate.gaps().size)
    < (best.refusals(), best.total(), best.gaps().size)
}

pub fn Estimate.ways(self) -> List<Way> { [@separately] + @packages }

pub fn Estimate.total(self) -> Int { @chosen.total() }

pub fn Estimate.is_complete(self) -> Bool { @chosen.is_complete() }

// The wishes for which there's a model to pick at this home, whether or not one has been.
pub fn Estimate.pickable(self) -> List<Product> {
  @separately.lines
    .filter(line => line.source != :other_seller and not @home.models(line.item).is_empty())
    .filter_map(line => line.item.product())
}

// The needs that the chosen package meets in full, and that the home won't sell by themselves.
pub fn Estimate.only_in_package(self) -> List<Item> {
  @chosen.lines.filter(line => line.extra() == 0 and line.is_withheld()).map(line => line.item)
}

// What the chosen package saves, at the least, over buying separately. If it supplies something
// that can't be bought separately, there's no price to compare it with. If its own price isn't
// firm, it may save nothing.
pub fn Estimate.saving(self) -> Int? {
  if @chosen.refusals() < @separately.refusals() or @chosen.has_starting_package() { return none }
  @separately.total() - @total()
}

// Whether no missing price could add to the saving.
pub fn Estimate.is_saving_exact(self) -> Bool {
  not @chosen.lines.any(line => line.may_save_more())
}

// If the estimate has gaps but another way has none, the family needn't pay more than that.
pub fn Estimate.sure_alternative(self) -> Way? {
  spec ways = [@separately] + @packages
  claim (result is none) == (@is_complete() or every way in ways { not way.is_complete() })
  claim if result is some(sure) {
    (any way in ways { identical(way, sure) }) and sure.is_complete() and every way in ways {
      if way.is_complete() { sure.total() <= way.total() }
    }
  }

  if @is_complete() { return none }
  @ways().filter(way => way.is_complete()).min_by(way => way.total())
}
