// A home's estimate: every way to buy the wishes there, and the one that's chosen.
import ./home { Home }
import ./plan { Plan }
import ./quote { Quote, is_fair, quote_for }

pub data Estimate { home: Home, separately: Quote, packages: List<Quote>, chosen: Quote }

pub fn estimates_for(plan: Plan) -> List<Estimate> {
  plan.homes.map(home => estimate_for(plan, home))
}

pub fn estimate_for(plan: Plan, home: Home) -> Estimate {
  claim result.home == home and is_fair(result.chosen, plan, home)
  claim result.separately == quote_for(plan, home, none)
  claim result.chosen == quote_for(plan, home, result.chosen.package)

  // A package is chosen only if it's the home's, is sold for these wishes, and costs no more.
  claim if result.chosen.package is some(package) {
    home.packages.has(package) and package.suits(plan.wishes)
  }

  claim result.total() <= result.separately.total()

  claim if result.chosen.package is not none and result.total() == result.separately.total() {
    result.chosen.gaps().size < result.separately.gaps().size
  }

  // No package that would cost less is passed over.
  claim every package in home.packages {
    if package.suits(plan.wishes) { result.total() <= quote_for(plan, home, package).total() }
  }

  separately = quote_for(plan, home, none)
  suitable = home.packages.filter(package => package.suits(plan.wishes))
  packages = suitable.map(package => quote_for(plan, home, package))
  chosen = best_of(separately, packages)
  Estimate { home, separately, packages, chosen }
}

// A missing price counts for nothing here, so a package has to win even if all that's unpriced
// turns out to be free.
fn best_of(separately: Quote, packages: [Quote]) -> Quote {
  claim result == separately or packages.has(result)
  claim result.total() <= separately.total()
  claim result == separately or is_better(result, separately)
  claim every other in packages { result.total() <= other.total() }

  var best = separately
  for candidate in packages {
    if is_better(candidate, best) { best = candidate }
  }

  best
}

// At the same total, a package only helps if it leaves less unpriced.
fn is_better(candidate: Quote, best: Quote) -> Bool {
  (candidate.total(), candidate.gaps().size) < (best.total(), best.gaps().size)
}

pub fn Estimate.total(self) -> Int { @chosen.total() }

pub fn Estimate.is_complete(self) -> Bool { @chosen.is_complete() }

// What the chosen package saves, at the least, over buying separately.
pub fn Estimate.saving(self) -> Int { @separately.total() - @total() }

// If the estimate has gaps but a dearer package has none, the family needn't pay more than that.
pub fn Estimate.sure_alternative(self) -> Quote? {
  if @is_complete() { return none }
  @packages.filter(option => option.is_complete()).min_by(option => option.total())
}
