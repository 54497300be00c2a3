// A family acts on the words that it reads. These proofs go from those words, as they're worked out
// from a plan, to the bills that it could really get.
import ../estimate { Estimate, estimate_for, estimates_for }
import ../home { Entry, Home, Package }
import ../money { Cents }
import ../plan { Plan }
import ../ranking { standing }
import ../verdict { badge, prospects }
import ../way { way_for }
import ./bills { bill }
import ./on_sale { can_buy }

pub proof fn a_starting_package_is_never_called_the_cheapest(estimate: Estimate, all: [Estimate]) {
  claim if estimate.chosen.package is some(package) and not package.is_firm {
    badge(standing(estimate, all)) == "Incomplete"
  }
}

// No way of buying at any home can be billed for less, whatever the missing prices are.
pub proof fn cheapest_is_true(
  plan: Plan,
  all: List<Estimate>,
  position: Int,
  rival: Int,
  package: Package?,
  answers: Map<Entry, Cents>,
  rival_answers: Map<Entry, Cents>,
) {
  require identical(all, estimates_for(plan))
  require 0 <= position < all.size and 0 <= rival < plan.homes.size
  require can_buy(plan, plan.homes[rival], package)
  claim if badge(standing(all[position], all)) == "Cheapest" {
    bill(all[position].chosen, answers)
      <= bill(way_for(plan, plan.homes[rival], package), rival_answers)
  }

  bills.a_total_is_the_bill_or_below_it(all[position].chosen, answers)
  on_sale.nothing_on_sale_is_below_the_estimate(plan, plan.homes[rival], package, rival_answers)
}

// `verdict` claims that `to_beat` is the amount in its headline.
pub proof fn cannot_come_in_lower_is_true(
  plan: Plan,
  home: Home,
  to_beat: Int,
  package: Package?,
  answers: Map<Entry, Cents>,
) {
  require can_buy(plan, home, package)
  claim if prospects(estimate_for(plan, home), to_beat).ends_with("can’t come in any lower.") {
    to_beat <= bill(way_for(plan, home, package), answers)
  }

  on_sale.nothing_on_sale_is_below_the_estimate(plan, home, package, answers)
}
