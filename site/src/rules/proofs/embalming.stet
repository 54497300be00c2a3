// Proofs of what a home's "Required for a viewing" tick changes, and what it leaves alone. The code
// that reads the tick is `Plan.adds_embalming`.
import ../estimate { estimate_for, estimates_for }
import ../home { Home, Package }
import ../items { Item, embalming }
import ../plan { Plan }
import ../way { way_for }

const viewing = Item.standard(:viewing)

fn with_tick(home: Home, is_ticked: Bool) -> Home {
  Home { ..home, viewing_needs_embalming: is_ticked }
}

fn with_tick_at(plan: Plan, position: Int, is_ticked: Bool) -> Plan {
  var changed = plan
  changed.homes[position].viewing_needs_embalming = is_ticked
  changed
}

// A home's total, gaps and questions all come from its estimate alone.
pub proof fn a_tick_changes_no_other_estimate(
  plan: Plan,
  position: Int,
  is_ticked: Bool,
  other: Int,
) {
  require 0 <= position < plan.homes.size and 0 <= other < plan.homes.size and other != position
  claim if estimates_for(plan) returns before
      and estimates_for(with_tick_at(plan, position, is_ticked)) returns after {
    identical(after[other], before[other])
  }
}

pub proof fn a_tick_is_only_for_a_viewing_without_embalming(
  plan: Plan,
  home: Home,
  is_ticked: Bool,
) {
  require not plan.wishes.has(viewing) or plan.wishes.has(embalming)

  spec before = estimate_for(plan, home)
  spec after = estimate_for(plan, with_tick(home, is_ticked))
  claim identical(after.separately, before.separately)
  claim identical(after.packages, before.packages)
  claim identical(after.chosen, before.chosen)

  spec on_offer = home.packages.filter(package => plan.can_use(package))
  a_way_ignores_the_tick(plan, home, is_ticked, none)
  prove every i in 0..on_offer.size { identical(after.packages[i], before.packages[i]) } by {
    a_way_ignores_the_tick(plan, home, is_ticked, on_offer[i])
  }
}

proof fn a_way_ignores_the_tick(plan: Plan, home: Home, is_ticked: Bool, package: Package?) {
  require not plan.wishes.has(viewing) or plan.wishes.has(embalming)

  spec ticked = with_tick(home, is_ticked)
  claim identical(way_for(plan, ticked, package), way_for(plan, home, package))

  prove identical(plan.needs(ticked), plan.needs(home))
}

// The family is neither surprised by embalming on the bill, nor charged for it twice.
pub proof fn required_embalming_is_paid_for_once(plan: Plan, home: Home, package: Package?) {
  require home.viewing_needs_embalming
  require plan.wishes.has(viewing) and not plan.wishes.has(embalming)

  spec listed = home.listed(embalming)
  claim way_for(plan, home, package).line(embalming) is some(line)
    and line.is_for_viewing
    and if package?.contents.has(embalming) == true {
      line.charge() == 0 and not line.is_gap()
    } else {
      line.charge() == listed.least() and line.is_gap() == (listed is not :exactly(_))
    }
}

// Nor does it pay for embalming that neither it nor the home asks for.
pub proof fn no_other_embalming_is_added(plan: Plan, home: Home, package: Package?) {
  require not plan.wishes.has(embalming)
  require not home.viewing_needs_embalming or not plan.wishes.has(viewing)
  claim way_for(plan, home, package).line(embalming) is none
}
