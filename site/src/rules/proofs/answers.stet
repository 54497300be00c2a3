// Proofs of what happens to the prices when the family enters a home's answer to a question, or
// takes it back. The code that does so is `Plan.enter` and `Plan.take_back`.
import ../estimate { estimate_for }
import ../home { Entry, Home, Package }
import ../items { Item }
import ../plan { Place, Plan, uses_outside_cost }
import ../price { Price }

// The page gives each home an id of its own, and refuses a file that doesn't.
fn has_own_id(plan: Plan, position: Int) -> Bool {
  0 <= position < plan.homes.size
    and plan.homes.find_where(home => home.id == plan.homes[position].id) == position
}

fn answered(plan: Plan, place: Place, answer: Price) -> Plan {
  var changed = plan
  changed.enter(place, answer)
  changed
}

fn taken_back(plan: Plan, place: Place, answer: Price, earlier: Price) -> Plan {
  var changed = plan
  changed.take_back(place, answer, earlier)
  changed
}

// The price that a home's estimate uses.
spec fn price_used(plan: Plan, position: Int, item: Item) -> Price? {
  plan.price_at(try plan.homes.get(position), item)
}

pub proof fn an_answer_becomes_the_price(plan: Plan, position: Int, item: Item, answer: Price) {
  require has_own_id(plan, position)

  spec after = answered(plan, :list(plan.homes[position].id, :item(item)), answer)
  claim after.homes[position].listed(item) == answer

  // If a home gives no amount for an outside cost, the family's figure stands in.
  spec is_left_to_family = item.is_outside() and answer.amount() is none

  // No price is asked for if the item has models or another seller.
  claim if plan.homes[position].models(item).is_empty() and plan.other_seller_price(item) is none {
    price_used(after, position, item)
      == if is_left_to_family { plan.outside_cost(item) } else { answer }
  }
}

pub proof fn an_answer_becomes_the_package_price(
  plan: Plan,
  position: Int,
  name: Text,
  answer: Price,
) {
  require has_own_id(plan, position)

  spec place = Place.list(plan.homes[position].id, :package(name))
  claim place.takes(answer) == (answer is :exactly(_) | :starting_at(_))

  spec after = answered(plan, place, answer)
  claim if plan.homes[position].packages.first_where(package => package.name == name) is some(asked)
      and place.takes(answer) {
    after.homes[position].packages.first_where(package => package.name == name)
      == Package { ..asked, price: answer.least(), is_firm: answer is :exactly(_) }
  }
}

pub proof fn an_answer_changes_no_other_package(plan: Plan, place: Place, answer: Price) {
  spec after = answered(plan, place, answer)
  claim every position, home in plan.homes {
    after.homes[position].packages.size == home.packages.size
      and every i, package in home.packages {
        if place != :list(home.id, :package(package.name)) {
          identical(after.homes[position].packages[i], package)
        }
      }
  }
}

pub proof fn an_answer_changes_no_other_price(
  plan: Plan,
  position: Int,
  entry: Entry,
  answer: Price,
  other_position: Int,
  other_item: Item,
) {
  require has_own_id(plan, position)

  spec after = answered(plan, :list(plan.homes[position].id, entry), answer)
  claim after.outside_costs == plan.outside_costs
  claim if other_position != position or entry != :item(other_item) {
    price_used(after, other_position, other_item) == price_used(plan, other_position, other_item)
  }
}

// What one home tells the family changes no other home's estimate.
pub proof fn an_answer_changes_no_other_estimate(
  plan: Plan,
  position: Int,
  entry: Entry,
  answer: Price,
  other_position: Int,
) {
  require has_own_id(plan, position)
  require 0 <= other_position < plan.homes.size and other_position != position

  spec after = answered(plan, :list(plan.homes[position].id, entry), answer)
  claim identical(
    estimate_for(after, after.homes[other_position]),
    estimate_for(plan, plan.homes[other_position]),
  )
}

pub proof fn an_answer_for_all_reaches_the_homes_with_no_amount(
  plan: Plan,
  item: Item,
  answer: Price,
  home: Home,
  other_item: Item,
) {
  claim Place.all_homes(item).takes(answer) == (answer is :exactly(_) | :starting_at(_))

  spec after = answered(plan, :all_homes(item), answer)
  claim identical(after.homes, plan.homes)
  claim if Place.all_homes(item).takes(answer) {
    after.price_at(home, other_item)
      == if other_item == item and uses_outside_cost(home, item) {
        answer
      } else {
        plan.price_at(home, other_item)
      }
  }
}

pub proof fn undo_restores_every_price(
  plan: Plan,
  place: Place,
  answer: Price,
  earlier: Price,
  position: Int,
  item: Item,
) {
  require place.takes(answer) and plan.price_in(place) == earlier

  spec undone = taken_back(answered(plan, place, answer), place, answer, earlier)
  claim price_used(undone, position, item) == price_used(plan, position, item)
  claim undone.homes.get(position)?.packages == plan.homes.get(position)?.packages

  // That goes too for the entries that no estimate is using.
  claim undone.outside_cost(item) == plan.outside_cost(item)
  claim undone.homes.get(position)?.listed(item) == plan.homes.get(position)?.listed(item)

  // A price comes from those two entries alone.
  prove undone.outside_cost(item) == plan.outside_cost(item)
  prove undone.homes.get(position)?.listed(item) == plan.homes.get(position)?.listed(item)
}

// Wherever the newer price went, it's still there.
pub proof fn undo_keeps_a_newer_price(
  plan: Plan,
  place: Place,
  answer: Price,
  earlier: Price,
  newer_place: Place,
  newer: Price,
) {
  require newer_place.takes(newer) and (newer_place != place or newer != answer)

  spec later = answered(answered(plan, place, answer), newer_place, newer)
  spec undone = taken_back(later, place, answer, earlier)
  claim undone.price_in(newer_place) == later.price_in(newer_place)
  claim if newer_place == place { identical(undone, later) }
}
