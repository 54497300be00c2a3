// What happens to the prices when the family enters a home's answer to a question, or takes it
// back. None of this runs in the page.
import ./estimate { estimate_for }
import ./home { Home }
import ./items { Item }
import ./plan { Plan, uses_outside_cost }
import ./price { Price }

// The page gives each home an id of its own, and refuses a file that doesn't.
fn has_own_id(plan: Plan, position: Int) -> Bool {
  0 <= position < plan.homes.size
    and plan.homes.find_where(home => home.id == plan.homes[position].id) == position
}

fn answered(plan: Plan, asked: Home, item: Item, answer: Price) -> Plan {
  var changed = plan
  changed.set_price_at(asked, item, answer)
  changed
}

fn taken_back(plan: Plan, asked: Home, item: Item, answer: Price, figure: Price) -> Plan {
  var changed = plan
  changed.take_back_answer(asked, item, answer, figure)
  changed
}

spec fn price_in(plan: Plan, position: Int, item: Item) -> Price? {
  plan.price_at(try plan.homes.get(position), item)
}

pub proof fn an_answer_becomes_the_price(plan: Plan, position: Int, item: Item, answer: Price) {
  require has_own_id(plan, position)

  spec asked = plan.homes[position]
  spec after = answered(plan, asked, item, answer)

  // If a home gives no amount for an outside cost, the family's figure stands in.
  spec is_left_to_family = item.is_outside() and answer.amount() is none
  claim price_in(after, position, item)
    == if is_left_to_family { plan.outside_cost(item) } else { answer }
}

pub proof fn an_answer_changes_no_other_price(
  plan: Plan,
  position: Int,
  item: Item,
  answer: Price,
  other_position: Int,
  other_item: Item,
) {
  require has_own_id(plan, position) and 0 <= other_position < plan.homes.size

  spec (asked, other) = (plan.homes[position], plan.homes[other_position])
  spec after = answered(plan, asked, item, answer)
  claim if other_item != item {
    price_in(after, other_position, other_item) == plan.price_at(other, other_item)
  }

  // Another home gets the answer just when it's an amount, and both rely on the family's figure for
  // an outside cost.
  spec do_both_rely = uses_outside_cost(asked, item) and uses_outside_cost(other, item)
  claim if other_position != position {
    price_in(after, other_position, item)
      == if do_both_rely and answer.amount() is not none {
        answer
      } else {
        plan.price_at(other, item)
      }
  }
}

// What one home tells the family changes no other home's estimate.
pub proof fn an_answer_changes_no_other_estimate(
  plan: Plan,
  position: Int,
  item: Item,
  answer: Price,
  other_position: Int,
) {
  require has_own_id(plan, position)
  require 0 <= other_position < plan.homes.size and other_position != position

  spec after = answered(plan, plan.homes[position], item, answer)
  claim identical(
    estimate_for(after, after.homes[other_position]),
    estimate_for(plan, plan.homes[other_position]),
  )
}

// A home that won't supply something has said nothing about what anyone else charges.
pub proof fn a_refusal_stays_with_its_home(
  plan: Plan,
  position: Int,
  item: Item,
  other_position: Int,
) {
  require has_own_id(plan, position) and other_position != position

  spec after = answered(plan, plan.homes[position], item, :not_offered)
  claim after.homes[position].listed(item) == :not_offered
  claim after.outside_costs == plan.outside_costs
  claim price_in(after, other_position, item) == price_in(plan, other_position, item)
}

pub proof fn undo_restores_every_price(
  plan: Plan,
  position: Int,
  item: Item,
  answer: Price,
  other_position: Int,
  other_item: Item,
) {
  require has_own_id(plan, position)

  spec asked = plan.homes[position]
  spec after = answered(plan, asked, item, answer)
  spec undone = taken_back(after, asked, item, answer, plan.outside_cost(item))
  claim price_in(undone, other_position, other_item) == price_in(plan, other_position, other_item)

  // That goes too for the entries that no estimate is using.
  claim undone.outside_cost(other_item) == plan.outside_cost(other_item)
  claim undone.homes.get(other_position)?.listed(other_item)
    == plan.homes.get(other_position)?.listed(other_item)

  // A price comes from those two entries alone.
  prove undone.outside_cost(other_item) == plan.outside_cost(other_item)
  prove undone.homes.get(other_position)?.listed(other_item)
    == plan.homes.get(other_position)?.listed(other_item)
}

pub proof fn undo_keeps_a_newer_price(
  plan: Plan,
  asked: Home,
  item: Item,
  answer: Price,
  newer: Price,
) {
  require newer != answer

  spec later = answered(answered(plan, asked, item, answer), asked, item, newer)
  spec undone = taken_back(later, asked, item, answer, plan.outside_cost(item))

  // About the family's figure, an amount and a refusal go to different places. Undoing one then
  // leaves the other.
  claim if not uses_outside_cost(asked, item)
      or (answer.amount() is none) == (newer.amount() is none) {
    identical(undone, later)
  } else if newer.amount() is none {
    identical(undone.homes, later.homes)
  } else {
    undone.outside_cost(item) == newer
  }
}
