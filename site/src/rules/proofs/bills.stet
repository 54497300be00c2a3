// The harm that the rules are there to prevent is a surprise on the bill. These proofs are about
// that bill, whatever the missing prices turn out to be.
import ../estimate { Estimate, estimate_for }
import ../home { Entry, Home, Package }
import ../items { Count, Item, Product }
import ../money { Cents }
import ../plan { Plan }
import ../price { Price }
import ../ranking { standing }
import ../way { Line, Way, is_fair, way_for }

// What one of an item really costs. It keeps to the price list, which may leave it open, and
// `answers` has what the home then adds, which could be anything.
spec fn real_price(item: Item, price: Price, answers: Map<Entry, Cents>) -> Int {
  added = answers.get(:item(item)) else 0
  match price {
    :exactly(cents) => cents
    :starting_at(cents) => cents + added
    :unlisted | :not_offered => added
  }
}

// A home can add anything to a package's starting price too.
spec fn real_package_price(package: read Package?, answers: Map<Entry, Cents>) -> Int {
  used = package else return 0
  if used.is_firm { used.price } else { used.price + (answers.get(:package(used.name)) else 0) }
}

spec fn real_charge(line: Line, answers: Map<Entry, Cents>) -> Int {
  full = (line.count - line.included) * real_price(line.item, line.price, answers)
  max(0, full - (line.allowance else 0))
}

pub spec fn bill(way: Way, answers: Map<Entry, Cents>) -> Int {
  real_package_price(way.package, answers) + way.lines.sum(line => real_charge(line, answers))
}

// A way's lines could be wrong, so this works the bill out again from the wishes and the list.
pub proof fn a_bill_is_the_package_and_what_it_leaves_out(
  plan: Plan,
  home: Home,
  package: Package?,
  answers: Map<Entry, Cents>,
) {
  spec needs = plan.needs(home)
  claim bill(way_for(plan, home, package), answers)
    == real_package_price(package, answers)
      + needs.keys().sum(item => owed(plan, home, package, item, needs[item], answers))

  spec ordered = items.in_order(needs.keys())
  spec lines = way_for(plan, home, package).lines
  prove lines.map(line => line.item) == ordered
  each_line_is_what_is_owed(way_for(plan, home, package), plan, home, package, answers)
  prove lines.map(line => real_charge(line, answers))
    == ordered.map(item => owed(plan, home, package, item, needs[item], answers))
  prove lines.sum(line => real_charge(line, answers))
    == ordered.sum(item => owed(plan, home, package, item, needs[item], answers))
}

proof fn each_line_is_what_is_owed(
  way: Way,
  plan: Plan,
  home: Home,
  package: Package?,
  answers: Map<Entry, Cents>,
) {
  require is_fair(way, plan, home) and identical(way.package, package)
  claim every line in way.lines {
    real_charge(line, answers) == owed(plan, home, package, line.item, line.count, answers)
  }
}

// What's paid for one item on top of the package. It looks at no allowance but the item's own, and
// is never below 0, so what's left of an allowance pays for nothing else.
spec fn owed(
  plan: Plan,
  home: Home,
  package: Package?,
  item: Item,
  count: Count,
  answers: Map<Entry, Cents>,
) -> Int {
  if plan.other_seller_price(item) is some(cents) { return count * cents }
  each = real_price(item, plan.price_at(home, item), answers)
  used = package else return count * each
  if used.allowance(item) is some(allowance) { return max(0, count * each - allowance) }
  included = used.contents.get(item) else return count * each
  if home.lowest_price(item) is some(lowest) { return max(0, count * each - lowest) }
  max(0, count - included) * each
}

pub proof fn a_total_is_the_bill_or_below_it(way: Way, answers: Map<Entry, Cents>) {
  claim way.total() <= bill(way, answers)
  claim if way.is_complete() { way.total() == bill(way, answers) }

  // It's no lower than it has to be: it's the bill if the home adds nothing.
  claim if answers.is_empty() { way.total() == bill(way, answers) }
}

// on_sale.stet says when there's no saving to work out.
pub proof fn a_saving_shows_on_the_bill(plan: Plan, home: Home, answers: Map<Entry, Cents>) {
  spec estimate = estimate_for(plan, home)
  claim if estimate.saving() is some(saving) {
    saving >= 0 and bill(estimate.chosen, answers) + saving <= bill(estimate.separately, answers)
  }

  // It's the whole saving if the home adds nothing, or if the page gives it as exact.
  claim if estimate.saving() is some(saving)
      and (answers.is_empty() or estimate.is_saving_exact()) {
    bill(estimate.chosen, answers) + saving == bill(estimate.separately, answers)
  }

  prove are_same_needs(estimate.chosen.lines, estimate.separately.lines)
  fewer_extras_add_less(estimate.chosen.lines, estimate.separately.lines, answers)
  a_total_is_the_bill_or_below_it(estimate.chosen, answers)
  a_total_is_the_bill_or_below_it(estimate.separately, answers)
}

pub spec fn are_same_needs(packaged: [Line], separate: [Line]) -> Bool {
  packaged.size == separate.size and every i in 0..packaged.size {
    packaged[i].item == separate[i].item
      and packaged[i].count == separate[i].count
      and packaged[i].price == separate[i].price
      and separate[i].included == 0
      and separate[i].allowance is none
  }
}

spec fn surprise(lines: [Line], answers: Map<Entry, Cents>) -> Int {
  lines.sum(line => real_charge(line, answers)) - lines.sum(line => line.charge())
}

// Whatever is unpriced beside a package is unpriced without it too.
proof fn fewer_extras_add_less(packaged: [Line], separate: [Line], answers: Map<Entry, Cents>) {
  require are_same_needs(packaged, separate)
  claim surprise(packaged, answers) <= surprise(separate, answers)
  claim if not packaged.any(line => line.may_save_more()) {
    surprise(packaged, answers) == surprise(separate, answers)
  }

  if packaged.size > 0 {
    last = packaged.size - 1
    fewer_extras_add_less(packaged[..last], separate[..last], answers)
  }
}

pub proof fn no_bill_is_below_the_cheapest(
  estimate: Estimate,
  all: [Estimate],
  answers: Map<Entry, Cents>,
  other_answers: Map<Entry, Cents>,
) {
  require standing(estimate, all) == :cheapest
  claim every other in all {
    bill(estimate.chosen, answers) <= bill(other.chosen, other_answers)
  }
}

// The line for an item, with a package, is set beside the one for buying it separately.
pub proof fn an_allowance_comes_off_its_own_item_once(
  plan: Plan,
  home: Home,
  package: Package,
  item: Item,
) {
  claim if way_for(plan, home, package).line(item) is some(line)
      and way_for(plan, home, none).line(item) is some(separate) {
    0 <= line.charge() <= separate.charge()
      and if package.allowance(item) is some(allowance) {
        separate.charge() - line.charge() <= allowance
      } else if not package.contents.has(item) {
        line.charge() == separate.charge()
      } else {
        true
      }
  }
}

pub proof fn another_sellers_price_is_the_same_everywhere(
  plan: Plan,
  home: Home,
  package: Package?,
  product: Product,
  cents: Cents,
  answers: Map<Entry, Cents>,
) {
  require plan.wishes.get(product.item()) == 1 and plan.other_sellers.get(product) == cents

  spec way = way_for(plan, home, package)
  claim way.line(product.item()) is some(line)
    and line.charge() == cents
    and real_charge(line, answers) == cents
    and line.source == :other_seller

  // Questions are only about gaps.
  claim not way.gaps().has(:item(product.item()))
}
