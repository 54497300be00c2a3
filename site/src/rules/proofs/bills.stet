// The harm that the rules are there to prevent is a surprise on the bill. These proofs are about
// that bill, whatever the missing prices turn out to be.
import ../estimate { Estimate, estimate_for }
import ../home { Entry, Home, Package }
import ../items { Count, Item, Product }
import ../money { Cents }
import ../plan { Plan }
import ../price { Price }
import ../quote { Line, Quote, is_fair, quote_for }
import ../ranking { standing }

// What one of an item really costs. It keeps to the price list, which may leave it open, and
// `answers` has what the home then adds, which could be anything.
spec fn real_price(item: Item, price: Price, answers: Map<Entry, Cents>) -> Int {
  added = answers.get(:item(item)) else 0
  match price {
    :exactly(cents) => cents
    :starting_at(cents) => cents + added
    :unlisted | :not_offered => added
  }
}

// A home can add anything to a package's starting price too.
spec fn real_package_price(way: read Package?, answers: Map<Entry, Cents>) -> Int {
  package = way else return 0
  if package.is_firm {
    package.price
  } else {
    package.price + (answers.get(:package(package.name)) else 0)
  }
}

spec fn real_charge(line: Line, answers: Map<Entry, Cents>) -> Int {
  full = (line.count - line.included) * real_price(line.item, line.price, answers)
  max(0, full - (line.allowance else 0))
}

pub spec fn bill(quote: Quote, answers: Map<Entry, Cents>) -> Int {
  real_package_price(quote.package, answers) + quote.lines.sum(line => real_charge(line, answers))
}

// A quote's lines could be wrong, so this works the bill out again from the wishes and the list.
pub proof fn a_bill_is_the_package_and_what_it_leaves_out(
  plan: Plan,
  home: Home,
  way: Package?,
  answers: Map<Entry, Cents>,
) {
  spec needs = plan.needs(home)
  claim bill(quote_for(plan, home, way), answers)
    == real_package_price(way, answers)
      + needs.keys().sum(item => owed(plan, home, way, item, needs[item], answers))

  spec ordered = items.in_order(needs.keys())
  spec lines = quote_for(plan, home, way).lines
  prove lines.map(line => line.item) == ordered
  each_line_is_what_is_owed(quote_for(plan, home, way), plan, home, way, answers)
  prove lines.map(line => real_charge(line, answers))
    == ordered.map(item => owed(plan, home, way, item, needs[item], answers))
  prove lines.sum(line => real_charge(line, answers))
    == ordered.sum(item => owed(plan, home, way, item, needs[item], answers))
}

proof fn each_line_is_what_is_owed(
  quote: Quote,
  plan: Plan,
  home: Home,
  way: Package?,
  answers: Map<Entry, Cents>,
) {
  require is_fair(quote, plan, home) and identical(quote.package, way)
  claim every line in quote.lines {
    real_charge(line, answers) == owed(plan, home, way, line.item, line.count, answers)
  }
}

// What's paid for one item on top of the package. It looks at no allowance but the item's own, and
// is never below 0, so what's left of an allowance pays for nothing else.
spec fn owed(
  plan: Plan,
  home: Home,
  way: Package?,
  item: Item,
  count: Count,
  answers: Map<Entry, Cents>,
) -> Int {
  if plan.other_seller_price(item) is some(cents) { return count * cents }
  each = real_price(item, plan.price_at(home, item), answers)
  package = way else return count * each
  if package.allowance(item) is some(allowance) { return max(0, count * each - allowance) }
  included = package.contents.get(item) else return count * each
  if home.lowest_price(item) is some(lowest) { return max(0, count * each - lowest) }
  max(0, count - included) * each
}

pub proof fn a_total_is_the_bill_or_below_it(quote: Quote, answers: Map<Entry, Cents>) {
  claim quote.total() <= bill(quote, answers)
  claim if quote.is_complete() { quote.total() == bill(quote, answers) }

  // It's no lower than it has to be: it's the bill if the home adds nothing.
  claim if answers.is_empty() { quote.total() == bill(quote, answers) }
}

// on_sale.stet says when there's no saving to work out.
pub proof fn a_saving_shows_on_the_bill(plan: Plan, home: Home, answers: Map<Entry, Cents>) {
  spec estimate = estimate_for(plan, home)
  claim if estimate.saving() is some(saving) {
    saving >= 0 and bill(estimate.chosen, answers) + saving <= bill(estimate.separately, answers)
  }

  // It's the whole saving if the home adds nothing, or if the page gives it as exact.
  claim if estimate.saving() is some(saving)
      and (answers.is_empty() or estimate.is_saving_exact()) {
    bill(estimate.chosen, answers) + saving == bill(estimate.separately, answers)
  }

  prove are_same_needs(estimate.chosen.lines, estimate.separately.lines)
  fewer_extras_add_less(estimate.chosen.lines, estimate.separately.lines, answers)
  a_total_is_the_bill_or_below_it(estimate.chosen, answers)
  a_total_is_the_bill_or_below_it(estimate.separately, answers)
}

pub spec fn are_same_needs(packaged: [Line], separate: [Line]) -> Bool {
  packaged.size == separate.size and every i in 0..packaged.size {
    packaged[i].item == separate[i].item
      and packaged[i].count == separate[i].count
      and packaged[i].price == separate[i].price
      and separate[i].included == 0
      and separate[i].allowance is none
  }
}

spec fn surprise(lines: [Line], answers: Map<Entry, Cents>) -> Int {
  lines.sum(line => real_charge(line, answers)) - lines.sum(line => line.charge())
}

// Whatever is unpriced beside a package is unpriced without it too.
proof fn fewer_extras_add_less(packaged: [Line], separate: [Line], answers: Map<Entry, Cents>) {
  require are_same_needs(packaged, separate)
  claim surprise(packaged, answers) <= surprise(separate, answers)
  claim if not packaged.any(line => line.may_save_more()) {
    surprise(packaged, answers) == surprise(separate, answers)
  }

  if packaged.size > 0 {
    last = packaged.size - 1
    fewer_extras_add_less(packaged[..last], separate[..last], answers)
  }
}

pub proof fn no_bill_is_below_the_cheapest(
  estimate: Estimate,
  all: [Estimate],
  answers: Map<Entry, Cents>,
  other_answers: Map<Entry, Cents>,
) {
  require standing(estimate, all) == :cheapest
  claim every other in all {
    bill(estimate.chosen, answers) <= bill(other.chosen, other_answers)
  }
}

// The line for an item, with a package, is set beside the one for buying it separately.
pub proof fn an_allowance_comes_off_its_own_item_once(
  plan: Plan,
  home: Home,
  package: Package,
  item: Item,
) {
  claim if quote_for(plan, home, package).line(item) is some(line)
      and quote_for(plan, home, none).line(item) is some(separate) {
    0 <= line.charge() <= separate.charge()
      and if package.allowance(item) is some(allowance) {
        separate.charge() - line.charge() <= allowance
      } else if not package.contents.has(item) {
        line.charge() == separate.charge()
      } else {
        true
      }
  }
}

pub proof fn another_sellers_price_is_the_same_everywhere(
  plan: Plan,
  home: Home,
  way: Package?,
  product: Product,
  cents: Cents,
  answers: Map<Entry, Cents>,
) {
  require plan.wishes.get(product.item()) == 1 and plan.other_sellers.get(product) == cents

  spec quote = quote_for(plan, home, way)
  claim quote.line(product.item()) is some(line)
    and line.charge() == cents
    and real_charge(line, answers) == cents
    and line.source == :other_seller

  // Questions are only about gaps.
  claim not quote.gaps().has(:item(product.item()))
}
