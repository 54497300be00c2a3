// Random plans, and a slow model of what they come to. The model follows README.md and buys one
// unit at a time. It calls none of the rules, so it can't share their mistakes.
import random
import ./rules/home { Home, Package, Terms }
import ./rules/items { Count, Item }
import ./rules/plan { Plan }
import ./rules/price { Price }

const basic_fee = Item.standard(:basic_services)
const records_fee = Item.fee("Records fee")
const viewing = Item.standard(:viewing)
const cremation = Item.standard(:cremation)
const certificates = Item.standard(:certificates)

// These are in the order that the page lists them.
const all_items: List<Item> = [basic_fee, records_fee, viewing, cremation, certificates]
const home_names: List<Text> = ["Ash", "Birch", "Cedar", "Dale", "Elm"]

// There are few amounts, so that totals often tie, and most have cents.
const step_cents = 25_025

pub fn random_plan(seed: Int) -> Plan {
  var rng = random.new(seed), plan = Plan {}
  for item in [viewing, cremation, certificates] {
    if rng.below(3) > 0 { plan.wishes[item] = random_count(edit rng, item) }
  }

  if plan.wishes.is_empty() { plan.wishes[cremation] = 1 }
  plan.outside_costs[certificates] = random_price(edit rng)
  for position in 0..=rng.below(home_names.size) {
    // The ids aren't in order, so one can't be mistaken for a position.
    plan.homes.push(random_home(edit rng, 9 - position, home_names[position]))
  }

  plan
}

fn random_home(edit rng: random.Rng, id: Int, name: Str) -> Home {
  var home = Home { id, name }
  if rng.below(3) == 0 { home.fees.push("Records fee") }
  listable = all_items.filter(item => item != records_fee or not home.fees.is_empty())
  for item in listable {
    if item != certificates or rng.below(2) == 0 { home.prices[item] = random_price(edit rng) }
  }

  for number in 0..rng.below(4) {
    var contents = Map<Item, Count>()
    for item in listable {
      if rng.below(3) > 0 { contents[item] = random_count(edit rng, item) }
    }

    price = rng.below(8) * step_cents
    terms = if rng.below(2) == 0 { Terms.any_funeral } else { Terms.all[rng.below(Terms.all.size)] }
    is_firm = rng.below(3) > 0
    home.packages.push(Package { name: "{name} {number + 1}", price, contents, terms, is_firm })
  }

  home
}

fn random_count(edit rng: random.Rng, item: Item) -> Count {
  if item == viewing or item == certificates { 1 + rng.below(3) } else { 1 }
}

fn random_price(edit rng: random.Rng) -> Price {
  cents = rng.below(3) * step_cents
  match rng.below(10) {
    0 => :unlisted
    1 => :not_offered
    2 => :starting_at(cents)
    else => :exactly(cents)
  }
}

// `gaps` has the labels of the package and the items with no firm price.
pub data Way { name: Text, refusals: Int, total: Int, gaps: List<Text> }

// Buying separately comes first, and then each package that's sold for these wishes.
pub fn ways_at(plan: Plan, home: Home) -> List<Way> {
  separately = Package { name: "Everything separately", price: 0, contents: Map() }
  sold = home.packages.filter(package => is_sold(package.terms, plan))
  ([separately] + sold).map(package => buy(plan, home, package))
}

pub fn best_at(plan: Plan, home: Home) -> Way {
  ways_at(plan, home).min_by(way => (way.refusals, way.total, way.gaps.size))
    else panic("buying separately is always a way")
}

fn is_sold(terms: Terms, plan: Plan) -> Bool {
  if terms is :direct_cremation | :immediate_burial and plan.wishes.has(viewing) { return false }
  terms == :any_funeral or (terms is :cremation | :direct_cremation) == plan.wishes.has(cremation)
}

fn buy(plan: Plan, home: Home, package: Package) -> Way {
  var total: Int = package.price, refused = Set<Item>(), gaps = Set<Text>()
  if not package.is_firm { gaps.add("“{package.name}” package") }
  for item in all_items {
    is_required = item == basic_fee or (item == records_fee and not home.fees.is_empty())
    wanted: Int = if is_required { 1 } else { plan.wishes.get(item) else 0 }
    var price = home.prices.get(item) else Price.unlisted
    if item == certificates and price is :unlisted | :not_offered {
      price = plan.outside_costs[item]
    }

    for _ in (package.contents.get(item) else 0)..wanted {
      if price is :exactly(cents) | :starting_at(cents) { total += cents }
      if price is not :exactly(_) { gaps.add(item.label()) }
      if price == :not_offered and item != certificates { refused.add(item) }
    }
  }

  Way { name: package.name, refusals: refused.size, total, gaps: gaps.keys() }
}
