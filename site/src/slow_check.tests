// Random plans, and a slow check of what they come to. The check follows README.md and buys one
// unit at a time. It calls none of the rules, so it can't share their mistakes.
import random
import ./rules/catalog { Catalog, Model }
import ./rules/home { Home, Package, Terms }
import ./rules/items { Count, Item, Product }
import ./rules/plan { Plan }
import ./rules/price { Price }

const basic_fee = Item.standard(:basic_services)
const records_fee = Item.fee("Records fee")
const embalming = Item.standard(:embalming)
const viewing = Item.standard(:viewing)
const cremation = Item.standard(:cremation)
const urn = Item.standard(:urn)
const casket = Item.standard(:casket)
const vault = Item.standard(:vault)
const certificates = Item.standard(:certificates)

// These are in the order that the page lists them.
const all_items: List<Item> = [
  basic_fee,
  records_fee,
  embalming,
  viewing,
  cremation,
  urn,
  casket,
  vault,
  certificates,
]

const products: Map<Item, Product> =
  Map.of_pairs([(urn, Product.urn), (casket, Product.casket), (vault, Product.vault)])

const home_names: List<Text> = ["Ash", "Birch", "Cedar", "Dale", "Elm"]

// There are few amounts, so that totals often tie, and most have cents.
const step_cents = 25_025

pub fn random_plan(seed: Int) -> Plan {
  var rng = random.new(seed), plan = Plan {}
  for item in [viewing, cremation, certificates] {
    if rng.below(3) > 0 { plan.wishes[item] = random_count(edit rng, item) }
  }

  if plan.wishes.is_empty() { plan.wishes[cremation] = 1 }
  plan.outside_costs[certificates] = random_price(edit rng)
  for position in 0..=rng.below(home_names.size) {
    // The ids aren't in order, so one can't be mistaken for a position.
    plan.homes.push(random_home(edit rng, 9 - position, home_names[position]))
  }

  plan
}

fn random_home(edit rng: random.Rng, id: Int, name: Str) -> Home {
  var home = Home { id, name }
  if rng.below(3) == 0 { home.fees.push("Records fee") }
  listable = all_items
    .filter(item => not products.has(item) and item != embalming)
    .filter(item => item != records_fee or not home.fees.is_empty())
  for item in listable {
    if item != certificates or rng.below(2) == 0 { home.prices[item] = random_price(edit rng) }
  }

  for number in 0..rng.below(4) {
    var contents = Map<Item, Count>()
    for item in listable {
      if rng.below(3) > 0 { contents[item] = random_count(edit rng, item) }
    }

    price = rng.below(8) * step_cents
    terms = if rng.below(2) == 0 { Terms.any_funeral } else { Terms.all[rng.below(Terms.all.size)] }
    is_firm = rng.below(3) > 0
    home.packages.push(Package { name: "{name} {number + 1}", price, contents, terms, is_firm })
  }

  home
}

// The same plan, with models, allowances and other sellers as well.
pub fn random_plan_with_products(seed: Int) -> Plan {
  var rng = random.new(-1 - seed), plan = random_plan(seed)
  for item, product in products {
    if rng.below(3) > 0 { plan.wishes[item] = 1 }
    if rng.below(4) == 0 { plan.other_sellers[product] = rng.below(4) * step_cents }
    for edit home in plan.homes {
      home.prices[item] = random_price(edit rng)
      if rng.below(3) > 0 { home.catalogs[product] = random_catalog(edit rng) }
      for edit package in home.packages {
        if rng.below(2) == 0 { package.contents[item] = 1 }
        if rng.below(3) == 0 { package.allowances[product] = rng.below(4) * step_cents }
        if rng.below(12) == 0 { package.needs_home_casket = true }
      }
    }
  }

  plan
}

// The same plan, with embalming as well, which some homes require for a viewing.
pub fn with_embalming(start: Plan, seed: Int) -> Plan {
  var rng = random.new(1_000_000 + seed), plan = start
  if rng.below(4) == 0 { plan.wishes[embalming] = 1 }
  for edit home in plan.homes {
    home.prices[embalming] = random_price(edit rng)
    home.viewing_needs_embalming = rng.below(2) == 0
    for edit package in home.packages {
      if rng.below(2) == 0 { package.contents[embalming] = 1 }
    }
  }

  plan
}

fn random_catalog(edit rng: random.Rng) -> Catalog {
  var catalog = Catalog { last_id: 9 }
  for number in 0..rng.below(4) {
    model = Model { id: 9 - number, name: "Model {number + 1}", price: rng.below(5) * step_cents }
    catalog.models.push(model)
    if rng.below(2) == 0 { catalog.picked_id = model.id }
  }

  catalog
}

fn random_count(edit rng: random.Rng, item: Item) -> Count {
  if item == viewing or item == certificates { 1 + rng.below(3) } else { 1 }
}

fn random_price(edit rng: random.Rng) -> Price {
  cents = rng.below(3) * step_cents
  match rng.below(10) {
    0 => :unlisted
    1 => :not_offered
    2 => :starting_at(cents)
    else => :exactly(cents)
  }
}

// `gaps` has the labels of the package and the items with no firm price.
pub data SlowWay { name: Text, refusals: Int, total: Int, gaps: List<Text> }

// Buying separately comes first, and then each package that's sold for these wishes.
pub fn ways_at(plan: Plan, home: Home) -> List<SlowWay> {
  separately = Package { name: "Everything separately", price: 0, contents: Map() }
  sold = home.packages.filter(package => is_sold(package, plan))
  ([separately] + sold).map(package => buy(plan, home, package))
}

pub fn best_at(plan: Plan, home: Home) -> SlowWay {
  ways_at(plan, home).min_by(way => (way.refusals, way.total, way.gaps.size))
    else panic("buying separately is always a way")
}

// The home is asked which casket, vault or urn its chosen package includes, in this order.
pub fn included_product_questions(plan: Plan, home: Home) -> List<Text> {
  chosen = best_at(plan, home).name
  package = home.packages.first_where(other => other.name == chosen) else return []
  var asked = List<Text>()
  for item, product in products {
    if not plan.wishes.has(item) or plan.other_sellers.has(product) { continue }
    if not package.contents.has(item) or package.allowances.has(product) { continue }
    if home.catalogs.get(product) is some(catalog) and not catalog.models.is_empty() {
      asked.push(
        "Which {product.name} does the “{chosen}” package include, and what would our pick add?"
      )
    }
  }

  asked
}

fn is_sold(package: Package, plan: Plan) -> Bool {
  if package.needs_home_casket
      and (not plan.wishes.has(casket) or plan.other_sellers.has(:casket)) {
    return false
  }

  terms = package.terms
  if terms is :direct_cremation | :immediate_burial and plan.wishes.has(viewing) { return false }
  terms == :any_funeral or (terms is :cremation | :direct_cremation) == plan.wishes.has(cremation)
}

fn buy(plan: Plan, home: Home, package: Package) -> SlowWay {
  var total: Int = package.price, refused = Set<Item>(), gaps = Set<Text>()
  if not package.is_firm { gaps.add("“{package.name}” package") }
  for item in all_items {
    is_required = item == basic_fee
      or (item == records_fee and not home.fees.is_empty())
      or (item == embalming and home.viewing_needs_embalming and plan.wishes.has(viewing))
    wanted: Int = if is_required { 1 } else { plan.wishes.get(item) else 0 }
    var price = home.prices.get(item) else Price.unlisted
    var included: Int = package.contents.get(item) else 0, credit = 0
    if item == certificates and price is :unlisted | :not_offered {
      price = plan.outside_costs[item]
    }

    if products.get(item) is some(product) {
      catalog = home.catalogs.get(product) else Catalog {}
      if not catalog.models.is_empty() {
        var amounts = catalog.models.map(model => model.price)
        if price is :exactly(cents) | :starting_at(cents) { amounts.push(cents) }
        lowest = amounts.sorted()[0]
        price = :starting_at(lowest)
        for model in catalog.models {
          if model.id == catalog.picked_id { price = :exactly(model.price) }
        }

        if included > 0 { (included, credit) = (0, lowest) }
      }

      if package.allowances.get(product) is some(cents) { (included, credit) = (0, cents) }
      if plan.other_sellers.get(product) is some(cents) {
        (price, included, credit) = (:exactly(cents), 0, 0)
      }
    }

    for _ in included..wanted {
      if price is :exactly(cents) | :starting_at(cents) and cents > credit {
        total += cents - credit
      }

      if price is not :exactly(_) { gaps.add(item.label()) }
      if price == :not_offered and item != certificates { refused.add(item) }
    }
  }

  SlowWay { name: package.name, refusals: refused.size, total, gaps: gaps.keys() }
}
