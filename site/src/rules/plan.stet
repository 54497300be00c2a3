// All that a family has entered.
import json { Json }
import ./home { Entry, Home, Package }
import ./items { Count, Item, Product }
import ./money { Cents }
import ./price { Price }

pub data Plan {
  person: Text = "",
  homes: List<Home> = [],
  wishes: Map<Item, Count> = Map(),
  own_items: List<Item> = [],
  // What the cemetery, the newspaper and others charge, whichever home is used.
  outside_costs: Map<Item, Price> = Map(),
  // The firm prices of what the family buys from another seller, and not from any home.
  other_sellers: Map<Product, Cents> = Map(),
  // No id up to this is given out again. So a dialog or an Undo that's left over from one home
  // can't find another.
  last_id: Int = 0,
}

pub Plan is Json

// Whether a home has the family buy embalming that it didn't ask for.
pub fn Plan.adds_embalming(self, home: Home) -> Bool {
  home.viewing_needs_embalming
    and @wishes.has(:standard(:viewing))
    and not @wishes.has(items.embalming)
}

// What has to be bought at a home, and how many of each: the wishes, its required fees, and any
// embalming that it requires for a viewing.
pub fn Plan.needs(self, home: Home) -> Map<Item, Count> {
  claim every item, count in @wishes { result.get(item) == count }
  claim result.has(items.basic_fee) and every name in home.fees { result.has(:fee(name)) }

  spec must_embalm = home.viewing_needs_embalming and @wishes.has(:standard(:viewing))
  claim if must_embalm { result.has(items.embalming) }
  claim every item, count in result {
    @wishes.has(item)
      or (count == 1 and (home.required().has(item) or (must_embalm and item == items.embalming)))
  }

  var needs = @wishes_and_fees(home)
  if @adds_embalming(home) { needs[items.embalming] = 1 }
  needs
}

// This is apart from `needs` so that it never reads the embalming tick. That's how
// proofs/embalming.stet can tell that the rest of the needs are the same with the tick and without.
fn Plan.wishes_and_fees(self, home: Home) -> Map<Item, Count> {
  claim every item, count in @wishes { result.get(item) == count }
  claim result.has(items.basic_fee) and every name in home.fees { result.has(:fee(name)) }
  claim every item, count in result {
    @wishes.has(item) or (count == 1 and home.required().has(item))
  }

  var needs = @wishes
  for item in home.required() {
    if not needs.has(item) { needs[item] = 1 }
  }

  needs
}

// Whether the family's own figure for an outside cost stands in for a home that has none.
pub fn uses_outside_cost(home: Home, item: Item) -> Bool {
  claim result
    == (item.is_outside() and home.prices.get(item) is not some(:exactly(_) | :starting_at(_)))

  item.is_outside() and home.listed(item).amount() is none
}

pub fn Plan.other_seller_price(self, item: Item) -> Cents? {
  @other_sellers.get(try item.product())
}

pub fn Plan.buys_home_casket(self) -> Bool {
  @wishes.has(:standard(:casket)) and not @other_sellers.has(:casket)
}

// Whether a home would sell this package to this family.
pub fn Plan.can_use(self, package: Package) -> Bool {
  spec has_no_home_casket =
    not @wishes.has(:standard(:casket)) or @other_seller_price(:standard(:casket)) is not none
  claim result
    == (package.suits(@wishes) and not (package.needs_home_casket and has_no_home_casket))

  package.suits(@wishes) and (@buys_home_casket() or not package.needs_home_casket)
}

pub fn Plan.price_at(self, home: Home, item: Item) -> Price {
  claim if @other_seller_price(item) is some(cents) { result == :exactly(cents) }

  // Otherwise a price is never made up, and a home's own figure always comes first.
  spec goes_by_list = @other_seller_price(item) is none and home.models(item).is_empty()
  claim if goes_by_list {
    result == :unlisted
      or result == home.prices.get(item)
      or (item.is_outside() and result == @outside_costs.get(item))
  }

  claim if goes_by_list and home.prices.get(item) is some(own) and own.amount() is not none {
    result == own
  }

  // An item is never "Not offered" unless the home's own list says so.
  claim if result == :not_offered { goes_by_list and home.prices.get(item) == :not_offered }

  // Nor is a price lost. Only an outside cost ever departs from what the home asks, even a "Not
  // offered".
  claim if not item.is_outside() and @other_seller_price(item) is none {
    result == home.asking_price(item)
  }

  claim if uses_outside_cost(home, item) {
    result.amount() == @outside_costs.get(item)?.amount() and result != :not_offered
  }

  if @other_seller_price(item) is some(cents) { return :exactly(cents) }
  if uses_outside_cost(home, item) { @outside_cost(item) } else { home.asking_price(item) }
}

// Where an answer to a question goes: on one home's list, or in the family's figure for an outside
// cost.
pub type Place = list(home_id: Int, entry: Entry) | all_homes(Item)

// A blank is no answer. "Not offered" is only ever about an item, at the home that gave it.
pub fn Place.takes(self, answer: Price) -> Bool {
  answer.amount() is not none or (answer == :not_offered and self is :list(_, :item(_)))
}

// This is none if the place has been removed.
pub fn Plan.price_in(self, place: Place) -> Price? {
  match place {
    :list(home_id, entry) => @home(home_id)?.price_of(entry)
    :all_homes(item) => @outside_cost(item)
  }
}

pub fn Plan.enter(edit self, place: Place, price: Price) {
  // Nothing but prices can change, and proofs/answers.stet says which.
  claim identical(self, Plan { ..old self, homes: @homes, outside_costs: @outside_costs })
  claim @homes.size == old @homes.size
  claim every i, now in @homes {
    identical(now, Home { ..(old @homes)[i], prices: now.prices, packages: now.packages })
  }

  match place {
    :list(home_id, entry) => {
      position = @homes.find_where(home => home.id == home_id) else return
      @homes[position].set_price(entry, price)
    }
    :all_homes(item) => @outside_costs[item] = price
  }
}

// Undoes `enter`, unless a newer price has been entered in the same place.
pub fn Plan.take_back(edit self, place: Place, answer: Price, earlier: Price) {
  if @price_in(place) == answer { @enter(place, earlier) }
}

// The family's figure. Saved plans can have "Not offered" here, which is no figure.
pub fn Plan.outside_cost(self, item: Item) -> Price {
  figure = @outside_costs.get(item) else :unlisted
  if figure == :not_offered { :unlisted } else { figure }
}

// Every item that a home's price list could have.
pub fn Plan.items_at(self, home: Home) -> List<Item> {
  fees = home.fees.map(name => Item.fee(name))
  items.in_order(items.standard_items() + fees + @own_items)
}

// The names that a new wish can't have.
pub fn Plan.item_names(self) -> List<Text> {
  (items.standard_items() + @own_items).map(item => item.label())
    + @homes.flat_map(home => home.fees)
}

pub fn Plan.home(self, id: Int) -> read Home? { @homes.first_where(home => home.id == id) }

// A saved plan may have ids beyond its `last_id`.
fn Plan.highest_id(self) -> Int {
  claim result >= @last_id and every home in @homes { home.id <= result }

  max(@last_id, @homes.map(home => home.id).max() else 0)
}

// Returns the new home's id.
pub fn Plan.add_home(edit self, name: Str, phone: Str) -> Int {
  claim result > old @highest_id() and @last_id == result
  claim every home in old @homes { home.id != result }
  claim @homes == old @homes + [Home { id: result, name, phone }]

  @last_id = @highest_id() + 1
  @homes.push(Home { id: @last_id, name, phone })
  @last_id
}

pub fn Plan.remove_home(edit self, id: Int) {
  claim @last_id >= old @highest_id()
  claim identical(@homes, (old @homes).filter(home => home.id != id))

  @last_id = @highest_id()
  @homes.retain(home => home.id != id)
}

// Takes all that's in `other`, and gives its homes new ids.
pub fn Plan.replace_with(edit self, other: Plan) {
  claim identical(self, Plan { ..other, homes: @homes, last_id: @last_id })
  claim @homes.size == other.homes.size and @last_id >= old @highest_id()
  claim every i, home in @homes {
    identical(home, Home { ..other.homes[i], id: old @highest_id() + 1 + i })
  }

  first_id = @highest_id() + 1
  homes = List.filled_by(other.homes.size, i => Home { ..other.homes[i], id: first_id + i })
  self = Plan { ..other, homes, last_id: first_id + other.homes.size - 1 }
}

pub fn Plan.is_empty(self) -> Bool { self == Plan { last_id: @last_id } }

pub fn Plan.add_own_item(edit self, item: Item) {
  if not @own_items.has(item) { @own_items.push(item) }
  @wishes[item] = 1
}

pub fn Plan.remove_own_item(edit self, item: Item) {
  @own_items.retain(other => other != item)
  @wishes.swap_remove(item)
  @outside_costs.swap_remove(item)
  for edit home in @homes { home.forget(item) }
}
