// One funeral home's price list.
import json { Json }
import ./catalog { Catalog, Model }
import ./items { Count, Item, Product }
import ./money { Cents }
import ./price { Price }

// Homes sell some packages only for one kind of funeral. Without this, a cheap direct cremation
// would seem to be a way to get a full funeral's basic fee for less.
pub table Terms    | label: Str {
  any_funeral      | "Any funeral"
  cremation        | "A cremation"
  burial           | "A burial"
  direct_cremation | "A cremation with no viewing or ceremony"
  immediate_burial | "A burial with no viewing or ceremony"
}

pub data Package {
  key name: Text,
  price: Cents,
  contents: Map<Item, Count>,
  // A new package's terms are always chosen. The default is part of the saved format, though, and
  // without it a plan or a file that leaves them out would no longer open.
  terms: Terms = :any_funeral,
  // If this is false, `price` is a starting price.
  is_firm: Bool = true,
  allowances: Map<Product, Cents> = Map(),
  needs_home_casket: Bool = false,
}

pub fn Package.listed(self) -> Price {
  if @is_firm { :exactly(@price) } else { :starting_at(@price) }
}

pub fn Package.allowance(self, item: Item) -> Cents? { @allowances.get(try item.product()) }

// All that it includes, or has an allowance for.
pub fn Package.named_items(self) -> List<Item> {
  Set.of(@contents.keys() + @allowances.keys().map(product => product.item())).keys()
}

// Something that a home's list can have a price for.
pub type Entry = package(name: Text) | item(Item)

pub fn Entry.label(self) -> Text {
  match self {
    :package(name) => "“{name}” package"
    :item(item) => item.label()
  }
}

pub data Home {
  key id: Int,
  name: Text,
  phone: Text = "",
  prices: Map<Item, Price> = Map(),
  // The names of the fees that everyone has to pay here, besides the basic one.
  fees: List<Text> = [],
  packages: List<Package> = [],
  catalogs: Map<Product, Catalog> = Map(),
  viewing_needs_embalming: Bool = false,
}

pub Home is Json

table allows(terms: Terms, is_cremation: Bool, has_gathering: Bool) -> Bool {
  :any_funeral      | _     | _     => true
  :cremation        | true  | _     => true
  :burial           | false | _     => true
  :direct_cremation | true  | false => true
  :immediate_burial | false | false => true
  _                 | _     | _     => false
}

// Whether this package is sold for the kind of funeral that these wishes make.
pub fn Package.suits(self, wishes: Map<Item, Count>) -> Bool {
  spec is_cremation = wishes.has(:standard(:cremation))
  spec is_direct = not wishes.has(:standard(:viewing)) and not wishes.has(:standard(:ceremony))
  claim result == match @terms {
    :any_funeral => true
    :cremation => is_cremation
    :burial => not is_cremation
    :direct_cremation => is_cremation and is_direct
    :immediate_burial => not is_cremation and is_direct
  }

  has_gathering = wishes.has(:standard(:viewing)) or wishes.has(:standard(:ceremony))
  allows(@terms, wishes.has(:standard(:cremation)), has_gathering)
}

pub fn Home.listed(self, item: Item) -> Price { @prices.get(item) else :unlisted }

pub fn Home.catalog(self, item: Item) -> read Catalog? { @catalogs.get(try item.product()) }

pub fn Home.models(self, item: Item) -> List<Model> { @catalog(item)?.models else [] }

pub fn Home.picked(self, item: Item) -> read Model? { @catalog(item)?.picked() }

// The lowest of the item's models and any amount on the list. It's none if there are no models.
pub fn Home.lowest_price(self, item: Item) -> Cents? {
  claim (result is none) == @models(item).is_empty()
  claim if result is some(lowest) {
    (every model in @models(item) { lowest <= model.price })
      and (if @listed(item).amount() is some(cents) { lowest <= cents })
      and (@listed(item).amount() == lowest or any model in @models(item) { model.price == lowest })
  }

  of_models = try @models(item).map(model => model.price).min()
  min(of_models, @listed(item).amount() else of_models)
}

// What the home charges for an item. Once it has models, the list can only lower where they start.
pub fn Home.asking_price(self, item: Item) -> Price {
  claim if @models(item).is_empty() { result == (@prices.get(item) else :unlisted) }
  claim if @picked(item) is some(model) { result == :exactly(model.price) }
  claim if @picked(item) is none and @lowest_price(item) is some(lowest) {
    result == :starting_at(lowest)
  }

  if @picked(item) is some(model) { return :exactly(model.price) }
  if @lowest_price(item) is some(lowest) { :starting_at(lowest) } else { @listed(item) }
}

// This is none for a package that has been removed.
pub fn Home.price_of(self, entry: Entry) -> Price? {
  match entry {
    :package(name) => @packages.first_where(package => package.name == name)?.listed()
    :item(item) => @listed(item)
  }
}

// A package always has an amount, so a price with none leaves it as it is.
pub fn Home.set_price(edit self, entry: Entry, price: Price) {
  match entry {
    :package(name) => {
      position = @packages.find_where(package => package.name == name) else return
      @packages[position].price = price.amount() else return
      @packages[position].is_firm = price is :exactly(_)
    }
    :item(item) => @prices[item] = price
  }
}

pub fn Home.required(self) -> List<Item> {
  claim result.has(items.basic_fee)
  claim every name in @fees { result.has(:fee(name)) }
  claim every item in result {
    item == items.basic_fee or any name in @fees { item == :fee(name) }
  }

  var required: List<Item> = [items.basic_fee]
  for name in @fees { required.push(:fee(name)) }
  required
}

pub fn Home.add_fee(edit self, name: Str) {
  if not @fees.has(name) { @fees.push(name) }
}

// Takes an item off the price list, and out of its packages.
pub fn Home.forget(edit self, item: Item) {
  @fees.retain(name => Item.fee(name) != item)
  @prices.swap_remove(item)
  for edit package in @packages { package.contents.swap_remove(item) }
}

// Puts a package in the place of the one that's called `replaced`, or else at the end. It does
// nothing if another package has its name.
pub fn Home.save_package(edit self, package: Package, replaced: Str?) {
  // No package is lost but the one that's being changed.
  claim every i, other in old @packages {
    if other.name != replaced { identical(@packages.get(i), some(other)) }
  }

  spec is_taken = any other in old @packages {
    other.name == package.name and other.name != replaced
  }

  claim if is_taken { identical(self, old self) } else { @packages.has(package) }

  if @packages.any(other => other.name == package.name and other.name != replaced) { return }
  if @packages.find_where(other => other.name == replaced) is some(position) {
    @packages[position] = package
  } else {
    @packages.push(package)
  }
}

pub fn Home.remove_package(edit self, name: Str) {
  @packages.retain(package => package.name != name)
}
