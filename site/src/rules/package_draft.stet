// A package as it's being typed, and what it needs before it can be saved.
import ./home { Package, Terms }
import ./items { Count, Item, Product }
import ./money { Cents }
import ./names
import ./price { PriceKind, read_firm, read_price }

pub data PackageDraft {
  name: Text = "",
  price: Text = "",
  kind: PriceKind = :firm,
  terms: Terms? = none,
  needs_home_casket: Bool = false,
  // An item with an allowance is ticked too.
  ticked: Map<Item, Count>,
  // Every product has one, which is blank if nothing is typed.
  allowances: Map<Product, Text>,
}

// Why a draft can't be saved yet, in words for the family.
pub data DraftProblem { text: Text }

// Nearly every package has the basic fee in it, and forgetting that would charge it twice.
pub fn new_draft() -> PackageDraft {
  PackageDraft {
    ticked: Map.of_pairs([(items.basic_fee, Count(1))]),
    allowances: typed_allowances(Map()),
  }
}

pub fn draft_of(package: Package) -> PackageDraft {
  PackageDraft {
    name: package.name,
    price: money.plain(package.price),
    kind: package.listed().kind(),
    terms: package.terms,
    needs_home_casket: package.needs_home_casket,
    ticked: Map.of(package.named_items(), item => (item, package.contents.get(item) else 1)),
    allowances: typed_allowances(package.allowances),
  }
}

fn typed_allowances(amounts: Map<Product, Cents>) -> Map<Product, Text> {
  Map.of(
    Product.all,
    product => (product, amounts.get(product).map(cents => money.plain(cents)) else ""),
  )
}

// Shows how a range was understood. Only choosing the kind makes a starting price firm again.
pub fn PackageDraft.note_range(edit self) {
  if read_price(@price) is some(:starting_at(cents)) {
    @price = money.plain(cents)
    @kind = :starting
  }
}

// Fails with the first problem, in the order of the dialog's fields. `taken` has the names of the
// home's other packages.
pub fn PackageDraft.to_package(self, taken: [Text]) -> Package fails DraftProblem {
  if names.name_problem(@name, taken) is some(text) { fail DraftProblem { text } }
  listed = read_price(@price) else :unlisted
  price = listed.amount()
    else fail DraftProblem { text: "Please give the package a price, like 3,495 or 1,495-2,100." }

  terms = @terms else fail DraftProblem { text: "Please choose what the package is sold for." }
  allowances = @read_allowances()

  // An allowance takes the place of its item's tick.
  var contents = @ticked
  for product, _ in allowances { contents.swap_remove(product.item()) }
  Package {
    name: names.tidy(@name),
    price,
    contents,
    terms,
    is_firm: @kind == :firm and listed is :exactly(_),
    allowances,
    needs_home_casket: @needs_home_casket,
  }
}

// What's typed for an item that isn't ticked is ignored.
fn PackageDraft.read_allowances(self) -> Map<Product, Cents> fails DraftProblem {
  var amounts = Map<Product, Cents>()
  for product, typed in @allowances {
    if typed.is_blank() or not @ticked.has(product.item()) { continue }
    amounts[product] = read_firm(typed) else fail DraftProblem {
      text: "Please give the {product.noun} allowance as one amount, like 1,500.",
    }
  }

  amounts
}
