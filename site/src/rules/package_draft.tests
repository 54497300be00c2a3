import ./example { example_plan }

const urn = Item.standard(:urn)
const casket = Item.standard(:casket)

fn simple() -> PackageDraft {
  PackageDraft { ..new_draft(), name: " Simple ", price: "900", terms: :cremation }
}

fn problem(draft: PackageDraft) -> Text? {
  _ = draft.to_package(["Plain"]) catch e { return e.text }
  none
}

expect simple().to_package([])
  == Package { name: "Simple", price: 90_000, contents: new_draft().ticked, terms: :cremation }

test "a draft's problems come in the order of its fields" {
  var draft = new_draft()
  draft.ticked[urn] = 1
  draft.allowances[:urn] = "from 90"
  expect problem(draft) == "Please give it a name."
  draft.name = "plain"
  expect problem(draft) == "“Plain” is already here. Please use another name."
  draft.name = "Bare"
  for typed in ["", "n/a", "lots"] {
    draft.price = typed
    expect problem(draft) == "Please give the package a price, like 3,495 or 1,495-2,100."
  }

  draft.price = "free"
  expect problem(draft) == "Please choose what the package is sold for."
  draft.terms = :burial
  expect problem(draft) == "Please give the urn allowance as one amount, like 1,500."
  draft.ticked.swap_remove(urn)
  expect problem(draft) is none
}

test "a range is never saved as firm, whether or not it has been noted" {
  var draft = PackageDraft { ..simple(), price: "2,100-1,495" }
  unnoted = draft.to_package([])
  expect unnoted.listed() == :starting_at(149_500)
  draft.note_range()
  expect (draft.price, draft.kind) == ("1,495", :starting) and draft.to_package([]) == unnoted
}

test "a ticked item is included if its allowance is blank, and isn't if that's 0" {
  var draft = simple()
  draft.ticked = Map.of_pairs([(urn, Count(1)), (casket, Count(1))])
  draft.allowances = Map.of_pairs([(Product.casket, " "), (:vault, "800"), (:urn, "0")])
  package = draft.to_package([])
  expect package.contents.keys() == [casket]
  expect package.allowances == Map.of_pairs([(Product.urn, Cents(0))])
}

test "a package that's opened and saved again is unchanged" (
  price: Cents,
  is_firm: Bool,
  terms: Terms,
  needs_home_casket: Bool,
  allowances: Map<Product, Cents>,
) {
  for listed in example_plan().homes.flat_map(home => home.packages) {
    var package = Package { ..listed, price, is_firm, terms, needs_home_casket, allowances }
    for product, _ in allowances { package.contents.swap_remove(product.item()) }
    expect draft_of(package).to_package([]) == package
  }
}
