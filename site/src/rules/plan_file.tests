import ./catalog { Catalog, Model }
import ./estimate { estimates_for }
import ./example { example_plan }
import ./home { Package }
import ./items { Count, Item, Product }
import ./money { Cents }
import ./price { Price }

expect read(write(example_plan())) == example_plan()

test "a file from before packages had starting prices opens with the same totals" {
  earlier = write(example_plan()).replace(`,"is_firm":true`, "")
  expect not earlier.contains("is_firm")
  plan = read(earlier) else panic("the file is refused")
  expect estimates_for(plan).map(estimate => (estimate.total(), estimate.is_complete()))
    == [(598_000, true), (586_000, true), (491_500, false)]
}

test "so does a file from before there were models, allowances and other sellers" {
  var earlier = write(example_plan())
  for field in [
    `"allowances":[]`,
    `"needs_home_casket":false`,
    `"catalogs":[]`,
    `"other_sellers":[]`,
  ] {
    expect earlier.contains(field)
    earlier = earlier.replace(",{field}", "")
    expect not earlier.contains(field)
  }

  plan = read(earlier) else panic("the file is refused")
  expect estimates_for(plan).map(estimate => (estimate.total(), estimate.is_complete()))
    == [(598_000, true), (586_000, true), (491_500, false)]
}

test "so does a file from before a home could require embalming, with no box ticked" {
  earlier = write(example_plan()).replace(`,"viewing_needs_embalming":false`, "")
  expect not earlier.contains("viewing_needs_embalming")
  plan = read(earlier) else panic("the file is refused")
  expect not plan.homes.any(home => home.viewing_needs_embalming)
  expect estimates_for(plan).map(estimate => (estimate.total(), estimate.is_complete()))
    == [(598_000, true), (586_000, true), (491_500, false)]
}

test "a package whose terms are left out of a file is sold for any funeral" {
  without_terms = write(example_plan()).replace(`,"terms":"cremation"`, "")
  expect example_plan().homes[0].packages[0].terms == :cremation
  expect read(without_terms)?.homes[0].packages[0].terms == :any_funeral
}

test "a file that isn't a sound plan is refused" {
  good = write(example_plan())
  damaged = [
    "\{\}",
    good[..good.size - 1],
    good.replace(`"id":2`, `"id":1`),
    good.replace("229500", "-1"),
    good.replace("Direct Cremation", "Traditional Burial"),
  ]

  for text in damaged { expect read(text) is none }
}

test "a file is refused if the page couldn't tell its parts apart, or show its wishes" {
  piper = Item.own("Piper")
  ash = Home { id: 1, name: "Ash" }
  unsound = [
    Plan { homes: [Home { ..ash, id: 0 }] },
    Plan { homes: [Home { ..ash, fees: ["Mileage", "Mileage"] }] },
    Plan { own_items: [piper, piper] },
    Plan { own_items: [Item.fee("Mileage")] },
    Plan { wishes: Map.of_pairs([(piper, Count(1))]) },
    Plan { wishes: Map.of_pairs([(items.basic_fee, Count(2))]) },
  ]

  for plan in unsound { expect read(write(plan)) is none }
}

test "a file is refused if two models could be confused" {
  pine = Model { id: 1, name: "Pine", price: 99_500 }
  catalog = each(
    Catalog { models: [pine, Model { ..pine, name: "Oak" }], last_id: 2 },
    Catalog { models: [pine, Model { ..pine, id: 2 }], last_id: 2 },
    Catalog { models: [pine], last_id: 0 },
    Catalog { models: [pine], picked_id: 2, last_id: 1 },
  )

  home = Home { id: 1, name: "Ash", catalogs: Map.of_pairs([(Product.casket, catalog)]) }
  expect read(write(Plan { homes: [home] })) is none
}

// With only two names, edits often meet.
type Name = first | second

type Edit =
  | add_home
  | remove_home
  | add_fee(Name)
  | remove_fee(Name)
  | add_wish(Name)
  | remove_wish(Name)
  | add_package(Name, Cents)
  | give_allowance(Product, Cents)
  | add_model(Product, Name, Cents)
  | correct_model(Product, Name, Cents)
  | remove_model(Product)
  | pick_model(Product)
  | buy_elsewhere(Product, Cents)
  | require_embalming(Bool)
  | answer(Name, Price)
  | answer_for_all(Name, Price)
  | answer_package(Name, Price)

fn apply(edit plan: Plan, step: Edit) {
  if plan.homes.is_empty() { _ = plan.add_home("Ash", "") }
  home = copy plan.homes[0]
  match step {
    :add_home => _ = plan.add_home("Elm", "555-0100")
    :remove_home => plan.remove_home(home.id)
    :add_fee(name) => plan.homes[0].add_fee(name.name)
    :remove_fee(name) => plan.homes[0].forget(:fee(name.name))
    :add_wish(name) => plan.add_own_item(own_wish(name))
    :remove_wish(name) => plan.remove_own_item(own_wish(name))
    :add_package(name, price) => {
      package = Package { name: name.name, price, contents: plan.needs(home) }
      plan.homes[0].save_package(package, name.name)
    }
    :give_allowance(product, cents) => for edit package in plan.homes[0].packages {
      package.allowances[product] = cents
    }
    :add_model(product, name, price) =>
      plan.homes[0].catalogs.get_or_insert(product, Catalog {}).save_model(none, name.name, price)
    :correct_model(product, name, price) => if edit plan.homes[0].catalogs.get(product)
        is some(catalog) {
      catalog.save_model(catalog.last_id, name.name, price)
    }
    :remove_model(product) => if edit plan.homes[0].catalogs.get(product) is some(catalog) {
      catalog.remove_model(catalog.last_id)
    }
    :pick_model(product) => if edit plan.homes[0].catalogs.get(product) is some(catalog) {
      catalog.pick(catalog.last_id)
    }
    :buy_elsewhere(product, cents) => plan.other_sellers[product] = cents
    :require_embalming(is_ticked) => plan.homes[0].viewing_needs_embalming = is_ticked
    :answer(name, price) => plan.enter(:list(home.id, :item(own_wish(name))), price)
    :answer_package(name, price) => plan.enter(:list(home.id, :package(name.name)), price)
    :answer_for_all(name, price) => plan.enter(:all_homes(own_wish(name)), price)
  }
}

fn own_wish(name: Name) -> Item {
  if name == :first { :own("Piper") } else { :own_outside("Organist") }
}

test "whatever a family enters, its file opens again unchanged" (steps: List<Edit>, person: Text) {
  var plan = Plan { person }
  for step in steps { apply(edit plan, step) }
  expect read(write(plan)) == plan
}
