// The plan that the page shows. That's the family's own, which is kept in this browser, unless this
// tab has the example open. The example is kept apart, so trying it can't harm their work.
import json { Json }
import storage
import ./rules/catalog { Catalog }
import ./rules/estimate { estimates_for }
import ./rules/example { example_plan }
import ./rules/home { Home, Package }
import ./rules/items { Count, Item, Product }
import ./rules/money { Cents }
import ./rules/plan { Plan }
import ./rules/price { Price }

// The example keeps its changes while it's closed, in case they were real prices.
data Trial { plan: Plan? = none, is_closed: Bool = false }
Trial is Json

live saved = storage.slot("funeral-plan", Plan {})
live trial = storage.slot("funeral-example", Trial {}, area: :session)

live open_trial = if @trial.value.is_closed { none } else { @trial.value.plan }

pub live is_example = @open_trial is not none
pub live current = @open_trial else @saved.value
pub live has_own_work = not @saved.value.is_empty()
pub live is_unreadable = @saved.is_unreadable
pub live estimates = estimates_for(@current)

pub fn open_example() {
  @trial.set(Trial { plan: @trial.value.plan else example_plan(), is_closed: false })
}

pub fn close_example() { @trial.change(it => it.is_closed = true) }

pub fn replace_own(plan: Plan) {
  @saved.change(own => own.replace_with(plan))
  close_example()
}

pub fn erase_own() {
  replace_own(Plan {})
  @trial.set(Trial {})

  // A slot takes text that it can't read for an empty plan, so it has written nothing over that. At
  // other saves it sets such text aside.
  if @saved.is_unreadable { _ = Storage.set(:local, "funeral-plan", none) }
  for key in ["funeral-plan.unread", "funeral-plan.replaced"] { _ = Storage.set(:local, key, none) }
}

pub fn change(make_change: pure fn(edit Plan)) {
  if @is_example {
    @trial.change(it => {
      if edit it.plan is some(plan) { make_change(edit plan) }
    })
  } else {
    @saved.change(plan => make_change(edit plan))
  }
}

// Does nothing if another tab has removed the home.
pub fn change_home(id: Int, make_change: pure fn(edit Home)) {
  change(plan => {
    for edit home in plan.homes {
      if home.id == id { make_change(edit home) }
    }
  })
}

pub fn change_catalog(home_id: Int, product: Product, make_change: pure fn(edit Catalog)) {
  change_home(home_id, home => make_change(edit home.catalogs.get_or_insert(product, Catalog {})))
}

// Returns the new home's id.
pub fn add_home(name: Str, phone: Str) -> Int {
  change(plan => _ = plan.add_home(name, phone))
  @current.last_id
}

// Saving reads the newest list, where another tab may have just used the package's name. Then it
// isn't saved, and this returns false.
pub fn save_package(home_id: Int, package: Package, replaced: Str?) -> Bool {
  change_home(home_id, home => home.save_package(package, replaced))
  @current.home(home_id)?.packages.has(package) != false
}

pub fn set_price(home_id: Int, item: Item, price: Price) {
  change_home(home_id, home => home.prices[item] = price)
}

pub fn set_outside_cost(item: Item, price: Price) {
  change(plan => plan.outside_costs[item] = price)
}

pub fn set_other_seller(product: Product, price: Cents?) {
  change(plan => {
    if price is some(cents) {
      plan.other_sellers[product] = cents
    } else {
      plan.other_sellers.swap_remove(product)
    }
  })
}

pub fn set_wish(item: Item, count: Count?) {
  change(plan => {
    if count is some(wanted) { plan.wishes[item] = wanted } else { plan.wishes.swap_remove(item) }
  })
}
