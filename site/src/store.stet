// The plan that the page shows, which is kept in this browser.
import storage
import ./rules/home { Home }
import ./rules/items { Item }
import ./rules/plan { Plan }
import ./rules/price { Price }

live saved = storage.slot("funeral-plan", Plan {})

pub live current = @saved.value

pub fn change(make_change: pure fn(edit Plan)) { @saved.change(plan => make_change(edit plan)) }

// Does nothing if another tab has removed the home.
pub fn change_home(id: Int, make_change: pure fn(edit Home)) {
  change(plan => {
    for edit home in plan.homes {
      if home.id == id { make_change(edit home) }
    }
  })
}

pub fn add_home(name: Str, phone: Str) -> Int { @saved.change(plan => plan.add_home(name, phone)) }

pub fn set_price(home_id: Int, item: Item, price: Price) {
  change_home(home_id, home => home.prices[item] = price)
}

pub fn set_outside_cost(item: Item, price: Price) {
  change(plan => plan.outside_costs[item] = price)
}
