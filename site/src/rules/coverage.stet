// What a package does toward one item. It supplies some, or gives an allowance, or does nothing.
// With none for `package`, these are about buying everything separately.
import ./home { Home, Package }
import ./items { Item }
import ./money { Cents }
import ./plan { Plan }

// A package that simply includes an item doesn't say which model, so it allows the lowest price.
pub fn allowance(plan: Plan, home: Home, package: read Package?, item: Item) -> Cents? {
  used = try package
  if plan.other_seller_price(item) is not none { return none }
  if used.allowance(item) is some(stated) { return stated }
  if used.contents.has(item) { home.lowest_price(item) } else { none }
}

// An allowance supplies nothing.
pub fn supplied(plan: Plan, home: Home, package: read Package?, item: Item) -> Int {
  if plan.other_seller_price(item) is not none { return 0 }
  if allowance(plan, home, package, item) is not none { return 0 }
  package?.contents.get(item) else 0
}
