// Short ways to write plans for the tests. Amounts here are in whole dollars.
import ./home { Home, Package, Terms }
import ./items { Count, Item, Standard }
import ./plan { Plan }
import ./price { Price }

pub fn counts(pairs: [(Standard, Int)]) -> Map<Item, Count> {
  Map.of(pairs, ((standard, count)) => (Item.standard(standard), Count(count)))
}

pub fn wishing(pairs: [(Standard, Int)]) -> Plan { Plan { wishes: counts(pairs) } }

pub fn home_with(name: Str, prices: [(Standard, Int)], packages: List<Package> = []) -> Home {
  listed =
    Map.of(prices, ((standard, amount)) => (Item.standard(standard), Price.exactly(amount * 100)))
  Home { id: 0, name, prices: listed, packages }
}

pub fn package_of(name: Str, amount: Int, contents: [(Standard, Int)]) -> Package {
  Package { name, price: amount * 100, contents: counts(contents) }
}
