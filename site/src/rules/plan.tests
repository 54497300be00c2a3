import ./home { Package, Terms }
import ./items { Standard }

const obituary = Item.standard(:obituary)
const urn = Item.standard(:urn)

test "a home needs the wishes, its basic fee and its other fees" {
  plan = Plan { wishes: Map.of_pairs([(Item.standard(:viewing), Count(2))]) }
  needs = plan.needs(Home { id: 1, name: "Ash", fees: ["Mileage"] })
  expect needs.map((item, count) => "{count} {item.label()}")
    == ["2 Viewing", "1 Basic services fee", "1 Mileage"]
}

test "an outside cost counts at every home that has no price of its own for it" {
  var plan = Plan {}, home = Home { id: 1, name: "Ash" }
  plan.outside_costs[obituary] = :exactly(200)
  plan.outside_costs[urn] = :exactly(900)
  expect plan.price_at(home, obituary) == :exactly(200)
  expect plan.price_at(home, urn) == :unlisted
  home.prices[obituary] = :not_offered
  expect plan.price_at(home, obituary) == :exactly(200)
  home.prices[obituary] = :exactly(250)
  expect plan.price_at(home, obituary) == :exactly(250)
}

fn terms_that_suit(wanted: [Standard]) -> List<Terms> {
  wishes = Map.of(wanted, standard => (Item.standard(standard), Count(1)))
  Terms.all.filter(terms => Package { name: "", price: 0, contents: Map(), terms }.suits(wishes))
}

expect terms_that_suit([:cremation, :memorial]) == [:any_funeral, :cremation, :direct_cremation]
expect terms_that_suit([:cremation, :viewing]) == [:any_funeral, :cremation]
expect terms_that_suit([:casket, :graveside]) == [:any_funeral, :burial, :immediate_burial]
expect terms_that_suit([:casket, :ceremony]) == [:any_funeral, :burial]

test "removing a wish of the family's own leaves no trace of it" {
  piper = Item.own("Piper")
  var plan = Plan {}
  _ = plan.add_home("Ash", "")
  plan.homes[0].packages.push(Package { name: "All", price: 5, contents: Map() })
  earlier = copy plan

  plan.add_own_item(piper)
  plan.homes[0].prices[piper] = :exactly(100)
  plan.homes[0].packages[0].contents[piper] = 1
  plan.remove_own_item(piper)
  expect plan == earlier
}

test "a new home's id isn't that of another" {
  var plan = Plan { homes: [Home { id: 2, name: "Ash" }] }
  expect plan.add_home("Birch", "") == 3
}
