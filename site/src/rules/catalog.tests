import ./estimate { estimate_for }
import ./helpers { home_with, package_of, wishing }
import ./home { Home }
import ./items { Item }
import ./price { Price }

const casket = Item.standard(:casket)

// Poplar's id is 1, and Bronze's is 2.
fn elm(listed: Price, picked: Int?) -> Home {
  var catalog = Catalog {}, home = home_with("Elm", [(:basic_services, 2000)])
  catalog.save_model(none, "Poplar", 140_000)
  catalog.save_model(none, "Bronze", 260_000)
  catalog.pick(picked)
  home.catalogs[:casket] = catalog
  home.prices[casket] = listed
  home
}

test "with no pick, an item starts at its lowest price, whatever the list says" {
  for (listed, lowest) in [
    (Price.starting_at(120_000), 120_000),
    (Price.exactly(90_000), 90_000),
    (Price.exactly(500_000), 140_000),
    (Price.unlisted, 140_000),
    (Price.not_offered, 140_000),
  ] {
    expect elm(listed, none).asking_price(casket) == :starting_at(lowest)
    expect elm(listed, 2).asking_price(casket) == :exactly(260_000)
  }
}

test "a package that simply includes the item allows its lowest price" {
  for (picked, total, is_complete) in [
    (0, 300_000, false), (1, 320_000, true), (2, 440_000, true),
  ] {
    var home = elm(:starting_at(120_000), picked)
    home.packages.push(package_of("Classic", 3000, [(:basic_services, 1), (:casket, 1)]))
    estimate = estimate_for(wishing([(:casket, 1)]), home)
    expect (estimate.total(), estimate.is_complete()) == (total, is_complete)
    expect estimate.saving() == 20_000 and estimate.is_saving_exact()
  }
}

test "a model that's added doesn't inherit a removed one's pick" {
  var catalog = Catalog {}
  catalog.save_model(none, "Pine", 99_500)
  catalog.pick(1)
  catalog.remove_model(1)
  catalog.save_model(none, "Pine", 99_500)
  expect catalog.picked() is none
  catalog.pick(1)
  expect catalog.picked() is none
}
