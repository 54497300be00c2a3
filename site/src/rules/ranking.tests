import ./estimate { estimate_for }
import ./helpers { home_with, wishing }

// Each home has a basic fee, and perhaps a price for the urn that the family wants.
fn ranks_of(homes: [(Int, Int?)]) -> List<Standing> {
  all = homes.map(((fee, urn)) => {
    var home = home_with("Ash", [(:basic_services, fee)])
    if urn is some(amount) { home.prices[:standard(:urn)] = :exactly(amount * 100) }
    estimate_for(wishing([(:urn, 1)]), home)
  })

  all.map(estimate => standing(estimate, all))
}

expect ranks_of([(900, 100)]) == [:alone]
expect ranks_of([(900, 150), (900, 100)]) == [:dearer(5_000), :cheapest]
expect ranks_of([(900, 100), (800, 200)]) == [:cheapest, :cheapest]
expect ranks_of([(1, none), (2, none)]) == [:incomplete, :incomplete]

test "a low incomplete estimate isn't the cheapest, and stops another from being called that" {
  expect ranks_of([(999, none), (900, 100), (900, 300)]) == [:incomplete, :leading, :dearer(20_000)]
}

test "an incomplete estimate that's already as high doesn't" {
  expect ranks_of([(1000, none), (900, 100)]) == [:incomplete, :cheapest]
}
