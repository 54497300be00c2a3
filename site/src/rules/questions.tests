import ./items { Standard }
import ./price { Price }

fn asked(standard: Standard, count: items.Count, included: Int, price: Price) -> Text {
  ask(Line { item: :standard(standard), count, included, price })
}

expect asked(:refrigeration, 5, 3, :unlisted)
  == "What do you charge per day for this? We’d need 2 days beyond the package."

expect asked(:livestream, 1, 0, :not_offered)
  == "You don’t offer this by itself. Can it be arranged, and at what price?"

expect asked(:flowers, 1, 0, :unlisted) == "What should we expect to pay for this?"
