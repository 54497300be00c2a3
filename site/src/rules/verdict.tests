import ./estimate { estimate_for }
import ./helpers { home_with, package_of, wishing }
import ./home { Home }

fn for_urn(home: Home) -> Estimate { estimate_for(wishing([(:urn, 1)]), home) }

fn complete(name: Str, fee: Int) -> Estimate {
  for_urn(home_with(name, [(:basic_services, fee), (:urn, 100)]))
}

fn without_urn(name: Str, fee: Int) -> Estimate {
  for_urn(home_with(name, [(:basic_services, fee)]))
}

expect verdict([complete("Ash", 900)]).headline == "Your wishes come to $1,000 at Ash."

expect verdict([without_urn("Ash", 1), without_urn("Elm", 2)]).headline
  == "No estimate is complete yet."

expect verdict([complete("Ash", 900), complete("Elm", 901), complete("Oak", 900)]).headline
  == "Ash and Oak are the cheapest, at $1,000."

test "an incomplete estimate that's lower is said to be in the running" {
  expect verdict([without_urn("Ash", 940), complete("Elm", 900)]) == Verdict {
    headline: "Elm has the only complete estimate, at $1,000.",
    details: [
      "Ash has 1 item with no firm price. It would cost less if that adds under $60 to its total.",
    ],
  }
}

test "one that's no lower is ruled out" {
  expect verdict([without_urn("Ash", 1000), complete("Elm", 900)]) == Verdict {
    headline: "Elm is the cheapest, at $1,000.",
    details: ["Ash has 1 item with no firm price, but can’t come in any lower."],
  }
}

fn method_with_set_at(amount: Int) -> Text {
  set = package_of("Set", amount, [(:basic_services, 1), (:urn, 1)])
  method(for_urn(home_with("Ash", [(:basic_services, 900)], [set])))
}

expect method_with_set_at(850) == "With the “Set” package, which saves at least $50."
expect method_with_set_at(900) == "With the “Set” package, which leaves less unpriced."
expect method_with_set_at(950) == "Bought separately, as no package is sure to save money."
