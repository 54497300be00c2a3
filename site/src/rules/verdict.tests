import ./estimate { estimate_for }
import ./helpers { home_with, package_of, wishing }
import ./home { Home, Package }
import ./items { Standard }

fn for_urn(home: Home) -> Estimate { estimate_for(wishing([(:urn, 1)]), home) }

fn complete(name: Str, fee: Int) -> Estimate {
  for_urn(home_with(name, [(:basic_services, fee), (:urn, 100)]))
}

fn without_urn(name: Str, fee: Int) -> Estimate {
  for_urn(home_with(name, [(:basic_services, fee)]))
}

expect verdict([complete("Ash", 900)]).headline == "Your wishes come to $1,000 at Ash."

expect verdict([without_urn("Ash", 1), without_urn("Elm", 2)]).headline
  == "No estimate is complete yet."

expect verdict([complete("Ash", 900), complete("Elm", 901), complete("Oak", 900)]).headline
  == "Ash and Oak are the cheapest, at $1,000."

test "an incomplete estimate that's lower is said to be in the running" {
  expect verdict([without_urn("Ash", 940), complete("Elm", 900)]) == Verdict {
    headline: "Elm has the only complete estimate, at $1,000.",
    details: [
      "Ash has 1 item with no firm price. It would cost less if that adds under $60 to its total.",
    ],
  }
}

test "one that's no lower is ruled out" {
  expect verdict([without_urn("Ash", 1000), complete("Elm", 900)]) == Verdict {
    headline: "Elm is the cheapest, at $1,000.",
    details: ["Ash has 1 item with no firm price, but can’t come in any lower."],
  }
}

test "beside a starting package, the lowest way that prices everything is pointed out" {
  contents: List<(Standard, Int)> = [(:basic_services, 1), (:urn, 1)]
  starting = Package { ..package_of("Set", 500, contents), is_firm: false }
  opening = "Ash has 1 item with no firm price."
  for (firm, ending) in [
    (800, "But bought separately, it comes to only $800."),
    (799, "But one of its packages fills the gaps, and comes to only $799."),
  ] {
    packages = [starting, package_of("Firm", firm, contents)]
    ash = for_urn(home_with("Ash", [(:basic_services, 700), (:urn, 100)], packages))
    expect verdict([ash, complete("Elm", 900)]).details == ["{opening} {ending}"]
  }
}
