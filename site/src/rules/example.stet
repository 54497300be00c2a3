// A made-up family and three made-up homes. A package helps at the first and doesn't at the
// second, and the third looks cheapest only because its list leaves things out.
import ./home { Home, Package, Terms }
import ./items { Count, Item, Standard }
import ./plan { Plan }
import ./price { Price }

pub fn example_plan() -> Plan {
  wanted: List<Standard> = [
    :washing, :viewing, :memorial, :transfer, :cremation, :container, :urn, :rental_casket, :permit,
    :obituary,
  ]

  Plan {
    person: "Margaret Ellis",
    homes: [alder_and_finch(), brookside_chapel(), cedar_hill()],
    wishes: counts(wanted, [(:refrigeration, 4), (:certificates, 5)]),
    outside_costs: prices([(:certificates, 22), (:permit, 35), (:obituary, 280)], []),
  }
}

fn alder_and_finch() -> Home {
  firm: List<(Standard, Int)> = [
    (:basic_services, 2295), (:washing, 275), (:embalming, 825), (:refrigeration, 85),
    (:viewing, 495), (:ceremony, 650), (:memorial, 550), (:graveside, 450), (:transfer, 425),
    (:hearse, 375), (:limousine, 325), (:cremation, 395), (:container, 125), (:urn, 225),
    (:rental_casket, 995), (:stationery, 165), (:livestream, 150),
  ]

  Home {
    id: 1,
    name: "Alder & Finch",
    phone: "555-0142",
    prices: prices(firm, [(:casket, 1195), (:vault, 895)]),
    packages: [
      package(
        "Farewell and Cremation",
        4695,
        :cremation,
        [:washing, :viewing, :cremation, :container, :rental_casket, :stationery],
        days: 3,
      ),
      package("Direct Cremation", 1995, :direct_cremation, [:cremation, :container], days: 3),
      package("Traditional Burial", 4950, :burial, [
        :embalming, :washing, :viewing, :ceremony, :graveside, :hearse,
      ]),
    ],
  }
}

fn brookside_chapel() -> Home {
  firm: List<(Standard, Int)> = [
    (:basic_services, 1895), (:washing, 250), (:embalming, 750), (:refrigeration, 70),
    (:viewing, 425), (:ceremony, 575), (:memorial, 475), (:graveside, 395), (:transfer, 395),
    (:hearse, 350), (:limousine, 295), (:cremation, 450), (:container, 95), (:urn, 180),
    (:casket, 1450), (:rental_casket, 850), (:stationery, 140), (:obituary, 325),
  ]

  var listed = prices(firm, [(:vault, 795)])
  listed[:fee("Records fee")] = :exactly(9_500)
  listed[:standard(:livestream)] = :not_offered
  tribute: List<Standard> = [
    :embalming, :washing, :viewing, :ceremony, :hearse, :cremation, :container, :urn,
    :rental_casket, :stationery,
  ]

  Home {
    id: 2,
    name: "Brookside Chapel",
    phone: "555-0177",
    prices: listed,
    fees: ["Records fee"],
    packages: [package("Heritage Tribute", 5450, :any_funeral, tribute)],
  }
}

fn cedar_hill() -> Home {
  firm: List<(Standard, Int)> = [
    (:basic_services, 2150), (:washing, 295), (:embalming, 795), (:viewing, 550), (:ceremony, 695),
    (:memorial, 595), (:transfer, 450), (:hearse, 395), (:cremation, 425), (:container, 110),
  ]

  Home {
    id: 3,
    name: "Cedar Hill",
    phone: "555-0109",
    prices: prices(firm, [(:urn, 150), (:casket, 895)]),
    packages: [
      package("Simple Remembrance", 3495, :cremation, [:memorial, :cremation, :container]),
    ],
  }
}

// Each of these packages has the basic fee and transport, and some have days of refrigeration.
fn package(
  name: Str,
  dollars: Int,
  terms: Terms,
  others: [Standard],
  days: Count? = none,
) -> Package {
  var contents = counts(others, [(:basic_services, 1), (:transfer, 1)])
  if days is some(count) { contents[:standard(:refrigeration)] = count }
  Package { name, price: dollars * 100, contents, terms }
}

fn counts(single: [Standard], counted: [(Standard, Count)]) -> Map<Item, Count> {
  var all = Map<Item, Count>()
  for standard in single { all[:standard(standard)] = 1 }
  for (standard, count) in counted { all[:standard(standard)] = count }
  all
}

fn prices(firm: [(Standard, Int)], starting: [(Standard, Int)]) -> Map<Item, Price> {
  var all = Map<Item, Price>()
  for (standard, dollars) in firm { all[:standard(standard)] = :exactly(dollars * 100) }
  for (standard, dollars) in starting { all[:standard(standard)] = :starting_at(dollars * 100) }
  all
}
