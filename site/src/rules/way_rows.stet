// Describes each way of buying that an estimate weighed, so that the family can check its choice.
import ./card_notes { gaps_text }
import ./estimate { Estimate }
import ./home { Package }
import ./money { dollars }
import ./plan { Plan }
import ./verdict
import ./way { Way }
import ./wording

pub data WayRow { name: Text, total: Text, notes: List<Text>, is_chosen: Bool = false }

pub fn way_rows(plan: Plan, estimate: Estimate) -> List<WayRow> {
  // Each way is described in its own row, and any other row has no figure.
  spec ways = [estimate.separately] + estimate.packages
  claim result.size >= ways.size
  claim every i, way in ways { describes(result[i], way, estimate) }
  claim every i in ways.size..result.size {
    result[i].total == "not available" and not result[i].is_chosen
  }

  var all = estimate.ways().map(way => describe(way, estimate))
  for package in estimate.home.packages {
    if estimate.packages.any(way => way.package == package) { continue }
    all.push(WayRow {
      name: package.name,
      total: "not available",
      notes: unmet_terms(plan, package),
    })
  }

  all
}

fn unmet_terms(plan: Plan, package: Package) -> List<Text> {
  claim result.is_empty() == plan.can_use(package)

  var reasons = List<Text>()
  if not package.suits(plan.wishes) { reasons.push(wording.sold_for(package.terms)) }
  if package.needs_home_casket and not plan.buys_home_casket() {
    reasons.push("{wording.home_casket_only}.")
  }

  reasons
}

spec fn describes(row: WayRow, way: Way, estimate: Estimate) -> Bool {
  row.is_chosen == (way == estimate.chosen)
    and (if way.package is some(package) { row.name == package.name })
    and if way.refusals() > estimate.chosen.refusals() {
      row.total == "not available" and row.notes == [refusal_text(way)]
    } else {
      row.total == verdict.total_text(way)
    }
}

fn describe(way: Way, estimate: Estimate) -> WayRow {
  claim describes(result, way, estimate)

  name: Text = way.package?.name else "Everything separately"

  // Its total leaves out what the home won't sell, so it would look like a bargain.
  if way.refusals() > estimate.chosen.refusals() {
    return WayRow { name, total: "not available", notes: [refusal_text(way)] }
  }

  var notes = List<Text>()
  if way.package is some(package) {
    rest = way.total() - package.price
    if rest > 0 {
      from = if package.is_firm { "" } else { "From " }
      notes.push("{from}{dollars(package.price)}, plus {dollars(rest)} for what it leaves out.")
    }

    unwanted = package.named_items().filter(item => way.line(item) is none)
    if not unwanted.is_empty() {
      notes.push("You didn’t ask for: {wording.labels(unwanted)}.")
    }
  }

  if gaps_text(way) is some(text) { notes.push(text) }
  WayRow { name, total: verdict.total_text(way), notes, is_chosen: way == estimate.chosen }
}

fn refusal_text(way: Way) -> Text {
  claim result.starts_with("The home won’t sell ")
  claim result.ends_with(": {wording.labels(way.refused_items())}.")

  what = if way.refusals() == 1 { "this by itself" } else { "these by themselves" }
  "The home won’t sell {what}: {wording.labels(way.refused_items())}."
}
