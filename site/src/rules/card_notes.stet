// The sentences under a home's total. Its card has them all, and other screens use some.
import ./estimate { Estimate }
import ./home { Package }
import ./items { Product }
import ./money { dollars }
import ./way { Way }
import ./wording

// Says how the wishes are bought, and why.
pub fn method(estimate: Estimate) -> Text {
  claim result.starts_with("Bought separately") == (estimate.chosen.package is none)
  claim if estimate.chosen.package is some(package) {
    result.starts_with("With the “{package.name}” package")
  }

  claim if estimate.chosen.package is none {
    result.ends_with("no package would save money.")
      == (estimate.is_complete() and not estimate.packages.is_empty())
  }

  claim if estimate.chosen.package is some(package) and not package.is_firm {
    result.starts_with("With the “{package.name}” package, whose price isn’t firm")
  }

  // If there's no saving to work out, it names what only the package has, or else says no more.
  claim if estimate.chosen.package is some(package) and estimate.saving() is none {
    if not package.is_firm and estimate.only_in_package().is_empty() {
      result == "With the “{package.name}” package, whose price isn’t firm."
    } else {
      result.ends_with("won’t sell by itself: {wording.labels(estimate.only_in_package())}.")
    }
  }

  // A saving is given as exact just when no missing price could change it.
  claim if estimate.chosen.package is not none
      and estimate.saving() is some(saving)
      and saving > 0 {
    if estimate.is_saving_exact() {
      result.ends_with("saves {dollars(saving)}.")
    } else {
      result.ends_with("saves at least {dollars(saving)}.")
    }
  }

  package = estimate.chosen.package else return why_separately(estimate)
  text = "{with_package(package)}, {why_package(estimate, package)}"

  // So it doesn't begin with "Bought separately".
  prove text[0] == 'W'
  text
}

fn with_package(package: Package) -> Text { "With the “{package.name}” package" }

fn why_separately(estimate: Estimate) -> Text {
  if estimate.packages.is_empty() {
    return "Bought separately, as no package is listed for these wishes."
  }

  if estimate.is_complete() { return "Bought separately, as no package would save money." }
  "Bought separately, as no package is sure to save money."
}

fn why_package(estimate: Estimate, package: Package) -> Text {
  saving = estimate.saving() else {
    supplied = estimate.only_in_package()
    reason = "has what the home won’t sell by itself: {wording.labels(supplied)}."
    if package.is_firm { return "which {reason}" }
    if supplied.is_empty() { return "whose price isn’t firm." }
    return "whose price isn’t firm. It {reason}"
  }

  if saving == 0 { return "which leaves less unpriced." }
  at_least = if estimate.is_saving_exact() { "" } else { "at least " }
  "which saves {at_least}{dollars(saving)}."
}

// A sentence for each thing in a package that goes unused, since another seller's takes its place.
pub fn unused_texts(way: Way) -> List<Text> {
  package = way.package else return []
  way.lines
    .filter(line => line.source == :other_seller and package.named_items().has(line.item))
    .filter_map(line => line.item.product())
    .map(product => unused_text(package, product))
}

fn unused_text(package: Package, product: Product) -> Text {
  allowance = if package.allowances.has(product) { " allowance" } else { "" }
  "The package’s {product.noun}{allowance} goes unused, as your {product.noun} is from another seller."
}

// Names all that a way can't price.
pub fn gaps_text(way: Way) -> Text? {
  claim (result is none) == way.is_complete()
  claim if result is some(text) {
    every gap in way.gaps() { text.contains(gap.label()) }
  }

  if way.is_complete() { return none }
  "No firm price for: {wording.with_commas(way.gaps().map(gap => gap.label()))}."
}

// The most that the family need pay, if the estimate has gaps and another way has none.
pub fn ceiling_text(estimate: Estimate) -> Text? {
  claim if estimate.sure_alternative() is some(sure) {
    result is some(text)
      and text.ends_with("you needn’t pay over {dollars(sure.total())}.")
      and if sure.package is some(package) {
        text.starts_with("With the “{package.name}” package")
      } else {
        text.starts_with("Bought separately")
      }
  } else {
    result is none
  }

  sure = try estimate.sure_alternative()
  how: Text = if sure.package is some(package) {
    with_package(package)
  } else {
    "Bought separately,"
  }

  "{how} everything has a price, so you needn’t pay over {dollars(sure.total())}."
}
