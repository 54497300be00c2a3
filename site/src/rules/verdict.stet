// The sentences that sum up a comparison. Only `ranking` decides who is cheapest.
import ./estimate { Estimate }
import ./money { dollars }
import ./quote { Quote }
import ./ranking { Standing, standing }
import ./wording

pub data Verdict { headline: Text, details: List<Text> }

pub fn verdict(all: [Estimate]) -> Verdict {
  leaders = all.filter(estimate => standing(estimate, all) is :alone | :cheapest | :leading)
  leader = leaders.first() else return Verdict {
    headline: "No estimate is complete yet.",
    details: ["It’s too soon to compare them. The questions to ask will fill the gaps."],
  }

  who = wording.listing(leaders.map(estimate => estimate.home.name))
  (are, have) = if leaders.size == 1 { ("is", "has") } else { ("are", "have") }
  amount = dollars(leader.total())
  rank = if all.count(estimate => estimate.is_complete()) == 1 { "only" } else { "lowest" }
  headline = match standing(leader, all) {
    :cheapest => "{who} {are} the cheapest, at {amount}."
    :leading => "{who} {have} the {rank} complete estimate, at {amount}."
    else => "Your wishes come to {amount} at {who}."
  }

  unfinished = all.filter(estimate => not estimate.is_complete())
  Verdict { headline, details: unfinished.map(estimate => prospects(estimate, leader.total())) }
}

fn prospects(unfinished: Estimate, to_beat: Int) -> Text {
  gaps = unfinished.chosen.gaps().size
  opening = "{unfinished.home.name} has {gaps.with_noun("item", "items")} with no firm price"
  room = to_beat - unfinished.total()
  if room <= 0 { return "{opening}, but can’t come in any lower." }
  if unfinished.sure_alternative() is some(sure) and sure.total() < to_beat {
    return "{opening}. But one of its packages fills the gaps, and comes to only {dollars(sure.total())}."
  }

  those = if gaps == 1 { "that adds" } else { "those add" }
  "{opening}. It would cost less if {those} under {dollars(room)} to its total."
}

pub fn badge(rank: Standing) -> Text {
  match rank {
    :incomplete => "Incomplete"
    :alone => "Complete"
    :cheapest => "Cheapest"
    :leading => "Lowest complete estimate"
    :dearer(by) => "{dollars(by)} more"
  }
}

// A total that has gaps is never written as a bare figure.
pub fn total_text(quote: Quote) -> Text {
  if quote.is_complete() { dollars(quote.total()) } else { "at least {dollars(quote.total())}" }
}

// Says how the wishes are bought, and why.
pub fn method(estimate: Estimate) -> Text {
  package = estimate.chosen.package else {
    if estimate.packages.is_empty() {
      return "Bought separately, as no package is listed for these wishes."
    }

    if estimate.is_complete() { return "Bought separately, as no package would save money." }
    return "Bought separately, as no package is sure to save money."
  }

  saving = estimate.saving() else {
    supplied = wording.labels(estimate.only_in_package())
    return "With the “{package.name}” package, which has what the home won’t sell by itself: {supplied}."
  }

  if saving == 0 {
    return "With the “{package.name}” package, which leaves less unpriced."
  }

  is_exact = estimate.chosen.gaps() == estimate.separately.gaps()
  amount = "{if is_exact { "" } else { "at least " }}{dollars(saving)}"
  "With the “{package.name}” package, which saves {amount}."
}
