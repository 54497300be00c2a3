// The sentences that sum up a comparison. Only `ranking` decides who is cheapest.
import ./estimate { Estimate }
import ./money { dollars }
import ./ranking { Standing, is_lowest_complete, standing }
import ./way { Way }
import ./wording

pub data Verdict { headline: Text, details: List<Text> }

pub fn verdict(all: [Estimate]) -> Verdict {
  spec lowest = all.filter(estimate => is_lowest_complete(estimate, all))
  spec incomplete = all.filter(estimate => not estimate.is_complete())
  claim if lowest.is_empty() {
    result.headline == "No estimate is complete yet."
      and every estimate in all { not estimate.is_complete() }
  }

  // Otherwise the headline names all the homes with the lowest complete estimate, and gives its
  // amount. Each incomplete estimate then gets a sentence, which compares it with that amount.
  claim if lowest.first() is some(first) {
    is_true_headline(
      result.headline,
      lowest.map(estimate => estimate.home.name),
      first.total(),
      all,
    )
  }

  claim if lowest.first() is some(first) {
    result.details == incomplete.map(estimate => prospects(estimate, first.total()))
  }

  leaders = leaders_of(all)
  leader = leaders.first() else return Verdict {
    headline: "No estimate is complete yet.",
    details: ["It’s too soon to compare them. The questions to ask will fill the gaps."],
  }

  unfinished = all.filter(estimate => not estimate.is_complete())
  Verdict {
    headline: headline(leaders.map(estimate => estimate.home.name), leader, all),
    details: unfinished.map(estimate => prospects(estimate, leader.total())),
  }
}

spec fn is_true_headline(text: Str, names: [Text], total: Int, all: [Estimate]) -> Bool {
  (who, amount) = (wording.listing(names), dollars(total))
  if all.size < 2 { return text == "Your wishes come to {amount} at {who}." }
  if every other in all { total <= other.total() } {
    return text == "{who} is the cheapest, at {amount}."
      or text == "{who} are the cheapest, at {amount}."
  }

  text.starts_with("{who} ")
    and if all.count(estimate => estimate.is_complete()) == 1 {
      text.ends_with(" the only complete estimate, at {amount}.")
    } else {
      text.ends_with(" the lowest complete estimate, at {amount}.")
    }
}

fn leaders_of(all: [Estimate]) -> List<Estimate> {
  claim identical(result, all.filter(estimate => is_lowest_complete(estimate, all)))
  claim result.is_empty() == every estimate in all { not estimate.is_complete() }

  all.filter(estimate => standing(estimate, all) is :alone | :cheapest | :leading)
}

fn headline(names: [Text], leader: Estimate, all: [Estimate]) -> Text {
  proved require is_lowest_complete(leader, all)
  claim is_true_headline(result, names, leader.total(), all)

  who = wording.listing(names)
  (are, have) = if names.size == 1 { ("is", "has") } else { ("are", "have") }
  amount = dollars(leader.total())
  rank = if all.count(estimate => estimate.is_complete()) == 1 { "only" } else { "lowest" }
  match standing(leader, all) {
    :cheapest => "{who} {are} the cheapest, at {amount}."
    :leading => "{who} {have} the {rank} complete estimate, at {amount}."
    else => "Your wishes come to {amount} at {who}."
  }
}

pub fn prospects(unfinished: Estimate, to_beat: Int) -> Text {
  claim result.starts_with(
    "{unfinished.home.name} has {unfinished.chosen.gaps().size.with_commas()} item"
  )
  claim result.ends_with("can’t come in any lower.") == (unfinished.total() >= to_beat)
  claim if unfinished.total() < to_beat {
    if unfinished.sure_alternative() is some(sure) and sure.total() < to_beat {
      result.ends_with("comes to only {dollars(sure.total())}.")
    } else {
      result.ends_with(" under {dollars(to_beat - unfinished.total())} to its total.")
    }
  }

  gaps = unfinished.chosen.gaps().size
  opening = "{unfinished.home.name} has {gaps.with_noun("item", "items")} with no firm price"
  room = to_beat - unfinished.total()
  if room <= 0 { return "{opening}, but can’t come in any lower." }
  if unfinished.sure_alternative() is some(sure) and sure.total() < to_beat {
    if sure.package is none {
      return "{opening}. But bought separately, it comes to only {dollars(sure.total())}."
    }

    return "{opening}. But one of its packages fills the gaps, and comes to only {dollars(sure.total())}."
  }

  those = if gaps == 1 { "that adds" } else { "those add" }
  "{opening}. It would cost less if {those} under {dollars(room)} to its total."
}

pub fn badge(rank: Standing) -> Text {
  claim (result == "Cheapest") == (rank == :cheapest)
  claim (result == "Incomplete") == (rank == :incomplete)
  claim if rank is :dearer(by) { result == "{dollars(by)} more" }

  match rank {
    :incomplete => "Incomplete"
    :alone => "Complete"
    :cheapest => "Cheapest"
    :leading => "Lowest complete estimate"
    :dearer(by) => "{dollars(by)} more"
  }
}

// A total that has gaps is never written as a bare figure.
pub fn total_text(way: Way) -> Text {
  claim result.ends_with(dollars(way.total()))
  claim if way.is_complete() {
    result == dollars(way.total())
  } else {
    result.starts_with("at least ")
  }

  if way.is_complete() { dollars(way.total()) } else { "at least {dollars(way.total())}" }
}
