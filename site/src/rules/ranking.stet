// How one home's estimate stands among all of them.
import ./estimate { Estimate }

pub type Standing =
  | incomplete
  | alone     // There's no other home to compare it with.
  | cheapest  // No home can cost less, whatever the missing prices are.
  | leading   // No complete estimate is lower, but an incomplete one might be.
  | dearer(by: Int)

pub fn standing(estimate: Estimate, all: [Estimate]) -> Standing {
  claim (result == :incomplete) == not estimate.is_complete()
  claim (result == :cheapest)
    == (estimate.is_complete()
      and all.size >= 2
      and every other in all { estimate.total() <= other.total() })
  claim (result == :alone) == (estimate.is_complete() and all.size < 2)
  claim (result == :leading)
    == (is_lowest_complete(estimate, all)
      and all.size >= 2
      and any other in all { other.total() < estimate.total() })

  // The difference is from the lowest complete estimate, and never from an incomplete one.
  claim if result is :dearer(by) {
    by > 0 and any other in all {
      is_lowest_complete(other, all) and estimate.total() == other.total() + by
    }
  }

  if not estimate.is_complete() { return :incomplete }
  if all.size < 2 { return :alone }
  if lowest_complete(all) is some(lowest) and lowest < estimate.total() {
    return :dearer(estimate.total() - lowest)
  }

  if all.any(other => other.total() < estimate.total()) { :leading } else { :cheapest }
}

pub spec fn is_lowest_complete(estimate: Estimate, all: [Estimate]) -> Bool {
  estimate.is_complete() and every other in all {
    if other.is_complete() { estimate.total() <= other.total() }
  }
}

pub fn lowest_complete(all: [Estimate]) -> Int? {
  claim (result is none) == every estimate in all { not estimate.is_complete() }
  claim if result is some(lowest) {
    any estimate in all {
      is_lowest_complete(estimate, all) and estimate.total() == lowest
    }
  }

  all.filter(estimate => estimate.is_complete()).map(estimate => estimate.total()).min()
}
