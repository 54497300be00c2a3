// What a price list says about one item.
import json { Json }
import ./money { Cents }

// Lists often give a range, as for caskets, and `starting_at` is the bottom of it.
pub type Price = exactly(Cents) | starting_at(Cents) | unlisted | not_offered
pub Price is Json

pub fn Price.amount(self) -> Cents? {
  match self {
    :exactly(cents) | :starting_at(cents) => cents
    :unlisted | :not_offered => none
  }
}

// The least that the item could cost.
pub fn Price.least(self) -> Cents { @amount() else 0 }

// A price's case without its amount, for a select to show and change.
pub type PriceKind = firm | starting | unlisted | not_offered

pub fn Price.kind(self) -> PriceKind {
  match self {
    :exactly(_) => :firm
    :starting_at(_) => :starting
    :unlisted => :unlisted
    :not_offered => :not_offered
  }
}

pub fn Price.with_kind(self, kind: PriceKind) -> Price {
  match kind {
    :firm => :exactly(@least())
    :starting => :starting_at(@least())
    :unlisted => :unlisted
    :not_offered => :not_offered
  }
}

// Reads what someone typed for a price. A blank means that the list doesn't say, which is never
// taken for "free".
pub fn read_price(typed: Str) -> Price? {
  lower = typed.lower_ascii().replace("–", "-").replace("—", "-").replace(" to ", "-")
  text = lower.trim()
  match text {
    "" => return Price.unlisted
    "free" | "no charge" => return Price.exactly(0)
    "n/a" | "not offered" => return Price.not_offered
    else => {}
  }

  if text.strip_prefix("from") is some(start) { return read_start(start) }
  if text.strip_suffix("+") is some(start) { return read_start(start) }
  if text.cut('-') is (low, some(high)) { return read_range(low, high) }
  Price.exactly(try money.read_amount(text))
}

// Reads a price that has to be firm, so a range, a blank and "n/a" are all none.
pub fn read_firm(typed: Str) -> Cents? {
  :exactly(cents) = try read_price(typed) else return none
  cents
}

fn read_start(text: Str) -> Price? { Price.starting_at(try money.read_amount(text)) }

fn read_range(low: Str, high: Str) -> Price? {
  Price.starting_at(min(try money.read_amount(low), try money.read_amount(high)))
}
