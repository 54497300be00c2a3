// Reads the price in one line of a pasted list. Estimates rely on a firm price being all that's
// charged, and on a starting price being the least, so any doubt makes a price open, and low.
import ../items { Standard }
import ../money { Cents }
import ../price { Price }
import ./dashes { usual_dashes, with_usual_dashes }
import ./scanning { cut_brackets, leading_number, punctuation, spaced_words }
import ./unit_words { rate_units }

// An amount, and the text between it and its neighbors.
data Amount { before: Str, cents: Cents, after: Str }

// Whether a rate such as "$85 per day" is firm depends on the item that it's for.
pub fn price_in(text: Str, item: Standard?) -> Price? {
  line = with_usual_dashes(text)
  amounts = amounts_in(line)
  first = try amounts.first()
  if is_ceiling(first.before) { return Price.starting_at(0) }
  if amounts.size == 1 and is_firm(first, line, rate_units(item)) {
    return Price.exactly(first.cents)
  }

  var lowest = first.lowest()
  for other in amounts[1..] {
    if not other.is_surcharge() { lowest = min(lowest, other.lowest()) }
  }

  Price.starting_at(lowest)
}

// Whether `price_in` would find a price.
pub fn has_amount(text: Str) -> Bool { not amounts_in(text).is_empty() }

const ceilings: List<Text> = [
  " up to ", " under ", " less than ", " no more than ", " maximum ", " max ", " not to exceed ",
  " below ",
]

fn is_ceiling(before: Str) -> Bool {
  ends_in_any(before, ceilings) and not ends_in_any(before, [" see below "])
}

// Only a number after a dollar sign counts, since lists are full of miles, days and phone numbers.
fn amounts_in(line: Str) -> List<Amount> {
  pieces = line.split('$').list()
  var amounts = List<Amount>()
  for i in 1..pieces.size {
    (number, after) = leading_number(pieces[i])
    cents = money.read_amount(number) else continue
    amounts.push(Amount { before: pieces[i - 1], cents, after })
  }

  amounts
}

fn Amount.is_surcharge(self) -> Bool {
  ends_in_any(@before.replace("+", " plus "), [" plus ", " mileage "])
    or [" mile ", " a mile ", " per mile "].any(rate => spaced_words(@after).starts_with(rate))
}

// One end of a range may have no dollar sign, as in "$95-900" or "95 to $900".
fn Amount.lowest(self) -> Cents {
  min(@cents, min(@range_start() else @cents, @range_end() else @cents))
}

fn Amount.range_start(self) -> Cents? {
  lower = @before.lower_ascii()
  rest = try range_signs.filter_map(sign => lower.trim().strip_suffix(sign)).first()
  word = try rest.words().list().last()

  // The 95 of "urns–95" counts, but not the 12 of "B-12" or the 4 of "2–4".
  if word.cut_last_text("–") is (name, some(number)) and name.bytes.last() is some('a'..='z') {
    return money.read_amount(number)
  }

  money.read_amount(word)
}

fn Amount.range_end(self) -> Cents? {
  lower = @after.lower_ascii()
  rest = try range_signs.filter_map(sign => lower.trim().strip_prefix(sign)).first()
  (number, beyond) = leading_number(rest)
  if measures.any(measure => spaced_words(beyond).starts_with(measure)) { return none }
  money.read_amount(number)
}

const range_signs: List<Text> = usual_dashes + ["to", "thru", "through"]
const measures: List<Text> = [" mile", " minute", " hour", " day", " gauge", " inch"]

// Wording that's attached to the amount has to be known to be harmless.
fn is_firm(amount: Amount, line: Str, units: [Str]) -> Bool {
  words = spaced_words(line.replace("&", " and "))
  ends_the_price(amount.after, units)
    and amount.range_start() is none
    and not line.has('+')
    and not signs_of_more.any(sign => words.contains(sign))
    and not ends_in_any(amount.before, hedges)
    and words.split_text(" per ").list()[1..].all(rate => units.has(rate.cut(' ').0))
}

// After a firm amount comes nothing, its unit, or a separate remark such as "(not required)".
fn ends_the_price(after: Str, units: [Str]) -> Bool {
  var rest = after.trim().trim_end_chars(punctuation)
  while rest.starts_with("(") {
    (remark, beyond) = cut_brackets(rest)
    if not is_remark(remark) { return false }
    rest = beyond.trim_start_chars(punctuation)
  }

  lower = rest.lower_ascii()
  lower is "" | "each"
    or units.any(unit => lower == "/{unit}" or lower == "per {unit}" or lower == "a {unit}")
    or is_remark(rest)
}

fn is_remark(text: Str) -> Bool {
  words = spaced_words(text)
  if hedges.has(words) or ceilings.has(words) { return false }
  first_word = words.trim().cut(' ').0
  if first_word is "up" | "and" | "or" | "to" | "thru" | "through" { return false }
  text.bytes is ['(', ..] | ['A'..='Z', 'a'..='z', ..] or usual_dashes.any(dash => {
    text.strip_prefix("{dash} ")?.get(0) is some('a'..='z' | 'A'..='Z')
  })
}

// These count wherever they are in the line, and `hedges` only just before the amount.
const signs_of_more: List<Text> = [
  " start", " begin", " and up ", " upward", " higher ", " or more ", " as low as ", " at least ",
  " plus ", " additional ", " minimum ", " min ", " approx", " estimat", " varies ", " hour ",
  " hourly ", " hr ", " a mile ", " depend",
]

const hedges: List<Text> = [" from ", " over ", " about ", " around ", " to "]

// These may come between a phrase and its amount, as in "from only US$995".
const padding: List<Text> = [
  "only", "just", "a", "mere", "as", "little", "the", "low", "price", "of", "us", "usd", "u", "s",
]

fn ends_in_any(text: Str, phrases: [Text]) -> Bool {
  words = spaced_words(text)
  var rest: Str = words.trim_end()
  while rest.cut_last(' ') is (start, some(last)) and padding.has(last) { rest = start }
  phrases.any(phrase => rest.ends_with(phrase.trim_end()))
}
