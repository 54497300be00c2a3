// Guesses at the prices in text that was copied from a price list. They're only guesses, so the
// page has the family look them over before any is saved.
import ./items { Standard }
import ./money { Cents }
import ./price { Price }

// A line that has a price. `item` is none if there's no telling what it's for.
pub data Finding { line: Text, price: Price, item: Standard? }

pub fn read_list(text: Str) -> List<Finding> {
  var findings = List<Finding>()
  for line in unwrapped_lines(text) {
    price = price_in(line) else continue
    guess = item_in(line)
    is_repeat = findings.any(earlier => earlier.item == guess)
    findings.push(Finding { line, price, item: if is_repeat { none } else { guess } })
  }

  findings
}

fn unwrapped_lines(text: Str) -> List<Text> {
  var lines = List<Text>()
  for raw in text.lines() {
    line = squeeze(raw)
    if line.is_empty() { continue }
    if lines.last() is some(above) and runs_on(above, line) {
      lines[lines.size - 1].add(" {line}")
    } else {
      lines.push(line)
    }
  }

  lines
}

// Text from a PDF often has the price on a line of its own, or breaks in the middle of a phrase.
fn runs_on(above: Str, line: Str) -> Bool {
  (line.starts_with("$") and not above.has('$'))
    or joining_words.any(word => above.ends_with(" {word}") or "{line} ".starts_with("{word} "))
    or (above.has('$') and line.starts_with("plus "))
}

const joining_words: List<Text> = ["and", "&", "or", "per", "to", "from", "at", "as"]

// Drops the dots that lead to a price, and extra spaces.
fn squeeze(line: Str) -> Text {
  var text = line.replace("\u{a0}", " ").replace("…", " ").replace("_", " ")
  while text.contains("...") { text = text.replace("...", "..") }
  text.replace("..", " ").words().list().filter(word => word != ".").join(" ")
}

fn price_in(line: Str) -> Price? {
  amounts = amounts_in(line)
  first = try amounts.first()
  if amounts.size == 2 and is_range(line) { return Price.starting_at(min(first, amounts[1])) }
  if amounts.size == 1 and is_firm(line) { Price.exactly(first) } else { Price.starting_at(first) }
}

// A wrong "from" only costs a question, and a wrong firm price can make a home seem the cheapest.
// So wording that's attached to the amount has to be known to be harmless.
fn is_firm(line: Str) -> Bool {
  (before, rest) = line.cut('$')
  words = spaced_words(line.replace("&", " and "))
  ends_the_price(leading_number(rest else "").1)
    and not line.has('+')
    and not signs_of_more.any(sign => words.contains(sign))
    and not hedges.any(hedge => spaced_words(before).ends_with(hedge))
    and words.split_text(" per ").list()[1..].all(rate => units.has(rate.cut(' ').0))
}

// After a firm amount comes nothing, its unit, or a separate remark such as "(not required)".
fn ends_the_price(after: Str) -> Bool {
  rest = after.trim().trim_end_chars(ascii_set(".,;:* "))
  lower = rest.lower_ascii()
  lower is "" | "each"
    or units.any(unit => lower == "/{unit}" or lower == "per {unit}" or lower == "a {unit}")
    or is_remark(rest)
}

fn is_remark(text: Str) -> Bool {
  first_word = spaced_words(text).trim().cut(' ').0
  if first_word is "up" | "and" | "or" | "to" | "thru" | "through" { return false }
  text.bytes is ['(', ..] | ['A'..='Z', 'a'..='z', ..] or dashes.any(dash => {
    text.strip_prefix("{dash} ")?.get(0) is some('a'..='z' | 'A'..='Z')
  })
}

const dashes: List<Text> = ["-", "–", "—"]

// The page multiplies by these itself.
const units: List<Text> = ["day", "car", "vehicle", "copy", "certificate"]

// These count wherever they are in the line, and `hedges` only just before the amount.
const signs_of_more: List<Text> = [
  " start", " begin", " and up ", " upward", " higher ", " or more ", " as low as ", " at least ",
  " plus ", " additional ", " minimum ", " min ", " approx", " estimat", " varies ", " hour ",
  " hourly ", " hr ", " a mile ", " depend",
]

const hedges: List<Text> = [" from ", " over ", " about ", " around ", " to "]

const amount_bytes = ascii_set("0123456789,.")

// Only a number after a dollar sign counts, since lists are full of miles, days and phone numbers.
fn amounts_in(line: Str) -> List<Cents> {
  line.split('$').list()[1..].filter_map(rest => money.read_amount(leading_number(rest).0))
}

fn is_range(line: Str) -> Bool {
  rest = line.cut('$').1 else return false
  after = leading_number(rest).1.trim()
  (dashes + ["to "]).any(sign => {
    top = after.strip_prefix(sign) else return false
    top.trim().get(0) is some('$' | '0'..='9')
  })
}

// Splits text into the number that it starts with, and what follows.
fn leading_number(text: Str) -> (Str, Str) {
  trimmed = text.trim()
  end = trimmed.bytes.skip(0, amount_bytes)
  (trimmed[..end].trim_end_chars(ascii_set(",.")), trimmed[end..])
}

// A package's price would be badly wrong as the price of an item that it mentions.
const signs_of_a_package: List<Text> = [
  " package",
  " direct cremation",
  " immediate burial",
  " forwarding",
  " receiving",
  " with alternative container",
  " with container",
  " with casket",
]

// The phrase that comes first wins, and of two that start together, the longer.
fn item_in(line: Str) -> Standard? {
  words = spaced_words(line)
  if signs_of_a_package.any(sign => words.contains(sign)) { return none }
  var matches = List<(Int, Int, Standard)>()
  for standard in Standard.all {
    for phrase in phrases(standard).split(',') {
      if words.find_bytes(" {phrase.trim()}") is some(at) {
        matches.push((at, -phrase.trim().size, standard))
      }
    }
  }

  matches.min_by(found => (found.0, found.1))?.2
}

// Lower-case words with a space on each side, so that "urn" isn't found in "return".
fn spaced_words(line: Str) -> Text {
  words = line.lower_ascii().split_in(non_letters).filter(word => not word.is_empty())
  " {words.join(" ")} "
}

const non_letters = ascii_set_where(c => c is not 'a'..='z')

table phrases(standard: Standard) -> Str {
  :basic_services => "basic service, professional service, services of funeral director"
  :washing        => "other preparation, washing, bathing, dressing"
  :embalming      => "embalm"
  :refrigeration  => "refrigerat, shelter"
  :viewing        => "viewing, visitation"
  :ceremony       => "funeral ceremony, funeral service"
  :memorial       => "memorial service"
  :graveside      => "graveside"
  :transfer       => "transfer, removal"
  :hearse         => "hearse, funeral coach, casket coach"
  :limousine      => "limo, family car"
  :cremation      => "cremation, crematory"
  :container      => "alternative container, cremation container, cremation casket"
  :urn            => "urn, cremation urn"
  :casket         => "casket, coffin"
  :rental_casket  => "rental casket, casket rental, ceremonial casket"
  :vault          => "outer burial, vault, grave liner"
  :stationery     => "register book, guest book, stationery"
  :livestream     => "livestream, live stream, webcast"
  :certificates   => "death certificate, certified cop"
  :permit         => "permit, cremation permit"
  :obituary       => "obituar"
  :officiant      => "clergy, celebrant, honorarium"
  :flowers        => "flowers, casket spray"
  :plot           => "cemetery plot, grave space"
  :grave_opening  => "opening and closing, grave opening"
  :headstone      => "headstone, marker, monument"
}

// An item that two lines are both given for.
pub fn repeated_item(findings: [Finding]) -> Standard? {
  Standard.all.first_where(standard => findings.count(finding => finding.item == standard) > 1)
}
