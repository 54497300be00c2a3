// Guesses at the prices in text that was copied from a price list. They're only guesses, so the
// page has the family look them over before any is saved.
import ./items { Standard }
import ./money { Cents }
import ./price { Price }

// A line that has a price. `item` is none if there's no telling what it's for.
pub data Finding { line: Text, price: Price, item: Standard? }

pub fn read_list(text: Str) -> List<Finding> {
  var findings = List<Finding>(), line_above = ""
  for raw in text.lines() {
    line = squeeze(raw)
    if line.is_empty() { continue }
    price = price_in(line) else {
      line_above = line
      continue
    }

    // Text from a PDF often has the price on a line of its own.
    described = if line.starts_with("$") { squeeze("{line_above} {line}") } else { line }
    guess = item_in(described)
    is_repeat = findings.any(earlier => earlier.item == guess)
    findings.push(Finding { line: described, price, item: if is_repeat { none } else { guess } })
    line_above = ""
  }

  findings
}

// Drops the dots that lead to a price, and extra spaces.
fn squeeze(line: Str) -> Text {
  var text = line.replace("\u{a0}", " ").replace("…", " ").replace("_", " ")
  while text.contains("...") { text = text.replace("...", "..") }
  text.replace("..", " ").words().list().filter(word => word != ".").join(" ")
}

fn price_in(line: Str) -> Price? {
  amounts = amounts_in(line)
  first = try amounts.first()
  words = spaced_words(line.replace("&", " and "))
  if amounts.size == 2 and is_range(line) { return Price.starting_at(min(first, amounts[1])) }
  is_open = line.has('+')
    or ["from $", "from: $"].any(sign => line.lower_ascii().contains(sign))
    or is_range(line)
    or signs_of_more.any(sign => words.contains(sign))
  if is_open or amounts.size > 1 { Price.starting_at(first) } else { Price.exactly(first) }
}

const signs_of_more: List<Text> = [
  " start", " and up ", " plus ", " minimum ", " hour ", " hourly ", " per mile ", " additional ",
  " or more ", " as low as ", " hr ",
]

const amount_bytes = ascii_set("0123456789,.")

// Only a number after a dollar sign counts, since lists are full of miles, days and phone numbers.
fn amounts_in(line: Str) -> List<Cents> {
  line.split('$').list()[1..].filter_map(rest => money.read_amount(leading_number(rest).0))
}

fn is_range(line: Str) -> Bool {
  rest = line.cut('$').1 else return false
  after = leading_number(rest).1.trim()
  ["-", "–", "—", "to "].any(sign => {
    top = after.strip_prefix(sign) else return false
    top.trim().get(0) is some('$' | '0'..='9')
  })
}

// Splits text into the number that it starts with, and what follows.
fn leading_number(text: Str) -> (Str, Str) {
  trimmed = text.trim()
  end = trimmed.bytes.skip(0, amount_bytes)
  (trimmed[..end].trim_end_chars(ascii_set(",.")), trimmed[end..])
}

// A package's price would be badly wrong as the price of an item that it mentions.
const signs_of_a_package: List<Text> = [
  " package",
  " direct cremation",
  " immediate burial",
  " forwarding",
  " receiving",
  " with alternative container",
  " with container",
  " with casket",
]

// The phrase that comes first wins, and of two that start together, the longer.
fn item_in(line: Str) -> Standard? {
  words = spaced_words(line)
  if signs_of_a_package.any(sign => words.contains(sign)) { return none }
  var matches = List<(Int, Int, Standard)>()
  for standard in Standard.all {
    for phrase in phrases(standard).split(',') {
      if words.find_bytes(" {phrase.trim()}") is some(at) {
        matches.push((at, -phrase.trim().size, standard))
      }
    }
  }

  matches.min_by(found => (found.0, found.1))?.2
}

// Lower-case words with a space on each side, so that "urn" isn't found in "return".
fn spaced_words(line: Str) -> Text {
  words = line.lower_ascii().split_in(non_letters).filter(word => not word.is_empty())
  " {words.join(" ")} "
}

const non_letters = ascii_set_where(c => c is not 'a'..='z')

table phrases(standard: Standard) -> Str {
  :basic_services => "basic service, professional service, services of funeral director"
  :washing        => "other preparation, washing, bathing, dressing"
  :embalming      => "embalm"
  :refrigeration  => "refrigerat, shelter"
  :viewing        => "viewing, visitation"
  :ceremony       => "funeral ceremony, funeral service"
  :memorial       => "memorial service"
  :graveside      => "graveside"
  :transfer       => "transfer, removal"
  :hearse         => "hearse, funeral coach, casket coach"
  :limousine      => "limo, family car"
  :cremation      => "cremation, crematory"
  :container      => "alternative container, cremation container, cremation casket"
  :urn            => "urn, cremation urn"
  :casket         => "casket, coffin"
  :rental_casket  => "rental casket, casket rental, ceremonial casket"
  :vault          => "outer burial, vault, grave liner"
  :stationery     => "register book, guest book, stationery"
  :livestream     => "livestream, live stream, webcast"
  :certificates   => "death certificate, certified cop"
  :permit         => "permit, cremation permit"
  :obituary       => "obituar"
  :officiant      => "clergy, celebrant, honorarium"
  :flowers        => "flowers, casket spray"
  :plot           => "cemetery plot, grave space"
  :grave_opening  => "opening and closing, grave opening"
  :headstone      => "headstone, marker, monument"
}

// An item that two lines are both given for.
pub fn repeated_item(findings: [Finding]) -> Standard? {
  Standard.all.first_where(standard => findings.count(finding => finding.item == standard) > 1)
}
