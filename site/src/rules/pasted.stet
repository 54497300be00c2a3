// Guesses at the prices in text that was copied from a price list. They're only guesses, so the
// page has the family look them over before any is saved.
import unicode
import ./items { Standard }
import ./pasted_count { names_several }
import ./pasted_price { cut_brackets, is_dash, leading_number, price_in, punctuation, spaced_words }
import ./price { Price }

// A line of the list. `item` is none if it has no price, if there's no telling what that's for, or
// if it seems to be for several.
pub data Finding { line: Text, item: Standard? = none, is_for_several: Bool = false }

// This isn't stored, since it can change when the family chooses another item.
pub fn Finding.price(self) -> Price? { price_in(@line, @item) }

// Lines with no price are kept, since they may qualify one in a way that only a person would see.
pub fn read_list(text: Str) -> List<Finding> {
  var findings = List<Finding>()
  for line in unwrapped_lines(text) {
    if price_in(line, none) is none {
      findings.push(Finding { line })
      continue
    }

    guess = item_in(line)
    is_repeat = findings.any(earlier => earlier.item == guess)
    is_for_several = guess?.unit is not none and names_several(line)
    item = if is_repeat or is_for_several { none } else { guess }
    findings.push(Finding { line, item, is_for_several })
  }

  findings
}

fn unwrapped_lines(text: Str) -> List<Text> {
  var lines = List<Text>()
  for raw in text.lines() {
    line = squeeze(raw)
    if line.is_empty() { continue }
    if lines.last() is some(above) and runs_on(above, line) {
      lines[lines.size - 1].add(" {line}")
    } else {
      lines.push(line)
    }
  }

  lines
}

// Text from a PDF often has the price on a line of its own, or breaks in the middle of a phrase.
fn runs_on(above: Str, line: Str) -> Bool {
  (line.starts_with("$") and not above.has('$'))
    or joining_words.any(word => above.ends_with(" {word}") or "{line} ".starts_with("{word} "))
    or (above.has('$') and qualifies_a_price(line))
}

fn qualifies_a_price(line: Str) -> Bool {
  first_word = unicode.split_prefix_where(line, unicode.is_letter).0.lower_ascii()
  (dash, rest) = unicode.split_prefix_where(line, is_dash)
  first_word is "per" | "plus" | "and" | "or"
    or line.starts_with("+")
    or (not dash.is_empty() and is_only_an_amount(rest))
    or is_in_brackets(line)
}

fn is_only_an_amount(text: Str) -> Bool {
  (number, after) = leading_number(text.trim().trim_prefix("US").trim_prefix("$"))
  not number.is_empty() and after.trim_chars(punctuation) is "" | "+"
}

// "(a) Hearse (local)" starts and ends with a bracket, but isn't wholly in them.
fn is_in_brackets(line: Str) -> Bool {
  var rest = line
  while not rest.is_empty() {
    (bracketed, beyond) = cut_brackets(rest)
    if bracketed.is_empty() { return false }
    rest = beyond.trim_start_chars(punctuation)
  }

  true
}

const joining_words: List<Text> = ["and", "&", "or", "per", "to", "from", "at", "as"]

// Drops the dots that lead to a price, and leaves one plain space for each run of any kind.
fn squeeze(line: Str) -> Text {
  var text = line.replace("\u{200b}", " ").replace("…", " ").replace("_", " ")
  while text.contains("...") { text = text.replace("...", "..") }
  unicode.words(text.replace("..", " ")).filter(word => word != ".").join(" ")
}

// A package's price would be badly wrong as the price of an item that it mentions.
const signs_of_a_package: List<Text> = [
  " package",
  " direct cremation",
  " immediate burial",
  " forwarding",
  " receiving",
  " with alternative container",
  " with container",
  " with casket",
]

// The phrase that comes first wins, and of two that start together, the longer.
fn item_in(line: Str) -> Standard? {
  words = spaced_words(line)
  if signs_of_a_package.any(sign => words.contains(sign)) { return none }
  var matches = List<(Int, Int, Standard)>()
  for standard in Standard.all {
    for phrase in phrases(standard).split(',') {
      if words.find_bytes(" {phrase.trim()}") is some(at) {
        matches.push((at, -phrase.trim().size, standard))
      }
    }
  }

  matches.min_by(found => (found.0, found.1))?.2
}

table phrases(standard: Standard) -> Str {
  :basic_services => "basic service, professional service, services of funeral director"
  :washing        => "other preparation, washing, bathing, dressing"
  :embalming      => "embalm"
  :refrigeration  => "refrigerat, shelter"
  :viewing        => "viewing, visitation"
  :ceremony       => "funeral ceremony, funeral service"
  :memorial       => "memorial service"
  :graveside      => "graveside"
  :transfer       => "transfer, removal"
  :hearse         => "hearse, funeral coach, casket coach"
  :limousine      => "limo, family car"
  :cremation      => "cremation, crematory"
  :container      => "alternative container, cremation container, cremation casket"
  :urn            => "urn, cremation urn"
  :casket         => "casket, coffin"
  :rental_casket  => "rental casket, casket rental, ceremonial casket"
  :vault          => "outer burial, vault, grave liner"
  :stationery     => "register book, guest book, stationery"
  :livestream     => "livestream, live stream, webcast"
  :certificates   => "death certificate, certified cop"
  :permit         => "permit, cremation permit"
  :obituary       => "obituar"
  :officiant      => "clergy, celebrant, honorarium"
  :flowers        => "flowers, casket spray"
  :plot           => "cemetery plot, grave space"
  :grave_opening  => "opening and closing, grave opening"
  :headstone      => "headstone, marker, monument"
}

// An item that two lines are both given for.
pub fn repeated_item(findings: [Finding]) -> Standard? {
  Standard.all.first_where(standard => findings.count(finding => finding.item == standard) > 1)
}
