// Guesses at the prices in text that was copied from a price list. They're only guesses, so the
// page has the family look them over before any is saved.
import unicode
import ../items { Standard }
import ../price { Price }
import ./dashes { is_dash }
import ./line_count { names_several }
import ./line_price { price_in }
import ./scanning { cut_brackets, leading_number, punctuation, spaced_words }

// Why a line starts as left out.
pub table Doubt | note: Str {
  several       | "This may be the price of several. Please enter the price of one by hand."
  stray         | "This paste has prices apart from their items. Please choose the item that this is for."
  disputed      | "Another line gives this item a different price. Please choose one."
}

// A line of the list. Its price comes from `readings`, which are the ways that it may have been
// meant. `item` is none if it has no price, if there's no telling what that's for, or if there's a
// doubt.
pub data Finding {
  line: Text,
  readings: List<Text> = [],
  item: Standard? = none,
  doubt: Doubt? = none,
}

// The lowest and most open of its readings. This isn't stored, since it can change when the family
// chooses another item.
pub fn Finding.price(self) -> Price? {
  @readings
    .filter_map(text => price_in(text, @item))
    .min_by(price => (price.least(), price is :exactly(_)))
}

// Lines with no price are kept, since they may qualify one in a way that only a person would see.
pub fn read_list(text: Str) -> List<Finding> {
  lines = text.lines().map(squeeze).filter(line => not line.is_empty())
  has_strays = has_stray_amounts(lines)
  var findings = List<Finding>()
  for passage in passages(lines) {
    if has_strays and lines[passage.start..passage.end].any(is_lone_amount) {
      findings.append(taken_apart(passage, lines))
    } else {
      findings.push(guess(passage.text, passage.text))
    }
  }

  leave_out_repeats(edit findings)
  findings
}

fn guess(line: Str, reading: Str) -> Finding {
  if price_in(line, none) is none { return Finding { line } }
  item = item_in(line)
  if item?.unit is not none and names_several(reading) {
    return Finding { line, readings: [reading], doubt: :several }
  }

  Finding { line, readings: [reading], item }
}

// An item is offered once, and only if all its lines agree on the price.
fn leave_out_repeats(edit findings: [Finding]) {
  for item in Standard.all {
    rivals = findings.filter(finding => finding.item == item)
    is_agreed = rivals.all(rival => rival.price() == rivals[0].price())
    var is_first = true
    for edit finding in findings {
      if finding.item != item { continue }
      if not is_agreed { finding.doubt = :disputed }
      if not (is_agreed and is_first) { finding.item = none }
      is_first = false
    }
  }
}

fn is_lone_amount(line: Str) -> Bool {
  is_only_an_amount(line) and price_in(line, none) is not none
}

// Whether the list has each price above its item, or was copied a column at a time.
fn has_stray_amounts(lines: [Text]) -> Bool {
  for i, line in lines {
    if is_lone_amount(line) and (i == 0 or is_lone_amount(lines[i - 1])) { return true }
  }

  false
}

// A stray amount may belong to the line above it or the one below, so either can make it a starting
// price.
fn taken_apart(passage: Passage, lines: [Text]) -> List<Finding> {
  var findings = List<Finding>()
  for i in passage.start..passage.end {
    line = lines[i]
    if not is_lone_amount(line) {
      findings.push(if i == passage.start { guess(line, passage.text) } else { Finding { line } })
      continue
    }

    var readings: List<Text> = [passage.text]
    for beside in [i - 1, i + 1] {
      if lines.get(beside) is some(words) and not words.has('$') { readings.push("{words} {line}") }
    }

    findings.push(Finding { line, readings, doubt: :stray })
  }

  findings
}

// The lines from `start` up to `end`, which are read as one.
data Passage { text: Text, start: Int, end: Int }

fn passages(lines: [Text]) -> List<Passage> {
  var all = List<Passage>()
  for i, line in lines {
    if all.last() is some(above) and runs_on(above.text, line) {
      edit last = all[all.size - 1]
      last.text.add(" {line}")
      last.end = i + 1
    } else {
      all.push(Passage { text: line, start: i, end: i + 1 })
    }
  }

  all
}

// Text from a PDF often has the price on a line of its own, or breaks in the middle of a phrase.
fn runs_on(above: Str, line: Str) -> Bool {
  (line.starts_with("$") and not above.has('$'))
    or joining_words.any(word => above.ends_with(" {word}") or "{line} ".starts_with("{word} "))
    or (above.has('$') and qualifies_a_price(line))
}

fn qualifies_a_price(line: Str) -> Bool {
  first_word = unicode.split_prefix_where(line, unicode.is_letter).0.lower_ascii()
  (dash, rest) = unicode.split_prefix_where(line, is_dash)
  first_word is "per" | "plus" | "and" | "or"
    or line.starts_with("+")
    or (not dash.is_empty() and is_only_an_amount(rest))
    or is_in_brackets(line)
}

fn is_only_an_amount(text: Str) -> Bool {
  (number, after) = leading_number(text.trim().trim_prefix("US").trim_prefix("$"))
  not number.is_empty() and after.trim_chars(punctuation) is "" | "+"
}

// "(a) Hearse (local)" starts and ends with a bracket, but isn't wholly in them.
fn is_in_brackets(line: Str) -> Bool {
  var rest = line
  while not rest.is_empty() {
    (bracketed, beyond) = cut_brackets(rest)
    if bracketed.is_empty() { return false }
    rest = beyond.trim_start_chars(punctuation)
  }

  true
}

const joining_words: List<Text> = ["and", "&", "or", "per", "to", "from", "at", "as"]

// Drops the dots that lead to a price, and leaves one plain space for each run of any kind.
fn squeeze(line: Str) -> Text {
  var text = line.replace("\u{200b}", " ").replace("…", " ").replace("_", " ")
  while text.contains("...") { text = text.replace("...", "..") }
  unicode.words(text.replace("..", " ")).filter(word => word != ".").join(" ")
}

// A package's price would be badly wrong as the price of an item that it mentions.
const signs_of_a_package: List<Text> = [
  " package",
  " direct cremation",
  " immediate burial",
  " forwarding",
  " receiving",
  " with alternative container",
  " with container",
  " with casket",
]

// The phrase that comes first wins, and of two that start together, the longer.
fn item_in(line: Str) -> Standard? {
  words = spaced_words(line)
  if signs_of_a_package.any(sign => words.contains(sign)) { return none }
  var matches = List<(Int, Int, Standard)>()
  for standard in Standard.all {
    for phrase in phrases(standard).split(',') {
      if words.find_bytes(" {phrase.trim()}") is some(at) {
        matches.push((at, -phrase.trim().size, standard))
      }
    }
  }

  matches.min_by(found => (found.0, found.1))?.2
}

table phrases(standard: Standard) -> Str {
  :basic_services => "basic service, professional service, services of funeral director"
  :washing        => "other preparation, washing, bathing, dressing"
  :embalming      => "embalm"
  :refrigeration  => "refrigerat, shelter"
  :viewing        => "viewing, visitation"
  :ceremony       => "funeral ceremony, funeral service"
  :memorial       => "memorial service"
  :graveside      => "graveside"
  :transfer       => "transfer, removal"
  :hearse         => "hearse, funeral coach, casket coach"
  :limousine      => "limo, family car"
  :cremation      => "cremation, crematory"
  :container      => "alternative container, cremation container, cremation casket"
  :urn            => "urn, cremation urn"
  :casket         => "casket, coffin"
  :rental_casket  => "rental casket, casket rental, ceremonial casket"
  :vault          => "outer burial, vault, grave liner"
  :stationery     => "register book, guest book, stationery"
  :livestream     => "livestream, live stream, webcast"
  :certificates   => "death certificate, certified cop"
  :permit         => "permit, cremation permit"
  :obituary       => "obituar"
  :officiant      => "clergy, celebrant, honorarium"
  :flowers        => "flowers, casket spray"
  :plot           => "cemetery plot, grave space"
  :grave_opening  => "opening and closing, grave opening"
  :headstone      => "headstone, marker, monument"
}

// An item that two lines are both given for.
pub fn repeated_item(findings: [Finding]) -> Standard? {
  Standard.all.first_where(standard => findings.count(finding => finding.item == standard) > 1)
}
