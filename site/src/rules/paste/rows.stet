// Lays a paste out as the rows that the family checks. Lines that run on are read together, as a
// passage. A passage is one row, unless it has a stray amount, and then each of its lines is a row.
import unicode
import ./dashes { is_dash }
import ./line_price { has_amount }
import ./scanning { cut_brackets, leading_number, punctuation }

// A row's price is read from `readings`, which can have more words than it shows. There are none if
// it has no price of its own.
pub data Row { shown: Text, readings: List<Text> = [], is_stray: Bool = false }

// Lines with no price are kept, since they may qualify one in a way that only a person would see.
pub fn rows_of(text: Str) -> List<Row> {
  lines = text.lines().map(squeeze).filter(line => not line.is_empty())
  has_strays = has_stray_amounts(lines)
  var rows = List<Row>()
  for passage in passages(lines) {
    if has_strays and lines[passage.start..passage.end].any(is_lone_amount) {
      for i in passage.start..passage.end { rows.push(row_for_line(lines, i, passage)) }
    } else {
      rows.push(opening_row(passage.text, passage))
    }
  }

  rows
}

// The row that a passage opens with is priced by all of the passage.
fn opening_row(shown: Str, passage: Passage) -> Row {
  if has_amount(shown) { Row { shown, readings: [passage.text] } } else { Row { shown } }
}

// Drops the dots that lead to a price, and leaves one plain space for each run of any kind.
fn squeeze(line: Str) -> Text {
  var text = line.replace("\u{200b}", " ").replace("…", " ").replace("_", " ")
  while text.contains("...") { text = text.replace("...", "..") }
  unicode.words(text.replace("..", " ")).filter(word => word != ".").join(" ")
}

// The lines from `start` up to `end`, which are read as one.
data Passage { text: Text, start: Int, end: Int }

fn passages(lines: [Text]) -> List<Passage> {
  var all = List<Passage>()
  for i, line in lines {
    if all.last() is some(above) and runs_on(above.text, line) {
      edit last = all[all.size - 1]
      last.text.add(" {line}")
      last.end = i + 1
    } else {
      all.push(Passage { text: line, start: i, end: i + 1 })
    }
  }

  all
}

pub const joining_words: List<Text> = ["and", "&", "or", "per", "to", "from", "at", "as"]

// Text from a PDF often has the price on a line of its own, or breaks in the middle of a phrase.
fn runs_on(above: Str, line: Str) -> Bool {
  (line.starts_with("$") and not above.has('$'))
    or joining_words.any(word => above.ends_with(" {word}") or "{line} ".starts_with("{word} "))
    or (above.has('$') and qualifies_a_price(line))
}

fn qualifies_a_price(line: Str) -> Bool {
  first_word = unicode.split_prefix_where(line, unicode.is_letter).0.lower_ascii()
  first_word is "per" | "plus" | "and" | "or"
    or line.starts_with("+")
    or ends_a_range(line)
    or is_in_brackets(line)
}

// A dash and a figure, as in "– $12,000" or "- 12,000". A page number such as "- 2 -" isn't one.
fn ends_a_range(line: Str) -> Bool {
  (dash, rest) = unicode.split_prefix_where(line, is_dash)
  not dash.is_empty() and is_figure(rest)
}

// A number and no words, with or without a $ sign.
fn is_figure(text: Str) -> Bool {
  (number, after) = leading_number(text.trim().trim_prefix("US").trim_prefix("$"))
  not number.is_empty() and after.trim_chars(punctuation) is "" | "+"
}

// "(a) Hearse (local)" starts and ends with a bracket, but isn't wholly in them.
fn is_in_brackets(line: Str) -> Bool {
  var rest = line
  while not rest.is_empty() {
    (bracketed, beyond) = cut_brackets(rest)
    if bracketed.is_empty() { return false }
    rest = beyond.trim_start_chars(punctuation)
  }

  true
}

// "$95" is one, but "95" isn't, since an amount needs its $ sign.
fn is_lone_amount(line: Str) -> Bool { is_figure(line) and has_amount(line) }

// Whether the list has each price above its item, or was copied a column at a time. If so, every
// lone amount in it is a stray.
fn has_stray_amounts(lines: [Text]) -> Bool {
  for i, line in lines {
    if is_lone_amount(line) and (i == 0 or is_lone_amount(lines[i - 1])) { return true }
  }

  false
}

// For line `i`, in a passage that has a stray.
fn row_for_line(lines: [Text], i: Int, passage: Passage) -> Row {
  line = lines[i]
  if not is_lone_amount(line) {
    return if i == passage.start { opening_row(line, passage) } else { Row { shown: line } }
  }

  // A stray may belong to the line above it or the one below, so either can make it a starting
  // price.
  var readings: List<Text> = [passage.text]
  for beside in [i - 1, i + 1] {
    if lines.get(beside) is some(words) and not words.has('$') { readings.push("{words} {line}") }
  }

  Row { shown: line, readings, is_stray: true }
}
