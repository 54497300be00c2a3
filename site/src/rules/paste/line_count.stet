// Finds a number of days, cars, copies or certificates in one line of a pasted list. The page
// multiplies a price by the number that's wanted, so it mustn't take a price for several.
import ./dashes { is_common_dash }
import ./scanning { leading_number }
import ./unit_words { is_counted_unit, is_plural_unit }

// These may come between a number and its unit, as in "10 certified copies".
const fillers: List<Text> = [
  "certified", "death", "family", "full", "consecutive", "calendar", "business", "additional",
  "extra", "or", "more", "x",
]

const several_words: List<Text> = [
  "two", "three", "four", "five", "six", "seven", "eight", "nine", "ten",
]

pub fn names_several(line: Str) -> Bool {
  // Neither the 2 of "2) Certificates" nor the 75 of "$75 day" is a count.
  unnumbered = if line.cut(')') is (marker, some(rest)) and marker.to_int() is not none {
    rest
  } else {
    line
  }

  pieces = unnumbered.split('$').list()
  has_count(pieces[0]) or pieces[1..].any(piece => has_count(leading_number(piece).1))
}

fn has_count(text: Str) -> Bool {
  words = words_and_numbers(text).filter(word => not fillers.has(word))
  for i in 1..words.size {
    (first, second) = (words[i - 1], words[i])
    if is_several(first) and is_counted_unit(second) { return true }
  }

  // The number may come last, as in "Death certificates (10)".
  words is [.., unit, number] and is_plural_unit(unit) and is_several(number)
}

fn is_several(word: Str) -> Bool {
  if several_words.has(word) { return true }
  digits = word.trim_start_chars(ascii_set(",/"))
  digits.bytes.last() is some('0'..='9')
    and digits.replace(",", "").to_float() is some(number)
    and number > 1.0
}

type CharKind = letter | numeral | gap | other

fn kind_of(char: Char) -> CharKind {
  match char {
    'a'..='z' => :letter
    '0'..='9' | ',' | '.' | '/' => :numeral
    ' ' | '(' | ')' | ':' | '+' | '×' => :gap
    else => if is_common_dash(char) { :gap } else { :other }
  }
}

// Splits "3-day" and "3days" in two, and keeps "1/2" and "1.5" whole.
fn words_and_numbers(text: Str) -> List<Text> {
  var words = List<Text>(), previous = CharKind.gap
  for char in text.lower_ascii().chars {
    kind = kind_of(char)
    if kind != :gap {
      if kind != previous { words.push("") }
      words[words.size - 1].push_char(char)
    }

    previous = kind
  }

  words
}
