// Ways to cut up pasted text, which know nothing of items or prices.
import unicode

// Lower-case words with a space on each side, so that "urn" isn't found in "return".
pub fn spaced_words(line: Str) -> Text {
  lower = line.lower_ascii()
  words = unicode.split_where(lower, char => not unicode.is_letter(char))
  " {words.filter(word => not word.is_empty()).join(" ")} "
}

const amount_bytes = ascii_set("0123456789,.")

// Splits text into the number that it starts with, and what follows.
pub fn leading_number(text: Str) -> (Str, Str) {
  trimmed = text.trim()
  end = trimmed.bytes.skip(0, amount_bytes)
  (trimmed[..end].trim_end_chars(ascii_set(",.")), trimmed[end..])
}

pub const punctuation = ascii_set(".,;:* ")

// Splits text into the part in brackets that it starts with, if any, and what follows.
pub fn cut_brackets(text: Str) -> (Str, Str) {
  var depth = 0
  for i, byte in text.bytes {
    if byte is '(' | '[' | '{' {
      depth += 1
    } else if depth == 0 {
      return (text[..i], text[i..])
    } else if byte is ')' | ']' | '}' {
      depth -= 1
    }
  }

  (text, "")
}
