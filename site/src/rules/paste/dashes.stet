// What counts as a dash in a paste. Lines and prices are read with every kind, but counts with only
// the four common ones. So "3‐day" with U+2010 isn't found to be a count.
import unicode

// Every kind, including the minus sign.
pub fn is_dash(char: Char) -> Bool { unicode.category(char) == :dash_punctuation or char == '−' }

// The hyphen, the no-break hyphen, the en dash and the em dash.
pub fn is_common_dash(char: Char) -> Bool { char is '-' | '\u{2011}' | '–' | '—' }

// After `with_usual_dashes`, these two stand for every kind.
pub const usual_dashes: List<Text> = ["-", "–"]

// Keeps each hyphen, and writes every other kind of dash as "–".
pub fn with_usual_dashes(text: Str) -> Text {
  unicode.split_where(text, char => char != '-' and is_dash(char)).join("–")
}
