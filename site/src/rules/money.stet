// Sums of money are whole numbers of cents, so nothing is ever rounded.

// A price that someone can enter is at most a million dollars.
pub type Cents = Int where 0 <= it <= 100_000_000

type Usd = Decimal(2)

// Writes "$1,250", or "$1,250.50" if there are cents.
pub fn dollars(cents: Int) -> Text {
  claim result.starts_with("$") and result[result.size - 1].is_digit()
  claim if cents % 100 == 0 {
    result == "$" + decimal_with_commas(cents / 100)
  } else {
    result == "$" + decimal_with_commas(cents / 100) + ".{cents % 100 / 10}{cents % 10}"
  }

  "${plain(cents)}"
}

// The same with no sign, for a field that has its own.
pub fn plain(cents: Int) -> Text {
  require cents >= 0

  whole = (cents / 100).with_commas()
  if cents % 100 == 0 { whole } else { "{whole}.{(cents % 100).zero_pad(2)}" }
}

// Reads an amount as a price list prints it, such as "395" or "$1,250.50".
pub fn read_amount(text: Str) -> Cents? {
  number = text.trim().trim_prefix("$").trim().trim_suffix(".")
  (whole, fraction) = number.cut('.')
  if not is_grouped_well(whole) { return none }
  if fraction is some(digits) and (digits.size > 2 or not is_digits(digits)) { return none }
  Cents.of((try Usd.read(number.replace(",", ""))).units)
}

// "12,50" could be meant as $12.50 or as $1,250, so a comma has to be followed by three digits.
fn is_grouped_well(whole: Str) -> Bool {
  groups = whole.split(',').list()
  groups.all(is_digits) and groups[1..].all(group => group.size == 3)
}

fn is_digits(text: Str) -> Bool {
  not text.is_empty() and text.bytes.all(byte => byte.is_digit())
}
