// Guesses at the prices in text that was copied from a price list. They're only guesses, so the
// page has the family look them over before any is saved.
//
// The text is laid out as rows, each row gets a guess of its own, and then the rows that name the
// same item are compared.
import ../items { Standard }
import ../price { Price }
import ./line_count { names_several }
import ./line_item { item_in }
import ./line_price { price_in }
import ./rows { Row, rows_of }

// Why a line starts as left out.
pub table Doubt | note: Str {
  several       | "This may be the price of several. Please enter the price of one by hand."
  stray         | "This paste has prices apart from their items. Please choose the item that this is for."
  disputed      | "Another line gives this item a different price. Please choose one."
}

// A line of the list. Its price comes from `readings`, which are the ways that it may have been
// meant. `item` is none if it has no price, if there's no telling what that's for, or if there's a
// doubt.
pub data Finding {
  line: Text,
  readings: List<Text> = [],
  item: Standard? = none,
  doubt: Doubt? = none,
}

// This isn't stored, since it can change when the family chooses another item.
pub fn Finding.price(self) -> Price? {
  most_cautious(@readings.filter_map(text => price_in(text, @item)))
}

// The lowest amount wins. At the same amount a starting price wins, since false sorts first.
fn most_cautious(prices: [Price]) -> Price? {
  prices.min_by(price => {
    is_firm = price is :exactly(_)
    (price.least(), is_firm)
  })
}

pub fn read_list(text: Str) -> List<Finding> {
  var findings = rows_of(text).map(finding_for)
  for item in Standard.all { offer_once(edit findings, item) }
  findings
}

fn finding_for(row: Row) -> Finding {
  Row { shown: line, readings, is_stray } = row
  if readings.is_empty() { return Finding { line } }
  if is_stray { return Finding { line, readings, doubt: :stray } }
  item = item_in(line)
  if item?.unit is not none and readings.any(text => names_several(text)) {
    return Finding { line, readings, doubt: :several }
  }

  Finding { line, readings, item }
}

// Only the first line for an item keeps it, and not even that one if another has a different price.
fn offer_once(edit findings: [Finding], item: Standard) {
  first = findings.find_where(finding => finding.item == item) else return
  price = findings[first].price()
  is_disputed = findings[first + 1..].any(other => other.item == item and other.price() != price)
  for i, edit finding in findings {
    if finding.item != item { continue }
    if is_disputed { finding.doubt = :disputed }
    if is_disputed or i > first { finding.item = none }
  }
}

// An item that two lines are both given for.
pub fn repeated_item(findings: [Finding]) -> Standard? {
  Standard.all.first_where(standard => findings.count(finding => finding.item == standard) > 1)
}
