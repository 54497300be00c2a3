// Where the money in a quote goes.
import ./quote { Line, Quote }

pub table Share | label: Str {
  package       | "Package"
  required      | "Required fees"
  separate      | "Items bought separately"
  outside       | "Outside costs"
}

pub fn amount(quote: Quote, share: Share) -> Int {
  if share == :package { return quote.package_price() }
  quote.lines.sum(line => if share_of(line) == share { line.charge() } else { 0 })
}

pub fn has_gap(quote: Quote, share: Share) -> Bool {
  if share == :package { return quote.has_starting_package() }
  quote.lines.any(line => share_of(line) == share and line.is_gap())
}

fn share_of(line: Line) -> Share {
  if line.is_paid_outside() { return :outside }
  if line.item.group() == :required { :required } else { :separate }
}

pub proof fn the_shares_add_up(quote: Quote) {
  claim amount(quote, :package)
      + amount(quote, :required)
      + amount(quote, :separate)
      + amount(quote, :outside)
    == quote.total()
}

pub proof fn some_share_shows_each_gap(quote: Quote) {
  claim quote.is_complete()
    == not (has_gap(quote, :package)
      or has_gap(quote, :required)
      or has_gap(quote, :separate)
      or has_gap(quote, :outside))
}
