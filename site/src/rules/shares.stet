// Where the money in a way of buying goes.
import ./way { Line, Way }

pub table Share | label: Str {
  package       | "Package"
  required      | "Required fees"
  separate      | "Items bought separately"
  outside       | "Outside costs"
}

pub fn amount(way: Way, share: Share) -> Int {
  if share == :package { return way.package_price() }
  way.lines.sum(line => if share_of(line) == share { line.charge() } else { 0 })
}

pub fn has_gap(way: Way, share: Share) -> Bool {
  if share == :package { return way.has_starting_package() }
  way.lines.any(line => share_of(line) == share and line.is_gap())
}

fn share_of(line: Line) -> Share {
  if line.is_paid_outside() { return :outside }
  if line.item.group() == :required { :required } else { :separate }
}

pub proof fn the_shares_add_up(way: Way) {
  claim amount(way, :package)
      + amount(way, :required)
      + amount(way, :separate)
      + amount(way, :outside)
    == way.total()
}

pub proof fn some_share_shows_each_gap(way: Way) {
  claim way.is_complete()
    == not (has_gap(way, :package)
      or has_gap(way, :required)
      or has_gap(way, :separate)
      or has_gap(way, :outside))
}
