// The rows of an itemized estimate. Every home gets the same ones, so that they can be read across.
import ./estimate { Estimate }
import ./items { Item }
import ./money { dollars }
import ./plan { Plan }
import ./verdict
import ./way { Line, Way }
import ./wording

pub type Subject = package | item(Item) | total
pub type Tone = charged | included | missing | absent
pub data Cell { text: Text, note: Text = "", tone: Tone = :charged }

pub fn subjects(all: [Estimate]) -> List<Subject> {
  claim every estimate in all {
    every line in estimate.chosen.lines { result.has(:item(line.item)) }
  }

  claim if any estimate in all { estimate.chosen.package is not none } { result.has(:package) }
  claim result.last() == :total
  claim every subject in result { result.count_of(subject) == 1 }

  var rows = List<Subject>()
  if all.any(estimate => estimate.chosen.package is not none) { rows.push(:package) }
  ordered = items.in_order(every_item(all)).sorted_by(item => is_paid_outside(all, item))
  proof an_item_has_one_row(ordered)
  rows.append(ordered.map(item => Subject.item(item)))
  rows.push(:total)
  rows
}

// What comes from another seller moves down to the outside costs.
fn is_paid_outside(all: [Estimate], item: Item) -> Bool {
  all.any(estimate => estimate.chosen.line(item)?.is_paid_outside() == true)
}

proof fn an_item_has_one_row(ordered: [Item]) {
  claim every subject: Subject {
    ordered.map(item => Subject.item(item)).count_of(subject)
      == if subject is :item(item) { ordered.count_of(item) } else { 0 }
  }

  if ordered.size > 0 { an_item_has_one_row(ordered[..ordered.size - 1]) }
}

fn every_item(all: [Estimate]) -> List<Item> {
  claim every estimate in all {
    every line in estimate.chosen.lines { result.has(line.item) }
  }

  claim every item in result { result.count_of(item) == 1 }

  Set.of(all.flat_map(estimate => estimate.chosen.lines).map(line => line.item)).keys()
}

// The cell that names a row.
pub fn heading(subject: Subject, plan: Plan) -> Cell {
  match subject {
    :package => Cell { text: "Package" }
    :total => Cell { text: "Total" }
    :item(item) => {
      var notes = List<Text>()
      if item.unit() is not none { notes.push(item.quantity(plan.wishes.get(item) else 1)) }
      if item.group() == :required { notes.push("required") }
      if item.is_outside() or plan.other_seller_price(item) is not none {
        notes.push("outside cost")
      }

      Cell { text: item.label(), note: notes.join(", ") }
    }
  }
}

// The amount that belongs in a cell. proofs/columns.stet proves that these add up.
pub spec fn amount(way: Way, subject: Subject) -> Int {
  match subject {
    :package => way.package?.price else 0
    :item(item) => way.line(item)?.charge() else 0
    :total => way.total()
  }
}

// Whether a cell's amount might turn out to be more.
spec fn is_open(way: Way, subject: Subject) -> Bool {
  match subject {
    :package => way.package?.is_firm == false
    :item(item) => way.line(item) is some(line) and line.is_gap()
    :total => not way.is_complete()
  }
}

// A cell has words in place of a figure only if it adds nothing, and a bare figure only if it's
// firm.
spec fn shows(text: Str, cents: Int, is_open: Bool) -> Bool {
  if not text.has('$') { return cents == 0 }
  if not is_open { return text == dollars(cents) }
  text == "from {dollars(cents)}" or text == "at least {dollars(cents)}"
}

pub fn cell(way: Way, subject: Subject) -> Cell {
  claim shows(result.text, amount(way, subject), is_open(way, subject))
  claim (result.tone == :missing) == is_open(way, subject)

  match subject {
    :package => {
      package = way.package else return Cell { text: "None used", tone: :absent }
      Cell {
        text: wording.price_text(package.listed()),
        note: package.name,
        tone: if package.is_firm { :charged } else { :missing },
      }
    }
    :item(item) => line_cell(way.line(item) else return absent_cell(item))
    :total => Cell {
      text: verdict.total_text(way),
      note: if way.is_complete() { "" } else { "incomplete" },
      tone: if way.is_complete() { :charged } else { :missing },
    }
  }
}

// For a row that only other homes need.
fn absent_cell(item: Item) -> Cell {
  Cell { text: if item == items.embalming { "Not required" } else { "No such fee" }, tone: :absent }
}

fn line_cell(line: Line) -> Cell {
  claim shows(result.text, line.charge(), line.is_gap())
  claim (result.tone == :missing) == line.is_gap()

  spec is_within_allowance = line.allowance is some(allowance)
    and line.price is :exactly(cents)
    and line.extra() * cents <= allowance
  claim (result.text == "In the package") == (line.included == line.count or is_within_allowance)
  claim (result.text == "No charge")
    == (line.included < line.count and line.price == :exactly(0) and line.allowance is none)

  if line.is_covered() {
    return Cell { text: "In the package", note: note(line), tone: :included }
  }

  text: Text = match line.price {
    :exactly(0) => "No charge"
    :exactly(_) => dollars(line.charge())
    :starting_at(_) => "from {dollars(line.charge())}"
    :unlisted => "No price"
    :not_offered => if line.included > 0 { "No more offered" } else { "Not offered" }
  }

  Cell { text, note: note(line), tone: if line.is_gap() { :missing } else { :charged } }
}

fn note(line: Line) -> Text {
  claim if line.source is :model(name) { result.starts_with(name) }
  claim if line.source == :other_seller { result == "from another seller" }
  claim if line.is_for_viewing and line.source == :list { result == "required for a viewing" }

  if line.source == :other_seller { return "from another seller" }
  shown: Text = if line.is_for_viewing { "required for a viewing" } else { working(line) }
  :model(name) = line.source else return shown
  if shown.is_empty() { name } else { "{name}, {shown}" }
}

// Shows how a charge was worked out, if it has an allowance or is for several.
fn working(line: Line) -> Text {
  if line.extra() == 0 { return "" }
  if line.allowance is some(cents) { return allowance_working(line, dollars(cents)) }
  each = if line.price.amount() is some(cents) { " × {dollars(cents)}" } else { "" }
  if line.included > 0 {
    return "{line.included} in the package, {line.extra()} more{each}"
  }

  if line.count > 1 and not each.is_empty() { "{line.count}{each}" } else { "" }
}

fn allowance_working(line: Line, allowance: Str) -> Text {
  if line.price.amount() is none { return "with an allowance of {allowance}" }
  price = wording.price_text(line.price)
  "{price} {if line.is_covered() { "within" } else { "less" }} the {allowance} allowance"
}
