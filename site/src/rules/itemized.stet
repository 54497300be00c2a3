// The rows of an itemized estimate. Every home gets the same ones, so that they can be read across.
import ./estimate { Estimate }
import ./items { Item }
import ./money { dollars }
import ./quote { Line, Quote }
import ./verdict

pub type Subject = package | item(Item) | total
pub type Tone = charged | included | missing | absent
pub data Cell { text: Text, note: Text = "", tone: Tone = :charged }

pub fn subjects(all: [Estimate]) -> List<Subject> {
  claim every estimate in all {
    every line in estimate.chosen.lines { result.has(:item(line.item)) }
  }

  var rows = List<Subject>()
  if all.any(estimate => estimate.chosen.package is not none) { rows.push(:package) }
  rows.append(items.in_order(every_item(all)).map(item => Subject.item(item)))
  rows.push(:total)
  rows
}

fn every_item(all: [Estimate]) -> List<Item> {
  claim every estimate in all {
    every line in estimate.chosen.lines { result.has(line.item) }
  }

  Set.of(all.flat_map(estimate => estimate.chosen.lines).map(line => line.item)).keys()
}

// The cell that names a row.
pub fn heading(subject: Subject, wishes: Map<Item, items.Count>) -> Cell {
  match subject {
    :package => Cell { text: "Package" }
    :total => Cell { text: "Total" }
    :item(item) => {
      var notes = List<Text>()
      if item.unit() is not none { notes.push(item.quantity(wishes.get(item) else 1)) }
      if item.group() == :required { notes.push("required") }
      if item.is_outside() { notes.push("outside cost") }
      Cell { text: item.label(), note: notes.join(", ") }
    }
  }
}

pub fn cell(quote: Quote, subject: Subject) -> Cell {
  match subject {
    :package => {
      package = quote.package else return Cell { text: "None used", tone: :absent }
      Cell { text: dollars(package.price), note: package.name }
    }
    :item(item) =>
      line_cell(quote.line(item) else return Cell { text: "No such fee", tone: :absent })
    :total => Cell {
      text: verdict.total_text(quote),
      note: if quote.is_complete() { "" } else { "incomplete" },
      tone: if quote.is_complete() { :charged } else { :missing },
    }
  }
}

fn line_cell(line: Line) -> Cell {
  if line.extra() == 0 { return Cell { text: "In the package", tone: :included } }
  text: Text = match line.price {
    :exactly(0) => "No charge"
    :exactly(_) => dollars(line.charge())
    :starting_at(_) => "from {dollars(line.charge())}"
    :unlisted => "No price"
    :not_offered => if line.included > 0 { "No more offered" } else { "Not offered" }
  }

  Cell { text, note: working(line), tone: if line.is_gap() { :missing } else { :charged } }
}

// Shows how a charge for several was worked out.
fn working(line: Line) -> Text {
  each = if line.price.amount() is some(cents) { " × {dollars(cents)}" } else { "" }
  if line.included > 0 {
    return "{line.included} in the package, {line.extra()} more{each}"
  }

  if line.count > 1 and not each.is_empty() { "{line.count}{each}" } else { "" }
}
