// A family checks a printed estimate by adding up its column. These prove that it comes to the
// total.
import ../estimate { Estimate, estimates_for }
import ../itemized { Subject, amount, subjects }
import ../plan { Plan }
import ../way { Line, Way }

// The rows are those of all the homes, so a column also has rows that aren't its own.
pub proof fn a_column_adds_up(plan: Plan, all: List<Estimate>, position: Int, rows: List<Subject>) {
  require identical(all, estimates_for(plan)) and 0 <= position < all.size
  require rows == subjects(all)

  spec way = all[position].chosen
  spec above = rows[..rows.size - 1]
  claim above.sum(row => amount(way, row)) == amount(way, :total)

  prove are_distinct(way.lines)
  rows_add_up_to_their_lines(way, above)

  // No line is left without a row, so the rows have every charge.
  prove every line in way.lines { above.has(:item(line.item)) }
}

spec fn are_distinct(lines: [Line]) -> Bool {
  every later in 0..lines.size {
    every earlier in 0..later { lines[earlier].item != lines[later].item }
  }
}

spec fn charged_in(rows: [Subject], lines: [Line]) -> Int {
  lines.sum(line => if rows.has(:item(line.item)) { line.charge() } else { 0 })
}

proof fn rows_add_up_to_their_lines(way: Way, rows: [Subject]) {
  require are_distinct(way.lines)
  require every row in rows { rows.count_of(row) == 1 and row != :total }
  claim rows.sum(row => amount(way, row))
    == charged_in(rows, way.lines) + if rows.has(:package) { amount(way, :package) } else { 0 }

  if rows.last() is some(last) {
    spec rest = rows[..rows.size - 1]
    rows_add_up_to_their_lines(way, rest)
    a_row_adds_its_line(rest, last, way.lines)
  }
}

proof fn a_row_adds_its_line(rows: [Subject], added: Subject, lines: [Line]) {
  require are_distinct(lines) and not rows.has(added)
  claim charged_in(rows + [added], lines)
    == charged_in(rows, lines)
      + (lines.first_where(line => added == :item(line.item))?.charge() else 0)

  if lines.size > 0 { a_row_adds_its_line(rows, added, lines[..lines.size - 1]) }
}
