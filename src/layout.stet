// Lays out the combined index as text.
import ./headings
import ./index { Index }
import ./listing { Row }
import ./pages

pub spec fn printed(row: Row) -> [u8] {
  depth = row.heading.size - 1
  gap = if row.starts_section { "\n".bytes } else { [] }
  indent = if depth == 0 { [] } else { "  ".repeat(depth) + "- " }
  cited = if row.runs.is_empty() { [] } else { ", " + pages.written(row.runs) }
  gap + indent + row.heading[depth] + cited + printed_references(row) + "\n"
}

spec fn printed_references(row: Row) -> [u8] {
  if row.targets.is_empty() { return [] }
  mark = if row.runs.is_empty() { ", " } else { "; " }
  words = if row.is_real { "see also " } else { "see " }
  mark + words + row.targets.map(target => target.join(" -- ")).join("; ")
}

// Each entry takes one line, and a blank line comes before each new letter.
pub fn lay_out(combined: Index) -> Text {
  claim any rows: List<Row> {
    listing.shows(rows, combined) and result == rows.flat_map(row => printed(row))
  }

  print(listing.rows_of(combined))
}

fn print(rows: [Row]) -> Text {
  claim result == rows.flat_map(row => printed(row))

  var text = ""
  for row in rows { print_row(edit text, row) }
  text
}

fn print_row(edit text: Text, row: Row) {
  claim text == old text + printed(row)

  depth = row.heading.size - 1
  if row.starts_section { text.add("\n") }
  if depth > 0 { text.add("{"  ".repeat(depth)}- ") }
  text.add(row.heading[depth])
  if not row.runs.is_empty() { text.add(", {pages.describe(row.runs)}") }
  if not row.targets.is_empty() {
    text.add(if row.runs.is_empty() { ", " } else { "; " })
    text.add(if row.is_real { "see also " } else { "see " })
    text.add(row.targets.map(target => headings.describe(target)).join("; "))
  }

  text.add("\n")
}
