// Lays out the combined index as text.
import ./headings { Heading }
import ./index { Index }
import ./pages { Run }

// One line of the index, which may have a blank line above it.
pub data Row {
  starts_section: Bool,
  heading: Heading,
  runs: List<Run>,
  is_real: Bool,
  targets: List<Heading>,
} where heading.size > 0

pub spec fn printed(row: Row) -> [u8] {
  depth = row.heading.size - 1
  gap = if row.starts_section { "\n".bytes } else { [] }
  indent = if depth == 0 { [] } else { "  ".repeat(depth) + "- " }
  cited = if row.runs.is_empty() { [] } else { ", " + pages.written(row.runs) }
  gap + indent + row.heading[depth] + cited + printed_references(row) + "\n"
}

spec fn printed_references(row: Row) -> [u8] {
  if row.targets.is_empty() { return [] }
  mark = if row.runs.is_empty() { ", " } else { "; " }
  words = if row.is_real { "see also " } else { "see " }
  mark + words + row.targets.map(target => target.join(" -- ")).join("; ")
}

// Each entry takes one line, and a blank line comes before each new letter.
pub fn lay_out(combined: Index) -> Text { print(rows_of(combined)) }

fn print(rows: [Row]) -> Text {
  claim result == rows.flat_map(row => printed(row))

  var text = ""
  for row in rows { print_row(edit text, row) }
  text
}

fn print_row(edit text: Text, row: Row) {
  claim text == old text + printed(row)

  depth = row.heading.size - 1
  if row.starts_section { text.add("\n") }
  if depth > 0 { text.add("{"  ".repeat(depth)}- ") }
  text.add(row.heading[depth])
  if not row.runs.is_empty() { text.add(", {pages.describe(row.runs)}") }
  if not row.targets.is_empty() {
    text.add(if row.runs.is_empty() { ", " } else { "; " })
    text.add(if row.is_real { "see also " } else { "see " })
    text.add(row.targets.map(target => headings.describe(target)).join("; "))
  }

  text.add("\n")
}

fn rows_of(combined: Index) -> List<Row> {
  targets = targets_by_heading(combined)
  shown = combined.real.union(headings.with_parents(targets.keys()))

  var rows = List<Row>(), section: Text? = none
  for heading in headings.in_filing_order(shown.keys()) {
    var starts_section = false
    if heading.size == 1 {
      letter = initial(heading[0])
      starts_section = section is some(previous) and previous != letter
      section = letter
    }

    rows.push(Row {
      starts_section,
      heading,
      runs: combined.runs.get(heading) else [],
      is_real: combined.real.has(heading),
      targets: if targets.get(heading) is some(ends) {
        headings.in_filing_order(ends.keys())
      } else {
        []
      },
    })
  }

  rows
}

// Leaves out a reference from a heading to itself, which joining two headings often makes.
fn targets_by_heading(combined: Index) -> Map<Heading, Set<Heading>> {
  var targets = Map<Heading, Set<Heading>>()
  for outcome in combined.outcomes {
    for end in outcome.ends {
      if end != outcome.link.from { targets.get_or_insert(outcome.link.from, Set()).add(end) }
    }
  }

  targets
}

// Names that don't begin with a letter make one section.
fn initial(name: Str) -> Text {
  words = headings.words(name)
  if words.first() is some(word) and not word.is_number() { word.text.first_chars(1) } else { "" }
}
