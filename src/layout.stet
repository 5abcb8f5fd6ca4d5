// Lays out the combined index as text.
import ./headings { Heading }
import ./index { Index }
import ./pages

// Each entry takes one line, and a blank line comes before each new letter.
pub fn lay_out(combined: Index) -> Text {
  targets = targets_by_heading(combined)
  shown = combined.real.union(headings.with_parents(targets.keys()))

  var text = "", section: Text? = none
  for heading in headings.in_filing_order(shown.keys()) {
    if heading.size == 1 {
      letter = initial(heading[0])
      if section is some(previous) and previous != letter { text.add("\n") }
      section = letter
    } else {
      text.add("{"  ".repeat(heading.size - 1)}- ")
    }

    text.add(heading[heading.size - 1])
    if combined.runs.get(heading) is some(runs) { text.add(", {pages.describe(runs)}") }
    if targets.get(heading) is some(ends) {
      text.add(if combined.runs.has(heading) { "; " } else { ", " })
      text.add(if combined.real.has(heading) { "see also " } else { "see " })
      text.add(headings.in_filing_order(ends.keys()).map(end => headings.describe(end)).join("; "))
    }

    text.add("\n")
  }

  text
}

// Leaves out a reference from a heading to itself, which joining two headings often makes.
fn targets_by_heading(combined: Index) -> Map<Heading, Set<Heading>> {
  var targets = Map<Heading, Set<Heading>>()
  for outcome in combined.outcomes {
    for end in outcome.ends {
      if end != outcome.link.from { targets.get_or_insert(outcome.link.from, Set()).add(end) }
    }
  }

  targets
}

// Names that don't begin with a letter make one section.
fn initial(name: Str) -> Text {
  words = headings.words(name)
  if words.first() is some(word) and not word.is_number() { word.text.first_chars(1) } else { "" }
}
