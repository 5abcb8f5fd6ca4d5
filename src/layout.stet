// Lays out the combined index as text.
import ./headings { Heading }
import ./index { Index }
import ./pages

// Each entry takes one line, and a blank line comes before each new letter.
pub fn lay_out(combined: Index) -> Text {
  var text = "", section: Text? = none
  for heading in headings.in_filing_order(headings.with_parents(combined.runs.keys()).keys()) {
    if heading.size == 1 {
      letter = initial(heading[0])
      if section is some(previous) and previous != letter { text.add("\n") }
      section = letter
    } else {
      text.add("{"  ".repeat(heading.size - 1)}- ")
    }

    text.add(heading[heading.size - 1])
    if combined.runs.get(heading) is some(runs) { text.add(", {pages.describe(runs)}") }
    text.add("\n")
  }

  text
}

// Names that don't begin with a letter make one section.
fn initial(name: Str) -> Text {
  words = headings.words(name)
  if words.first() is some(word) and not word.is_number() { word.text.first_chars(1) } else { "" }
}
