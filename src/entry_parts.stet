// Cuts an entry's text into its heading, its pages and its references. Nothing is refused here.
import unicode
import ./citations { Volume }
import ./headings { loose_punctuation }
import ./page_search { ends_with_digit, find_pages }
import ./see_words { find_see }
import ./source

// Any of the texts may be empty.
pub data Parts {
  heading: Str,  // This still has the punctuation that sets it off from what follows.
  pages: Str,
  references: Str,  // This begins with its "see", and has lost any parentheses around it.
  has_see_in_brackets: Bool,
}

pub fn cut(text: Str, volume: Volume) -> Parts {
  see_at = find_see(text)?.start else text.size
  (before_see, referred) = (text[..see_at], text[see_at..])
  cited = before_see.trim_suffix("(").trim()
  pages_at = find_pages(cited.trim_suffix("."), volume) else cited.size
  Parts {
    heading: cited[..pages_at],
    pages: cited[pages_at..],
    references: if before_see.ends_with("(") {
      referred.trim_suffix(".").trim_suffix(")")
    } else {
      referred
    },
    has_see_in_brackets: before_see.ends_with("[") and not referred.is_empty(),
  }
}

pub fn Parts.has_only_references(self) -> Bool { @pages.is_empty() and not @references.is_empty() }

// True if a period comes just before the "see", where it may end a sentence and not the name.
fn Parts.ends_sentence(self) -> Bool { @has_only_references() and @heading.ends_with(".") }

// Returns the heading without the punctuation around it. A period that's in doubt stays, for
// periods.stet to settle. But braces say where a name ends, so one after them is the sentence's.
pub fn Parts.name(self) -> Str {
  is_past_braces = @ends_sentence() and @heading.ends_with("}.")
  typed = if is_past_braces { @heading.trim_suffix(".") } else { @heading.trim_end() }
  without_final_dash(typed).trim_chars(loose_punctuation)
}

// True if the name ends with a period that can't be a sentence's.
pub fn Parts.has_own_period(self) -> Bool {
  name = @name()
  name.ends_with(".}") or (name.ends_with(".") and not @ends_sentence())
}

// A dash may set a heading off from what follows, but the one in "1920-" is part of its dates.
fn without_final_dash(text: Str) -> Str {
  (stem, dashes) = unicode.split_suffix_where(text, source.is_dash)
  if ends_with_digit(stem) and dashes is "-" | "–" { text } else { stem }
}
