// Builds one entry from its text, or says why it can't be read.
import ./citations { Volume }
import ./entry_parts { Parts }
import ./headings { Heading }
import ./page_search { find_pages }
import ./pages { Run }
import ./see_words { Kind, find_see }
import ./source { Place, Unreadable }
import ./stray_pages

pub data Reference { kind: Kind, target: Heading }

pub data Entry {
  place: Place,
  heading: Heading,
  inherited: Size,       // This many of the heading's names come from the lines above.
  has_own_period: Bool,  // The heading ends with a period that can't be a sentence's.
  runs: List<Run>,
  references: List<Reference>,
} where heading.size > 0 and inherited <= heading.size

// `parent` is empty for a main entry. A subentry with no name, such as "- see also Dams", belongs
// to its parent.
pub fn parse(text: Str, parent: Heading, volume: Volume, place: Place) -> Entry {
  claim if succeeds { citations.fit_in(result.runs, volume) }

  headings.check_braces(text)
  parts = entry_parts.cut(text, volume)
  check_parts(parts, volume)

  name = parts.name()
  Entry {
    place,
    heading: if name.is_empty() and not parent.is_empty() {
      parent
    } else {
      parent + headings.parse(name)
    },
    inherited: parent.size,
    has_own_period: parts.has_own_period(),
    runs: citations.parse(parts.pages, volume),
    references: parse_references(parts.references, volume),
  }
}

const braces_hint = "if it's part of a heading, put that in braces"

pub const words_before_see = "only \"also\" can come between a page and \"see\": take the words out, or put a heading in braces"

// Refuses an entry that may have been cut in the wrong place. Only the first reason is given.
fn check_parts(parts: Parts, volume: Volume) {
  if parts.has_see_in_brackets {
    fail Unreadable { why: "a reference can be in parentheses, but not in square brackets" }
  }

  if stray_pages.find_split_number(parts.heading, parts.pages) is some(number) {
    fail Unreadable {
      why: "\"{number}\" may be one number: put a space before a page, or {braces_hint}",
    }
  }

  name = parts.name()
  if stray_pages.find_final_page(name, parts.pages, volume) is some(page) {
    fail Unreadable { why: "\"{page}\" may be a page: put a comma before it, or {braces_hint}" }
  }

  if parts.has_only_references() and stray_pages.has_words_after_page(name, volume) {
    fail Unreadable { why: words_before_see }
  }

  check_no_named_issue(name)
}

fn check_no_named_issue(name: Str) {
  if stray_pages.has_named_issue(name) {
    fail Unreadable {
      why: "\"{name}\" may have an issue and a page: cite the issue by its number, or {braces_hint}",
    }
  }
}

// Reads "see A; B", "see A; see also B" or "See A. See also B".
fn parse_references(text: Str, volume: Volume) -> List<Reference> {
  var references = List<Reference>(), kind = Kind.see
  for piece in headings.split_unbraced(text, ";").flat_map(part => see_words.sentences(part)) {
    if piece.is_empty() { continue }
    var target_at = 0
    if find_see(piece) is some(see) and see.start == 0 {
      kind = see.kind
      target_at = see.end
    }

    target = piece[target_at..].trim()
    if find_pages(target, volume) is not none {
      fail Unreadable {
        why: "\"{target}\" has pages but follows \"see\": move them, or {braces_hint}",
      }
    }

    check_no_named_issue(target)
    references.push(Reference { kind, target: headings.parse(target) })
  }

  references
}
