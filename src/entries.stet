// Takes one entry apart into its heading, its pages and its references.
import unicode
import ./citations { Volume }
import ./headings { Heading, loose_punctuation }
import ./page_search { ends_with_digit, find_pages }
import ./pages { Run }
import ./see_words { Kind, find_see }
import ./source { Place, Unreadable }
import ./stray_pages

pub data Reference { kind: Kind, target: Heading }

pub data Entry {
  place: Place,
  heading: Heading,
  inherited: Size,       // This many of the heading's names come from the lines above.
  has_own_period: Bool,  // The heading ends with a period that can't be a sentence's.
  runs: List<Run>,
  references: List<Reference>,
} where heading.size > 0 and inherited <= heading.size

const braces_hint = "if it's part of a heading, put that in braces"

// `parent` is empty for a main entry. A subentry with no name, such as "- see also Dams", belongs
// to its parent.
pub fn parse(text: Str, parent: Heading, volume: Volume, place: Place) -> Entry {
  claim if succeeds { citations.fit_in(result.runs, volume) }

  headings.check_braces(text)
  see_at = find_see(text)?.start else text.size
  if see_at < text.size and text[..see_at].ends_with("[") {
    fail Unreadable { why: "a reference can be in parentheses, but not in square brackets" }
  }

  is_in_parentheses = text[..see_at].ends_with("(")
  cited = text[..see_at].trim_suffix("(").trim()
  referred = text[see_at..]

  pages_at = find_pages(cited.trim_suffix("."), volume) else cited.size
  typed = cited[..pages_at].trim_end()
  ends_sentence = typed == cited and not referred.is_empty() and typed.ends_with(".")

  // Braces say where the name ends, so a period after them is the sentence's.
  is_past_braces = ends_sentence and typed.ends_with("}.")
  name = without_final_dash(if is_past_braces { typed.trim_suffix(".") } else { typed })
    .trim_chars(loose_punctuation)
  if stray_pages.find_split_number(cited[..pages_at], cited[pages_at..]) is some(number) {
    fail Unreadable {
      why: "\"{number}\" may be one number: put a space before a page, or {braces_hint}",
    }
  }

  if stray_pages.find_final_page(name, cited[pages_at..], volume) is some(page) {
    fail Unreadable { why: "\"{page}\" may be a page: put a comma before it, or {braces_hint}" }
  }

  if pages_at == cited.size
      and not referred.is_empty()
      and stray_pages.has_words_after_page(name, volume) {
    fail Unreadable { why: words_before_see }
  }

  check_no_named_issue(name)

  Entry {
    place,
    heading: if name.is_empty() and not parent.is_empty() {
      parent
    } else {
      parent + headings.parse(name)
    },
    inherited: parent.size,
    has_own_period: name.ends_with(".}") or (name.ends_with(".") and not ends_sentence),
    runs: citations.parse(cited[pages_at..], volume),
    references: parse_references(
      if is_in_parentheses { referred.trim_suffix(".").trim_suffix(")") } else { referred },
      volume,
    ),
  }
}

// A dash may set a heading off from what follows, but the one in "1920-" is part of its dates.
fn without_final_dash(text: Str) -> Str {
  (stem, dashes) = unicode.split_suffix_where(text, source.is_dash)
  if ends_with_digit(stem) and dashes is "-" | "–" { text } else { stem }
}

fn check_no_named_issue(name: Str) {
  if stray_pages.has_named_issue(name) {
    fail Unreadable {
      why: "\"{name}\" may have an issue and a page: cite the issue by its number, or {braces_hint}",
    }
  }
}

pub const words_before_see = "only \"also\" can come between a page and \"see\": take the words out, or put a heading in braces"

// Reads "see A; B", "see A; see also B" or "See A. See also B".
fn parse_references(text: Str, volume: Volume) -> List<Reference> {
  var references = List<Reference>(), kind = Kind.see
  for piece in headings.split_unbraced(text, ";").flat_map(part => see_words.sentences(part)) {
    if piece.is_empty() { continue }
    var target_at = 0
    if find_see(piece) is some(see) and see.start == 0 {
      kind = see.kind
      target_at = see.end
    }

    target = piece[target_at..].trim()
    if find_pages(target, volume) is not none {
      fail Unreadable {
        why: "\"{target}\" has pages but follows \"see\": move them, or {braces_hint}",
      }
    }

    check_no_named_issue(target)
    references.push(Reference { kind, target: headings.parse(target) })
  }

  references
}
