// Takes one entry apart into its heading, its pages and its references.
import unicode
import ./citations { Volume }
import ./headings { Heading, hide_braced, loose_punctuation }
import ./page_search {
  digits, ends_with_digit, final_range, find_pages, is_in_range, last_page,
  starts_with_issue_and_page,
}
import ./pages { Run }
import ./see_words { Kind, find_see }
import ./source { Place, Unreadable }

pub data Reference { kind: Kind, target: Heading }

pub data Entry {
  place: Place,
  heading: Heading,
  inherited: Size,       // This many of the heading's names come from the lines above.
  has_own_period: Bool,  // The heading ends with a period that can't be a sentence's.
  runs: List<Run>,
  references: List<Reference>,
} where heading.size > 0 and inherited <= heading.size

const braces_hint = "if it's part of a heading, put that in braces"

// `parent` is empty for a main entry. A subentry with no name, such as "- see also Dams", belongs
// to its parent.
pub fn parse(text: Str, parent: Heading, volume: Volume, place: Place) -> Entry {
  claim if succeeds { citations.fit_in(result.runs, volume) }

  headings.check_braces(text)
  see_at = find_see(text)?.start else text.size
  if see_at < text.size and text[..see_at].ends_with("[") {
    fail Unreadable { why: "a reference can be in parentheses, but not in square brackets" }
  }

  is_in_parentheses = text[..see_at].ends_with("(")
  cited = text[..see_at].trim_suffix("(").trim()
  referred = text[see_at..]

  pages_at = find_pages(cited.trim_suffix("."), volume) else cited.size
  typed = cited[..pages_at].trim_end()
  ends_sentence = typed == cited and not referred.is_empty() and typed.ends_with(".")

  // Braces say where the name ends, so a period after them is the sentence's.
  is_past_braces = ends_sentence and typed.ends_with("}.")
  name = without_final_dash(if is_past_braces { typed.trim_suffix(".") } else { typed })
    .trim_chars(loose_punctuation)
  check_no_split_number(cited[..pages_at], cited[pages_at..])
  check_no_stray_page(name, cited[pages_at..], volume)
  if pages_at == cited.size and not referred.is_empty() and has_words_after_page(name, volume) {
    fail Unreadable { why: words_before_see }
  }

  check_no_named_issue(name)

  Entry {
    place,
    heading: if name.is_empty() and not parent.is_empty() {
      parent
    } else {
      parent + headings.parse(name)
    },
    inherited: parent.size,
    has_own_period: name.ends_with(".}") or (name.ends_with(".") and not ends_sentence),
    runs: citations.parse(cited[pages_at..], volume),
    references: parse_references(
      if is_in_parentheses { referred.trim_suffix(".").trim_suffix(")") } else { referred },
      volume,
    ),
  }
}

// A dash may set a heading off from what follows, but the one in "1920-" is part of its dates.
fn without_final_dash(text: Str) -> Str {
  (stem, dashes) = unicode.split_suffix_where(text, source.is_dash)
  if ends_with_digit(stem) and dashes is "-" | "–" { text } else { stem }
}

// The comma in "Reward of $1,200" looks just like the one that ends the heading of "B-17,200".
fn check_no_split_number(before: Str, cited: Str) {
  stem = before.strip_suffix(",") else return
  thousands = stem[stem.trim_end_chars(digits).size..]
  group = cited[..cited.skip(0, digits)]
  if 1 <= thousands.size <= 3 and group.size == 3 {
    fail Unreadable {
      why: "\"{thousands},{group}\" may be one number: put a space before a page, or {braces_hint}",
    }
  }
}

// Where pages are cited by number alone, "Mills 14, 15" looks just like "Route 66, 15". In any
// volume, "Mills 1: 14" may have an issue and a page.
fn check_no_stray_page(name: Str, cited: Str, volume: Volume) {
  hidden = hide_braced(name)
  check_end_is_no_page(volume.marks.split_final(hidden).0, volume)

  // "Volume 2 (reprint), 1:4" is plain, since its pages have their issue.
  if hidden.ends_with(")") and (not starts_with_issue_and_page(cited) or hidden.has(':')) {
    check_end_is_no_page(hidden.cut_last('(').0, volume)
  }
}

fn check_end_is_no_page(text: Str, volume: Volume) {
  (before, range) = final_range(text) else return
  is_page = is_set_off(before)
    and citations.parse_number(range[..range.skip(0, digits)]) is some(page)
    and page <= last_page(volume)
  (lead, _) = unicode.split_suffix_where(before, c => c == ' ' or is_in_range(c))
  has_issue = lead.strip_suffix(":") is some(issue) and ends_with_digit(issue.trim_end())
  if is_page or has_issue {
    fail Unreadable { why: "\"{range}\" may be a page: put a comma before it, or {braces_hint}" }
  }
}

fn check_no_named_issue(name: Str) {
  if has_named_issue(name) {
    fail Unreadable {
      why: "\"{name}\" may have an issue and a page: cite the issue by its number, or {braces_hint}",
    }
  }
}

// True of "Spring:14", "II:14" and "Spr.:14", outside braces.
pub fn has_named_issue(text: Str) -> Bool {
  if not text.has(':') { return false }
  var before = ' ', follows_name = false
  for c in hide_braced(text).chars {
    if follows_name and c.is_digit() { return true }
    follows_name = c == ':' and (before == '.' or unicode.is_letter(before))
    before = c
  }

  false
}

pub const words_before_see = "only \"also\" can come between a page and \"see\": take the words out, or put a heading in braces"

// True of "Mills, 14. But", whose last word makes the page look like part of a heading.
pub fn has_words_after_page(name: Str, volume: Volume) -> Bool {
  hidden = hide_braced(name)
  for at, byte in hidden.bytes {
    if byte != '.' or hidden.get(at + 1) is some('0'..='9') { continue }
    if hidden[at..].chars.any(unicode.is_letter) and may_end_in_page(hidden[..at], volume) {
      return true
    }
  }

  false
}

// An initial that isn't a listed mark is part of a name, as in "Hall, 12 N. Main Street".
fn may_end_in_page(text: Str, volume: Volume) -> Bool {
  word = text.cut_last(' ').1 else text
  if word.size == 1 and word[0] is 'A'..='Z' and volume.marks.find(word) is none { return false }
  check_no_stray_page(text, "", volume) catch _ { return true }
  find_pages(text, volume) is not none
}

// False if a number that came next would be part of a name, as in "B-17", "98.5" or "No. 5".
fn is_set_off(before: Str) -> Bool {
  if before.trim_end().lower_ascii().ends_with("no.") { return false }
  if before.strip_suffix(".") is some(stem) { return not ends_with_digit(stem) }
  [" ", ":", "(", "[", "*", " -", " –", "--", "—"].any(mark => before.ends_with(mark))
}

// Reads "see A; B", "see A; see also B" or "See A. See also B".
fn parse_references(text: Str, volume: Volume) -> List<Reference> {
  var references = List<Reference>(), kind = Kind.see
  for piece in headings.split_unbraced(text, ";").flat_map(part => see_words.sentences(part)) {
    if piece.is_empty() { continue }
    var target_at = 0
    if find_see(piece) is some(see) and see.start == 0 {
      kind = see.kind
      target_at = see.end
    }

    target = piece[target_at..].trim()
    if find_pages(target, volume) is not none {
      fail Unreadable {
        why: "\"{target}\" has pages but follows \"see\": move them, or {braces_hint}",
      }
    }

    check_no_named_issue(target)
    references.push(Reference { kind, target: headings.parse(target) })
  }

  references
}
