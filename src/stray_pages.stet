// Finds a page that may have been left in a name. It would be lost there, so the entry is refused.
import unicode
import ./citations { Volume }
import ./headings { hide_braced }
import ./page_search { digits, ends_with_digit, find_pages, is_in_range }

// Returns a number that the end of the heading may have cut in two. The comma in "Reward of $1,200"
// looks just like the one that ends the heading of "B-17,200".
pub fn find_split_number(before: Str, cited: Str) -> Text? {
  stem = try before.strip_suffix(",")
  thousands = stem[stem.trim_end_chars(digits).size..]
  group = cited[..cited.skip(0, digits)]
  if 1 <= thousands.size <= 3 and group.size == 3 { "{thousands},{group}" } else { none }
}

// Returns a page or a range that ends `name`. Where pages are cited by number alone, "Mills 14, 15"
// looks just like "Route 66, 15". In any volume, "Mills 1: 14" may have an issue and a page.
pub fn find_final_page(name: Str, cited: Str, volume: Volume) -> Text? {
  hidden = hide_braced(name)
  if page_that_ends(volume.marks.split_final(hidden).0, volume) is some(page) { return page }

  // "Volume 2 (reprint), 1:4" is plain, since its pages have their issue.
  has_remark =
    hidden.ends_with(")") and (not page_search.starts_with_issue_and_page(cited) or hidden.has(':'))
  if has_remark { page_that_ends(hidden.cut_last('(').0, volume) } else { none }
}

fn page_that_ends(text: Str, volume: Volume) -> Text? {
  (before, range) = try page_search.final_range(text)
  is_page = is_set_off(before)
    and citations.parse_number(range[..range.skip(0, digits)]) is some(page)
    and page <= page_search.last_page(volume)
  (lead, _) = unicode.split_suffix_where(before, c => c == ' ' or is_in_range(c))
  has_issue = lead.strip_suffix(":") is some(issue) and ends_with_digit(issue.trim_end())
  if is_page or has_issue { "{range}" } else { none }
}

// False if a number that came next would be part of a name, as in "B-17", "98.5" or "No. 5".
fn is_set_off(before: Str) -> Bool {
  if before.trim_end().lower_ascii().ends_with("no.") { return false }
  if before.strip_suffix(".") is some(stem) { return not ends_with_digit(stem) }
  [" ", ":", "(", "[", "*", " -", " –", "--", "—"].any(mark => before.ends_with(mark))
}

// True of "Mills, 14. But", whose last word makes the page look like part of a heading.
pub fn has_words_after_page(name: Str, volume: Volume) -> Bool {
  hidden = hide_braced(name)
  for at, byte in hidden.bytes {
    if byte != '.' or hidden.get(at + 1) is some('0'..='9') { continue }
    if hidden[at..].chars.any(unicode.is_letter) and ends_like_page(hidden[..at], volume) {
      return true
    }
  }

  false
}

// An initial that isn't a listed mark is part of a name, as in "Hall, 12 N. Main Street".
fn ends_like_page(text: Str, volume: Volume) -> Bool {
  word = text.cut_last(' ').1 else text
  if word.size == 1 and word[0] is 'A'..='Z' and volume.marks.find(word) is none { return false }
  find_final_page(text, "", volume) is not none or find_pages(text, volume) is not none
}

// True of "Spring:14", "II:14" and "Spr.:14", outside braces.
pub fn has_named_issue(text: Str) -> Bool {
  if not text.has(':') { return false }
  var before = ' ', follows_name = false
  for c in hide_braced(text).chars {
    if follows_name and c.is_digit() { return true }
    follows_name = c == ':' and (before == '.' or unicode.is_letter(before))
    before = c
  }

  false
}
