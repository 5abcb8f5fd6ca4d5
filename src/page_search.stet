// Finds where an entry's pages begin, and tells what looks like a page. citations.stet reads them.
import unicode
import ./citations { Volume, is_year }
import ./headings { hide_braced }
import ./marks { Marks }
import ./see_words { find_see }
import ./source

pub const digits = ascii_set("0123456789")
pub const piece_ends = ascii_set(",;")
const word_ends = ascii_set(" ,;")

// A Roman page is never read. It's recognized so that it's refused, and doesn't become a heading.
fn is_roman(c: Char) -> Bool { c is 'i' | 'v' | 'x' }

// These follow a page in "14f" and "14ff" (and the next pages), and in "14n" (in a note). They
// don't make it a name, even if they aren't listed as marks.
fn is_page_suffix(c: Char) -> Bool { c is 'f' | 'n' }

// Returns where the pages begin. What's doubtful counts as a page, since that's refused if it can't
// be read, while a page that was taken for part of a heading would be lost.
pub fn find_pages(text: Str, volume: Volume) -> Size? {
  hidden = hide_braced(text)
  for at in 0..hidden.size {
    if word_ends.has(hidden[at]) or (at > 0 and not word_ends.has(hidden[at - 1])) { continue }
    rest = hidden[at..]
    if starts_with_issue_and_page(rest) { return at }

    before = hidden[..at].trim_end().trim_suffix("\"").trim_suffix("”")
    if at == 0 {
      // A heading often begins with a number, as "100 years ago" does.
      piece = first_piece(rest, volume.marks)
      if looks_like_page(piece, volume) and not piece.chars.any(unicode.is_letter) { return at }
    } else if before.ends_with(",") or before.ends_with(";") {
      if looks_like_page(first_piece(rest, volume.marks), volume) { return at }
    }
  }

  none
}

pub fn starts_with_issue_and_page(text: Str) -> Bool {
  (word, _) = text.cut_in(word_ends)
  digit_at = word.bytes.find_in(digits) else return false
  (_, some(after)) = word[digit_at..].cut(':') else return false
  after.bytes.any(byte => byte.is_digit())
}

pub fn has_issue_and_page(text: Str) -> Bool {
  text.words().any(word => starts_with_issue_and_page(word))
}

const letters = ascii_set_where(c => c.is_letter())

// Returns the text up to the next comma or semicolon. A number also ends at a "see" that follows
// it, whatever punctuation is between them, as in "8. See also Dams". One that has a listed mark is
// returned without it, so that it's a page just where the bare number would be. A Roman numeral is
// returned without a period that ends the text.
pub fn first_piece(text: Str, list: Marks) -> Str {
  if marked_number(text, list) is some(number) { return number }
  if text.strip_suffix(".") is some(stem) and not stem.is_empty() and roman_start(stem) == stem {
    return stem
  }

  piece = text.cut_in(piece_ends).0
  if piece.get(0) is not some('0'..='9') { return piece }
  (number, _) = piece.cut_in(letters)
  if find_see(piece[number.size..])?.start == 0 { number } else { piece }
}

const mark_starts = ascii_set(" (*")

// Returns the number or range that begins `text`, if a listed mark follows it. A Roman numeral has
// to be set off from a word, or "in" would be page i with a note.
fn marked_number(text: Str, list: Marks) -> Str? {
  if list.is_empty() { return none }
  (start, _) = unicode.split_prefix_where(
    text,
    c => not unicode.is_letter(c) and c is not '(' | '*' | ',' | ';',
  )
  arabic = start.trim_end()
  roman = roman_start(text)
  is_roman = not roman.is_empty() and text.get(roman.size) is some(next) and mark_starts.has(next)
  if not is_roman and not (ends_with_digit(arabic) and arabic[0].is_digit()) { return none }
  number = if is_roman { roman } else { arabic }
  if starts_with_mark(text[number.size..].trim_start(), list) { number } else { none }
}

// False of "Photo Row" and "(Map) Room", since no word but "see" can follow a mark.
pub fn starts_with_mark(text: Str, list: Marks) -> Bool {
  rest = list.skip(text) else return false
  (piece, _) = rest.cut_in(ascii_set(",;("))
  (_, words) =
    unicode.split_prefix_where(piece, c => not unicode.is_letter(c) and c is not '{' | '_')
  words.is_empty() or find_see(words)?.start == 0
}

// True unless the text between two commas is plainly part of a heading, as "1820-1890",
// "5th Regiment" and "12 Main Street" are. With `years_too`, a year may be a page as well.
pub fn looks_like_page(piece: Str, volume: Volume, years_too: Bool = false) -> Bool {
  if piece[roman_start(piece).size..].chars.all(c => is_roman(c) or c is '-' | ' ') { return true }
  rest = piece.trim_start_chars(digits)
  if rest.size == piece.size { return false }

  is_date = citations.parse_number(piece[..piece.size - rest.size]) is some(number)
    and is_year(number)
    and number > last_page(volume)
  is_ordinal = ["st", "nd", "rd", "th", "d "].any(ending => rest.starts_with(ending))
  has_name = rest.cut('(').0.words().any(word => word.size > 1 and word[0] is 'A'..='Z')
  (years_too or not is_date) and not is_ordinal and not has_name
}

// This is 0 if the volume doesn't list its issues, since it then has no pages without an issue.
pub fn last_page(volume: Volume) -> Int { volume.issues.map(run => run.last).max() else 0 }

// This is a quick test, which any text that looks like a page passes.
pub fn starts_like_page(text: Str) -> Bool {
  text.get(0) is some(first) and (first.is_digit() or is_roman(Char(first)) or first == '-')
}

// Returns the Roman numeral or range that begins `text`. A long dash by itself is only punctuation.
fn roman_start(text: Str) -> Str {
  has_numeral = text.get(0) is some(first) and is_roman(Char(first))
  unicode.split_prefix_where(
    text,
    c => is_roman(c) or c == '-' or (has_numeral and source.is_dash(c)),
  ).0
}

// True of "100 years ago" and "4-H", but not of "14ff", "14 (photo)" or "viii".
pub fn has_word(piece: Str) -> Bool {
  piece.cut('(').0.chars
    .any(c => unicode.is_letter(c) and not is_roman(c) and not is_page_suffix(c))
}

// Returns the number or range that ends `text`, as in "Mills 14-6ff.", and all that's before it.
pub fn final_range(text: Str) -> (Str, Str)? {
  unmarked =
    unicode.split_suffix_where(text.trim_end_chars(ascii_set(" )]*.")), is_page_suffix).0.trim_end()
  (_, tail) = unicode.split_suffix_where(unmarked, is_in_range)
  (_, range) = unicode.split_prefix_where(tail, source.is_dash)
  if range.is_empty() { none } else { (unmarked[..unmarked.size - range.size], range) }
}

pub fn is_in_range(c: Char) -> Bool { c.is_digit() or source.is_dash(c) }

pub fn ends_with_digit(text: Str) -> Bool { text.bytes.last() is some('0'..='9') }
