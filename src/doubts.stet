// The line breaks that are refused, since the line below could be read in two ways. Each function
// whose name begins with `refuses` is one such rule. Nothing here joins lines.
//
// `open` is the entry above, as far as it's been joined.
import unicode
import ./citations { Volume }
import ./entries
import ./headings { loose_punctuation }
import ./line_ends {
  ends_in_pages, ends_with_issue, ends_with_see, is_unfinished, runs_on, starts_with_dash,
  starts_with_see, without_dashes,
}
import ./marks
import ./page_search { ends_with_digit, find_pages, has_word }
import ./see_words { find_see }
import ./source { Line }
import ./stray_pages
import ./titles { names_volume, starts_like_title }
import ./wrapping

pub const title_or_reference =
  "this could begin a volume or be the rest of the reference above, so retype the two"

const heading_or_reference =
  "this could be a heading or the rest of the reference above, so retype the two"

const page_or_dates = "this could be a page or the rest of the heading above: join the lines, or end that one with a comma, as in \"1920-,\""

pub const mark_or_entry =
  "this could be a mark on the page above: join the lines, or add a dash for a subentry"

const heading_or_pages =
  "this could be more of the pages above: join the lines, or put a heading in braces"

const heading_or_subentry =
  "this is one column in: take out the space for a main heading, or add a dash for a subentry"

// Says why the first line of `below` is refused, though it seems to continue `open`.
pub fn refusal_of_wrap(open: Str, below: [Line], margin: Int, volume: Volume) -> Text? {
  if refuses_title(open, below[0], margin) { return title_or_reference }
  if refuses_parent(open, below, margin, volume) { return heading_or_reference }
  if refuses_page_below_dash(open, below[0].text, volume) { return page_or_dates }
  none
}

// Says why the first line of `below` is refused, though it seems to begin an entry.
pub fn refusal_of_entry(open: Line, below: [Line], margin: Int, volume: Volume) -> Text? {
  line = below[0]
  if refuses_bare_mark(open, below, volume) { return mark_or_entry }
  if refuses_words_before_see(open.text, below, volume) { return entries.words_before_see }
  if refuses_pages(open.text, line.text, volume) { return heading_or_pages }
  if refuses_second_see(open.text, line, margin, volume) { return heading_or_reference }
  if refuses_stray_space(line, margin) { return heading_or_subentry }
  none
}

// A line that seems to continue a reference may begin a volume.
fn refuses_title(open: Str, line: Line, margin: Int) -> Bool {
  is_like_title = starts_like_title(line.text)
    or (line.indent == margin and find_see(line.text) is none and names_volume(line.text))
  is_like_title and not ends_with_see(open)
}

// A line that seems to continue a reference may be the heading that the next one is under.
fn refuses_parent(open: Str, below: [Line], margin: Int, volume: Volume) -> Bool {
  [line, next, ..] = below else return false
  if starts_with_see(line.text) or ends_with_see(open) or find_see(open) is none { return false }

  has_dash = starts_with_dash(next.text)
  if line.indent == margin { return has_dash or next.indent > margin }
  not runs_on(open, line.text)
    and next.indent > line.indent
    and (has_dash or find_pages(next.text, volume) is not none)
}

// The 14 of "Hall, John, 1920-" and "14, 15" may be a page or the end of the dates.
pub fn refuses_page_below_dash(open: Str, next: Str, volume: Volume) -> Bool {
  not unicode.split_suffix_where(open, source.is_dash).1.is_empty()
    and find_pages(next, volume) == 0
    and find_see(open) is none
    and not ends_in_pages(open, volume)
}

// The words that begin `below` may give the last page of `open` a bare mark. A mark of several
// words may begin in `open`, and may take more than one line. If `open` is whole, a line that's no
// further in begins an entry, unless `at_any_indent` says that no entry can begin there.
pub fn refuses_bare_mark(
  open: Line,
  below: [Line],
  volume: Volume,
  at_any_indent: Bool = false,
) -> Bool {
  if volume.marks.is_empty() { return false }
  (cited, begun) = unicode.split_suffix_where(open.text, c => marks.is_in_words(c) or c == '-')
  if not ends_with_digit(cited) { return false }

  needs_indent = not at_any_indent and (begun.is_empty() or volume.marks.find(begun) is not none)
  var words: Text = begun
  for line in below {
    if starts_with_dash(line.text) or (needs_indent and line.indent <= open.indent) { return false }
    start = first_words(line.text)
    if start.is_empty() { return false }

    // Below a hyphen, "ix" is taken for a page, and not for the rest of a word.
    if refuses_page_below_dash(words, start, volume) { return false }
    words = wrapping.join_text(words, start, volume)
    if volume.marks.find(words) is not none { return ends_in_pages(cited, volume) }
    if start != line.text or not volume.marks.has_longer(words) { return false }
  }

  false
}

// `below` may have the rest of an entry such as "Mills, 14. But see Dams". After the period itself,
// any word but that one may as well begin an entry.
fn refuses_words_before_see(open: Str, below: [Line], volume: Volume) -> Bool {
  if not open.has('.') or find_see(open) is not none { return false }
  is_begun = if ends_in_pages(open, volume) {
    open.ends_with(".") and first_words(below[0].text).equals_no_case_ascii("but")
  } else {
    stray_pages.has_words_after_page(without_dashes(open), volume)
  }

  if not is_begun { return false }
  for line in below {
    if starts_with_dash(line.text) or find_pages(line.text, volume) is not none { return false }
    if find_see(line.text) is not none { return true }
  }

  false
}

// Returns the text up to its first comma, semicolon or reference.
fn first_words(text: Str) -> Str {
  (piece, _) = text.cut_in(page_search.piece_ends)
  see = find_see(piece) else return piece
  unicode.split_suffix_where(
    piece[..see.start],
    c => c is ' ' | '.' | ':' | '(' | '[' or source.is_dash(c),
  ).0
}

// `next` may have more of the pages above it. That goes below a reference that ends with a comma
// too, since what seemed to end the reference may be a subentry with no dash.
pub fn refuses_pages(open: Str, next: Str, volume: Volume) -> Bool {
  if find_see(open) is none {
    is_digit_after_pages(open, next, volume) or starts_like_later_page(open, next, volume)
  } else {
    open.ends_with(",") and starts_like_later_page(open, next, volume)
  }
}

// True if a comma joins the pages of `open` to a digit that begins `next`. The comma can be on
// either line.
fn is_digit_after_pages(open: Str, next: Str, volume: Volume) -> Bool {
  (open.ends_with(",") or next.starts_with(","))
    and next.trim_start_chars(loose_punctuation).get(0) is some('0'..='9')
    and find_pages(without_dashes(open), volume) is not none
}

// True if `next` begins with something like "14ff", "iv" or "-6", where `open` leaves room for a
// page.
fn starts_like_later_page(open: Str, next: Str, volume: Volume) -> Bool {
  undashed = without_dashes(next)
  text = undashed.trim_start_chars(loose_punctuation)
  if not page_search.starts_like_page(text) { return false }
  before_see = text[..find_see(text)?.start else text.size].trim_end_chars(ascii_set(" .("))
  piece = page_search.first_piece(before_see, volume.marks)
  if piece.is_empty() or not page_search.looks_like_page(piece, volume, years_too: true) {
    return false
  }

  (cited, _) = volume.marks.split_final(open[(find_pages(open, volume) else open.size)..])
  has_long_page =
    cited.split_in(ascii_set(" ,;:-")).any(word => word.skip(0, page_search.digits) >= 4)
  years_too = volume.issues.is_empty() and (has_long_page or ends_with_issue(open))
  if not page_search.looks_like_page(piece, volume, years_too) { return false }

  if not starts_with_dash(next) and (is_unfinished(open) or text != undashed) {
    return not has_word(piece)
  }

  // A comma may be missing between two pages, or a dash may be the middle of a range.
  ends_with_digit(cited) and text[0].is_digit() and not piece.has(':') and not has_word(piece)
}

// Below a reference, the first word of "Brothers. See also Oaks" may end the name above. A subentry
// without pages has a plain "see", or no period or semicolon before it.
pub fn refuses_second_see(open: Str, line: Line, margin: Int, volume: Volume) -> Bool {
  if line.indent == margin or starts_with_dash(line.text) { return false }
  see = find_see(line.text) else return false
  before = line.text[..see.start].trim_end()
  may_be_also = see.kind == :see_also or see.end == line.text.size
  (before.ends_with(";") or (before.ends_with(".") and may_be_also))
    and find_see(open) is not none
    and find_pages(line.text, volume) is none
}

// A line that's one column in may be a main heading or a subentry. A reference by itself is
// neither.
fn refuses_stray_space(line: Line, margin: Int) -> Bool {
  line.indent == margin + 1 and not starts_with_dash(line.text) and not starts_with_see(line.text)
}
