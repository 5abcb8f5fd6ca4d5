// Reads a volume's entries from its lines: which lines wrap, and which entry each one is under.
import unicode
import ./citations { Volume }
import ./entries { Entry, ends_with_digit, find_pages, find_see }
import ./headings { Heading, loose_punctuation }
import ./line_ends {
  ends_in_pages, ends_with_issue, ends_with_see, is_more_pages, is_unfinished, runs_on,
  starts_with_dash, starts_with_see, without_dashes,
}
import ./marks
import ./source { Line, Mistake }
import ./titles { names_volume, starts_like_title }

// An entry that later lines may be subentries of.
data Parent { depth: Int?, heading: Heading }

// A dash counts as this many columns. A subentry has to be this much deeper than another to be
// under it, so that one stray space doesn't move its pages.
const level_width = 2

pub fn read(lines: [Line], volume: Volume, edit mistakes: List<Mistake>) -> List<Entry> {
  claim every entry in result { citations.fit_in(entry.runs, volume) }

  whole = join_marks(join_see_also(lines, volume), volume)
  written = without_alphabet(indent_wrapped(whole, volume), volume)
  margin = margin_of(written)
  joined = join_wrapped(written, margin, volume, edit mistakes)
  var found = List<Entry>(), parents = List<Parent>(), possible_titles = List<Size>()
  for at, line in joined {
    text = without_dashes(line.text)
    depth = depth_of(line, margin)
    while parents.last() is some(parent) and not is_under(depth, parent.depth) { _ = parents.pop() }

    if depth is not none and parents.is_empty() {
      mistakes.push(Mistake { place: line.place, why: "there's no main heading above this line" })
      continue
    }

    above: Heading = parents.last()?.heading else []
    entry = entries.parse(text, above, volume, line.place) catch e {
      mistakes.push(Mistake { place: line.place, why: e.why })

      // Its subentries are still read, for their own mistakes.
      parents.push(Parent { depth, heading: [text] })
      continue
    }

    if is_bare(entry) and could_be_title(line, joined.get(at + 1), margin) {
      possible_titles.push(found.size)
    }

    parents.push(Parent { depth, heading: entry.heading })
    found.push(entry)
  }

  // Taking a title for a heading would put the pages below it in the wrong volume.
  for at in possible_titles {
    if not is_cited_below(found[at], found[at + 1..]) {
      mistakes.push(Mistake { place: found[at].place, why: title_or_heading })
    }
  }

  found
}

const title_or_heading =
  "if this begins a volume, write it as in \"Volume 12\", and if it's a heading, put it in braces"

fn is_bare(entry: Entry) -> Bool { entry.runs.is_empty() and entry.references.is_empty() }

// `line` has no pages and no reference. "Volume II" above a dash stays a heading, since no volume
// begins with one.
fn could_be_title(line: Line, next: Line?, margin: Int) -> Bool {
  text = without_dashes(line.text)
  depth = depth_of(line, margin)
  is_main = depth is none
  if next is some(below) and is_under(depth_of(below, margin), depth) {
    return is_main and names_volume(text, roman_too: not starts_with_dash(below.text))
  }

  starts_like_title(text) or (is_main and (names_volume(text) or titles.is_only_years(text)))
}

// True if a line with no name, such as "- see also Dams", gives `entry` pages or a reference.
fn is_cited_below(entry: Entry, later: [Entry]) -> Bool {
  size = later.find_where(other => other.inherited <= entry.inherited) else later.size
  later[..size].any(other => other.heading == entry.heading and not is_bare(other))
}

// A main entry has no depth.
fn depth_of(line: Line, margin: Int) -> Int? {
  dashes = line_ends.dash_count(line.text)
  is_main = dashes == 0 and line.indent == margin and not starts_with_see(line.text)
  if is_main { none } else { line.indent + level_width * max(dashes - 1, 0) }
}

pub fn margin_of(lines: [Line]) -> Int { lines.map(line => line.indent).min() else 0 }

// If only single letters stand at the margin, the lines below them are main entries.
fn without_alphabet(take lines: List<Line>, volume: Volume) -> List<Line> {
  margin = margin_of(lines)
  for at, line in lines {
    if line.indent == margin and not may_mark_alphabet(lines[at..], volume) { return lines }
  }

  lines.filter(line => line.indent > margin)
}

// True if `lines` begins with a single letter, and the next line doesn't make that a heading.
fn may_mark_alphabet(lines: [Line], volume: Volume) -> Bool {
  if not headings.is_letter(lines[0].text) { return false }
  next = lines.get(1) else return true
  not starts_with_dash(next.text)
    and not is_more_pages(next.text, volume)
    and not (starts_with_see(next.text) and next.indent <= lines[0].indent)
}

// Indents each line that has wrapped to the left of the first entry, so that it doesn't move the
// margin. If a heading stands out there with the letters, they're headings too, and nothing
// changes.
fn indent_wrapped(take lines: List<Line>, volume: Volume) -> List<Line> {
  first = find_first_entry(lines, volume) else return lines
  margin = lines[first].indent
  if not may_wrap_left_of(lines, margin) { return lines }
  letters = lines.filter(line => line.indent < margin and headings.is_letter(line.text))
  letters_margin = margin_of(letters)
  deepest = lines.map(line => line.indent).max() else margin

  var placed: List<Line> = copy lines, open = copy lines[first]
  for at in first + 1..lines.size {
    line = lines[at]
    is_moved = line.indent < margin
      and (is_surely_wrapped(open.text, line, margin, volume)
        or (not letters.is_empty() and may_be_wrapped(open, lines[at..], margin, volume)))
    if is_moved {
      placed[at].indent = deepest + level_width
    } else if not letters.is_empty()
        and line.indent <= letters_margin
        and not may_mark_alphabet(lines[at..], volume) {
      return lines
    }

    if is_moved or continues(open, placed[at], margin, volume) {
      open.text = join_text(open.text, line.text, volume)
    } else {
      open = copy line
    }
  }

  placed
}

// This is a quick test, which most volumes fail. A letter may have wrapped if the line above is
// open.
fn may_wrap_left_of(lines: [Line], margin: Int) -> Bool {
  for at in 1..lines.size {
    if lines[at].indent >= margin { continue }
    above = lines[at - 1].text
    if not headings.is_letter(lines[at].text) or is_unfinished(above) or ends_with_see(above) {
      return true
    }
  }

  false
}

fn find_first_entry(lines: [Line], volume: Volume) -> Size? {
  for at, line in lines {
    if line.indent > lines[0].indent or not may_mark_alphabet(lines[at..], volume) { return at }
  }

  none
}

// True if `line` can't begin an entry below `open`, wherever it stands.
fn is_surely_wrapped(open: Str, line: Line, margin: Int, volume: Volume) -> Bool {
  not starts_with_dash(line.text)
    and (is_more_pages(line.text, volume)
      or starts_with_see(line.text)
      or ends_with_see(open)
      or doubt_about_entry(open, line, margin, volume) is not none)
}

// True if `below` may begin with a mark on the last page of `open`, or with more of its reference.
fn may_be_wrapped(open: Line, below: [Line], margin: Int, volume: Volume) -> Bool {
  text = below[0].text
  if headings.is_letter(text) or names_volume(text) { return false }

  // Each question is asked as if the lines below were further in than `open`.
  continues(open, Line { ..below[0], indent: open.indent + level_width }, margin, volume)
    or could_be_bare_mark(Line { ..open, indent: -1 }, below, volume)
    or (text.starts_with("(") and ends_in_pages(open.text, volume))
}

fn is_under(depth: Int?, parent_depth: Int?) -> Bool {
  own = depth else return false
  above = parent_depth else return true
  own >= above + level_width
}

// Puts "also see" on one line, since its first word can't be told from a name's by itself.
fn join_see_also(lines: [Line], volume: Volume) -> List<Line> {
  var joined = List<Line>()
  for line in lines {
    if joined.last() is some(open) and splits_see_also(open.text, line.text, volume) {
      joined[joined.size - 1].text.add(" {line.text}")
    } else {
      joined.push(line)
    }
  }

  joined
}

// True if the break is between "see" and "also", in either order.
fn splits_see_also(open: Str, next: Str, volume: Volume) -> Bool {
  if not ["see", "also"].any(word => next.first_bytes(word.size).equals_no_case_ascii(word)) {
    return false
  }

  last = open.cut_last(' ').1 else open
  find_see("{last} {next}") is some(see)
    and see.kind == :see_also
    and see.start < last.size < see.end
    and find_pages(next, volume) is none
}

// Puts a mark's parentheses back on their page's line. That's done first, so that their indent
// means nothing, and the other rules see a page with all of its marks.
fn join_marks(take lines: List<Line>, volume: Volume) -> List<Line> {
  if volume.marks.is_empty() { return lines }
  var joined = List<Line>()
  for line in take lines {
    if joined.last() is some(open) and continues_mark(open.text, line.text, volume) {
      joined[joined.size - 1].text = join_text(open.text, line.text, volume)
    } else {
      joined.push(line)
    }
  }

  joined
}

// Parentheses that are still open may hold any mark, and are refused later if it isn't listed.
fn continues_mark(open: Str, next: Str, volume: Volume) -> Bool {
  if starts_with_dash(next) { return false }
  if open.cut_last('(') is (before, some(inside)) and not inside.has(')') {
    return not has_digit(next.cut(')').0)
      and find_see(open) is none
      and ends_in_pages(before, volume)
  }

  if not next.starts_with("(") or starts_with_see(next) { return false }
  is_left_open = not next.has(')') and not has_digit(next)
  (is_left_open or entries.starts_with_mark(next, volume.marks)) and ends_in_pages(open, volume)
}

fn has_digit(text: Str) -> Bool { text.bytes.any(byte => byte.is_digit()) }

// Returns one line for each entry.
fn join_wrapped(
  lines: [Line],
  margin: Int,
  volume: Volume,
  edit mistakes: List<Mistake>,
) -> List<Line> {
  var joined = List<Line>()
  for at, line in lines {
    if at == 0 {
      joined.push(line)
      continue
    }

    open = joined[joined.size - 1]
    is_wrapped = continues(open, line, margin, volume)
    doubt = if is_wrapped {
      doubt_about_joining(open, line, lines.get(at + 1), margin, volume)
    } else if could_be_bare_mark(open, lines[at..], volume) {
      mark_or_entry
    } else if could_be_words_before_see(open.text, lines[at..], volume) {
      entries.words_before_see
    } else {
      doubt_about_entry(open.text, line, margin, volume) else doubt_about_level(line, margin)
    }

    if doubt is some(why) { mistakes.push(Mistake { place: line.place, why }) }
    if is_wrapped {
      joined[joined.size - 1].text = join_text(open.text, line.text, volume)
    } else {
      joined.push(line)
    }
  }

  joined
}

// Says why `line`, which seems to continue `open`, may not.
fn doubt_about_joining(open: Line, line: Line, next: Line?, margin: Int, volume: Volume) -> Text? {
  is_like_title = starts_like_title(line.text)
    or (line.indent == margin and find_see(line.text) is none and names_volume(line.text))
  if is_like_title and not ends_with_see(open.text) { return title_or_reference }
  if next is some(below) and could_be_parent(open, line, below, margin, volume) {
    return heading_or_reference
  }

  if is_page_below_dash(open.text, line.text, volume) { page_or_dates } else { none }
}

// The 14 of "Hall, John, 1920-" and "14, 15" may be a page or the end of the dates.
fn is_page_below_dash(open: Str, next: Str, volume: Volume) -> Bool {
  not unicode.split_suffix_where(open, source.is_dash).1.is_empty()
    and find_pages(next, volume) == 0
    and find_see(open) is none
    and not ends_in_pages(open, volume)
}

// Says why `line`, which seems to begin an entry, may continue `open` after all.
fn doubt_about_entry(open: Str, line: Line, margin: Int, volume: Volume) -> Text? {
  if find_see(open) is none {
    is_doubtful =
      is_digit_after_pages(open, line.text, volume) or could_be_more_pages(open, line, volume)
    if is_doubtful { heading_or_pages } else { none }
  } else if open.ends_with(",") and could_be_more_pages(open, line, volume) {
    heading_or_pages  // What seemed to end the reference may be a subentry with no dash.
  } else {
    if could_be_more_references(line, margin, volume) { heading_or_reference } else { none }
  }
}

// Says why `line`, which seems to begin a subentry, may be a main heading. A reference by itself is
// neither.
fn doubt_about_level(line: Line, margin: Int) -> Text? {
  is_named = not starts_with_dash(line.text) and not starts_with_see(line.text)
  if is_named and line.indent == margin + 1 { heading_or_subentry } else { none }
}

const heading_or_subentry =
  "this is one column in: take out the space for a main heading, or add a dash for a subentry"

const mark_or_entry =
  "this could be a mark on the page above: join the lines, or add a dash for a subentry"

const heading_or_pages =
  "this could be more of the pages above: join the lines, or put a heading in braces"

const page_or_dates = "this could be a page or the rest of the heading above: join the lines, or end that one with a comma, as in \"1920-,\""

const heading_or_reference =
  "this could be a heading or the rest of the reference above, so retype the two"

pub const title_or_reference =
  "this could begin a volume or be the rest of the reference above, so retype the two"

// True if `line`, which seems to continue a reference, may be the heading that `next` is under.
fn could_be_parent(open: Line, line: Line, next: Line, margin: Int, volume: Volume) -> Bool {
  if starts_with_see(line.text) or ends_with_see(open.text) { return false }
  if find_see(open.text) is none { return false }

  has_dash = starts_with_dash(next.text)
  if line.indent == margin { return has_dash or next.indent > margin }
  not runs_on(open.text, line.text)
    and next.indent > line.indent
    and (has_dash or find_pages(next.text, volume) is not none)
}

// True of "Brothers. See also Oaks", whose first word may end the name above. A subentry without
// pages has a plain "see", or no period or semicolon before it.
fn could_be_more_references(next: Line, margin: Int, volume: Volume) -> Bool {
  if next.indent == margin or starts_with_dash(next.text) { return false }
  see = find_see(next.text) else return false
  before = next.text[..see.start].trim_end()
  may_be_also = see.kind == :see_also or see.end == next.text.size
  (before.ends_with(";") or (before.ends_with(".") and may_be_also))
    and find_pages(next.text, volume) is none
}

// True if `below` seems to begin with an entry, but its words would give the last page of `open` a
// bare mark. A mark of several words may begin in `open`, and may take more than one line.
fn could_be_bare_mark(open: Line, below: [Line], volume: Volume) -> Bool {
  if volume.marks.is_empty() { return false }
  (cited, begun) = unicode.split_suffix_where(open.text, c => marks.is_in_words(c) or c == '-')
  if not ends_with_digit(cited) { return false }

  // If `open` is whole, a line that's no further in begins an entry.
  is_whole = begun.is_empty() or volume.marks.find(begun) is not none
  var words: Text = begun
  for line in below {
    if starts_with_dash(line.text) or (is_whole and line.indent <= open.indent) { return false }
    start = first_words(line.text)
    if start.is_empty() { return false }
    words = join_text(words, start, volume)
    if volume.marks.find(words) is not none { return ends_in_pages(cited, volume) }
    if start != line.text or not volume.marks.has_longer(words) { return false }
  }

  false
}

// True if `below` may have the rest of an entry such as "Mills, 14. But see Dams". After the period
// itself, any word but that one may as well begin an entry.
fn could_be_words_before_see(open: Str, below: [Line], volume: Volume) -> Bool {
  if not open.has('.') or find_see(open) is not none { return false }
  is_begun = if ends_in_pages(open, volume) {
    open.ends_with(".") and first_words(below[0].text).equals_no_case_ascii("but")
  } else {
    entries.has_words_after_page(without_dashes(open), volume)
  }

  if not is_begun { return false }
  for line in below {
    if starts_with_dash(line.text) or find_pages(line.text, volume) is not none { return false }
    if find_see(line.text) is not none { return true }
  }

  false
}

// Returns the text up to its first comma, semicolon or reference.
fn first_words(text: Str) -> Str {
  (piece, _) = text.cut_in(entries.piece_ends)
  see = find_see(piece) else return piece
  unicode.split_suffix_where(
    piece[..see.start],
    c => c is ' ' | '.' | ':' | '(' | '[' or source.is_dash(c),
  ).0
}

// True if a comma joins the pages of `open` to a digit that begins `next`. The comma can be on
// either line.
fn is_digit_after_pages(open: Str, next: Str, volume: Volume) -> Bool {
  (open.ends_with(",") or next.starts_with(","))
    and next.trim_start_chars(loose_punctuation).get(0) is some('0'..='9')
    and find_pages(without_dashes(open), volume) is not none
}

fn could_be_more_pages(open: Str, next: Line, volume: Volume) -> Bool {
  undashed = without_dashes(next.text)
  text = undashed.trim_start_chars(loose_punctuation)
  if text.get(0) is not some('0'..='9' | 'i' | 'v' | 'x' | '-') { return false }
  before_see = text[..find_see(text)?.start else text.size].trim_end_chars(ascii_set(" .("))
  piece = entries.first_piece(before_see, volume.marks)
  if piece.is_empty() or not entries.looks_like_page(piece, volume, years_too: true) {
    return false
  }

  (cited, _) = volume.marks.split_final(open[(find_pages(open, volume) else open.size)..])
  has_long_page = cited.split_in(ascii_set(" ,;:-")).any(word => word.skip(0, entries.digits) >= 4)
  years_too = volume.issues.is_empty() and (has_long_page or ends_with_issue(open))
  if not entries.looks_like_page(piece, volume, years_too) { return false }

  if not starts_with_dash(next.text) and (is_unfinished(open) or text != undashed) {
    return not has_word(piece)
  }

  // A comma may be missing between two pages, or a dash may be the middle of a range.
  ends_with_digit(cited) and text[0].is_digit() and not piece.has(':') and not has_word(piece)
}

// True of "100 years ago" and "4-H", but not of "14ff", "14 (photo)" or "viii".
fn has_word(piece: Str) -> Bool {
  piece.cut('(').0.chars.any(c => unicode.is_letter(c) and c is not 'f' | 'n' | 'i' | 'v' | 'x')
}

// Pages and references wrap, but headings don't. So any other indented line is a subentry.
fn continues(open: Line, next: Line, margin: Int, volume: Volume) -> Bool {
  if starts_with_dash(next.text) { return false }
  if is_more_pages(next.text, volume) or ends_with_see(open.text) { return true }
  if starts_with_see(next.text) {
    return runs_on(open.text, next.text) or next.indent > open.indent
  }

  if find_see(open.text) is none or find_pages(next.text, volume) is not none { return false }

  is_indented = next.indent > margin
  if find_see(next.text) is none {
    is_indented or runs_on(open.text, next.text)
  } else {
    is_indented and runs_on(open.text, next.text)
  }
}

fn join_text(open: Str, next: Str, volume: Volume) -> Text {
  // Such a line is refused, and the comma keeps its entry from being refused a second time.
  if is_page_below_dash(open, next, volume) { return "{open}, {next}" }

  (stem, dash) = unicode.split_suffix_where(open, source.is_dash)
  is_joining = dash == "—" or (dash is "-" | "–" and runs_on(open, next))
  if is_joining and not stem.ends_with(" ") and not starts_with_see(next) {
    is_broken_word = dash == "-" and next[0] is 'a'..='z' and stem.bytes.last() is some('a'..='z')
    return if is_broken_word { "{stem}{next}" } else { "{open}{next}" }
  }

  if splits_citation(open, next, volume) { return "{open}{next}" }
  if runs_on(open, next) or ends_with_see(open) or next.starts_with("(") { return "{open} {next}" }
  if starts_with_see(next) {
    return "{open}{if open.ends_with(".") { "" } else { ";" }} {next}"
  }

  // No comma is supplied between two numbers, since the second may be the typed sheet's own
  // number. The entry is then refused.
  begins_pages =
    find_pages(next, volume) == 0 and find_pages(open, volume) is none and find_see(open) is none
  if begins_pages { "{open}, {next}" } else { "{open} {next}" }
}

// True if `open` ends with an issue, as "Mills 1:" and "Mills, Spring:" do, and `next` begins with
// a page that needs it.
fn splits_citation(open: Str, next: Str, volume: Volume) -> Bool {
  is_named = open.ends_with(":")
    and find_see(open) is none
    and entries.has_named_issue(open + next)
    and not ends_with_issue(next)
  (ends_with_issue(open) or is_named)
    and volume.issues.is_empty()
    and find_pages(next, volume) == 0
    and not entries.starts_with_issue_and_page(next)
}
