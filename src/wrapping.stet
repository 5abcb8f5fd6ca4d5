// Joins the lines of an entry that has wrapped. `outline.read` gives the order of the passes, and
// doubts.stet has the breaks that are refused.
//
// `open` is the entry above, as far as it's been joined.
import unicode
import ./citations { Volume }
import ./doubts
import ./line_ends {
  ends_in_pages, ends_with_issue, ends_with_see, is_more_pages, runs_on, starts_with_dash,
  starts_with_see,
}
import ./page_search { find_pages }
import ./see_words { find_see }
import ./source { Line, Mistake }
import ./stray_pages

// Puts "see also" and "also see" on one line.
pub fn join_see_also(lines: [Line], volume: Volume) -> List<Line> {
  var joined = List<Line>()
  for line in lines {
    if joined.last() is some(open) and joins_see_also(open.text, line.text, volume) {
      joined[joined.size - 1].text.add(" {line.text}")
    } else {
      joined.push(line)
    }
  }

  joined
}

fn joins_see_also(open: Str, next: Str, volume: Volume) -> Bool {
  see_words.splits_see_also(open, next) and find_pages(next, volume) is none
}

// Puts a mark's parentheses back on their page's line.
pub fn join_marks(take lines: List<Line>, volume: Volume) -> List<Line> {
  if volume.marks.is_empty() { return lines }
  var joined = List<Line>()
  for line in take lines {
    if joined.last() is some(open) and joins_mark(open.text, line.text, volume) {
      extend_entry(edit joined[joined.size - 1].text, line.text, volume)
    } else {
      joined.push(line)
    }
  }

  joined
}

// Parentheses that are still open may hold any mark, and are refused later if it isn't listed.
fn joins_mark(open: Str, next: Str, volume: Volume) -> Bool {
  if starts_with_dash(next) { return false }
  if open.cut_last('(') is (before, some(inside)) and not inside.has(')') {
    return not has_digit(next.cut(')').0)
      and find_see(open) is none
      and ends_in_pages(before, volume)
  }

  if not next.starts_with("(") or starts_with_see(next) { return false }
  is_left_open = not next.has(')') and not has_digit(next)
  (is_left_open or page_search.starts_with_mark(next, volume.marks)) and ends_in_pages(open, volume)
}

fn has_digit(text: Str) -> Bool { text.bytes.any(byte => byte.is_digit()) }

// Returns one line for each entry. A line that's refused is still read as it seems, so that the
// other mistakes are found too.
pub fn join_wrapped(
  lines: [Line],
  margin: Int,
  volume: Volume,
  edit mistakes: List<Mistake>,
) -> List<Line> {
  var joined = List<Line>()
  for at, line in lines {
    if at == 0 {
      joined.push(line)
      continue
    }

    edit open = joined[joined.size - 1]
    is_joined = joins(open, line, margin, volume)
    refusal = if is_joined {
      doubts.refusal_of_wrap(open.text, lines[at..], margin, volume)
    } else {
      doubts.refusal_of_entry(open, lines[at..], margin, volume)
    }

    if refusal is some(why) { mistakes.push(Mistake { place: line.place, why }) }
    if is_joined { extend_entry(edit open.text, line.text, volume) } else { joined.push(line) }
  }

  joined
}

pub fn joins(open: Line, next: Line, margin: Int, volume: Volume) -> Bool {
  match where_it_joins(open.text, next.text, volume) {
    :anywhere => true
    :past_entry => next.indent > open.indent
    :past_margin => next.indent > margin
    :nowhere => false
  }
}

// Where a line has to begin, to be joined to the entry above it.
pub type Position = anywhere | past_entry | past_margin | nowhere

// Pages and references wrap, but headings don't. So any other indented line is a subentry.
pub fn where_it_joins(open: Str, next: Str, volume: Volume) -> Position {
  if starts_with_dash(next) { return :nowhere }
  if is_more_pages(next, volume) or ends_with_see(open) { return :anywhere }
  if starts_with_see(next) {
    return if runs_on(open, next) { :anywhere } else { :past_entry }
  }

  if find_see(open) is none or find_pages(next, volume) is not none { return :nowhere }

  // The line may be more of the reference above, though that's less likely if it has its own see.
  if find_see(next) is none {
    if runs_on(open, next) { :anywhere } else { :past_margin }
  } else {
    if runs_on(open, next) { :past_margin } else { :nowhere }
  }
}

// Adds a wrapped line to its entry. A page below a heading's dash is read as if the heading had the
// comma that its refusal asks for, so that only the entry's other mistakes are listed with that
// one.
pub fn extend_entry(edit open: Text, next: Str, volume: Volume) {
  if doubts.refuses_page_below_dash(open, next, volume) { open.add(",") }
  open = join_text(open, next, volume)
}

// Returns the two as they'd have been typed on one line.
pub fn join_text(open: Str, next: Str, volume: Volume) -> Text {
  (stem, dash) = unicode.split_suffix_where(open, source.is_dash)
  is_joining = dash == "—" or (dash is "-" | "–" and runs_on(open, next))
  if is_joining and not stem.ends_with(" ") and not starts_with_see(next) {
    is_broken_word = dash == "-" and next[0] is 'a'..='z' and stem.bytes.last() is some('a'..='z')
    return if is_broken_word { "{stem}{next}" } else { "{open}{next}" }
  }

  if splits_citation(open, next, volume) { return "{open}{next}" }
  if runs_on(open, next) or ends_with_see(open) or next.starts_with("(") { return "{open} {next}" }
  if starts_with_see(next) {
    return "{open}{if open.ends_with(".") { "" } else { ";" }} {next}"
  }

  // No comma is supplied between two numbers, since the second may be the typed sheet's own
  // number. The entry is then refused.
  begins_pages =
    find_pages(next, volume) == 0 and find_pages(open, volume) is none and find_see(open) is none
  if begins_pages { "{open}, {next}" } else { "{open} {next}" }
}

// True if `open` ends with an issue, as "Mills 1:" and "Mills, Spring:" do, and `next` begins with
// a page that needs it.
fn splits_citation(open: Str, next: Str, volume: Volume) -> Bool {
  is_named = open.ends_with(":")
    and find_see(open) is none
    and stray_pages.has_named_issue(open + next)
    and not ends_with_issue(next)
  (ends_with_issue(open) or is_named)
    and volume.issues.is_empty()
    and find_pages(next, volume) == 0
    and not page_search.starts_with_issue_and_page(next)
}
