// What the start or the end of a line shows about its place in an entry. Nothing here looks at an
// indent, or decides what's done with the line.
import unicode
import ./citations { Volume }
import ./headings { loose_punctuation }
import ./page_search { ends_with_digit, find_pages }
import ./see_words { find_see }
import ./source

pub fn starts_with_dash(text: Str) -> Bool { after_dash(text) is not none }

// Returns what follows the dashes that begin a subentry.
pub fn without_dashes(text: Str) -> Str {
  var rest = text
  while after_dash(rest) is some(after) { rest = after }
  rest
}

pub fn dash_count(text: Str) -> Int {
  var rest = text, count = 0
  while after_dash(rest) is some(after) {
    rest = after
    count += 1
  }

  count
}

fn after_dash(text: Str) -> Str? {
  (text.strip_prefix("-") else text.strip_prefix("–") else text.strip_prefix("—"))?.trim_start()
}

// A line can break before a comma as well as after one.
pub fn is_more_pages(text: Str, volume: Volume) -> Bool {
  rest = text.trim_start_chars(loose_punctuation)
  rest.is_empty() or find_pages(rest, volume) == 0
}

pub fn starts_with_see(text: Str) -> Bool { find_see(text.trim_prefix("("))?.start == 0 }

pub fn ends_with_see(text: Str) -> Bool {
  (_, last_piece) = unicode.split_suffix_where(text.trim_suffix(":"), c => c is not ';' | '.')
  find_see(last_piece)?.end == last_piece.size
}

pub fn ends_in_pages(text: Str, volume: Volume) -> Bool {
  find_see(text) is none and find_pages(without_dashes(text), volume) is not none
}

pub fn ends_with_issue(text: Str) -> Bool {
  text.strip_suffix(":") is some(rest) and ends_with_digit(rest)
}

pub fn is_unfinished(text: Str) -> Bool {
  [",", ";", ":", "-", "–", "—"].any(ending => text.ends_with(ending))
}

// True if the punctuation at the end of `open` says that `next` is more of it.
pub fn runs_on(open: Str, next: Str) -> Bool {
  reference_runs_on(open, next) or (is_unfinished(open) and find_see(open) is none)
}

// This is `runs_on` for a line that's known to end in a reference. That can end in open dates,
// unless `next` may be the rest of them.
pub fn reference_runs_on(open: Str, next: Str) -> Bool {
  is_unfinished(open) and (not ends_in_open_dates(open) or next[0].is_digit())
}

// True of "Hall, 1920-" and "Hall, 1920 -", but not of "Flood, 1936 --", which leads to a subentry.
fn ends_in_open_dates(text: Str) -> Bool {
  (stem, dash) = unicode.split_suffix_where(text, source.is_dash)
  dated = if dash is "-" | "–" { stem.trim_end() } else { stem }
  (_, number) = unicode.split_suffix_where(dated, c => c.is_digit())
  not dash.is_empty() and number.to_int() is some(year) and citations.is_year(year)
}
