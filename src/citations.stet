// Reads the pages that a volunteer cited, as in "1:3, 12-4; 2:5".
import ./marks { Mark, Marks }
import ./pages { Issue, Number, Run }
import ./source { Unreadable }

// `issues` has each issue's pages, if the volume numbers its pages straight through and says so.
// `marks` has those that may follow a page.
pub data Volume { number: Number, issues: List<Run> = [], marks: Marks = Marks.empty() }

pub data Range { first: Number, last: Number } where first <= last

// The years that a heading such as "Flood, 1936" is taken to have.
const first_year = 1400
const last_year = 2099

pub fn is_year(number: Int) -> Bool { first_year <= number <= last_year }

pub fn parse_number(text: Str) -> Number? {
  Number.of(try Int.of(try text.trim().parse_digits(10)))
}

// Reads "14", "14-16" or a shortened range, in which the last page omits the digits that it shares
// with the first. "198-2" is refused, since 198-202 would be a guess.
pub fn parse_range(text: Str) -> Range {
  dashed = text.replace("–", "-").replace("—", "-").replace("--", "-")
  (start, end) = dashed.cut('-')
  not_a_page = Unreadable { why: "\"{text}\" isn't a page or a range of pages" }
  first = parse_number(start) else fail not_a_page
  some(ending) = end else return Range { first, last: first }

  digits = ending.trim()
  if digits.is_empty() { fail not_a_page }
  shared = start.trim().first_bytes(max(start.trim().size - digits.size, 0))
  last = parse_number("{shared}{digits}") else fail not_a_page
  if last < first or (last == first and not shared.is_empty()) {
    fail Unreadable { why: "the range \"{text}\" doesn't run forward, so write it in full" }
  }

  Range { first, last }
}

// Cuts a range wherever one issue ends and the next begins.
fn split_by_issue(range: Range, issues: [Run]) -> List<Run> {
  // It's refused only if one of its pages is in no issue.
  claim if fails {
    any page in range.first..=range.last { not is_in_any(issues, page) }
  }

  // Otherwise every page is kept, none is added, and each piece lies within its own issue.
  claim if succeeds {
    every page in range.first..=range.last { is_in_any(result, page) }
  }

  claim if succeeds {
    every piece in result {
      range.first <= piece.first and piece.last <= range.last and lies_within(piece, issues)
    }
  }

  var pieces = List<Run>(), first: Number = range.first
  loop {
    invariant range.first <= first <= range.last

    some(whole) = issues.first_where(run => run.first <= first <= run.last)
      else fail Unreadable { why: "page {first} isn't in any of this volume's issues" }

    pieces.push(Run { issue: whole.issue, first, last: min(range.last, whole.last) })
    if range.last <= whole.last { return pieces }
    first = whole.last + 1
  }
}

spec fn is_in_any(runs: [Run], page: Int) -> Bool {
  any run in runs { run.first <= page <= run.last }
}

spec fn lies_within(piece: Run, issues: [Run]) -> Bool {
  any whole in issues {
    whole.issue == piece.issue and whole.first <= piece.first and piece.last <= whole.last
  }
}

// True if each run is inside one of the volume's issues. If it lists none, each is in that volume,
// and in an issue whose number isn't a year.
pub spec fn fit_in(runs: [Run], volume: Volume) -> Bool {
  every run in runs {
    if volume.issues.is_empty() {
      run.issue.volume == volume.number and not (1400 <= run.issue.number <= 2099)
    } else {
      lies_within(run, volume.issues)
    }
  }
}

const separators = ascii_set(",;")

// An issue that's named goes for the pages after it too, unless the volume lists its issues' pages.
pub fn parse(text: Str, volume: Volume) -> List<Run> {
  claim if succeeds { fit_in(result, volume) }

  var runs = List<Run>(), current: Number? = none
  for piece in split_citations(text.trim_end_chars(ascii_set(" .,;")), volume.marks) {
    if piece.is_blank() { continue }
    (unmarked, typed_marks) = volume.marks.split_final(piece.trim())
    (named, range) = parse_citation(unmarked)
    current = named else current

    if volume.issues.is_empty() {
      some(number) = current else fail Unreadable {
        why: "page {range.first} has no issue: write ISSUE:PAGE, or list the issues' pages",
      }

      if is_year(number) {
        fail Unreadable {
          why: "{number} looks like a year: cite the issue by its number, or list the issues' pages",
        }
      }

      issue = Issue { volume: volume.number, number }
      add_marked(edit runs, [Run { issue, first: range.first, last: range.last }], typed_marks)
    } else {
      pieces = split_by_issue(range, volume.issues)
      if named is some(number) and number != pieces[0].issue.number {
        fail Unreadable { why: "page {range.first} isn't in issue {number}" }
      }

      add_marked(edit runs, pieces, typed_marks)
    }
  }

  runs
}

// Splits at each comma and semicolon, except in the parentheses that several marks may share.
fn split_citations(text: Str, list: Marks) -> List<Str> {
  var pieces = List<Str>(), start = 0, is_inside = false
  for at, byte in text.bytes {
    if byte is '(' | ')' { is_inside = byte == '(' and not list.is_empty() }
    if separators.has(byte) and not is_inside {
      pieces.push(text[start..at])
      start = at + 1
    }
  }

  pieces.push(text[start..])
  pieces
}

fn add_marked(edit runs: List<Run>, pieces: [Run], typed_marks: [Mark]) {
  // Each piece of a range gets each of its marks and no other, and is plain only if it has none.
  claim every run: Run {
    runs.has(run)
      == ((old runs).has(run) or any piece in pieces {
        (run.issue, run.first, run.last) == (piece.issue, piece.first, piece.last)
          and if run.mark is some(mark) { typed_marks.has(mark) } else { typed_marks.is_empty() }
      })
  }

  for piece in pieces {
    if typed_marks.is_empty() { runs.push(Run { ..piece, mark: none }) }
    for mark in typed_marks { runs.push(Run { ..piece, mark }) }
  }
}

// Returns the issue, if one is named, and the pages.
fn parse_citation(text: Str) -> (Number?, Range) {
  (before, some(after)) = text.cut(':') else return (none, parse_range(text))
  if after.has(':') {
    fail Unreadable { why: "\"{text}\" names two issues, so cite each one's pages separately" }
  }

  number = parse_number(before) else fail Unreadable { why: "\"{before}\" isn't an issue's number" }
  (number, parse_range(after.trim()))
}
