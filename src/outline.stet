// Reads a volume's entries from its lines: which lines wrap, and which entry each one is under.
import ./citations { Volume }
import ./doubts
import ./entries { Entry }
import ./headings { Heading }
import ./line_ends {
  ends_in_pages, ends_with_see, is_more_pages, is_unfinished, starts_with_dash, starts_with_see,
  without_dashes,
}
import ./source { Line, Mistake }
import ./titles { names_volume, starts_like_title }
import ./wrapping

// An entry that later lines may be subentries of.
data Parent { depth: Int?, heading: Heading }

// A dash counts as this many columns. A subentry has to be this much deeper than another to be
// under it, so that one stray space doesn't move its pages.
const level_width = 2

pub fn read(lines: [Line], volume: Volume, edit mistakes: List<Mistake>) -> List<Entry> {
  claim every entry in result { citations.fit_in(entry.runs, volume) }

  whole = wrapping.join_marks(wrapping.join_see_also(lines, volume), volume)
  written = without_alphabet(indent_wrapped(whole, volume), volume)
  margin = margin_of(written)
  joined = wrapping.join_wrapped(written, margin, volume, edit mistakes)
  var found = List<Entry>(), parents = List<Parent>(), possible_titles = List<Size>()
  for at, line in joined {
    text = without_dashes(line.text)
    depth = depth_of(line, margin)
    while parents.last() is some(parent) and not is_under(depth, parent.depth) { _ = parents.pop() }

    if depth is not none and parents.is_empty() {
      mistakes.push(Mistake { place: line.place, why: "there's no main heading above this line" })
      continue
    }

    above: Heading = parents.last()?.heading else []
    entry = entries.parse(text, above, volume, line.place) catch e {
      mistakes.push(Mistake { place: line.place, why: e.why })

      // Its subentries are still read, for their own mistakes.
      parents.push(Parent { depth, heading: [text] })
      continue
    }

    if is_bare(entry) and could_be_title(line, joined.get(at + 1), margin) {
      possible_titles.push(found.size)
    }

    parents.push(Parent { depth, heading: entry.heading })
    found.push(entry)
  }

  // Taking a title for a heading would put the pages below it in the wrong volume.
  for at in possible_titles {
    if not is_cited_below(found[at], found[at + 1..]) {
      mistakes.push(Mistake { place: found[at].place, why: title_or_heading })
    }
  }

  found
}

const title_or_heading =
  "if this begins a volume, write it as in \"Volume 12\", and if it's a heading, put it in braces"

fn is_bare(entry: Entry) -> Bool { entry.runs.is_empty() and entry.references.is_empty() }

// `line` has no pages and no reference. "Volume II" above a dash stays a heading, since no volume
// begins with one.
fn could_be_title(line: Line, next: Line?, margin: Int) -> Bool {
  text = without_dashes(line.text)
  depth = depth_of(line, margin)
  is_main = depth is none
  if next is some(below) and is_under(depth_of(below, margin), depth) {
    return is_main and names_volume(text, roman_too: not starts_with_dash(below.text))
  }

  starts_like_title(text) or (is_main and (names_volume(text) or titles.is_only_years(text)))
}

// True if a line with no name, such as "- see also Dams", gives `entry` pages or a reference.
fn is_cited_below(entry: Entry, later: [Entry]) -> Bool {
  size = later.find_where(other => other.inherited <= entry.inherited) else later.size
  later[..size].any(other => other.heading == entry.heading and not is_bare(other))
}

// A main entry has no depth.
fn depth_of(line: Line, margin: Int) -> Int? {
  dashes = line_ends.dash_count(line.text)
  is_main = dashes == 0 and line.indent == margin and not starts_with_see(line.text)
  if is_main { none } else { line.indent + level_width * max(dashes - 1, 0) }
}

pub fn margin_of(lines: [Line]) -> Int { lines.map(line => line.indent).min() else 0 }

// If only single letters stand at the margin, the lines below them are main entries.
fn without_alphabet(take lines: List<Line>, volume: Volume) -> List<Line> {
  margin = margin_of(lines)
  for at, line in lines {
    if line.indent == margin and not may_mark_alphabet(lines[at..], volume) { return lines }
  }

  lines.filter(line => line.indent > margin)
}

// True if `lines` begins with a single letter, and the next line doesn't make that a heading.
fn may_mark_alphabet(lines: [Line], volume: Volume) -> Bool {
  if not headings.is_letter(lines[0].text) { return false }
  next = lines.get(1) else return true
  not starts_with_dash(next.text)
    and not is_more_pages(next.text, volume)
    and not (starts_with_see(next.text) and next.indent <= lines[0].indent)
}

// Indents each line that has wrapped to the left of the first entry, so that it doesn't move the
// margin. If a heading stands out there with the letters, they're headings too, and nothing
// changes.
fn indent_wrapped(take lines: List<Line>, volume: Volume) -> List<Line> {
  first = find_first_entry(lines, volume) else return lines
  margin = lines[first].indent
  if not may_wrap_left_of(lines, margin) { return lines }
  letters = lines.filter(line => line.indent < margin and headings.is_letter(line.text))
  letters_margin = margin_of(letters)
  deepest = lines.map(line => line.indent).max() else margin

  var placed: List<Line> = copy lines, open = copy lines[first]
  for at in first + 1..lines.size {
    line = lines[at]
    is_moved = line.indent < margin
      and (is_surely_wrapped(open.text, line, margin, volume)
        or (not letters.is_empty() and may_be_wrapped(open, lines[at..], margin, volume)))
    if is_moved {
      placed[at].indent = deepest + level_width
    } else if not letters.is_empty()
        and line.indent <= letters_margin
        and not may_mark_alphabet(lines[at..], volume) {
      return lines
    }

    if is_moved or wrapping.joins(open, placed[at], margin, volume) {
      wrapping.extend_entry(edit open.text, line.text, volume)
    } else {
      open = copy line
    }
  }

  placed
}

// This is a quick test, which most volumes fail. A letter may have wrapped if the line above is
// open.
fn may_wrap_left_of(lines: [Line], margin: Int) -> Bool {
  for at in 1..lines.size {
    if lines[at].indent >= margin { continue }
    above = lines[at - 1].text
    if not headings.is_letter(lines[at].text) or is_unfinished(above) or ends_with_see(above) {
      return true
    }
  }

  false
}

fn find_first_entry(lines: [Line], volume: Volume) -> Size? {
  for at, line in lines {
    if line.indent > lines[0].indent or not may_mark_alphabet(lines[at..], volume) { return at }
  }

  none
}

// True if `line` can't begin an entry below `open`, wherever it stands.
fn is_surely_wrapped(open: Str, line: Line, margin: Int, volume: Volume) -> Bool {
  not starts_with_dash(line.text)
    and (is_more_pages(line.text, volume)
      or starts_with_see(line.text)
      or ends_with_see(open)
      or doubts.refuses_pages(open, line.text, volume)
      or doubts.refuses_second_see(open, line, margin, volume))
}

// True if `below` may begin with a mark on the last page of `open`, or with more of its reference.
fn may_be_wrapped(open: Line, below: [Line], margin: Int, volume: Volume) -> Bool {
  text = below[0].text
  if headings.is_letter(text) or names_volume(text) { return false }

  // The line is joined if indenting it a level below `open` would have joined it.
  is_joined = match wrapping.where_it_joins(open.text, text, volume) {
    :anywhere | :past_entry => true
    :past_margin => open.indent + level_width > margin
    :nowhere => false
  }

  is_joined
    or doubts.refuses_bare_mark(open, below, volume, at_any_indent: true)
    or (text.starts_with("(") and ends_in_pages(open.text, volume))
}

fn is_under(depth: Int?, parent_depth: Int?) -> Bool {
  own = depth else return false
  above = parent_depth else return true
  own >= above + level_width
}
