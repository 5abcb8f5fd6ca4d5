// Reads a volume's entries from its lines, and finds which entry each one is under.
import ./citations { Volume }
import ./entries { Entry }
import ./headings { Heading }
import ./line_ends { starts_with_dash, starts_with_see, without_dashes }
import ./margins { level_width }
import ./source { Line, Mistake }
import ./titles { names_volume, starts_like_title }
import ./wrapping

// An entry that later lines may be subentries of.
data Parent { depth: Int?, heading: Heading }

// Whether a line has wrapped can depend on the margin, but a line that has wrapped mustn't move the
// margin. So the joins that need no indent come first, then the margin is found, and the rest of
// the joining comes last.
pub fn read(lines: [Line], volume: Volume, edit mistakes: List<Mistake>) -> List<Entry> {
  claim every entry in result { citations.fit_in(entry.runs, volume) }

  // Every later pass asks whether a line has a reference, and "also" by itself looks like a name.
  with_whole_sees = wrapping.join_see_also(lines, volume)

  // A mark's parentheses can be at any indent, and later passes need a page with all of its marks.
  with_whole_marks = wrapping.join_marks(with_whole_sees, volume)

  // Once wrapped lines have moved in and the letters are gone, main entries are furthest left.
  indented = margins.indent_wrapped(with_whole_marks, volume)
  written = margins.without_alphabet(indented, volume)
  margin = margins.margin_of(written)

  // This is the only pass that refuses a line break.
  joined = wrapping.join_wrapped(written, margin, volume, edit mistakes)
  nest(joined, margin, volume, edit mistakes)
}

// `joined` has one line for each entry.
fn nest(joined: [Line], margin: Int, volume: Volume, edit mistakes: List<Mistake>) -> List<Entry> {
  claim every entry in result { citations.fit_in(entry.runs, volume) }

  var found = List<Entry>(), parents = List<Parent>(), possible_titles = List<Size>()
  for at, line in joined {
    text = without_dashes(line.text)
    depth = depth_of(line, margin)
    while parents.last() is some(parent) and not is_under(depth, parent.depth) { _ = parents.pop() }

    if depth is not none and parents.is_empty() {
      mistakes.push(Mistake { place: line.place, why: "there's no main heading above this line" })
      continue
    }

    above: Heading = parents.last()?.heading else []
    entry = entries.parse(text, above, volume, line.place) catch e {
      mistakes.push(Mistake { place: line.place, why: e.why })

      // Its subentries are still read, for their own mistakes.
      parents.push(Parent { depth, heading: [text] })
      continue
    }

    if is_bare(entry) and looks_like_title(line, joined.get(at + 1), margin) {
      possible_titles.push(found.size)
    }

    parents.push(Parent { depth, heading: entry.heading })
    found.push(entry)
  }

  // Taking a title for a heading would put the pages below it in the wrong volume.
  for at in possible_titles {
    if not is_cited_below(found[at], found[at + 1..]) {
      mistakes.push(Mistake { place: found[at].place, why: title_or_heading })
    }
  }

  found
}

// A main entry has no depth.
fn depth_of(line: Line, margin: Int) -> Int? {
  dashes = line_ends.dash_count(line.text)
  is_main = dashes == 0 and line.indent == margin and not starts_with_see(line.text)
  if is_main { none } else { line.indent + level_width * max(dashes - 1, 0) }
}

fn is_under(depth: Int?, parent_depth: Int?) -> Bool {
  own = depth else return false
  above = parent_depth else return true
  own >= above + level_width
}

pub const title_or_heading =
  "if this begins a volume, write it as in \"Volume 12\", and if it's a heading, put it in braces"

fn is_bare(entry: Entry) -> Bool { entry.runs.is_empty() and entry.references.is_empty() }

// `line` has no pages and no reference. "Volume II" above a dash stays a heading, since no volume
// begins with one.
fn looks_like_title(line: Line, next: Line?, margin: Int) -> Bool {
  text = without_dashes(line.text)
  depth = depth_of(line, margin)
  is_main = depth is none
  if next is some(below) and is_under(depth_of(below, margin), depth) {
    return is_main and names_volume(text, roman_too: not starts_with_dash(below.text))
  }

  starts_like_title(text) or (is_main and (names_volume(text) or titles.is_only_years(text)))
}

// True if a line with no name, such as "- see also Dams", gives `entry` pages or a reference.
fn is_cited_below(entry: Entry, later: [Entry]) -> Bool {
  size = later.find_where(other => other.inherited <= entry.inherited) else later.size
  later[..size].any(other => other.heading == entry.heading and not is_bare(other))
}
