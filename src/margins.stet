// Finds the margin at which a volume's main entries begin. The letters of the alphabet may stand to
// the left of it, and so may a line that has wrapped.
import ./citations { Volume }
import ./doubts
import ./headings
import ./line_ends {
  ends_in_pages, ends_with_see, is_more_pages, is_unfinished, starts_with_dash, starts_with_see,
}
import ./source { Line }
import ./titles { names_volume }
import ./wrapping

// A dash counts as this many columns. A subentry has to be this much deeper than another to be
// under it, so that one stray space doesn't move its pages.
pub const level_width = 2

pub fn margin_of(lines: [Line]) -> Int { lines.map(line => line.indent).min() else 0 }

// If only single letters stand at the margin, the lines below them are main entries.
pub fn without_alphabet(take lines: List<Line>, volume: Volume) -> List<Line> {
  margin = margin_of(lines)
  for at, line in lines {
    if line.indent == margin and not starts_with_lone_letter(lines[at..], volume) { return lines }
  }

  lines.filter(line => line.indent > margin)
}

// True if `lines` begins with a single letter, and the next line doesn't make that a heading.
fn starts_with_lone_letter(lines: [Line], volume: Volume) -> Bool {
  if not headings.is_letter(lines[0].text) { return false }
  next = lines.get(1) else return true
  not starts_with_dash(next.text)
    and not is_more_pages(next.text, volume)
    and not (starts_with_see(next.text) and next.indent <= lines[0].indent)
}

// Indents each line that has wrapped to the left of the first entry, so that it doesn't move the
// margin. If a heading stands out there with the letters, they're headings too, and nothing
// changes. No line is joined or refused here: `open` only follows what `join_wrapped` will do.
pub fn indent_wrapped(take lines: List<Line>, volume: Volume) -> List<Line> {
  first = find_first_entry(lines, volume) else return lines
  margin = lines[first].indent
  if has_only_letters_left_of(lines, margin) { return lines }
  letters = lines.filter(line => line.indent < margin and headings.is_letter(line.text))
  letters_margin = margin_of(letters)
  deepest = lines.map(line => line.indent).max() else margin

  var placed: List<Line> = copy lines, open = copy lines[first]
  for at in first + 1..lines.size {
    line = lines[at]
    is_moved = line.indent < margin
      and (moves_in(open.text, line, margin, volume)
        or (not letters.is_empty() and moves_in_from_letters(open, lines[at..], margin, volume)))
    if is_moved {
      placed[at].indent = deepest + level_width
    } else if not letters.is_empty()
        and line.indent <= letters_margin
        and not starts_with_lone_letter(lines[at..], volume) {
      return lines
    }

    if is_moved or wrapping.joins(open, line, margin, volume) {
      wrapping.extend_entry(edit open.text, line.text, volume)
    } else {
      open = copy line
    }
  }

  placed
}

fn find_first_entry(lines: [Line], volume: Volume) -> Size? {
  for at, line in lines {
    if line.indent > lines[0].indent or not starts_with_lone_letter(lines[at..], volume) {
      return at
    }
  }

  none
}

// This is a quick test, which most volumes pass. A letter doesn't count if the line above is open,
// since it may have wrapped.
fn has_only_letters_left_of(lines: [Line], margin: Int) -> Bool {
  for at in 1..lines.size {
    if lines[at].indent >= margin { continue }
    above = lines[at - 1].text
    if not headings.is_letter(lines[at].text) or is_unfinished(above) or ends_with_see(above) {
      return false
    }
  }

  true
}

// True if `line` can't begin an entry below `open` wherever it stands, since it's then either
// joined or refused.
fn moves_in(open: Str, line: Line, margin: Int, volume: Volume) -> Bool {
  not starts_with_dash(line.text)
    and (is_more_pages(line.text, volume)
      or starts_with_see(line.text)
      or ends_with_see(open)
      or doubts.refuses_pages(open, line.text, volume)
      or doubts.refuses_second_see(open, line, margin, volume))
}

// No entry is expected out among the alphabet's letters. So a line there also moves in if, a level
// below `open`, it would be more of its reference, or a mark on its last page.
fn moves_in_from_letters(open: Line, below: [Line], margin: Int, volume: Volume) -> Bool {
  text = below[0].text
  if headings.is_letter(text) or names_volume(text) { return false }

  would_join = match wrapping.where_it_joins(open.text, text, volume) {
    :anywhere | :past_entry => true
    :past_margin => open.indent + level_width > margin
    :nowhere => false
  }

  would_join
    or doubts.refuses_bare_mark(open, below, volume, at_any_indent: true)
    or (text.starts_with("(") and ends_in_pages(open.text, volume))
}
