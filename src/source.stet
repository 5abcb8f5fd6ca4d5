// The lines of an input file, and what can be wrong with one.
import unicode

pub data Place { file: Text, line: Int }

pub fn Place.describe(self) -> Text { "{@file}:{@line}" }

// Why some text can't be read. The caller knows where it came from.
pub data Unreadable { why: Text }

pub data Mistake { place: Place, why: Text }

pub fn Mistake.describe(self) -> Text { "{@place.describe()}: {@why}" }

// `text` is never empty. It has single spaces between its words, composed accents, one form of each
// dash and nothing invisible, so that differences which nobody can see don't change its meaning.
pub data Line { place: Place, indent: Int, text: Text }

const tab_width = 8

// Returns the lines that aren't blank, ruled or comments. Old files may end their lines with CR
// alone, or end with DOS's Ctrl-Z.
pub fn lines(file: Str, contents: [u8], edit mistakes: List<Mistake>) -> List<Line> {
  body = contents.strip_suffix("\u{1a}") else contents
  unified = body.replace("\r\n", "\n").replace("\r", "\n")

  var found = List<Line>(), number = 0
  for bytes in unified.split('\n') {
    number += 1
    place = Place { file, line: number }
    some(typed) = bytes.utf8() else {
      mistakes.push(Mistake { place, why: "the line isn't UTF-8, so save the file as UTF-8" })
      continue
    }

    // A text editor doesn't count these breaks, so the parts keep the line's number.
    for part in as_seen(typed).split('\n') {
      text = tidied(part)
      if text.has_controls() {
        mistakes.push(Mistake { place, why: "the line has a control character" })
      } else if not text.is_empty() and not is_comment(text) and not is_ruled(text) {
        found.push(Line { place, indent: indent_of(part), text })
      }
    }
  }

  found
}

// Returns as much as can be made out of a file that `lines` may refuse, such as one in Latin-1 or
// UTF-16. Each line is read by itself, and the reading stops at the first that's wanted.
pub fn find_legible_line(contents: [u8], is_wanted: fn(Str) -> Bool) -> Text? {
  for bytes in contents.replace("\r", "\n").split('\n') {
    decoded = bytes.utf8_lossy().replace("\u{fffd}", " ")
    var legible = "", ignored = List<Mistake>()
    for c in decoded.chars {
      if c.is_space() or not "{c}".has_controls() { legible.push_char(c) }
    }

    for line in lines("", legible, edit ignored) {
      if is_wanted(line.text) { return line.text }
    }
  }

  none
}

// Returns an argument as a line of a file would have it, so that the two can be compared.
pub fn as_in_line(typed: Str) -> Text { tidied(as_seen(typed)) }

fn tidied(seen: Str) -> Text { unicode.nfc(unicode.words(seen).join(" ")) }

// Gives each dash and line break its usual form, and drops what's invisible, such as a byte-order
// mark.
fn as_seen(typed: Str) -> Text {
  var seen = ""
  for c in typed.chars {
    match c {
      '\u{b}' | '\u{c}' | '\u{85}' | '\u{2028}' | '\u{2029}' => seen.add("\n")
      '\u{2010}' | '\u{2011}' | '\u{2212}' => seen.add("-")
      '\u{2012}' => seen.add("–")
      '\u{2015}' => seen.add("—")
      else => if not unicode.is_default_ignorable(c) { seen.push_char(c) }
    }
  }

  seen
}

// The space is needed, since "#1 Engine Company" is a heading.
fn is_comment(text: Str) -> Bool { text == "#" or text.starts_with("# ") }

pub fn is_dash(c: Char) -> Bool { c is '-' | '–' | '—' }

fn is_ruled(text: Str) -> Bool { text.chars.all(c => c == ' ' or is_dash(c)) }

fn indent_of(typed: Str) -> Int {
  var columns = 0
  for c in typed.chars {
    if not c.is_space() { break }
    columns += if c == '\t' { tab_width - columns % tab_width } else { 1 }
  }

  columns
}
