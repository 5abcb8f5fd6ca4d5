fn shown(contents: [u8]) -> List<Text> {
  var mistakes = List<Mistake>()
  found = lines("f", contents, edit mistakes)
  found.map(line => "{line.place.line} {line.indent} {line.text}")
    + mistakes.map(mistake => mistake.describe())
}

test "lines keep their numbers, whatever ends them" {
  expect shown("\u{feff}a\r\n\r\nb\rc\n\u{1a}") == ["1 0 a", "3 0 b", "4 0 c"]
}

test "comments are dropped, but not a heading that starts with a number sign" {
  expect shown("# note\n#\n#1 Engine Company") == ["3 0 #1 Engine Company"]
}

test "spacing and accents are made uniform" {
  expect shown("  \tLe\u{301}ger,\u{a0}  Anne \n\u{c}Mills") == ["1 8 Léger, Anne", "2 0 Mills"]
}

test "a line that isn't text is a mistake" {
  expect shown(['a', '\n', 0xe9, '\n', 'b', 0x1b]) == [
    "1 0 a",
    "f:2: the line isn't UTF-8, so save the file as UTF-8",
    "f:3: the line has a control character",
  ]
}

const sample = "Volume 2\n# By Ann\nLéger, 1:3–5\n  - Anti-slavery—mill\n"

// Returns the characters that look the same as `c` on a page.
fn look_alikes(c: Char) -> List<Char> {
  match c {
    '\n' => ['\r', '\u{b}', '\u{c}', '\u{85}', '\u{2028}', '\u{2029}']
    ' ' => ['\u{a0}', '\u{2009}']
    '-' => ['\u{2010}', '\u{2011}', '\u{2212}']
    '–' => ['\u{2012}']
    '—' => ['\u{2015}']
    else => [c]
  }
}

const invisible = ['\u{feff}', '\u{ad}', '\u{200b}', '\u{200e}', '\u{2060}']

test "a file reads as it looks" (changes: List<(u8, u8, Bool)>) {
  plain = sample.char_list()
  var typed = plain.map(c => "{c}")
  for (position, pick, is_added) in changes {
    at = Int(position) % plain.size
    others = look_alikes(plain[at])
    typed[at] = if is_added {
      "{invisible[Int(pick) % invisible.size]}{typed[at]}"
    } else {
      "{others[Int(pick) % others.size]}"
    }
  }

  var mistakes = List<Mistake>()
  expect lines("f", typed.join(""), edit mistakes).map(line => "{line.indent} {line.text}")
    == ["0 Volume 2", "0 Léger, 1:3–5", "2 - Anti-slavery—mill"]
  expect mistakes == []
}
