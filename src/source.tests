fn shown(contents: [u8]) -> List<Text> {
  var mistakes = List<Mistake>()
  found = lines("f", contents, edit mistakes)
  found.map(line => "{line.place.line} {line.indent} {line.text}")
    + mistakes.map(mistake => mistake.describe())
}

test "lines keep their numbers, whatever ends them" {
  expect shown("\u{feff}a\r\n\r\nb\rc\n\u{1a}") == ["1 0 a", "3 0 b", "4 0 c"]
}

test "comments are dropped, but not a heading that starts with a number sign" {
  expect shown("# note\n#\n#1 Engine Company") == ["3 0 #1 Engine Company"]
}

test "spacing and accents are made uniform" {
  expect shown("  \tLe\u{301}ger,\u{a0}  Anne \n\u{c}Mills") == ["1 8 Léger, Anne", "2 0 Mills"]
}

test "a line that isn't text is a mistake" {
  expect shown(['a', '\n', 0xe9, '\n', 'b', 0x1b]) == [
    "1 0 a",
    "f:2: the line isn't UTF-8, so save the file as UTF-8",
    "f:3: the line has a control character",
  ]
}
