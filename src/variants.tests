fn likeness_of(a: Str, b: Str) -> Likeness? {
  find([headings.parse(a), headings.parse(b)]).first()?.likeness
}

test "each kind of variant is found" {
  expect likeness_of("MILLS", "Mills") == :same_letters
  expect likeness_of("De Léon", "DeLeon") == :same_letters
  expect likeness_of("Mills -- Saw", "Mills -- saw") == :same_letters
  expect likeness_of("John Smith", "Smith, John") == :same_words
  expect likeness_of("Cemeteries", "Cemetery") == :same_words
  expect likeness_of("St. Mary's Church", "Saint Mary's Church") == :same_words
  expect likeness_of("Hale & Co.", "Hale and Company") == :same_words
  expect likeness_of("Smith, Wm.", "Smith, William") == :same_words
  expect likeness_of("Smith, J. A.", "Smith, John") == :fuller_name
  expect likeness_of("Smith, John (1820-1890)", "Smith, John") == :fuller_name
  expect likeness_of("Smith, John", "Smyth, John") == :one_letter
  expect likeness_of("McDonald", "MacDonald") == :one_letter
  expect likeness_of("Weiss", "Wiess") == :one_letter
}

test "headings that are plainly different aren't listed" {
  expect likeness_of("Class of 1901", "Class of 1902") is none
  expect likeness_of("Smith, John A.", "Smith, John B.") is none
  expect likeness_of("Smith, John", "Smith, James") is none
  expect likeness_of("Hall", "Hill") is none
  expect likeness_of("Mills -- fires", "Barns -- fires") is none
}

table Piece | text: Str {
  a         | "a"
  b         | "b"
  e         | "É"
  s         | "s"
  one       | "1"
  two       | "2"
  space     | " "
  comma     | ", "
}

test "the keys miss no pair that comparing every two would find" (
  padding: u8,
  middles: [[Piece; 3]; 6],
  ending: [Piece; 2],
) {
  start = "n".repeat(1 + Int(padding) % (key_size + 4))
  names = middles.map(
    middle => start
      + middle.map(piece => piece.text).join("")
      + ending.map(piece => piece.text).join("")
  )
  var expected = List<Pair>()
  for at, first in names {
    for second in names[at + 1..] {
      if compare(forms_of(first), forms_of(second)) is some(likeness) {
        expected.push(Pair { first: [first], second: [second], likeness })
      }
    }
  }

  expect find(names.map(name => [name])) == expected
}
