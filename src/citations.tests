// This volume lists its issues, and pages 131 to 160 are in none of them.
fn four_issues() -> Volume {
  bounds: List<(Number, Number, Number)> = [(1, 1, 24), (2, 25, 48), (3, 49, 130), (5, 161, 200)]
  issues =
    bounds.map(((number, first, last)) => Run { issue: Issue { volume: 7, number }, first, last })
  Volume { number: 7, issues }
}

// Returns the pages as they're printed, or why they're refused.
fn read_pages(text: Str, volume: Volume = Volume { number: 7 }) -> Text {
  pages.describe(parse(text, volume)) catch e { e.why }
}

test "shortened ranges are written out" {
  expect read_pages("1:123-5, 128-31, 101-08, 98-102, 9-10")
    == "7.1:123-125, 128-131, 101-108, 98-102, 9-10"
  expect read_pages("1:12–4, 22 - 4, 32--4, 40-40.") == "7.1:12-14, 22-24, 32-34, 40"
}

test "any way of shortening a range reads back" (start: u16, length: u8) {
  first = Int(start) + 1
  last = first + Int(length) + 1
  full = "{last}"
  shared = if "{first}".size == full.size { full.common_prefix("{first}").size } else { 0 }
  for omitted in 0..=shared {
    expect parse_range("{first}-{full[omitted..]}") == Range { first, last }
  }
}

test "a range that doesn't run forward is refused" {
  text = each("198-2", "198-02", "20-10", "12-2")
  expect read_pages("1:{text}") == "the range \"{text}\" doesn't run forward, so write it in full"
}

test "what isn't a page is refused" {
  text = each("0", "14ff", "iv", "3-", "-3", "1-2-3", "12 14", "12-+", "9223372036854775808")
  expect read_pages("1:{text}") == "\"{text}\" isn't a page or a range of pages"
}

test "an issue goes for the pages after it" {
  expect read_pages("1:3, 5; 2: 4, 6,") == "7.1:3, 5; 7.2:4, 6"
  expect read_pages("3, 1:5") == "page 3 has no issue: write ISSUE:PAGE, or list the issues' pages"
  expect read_pages("x:5") == "\"x\" isn't an issue's number"
  expect read_pages("1:23-2:2")
    == "\"1:23-2:2\" names two issues, so cite each one's pages separately"
}

test "a volume's list of issues places each page, and cuts ranges" {
  expect read_pages("3, 23-6", four_issues()) == "7.1:3, 23-24; 7.2:25-26"
  expect read_pages("1:24-50, 161", four_issues()) == "7.1:24; 7.2:25-48; 7.3:49-50; 7.5:161"
}

test "a page that contradicts the list of issues is refused" {
  expect read_pages("129-62", four_issues()) == "page 131 isn't in any of this volume's issues"
  expect read_pages("2:3", four_issues()) == "page 3 isn't in issue 2"
}

// Gives the volume the sample marks, and also "ff" and one of two words.
fn with_ff_listed(volume: Volume = Volume { number: 7 }) -> Volume {
  Volume { ..volume, marks: marks.list_of("{marks.sample}ff\nfront cover") }
}

test "a mark is bare or in parentheses, with or without a space" {
  spelling = each("photo", "Photos", "illus.", "*")
  typed = "{each("", " ")}{each(spelling, "({spelling})", "( {spelling} )")}"
  expect read_pages("1:3, 12-4{typed}, 16; 2: 5{typed}", with_ff_listed())
    == "7.1:3, 12-14 (photo), 16; 7.2:5 (photo)"
}

test "several marks can share parentheses" {
  expect read_pages("1:8 (map, Front Cover,n), 9", with_ff_listed())
    == "7.1:8 (map, front cover, note), 9"
}

test "a range that's cut keeps its marks on each piece" {
  expect read_pages("22, 23-6 (photo, map), 27", with_ff_listed(four_issues()))
    == "7.1:22, 23-24 (photo, map); 7.2:25-26 (photo, map), 27"
}

expect read_pages("1:14ff.", with_ff_listed()) == "7.1:14 (ff)"

test "what isn't a page and its listed marks is refused, and quoted" {
  text = each(
    "3 (sketch)",
    "3 sketch",
    "3 (photo, sketch)",
    "3 (sketch, photo)",
    "3 (photo, 4)",
    "3 (photo; map)",
    "3 (photo,)",
    "3 ()",
    "3 (photo",
    "3 photo)",
    "3 photo map",
    "3n (photo)",
    "3 (map) photo",
    "3*-4",
    "3-photo",
    "iv (photo)",
    "photo",
    "(photo)",
  )
  expect read_pages("1:2 map, {text}", with_ff_listed())
    == "\"{text}\" isn't a page or a range of pages"
}

test "without a list, a comma in parentheses still ends a page" {
  expect read_pages("1:8 (map, photo)") == "\"8 (map\" isn't a page or a range of pages"
}

test "an issue that looks like a year has to be listed" {
  for number in [1399, 2100] { expect read_pages("{number}:3") == "7.{number}:3" }
  number: Number = each(1400, 1985, 2099)
  expect read_pages("1:2; {number}:3").starts_with("{number} looks like a year")
  listed = Run { issue: Issue { volume: 7, number }, first: 1, last: 24 }
  expect read_pages("{number}:3, 5", Volume { number: 7, issues: [listed] }) == "7.{number}:3, 5"
}
