import ./outline { broken, deeper_where, read_lines, with_long_marks }

// The gaps are those of `broken`. The last few can't be read if they wrap.
table LongEntry | text: Str {
  pages         | "Oaks,_1:3|,_14-|6;_2:|5"
  first_page    | "Oaks_1:3"
  marked        | "Oaks, 1:3_(photo,_map),_9 obit."
  cited_see     | "Oaks, 1:3;_see_also_Water_mills;_Weirs"
  sentence      | "Oaks._See_Hall,_1820-|1890"
  turned        | "Oaks, 1:3._Also_see_Dams"
  aside         | "Oaks, 1:3_(see also_Dams)"
  letter        | "Oaks, see_X"
  open_dates    | "Oaks, see_Hall, 1920-"
  family        | "Oaks\n    - red,_1:3,_4._See_Dams\n      - bark,_1:5"
  one_letter    | "O\n    rings,_1:3"
  bare_mark     | "Oaks, 1:3_photo,_9"
  in_subentry   | "Oaks\n    red, 1:3_Front_Cover,_9"
  unlisted      | "Oaks, 1:3,_14ff,_iv"
  second_see    | "Oaks, see Smith_Brothers. See also Dams"
}

type LongEntries = List<(Bool, LongEntry)> where 1 <= it.size <= 4

test "below the alphabet's letters, a line that wraps to the left is read as if it were indented" (
  drawn: LongEntries,
  is_wrapped: [Bool; 11],
) {
  var text = "A"
  for at, (has_letter, entry) in drawn {
    text.add("{if has_letter and at > 0 { "\nN" } else { "" }}\n  {entry.text}")
  }

  typed = broken(text.replace("\n      ", "\n\t"), deeper_where(is_wrapped))
  volume = with_long_marks(Volume { number: 7 })
  meant = read_lines(typed.replace("\n      ", "\n\t\t"), volume)
  expect not meant.contains("A -- ") and not meant.contains("N -- ")
  for indent in ["", " "] {
    expect read_lines(typed.replace("\n      ", "\n{indent}"), volume) == meant
  }
}

test "a letter that has pages or a dash below it, or stands among other headings, is a heading" {
  expect read_lines("A\n  vitamin, 1:2,\nX\n{each("", "  ")}1:5")
    == "A||\nA -- vitamin|7.1:2|\nX|7.1:5|"
  expect read_lines("X\n  - rays, 1:2\nsee also Oaks") == "X||\nX -- rays|7.1:2|\nX||see_also Oaks"
  expect read_lines("A\n  vitamin, see Oaks\nMills\n  saw, 1:2\nOaks, 1:3")
    == "A||\nA -- vitamin||see Oaks\nMills||\nMills -- saw|7.1:2|\nOaks|7.1:3|"
}

test "a wrapped page or see doesn't move the margin of entries that have no letters" {
  expect read_lines("  Dams, 1:2,\n4;\nsee\nOaks\n  Oaks, 1:3")
    == "Dams|7.1:2, 4|see Oaks\nOaks|7.1:3|"
}

test "a wrapped mark doesn't move the margin" {
  expect read_lines("{each("", "D\n")}  Dams, 19\n(photo), 20\n  Docks, 3", with_long_marks())
    == "Dams|7.1:19 (photo), 20|\nDocks|7.1:3|"
}

test "a heading or a title that's left of the entries isn't taken for the rest of a reference" {
  expect read_lines("  Dams, see Oaks\nMills\n  saw, 1:3")
    .starts_with("f:1: there's no main heading")
  expect read_lines("D\n  Dams, see Oaks\nIndex to Volume 2\n  Oaks, 1:3")
    == "f:3: {outline.title_or_heading}"
}
