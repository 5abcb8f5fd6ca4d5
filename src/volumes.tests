// Reads the lines of volume 1.
pub fn entries_of(text: Str) -> List<Entry> {
  var shelf = Shelf {}, mistakes = List<Mistake>()
  shelf.add_file("f", "Volume 1\n{text}", edit mistakes)
  expect mistakes == []
  shelf.entries
}

// Returns a summary of each entry in a yearly file, or else its mistakes.
fn read_year(text: Str) -> Text {
  var shelf = Shelf {}, mistakes = List<Mistake>()
  shelf.add_file("f", text, edit mistakes)
  if not mistakes.is_empty() {
    return mistakes.map(mistake => mistake.describe()).join("\n")
  }

  shelf.entries.map(entry => entries.summary(entry)).join("\n")
}

const title_on_line_3 = "f:3: if this begins a volume, write it as in \"Volume 12\", and if it's a heading, put it in braces"

test "a file begins with its volume" {
  title = each(
    "Volume 12",
    "# By Ann\nVOLUME 12 (1985-86)",
    "  Vol. 12, 1985",
    "Vol.12",
    "Volume 12 (nos. 1, 2)",
    "Volume 12, 1985-86, indexed by Ann",
  )
  expect read_year("{title}\nMills, 1:2") == "Mills|12.1:2|"
  expect read_year(each("", "Mills, 1:2", "Volume XII", "Volume 0"))
    == "f:1: the file has to begin with its volume, as in \"Volume 12\""
}

test "each volume in a file has its own issues" {
  text = "Volume 1\nIssue 1: pages 1-8\nIssue 2: pages 9-16\nMills, 8-9\nVolume 2\nMills, 3:8-9"
  expect read_year(text) == "Mills|1.1:8; 1.2:9|\nMills|2.3:8-9|"
}

test "an entry about a volume doesn't begin one" {
  expect read_year("Volume 2\nVolume 1 reprinted, 1:2\nVolume 1, 1985, 1:3")
    == "Volume 1 reprinted|2.1:2|\nVolume 1, 1985|2.1:3|"
}

test "an entry about a volume can end in parentheses, or have a year and no issue" {
  start = "Volume 3\nIssue 1: pages 1-40\n"
  expect read_year("{start}Volume 2 (reprint), 1:4 (see also Mills)\nOaks, 5")
    == "Volume 2 (reprint)|3.1:4|see_also Mills\nOaks|3.1:5|"
  expect read_year("{start}Volume 2, 1986, 14") == "Volume 2, 1986|3.1:14|"
  expect read_year("{start}Volume 2, 1986, see Mills") == "Volume 2, 1986||see Mills"
  expect read_year("{start}Volume 2 {each("(reprint), 4 (photo)", "(1:4)")}").starts_with("f:3: ")
}

test "a later title that can't be read is refused, though a heading can look like one" {
  title = each("Volume II", "Vol 2", "VOL. 2, 1986: Index", "Volume 2 -- 1986")
  expect read_year("Volume 1\nMills, 1:4\n{title}\nOaks, 1:4") == title_on_line_3
  expect read_year("Volume 3\nVolume II\n- errata, 1:4")
    == "Volume II||\nVolume II -- errata|3.1:4|"
}

expect read_year("Volume 1\nVolume 1") == "f:2: volume 1 also begins at f:1"

test "a list of issues can't be ambiguous" {
  start = "Volume 1\nIssue 1: pages 1-8\n"
  expect read_year("{start}Issue 1: pages 9-16") == "f:3: issue 1 is listed twice"
  expect read_year("{start}Issue 2: pages 8-16").starts_with("f:3: issue 1 has some of these pages")
  expect read_year("{start}Issue 2, 9-16").starts_with("f:3: expected an issue's pages")
}

test "every bad issue is named, and no entry is blamed for it" (are_bad: [Bool; 4]) {
  var text = "Volume 1\n", cited = List<Text>(), places = List<Text>()
  for at, is_bad in are_bad {
    text.add("Issue {at + 1}: pages {at + 1}0-{if is_bad { "x" } else { "9" }}\n")
    cited.push("{at + 1}5")
    if is_bad { places.push("f:{at + 2}") }
  }

  found = read_year("{text}Mills, {cited.join(", ")}")
  if places.is_empty() {
    expect found == "Mills|1.1:15; 1.2:25; 1.3:35; 1.4:45|"
  } else {
    expect found.lines().map(line => "{line.cut_text(": ").0}") == places
  }
}

test "an issue that's listed among the entries is refused" {
  expect read_year("Volume 1\nMills, 1:23-6\nIssue 2: pages 25-48")
    == "f:3: a volume's issues have to be listed just below its title"
}

test "a centered title that can't be read is refused" {
  expect read_year("Volume 1\nMills, 1:4\n        Volume II\nOaks, 1:4") == title_on_line_3
}

test "the rest of a reference doesn't begin a volume" {
  expect read_year("Volume 1\nMisprints, see Errata,\n  Volume 2\nOaks, 1:3")
    == "f:3: this could begin a volume or be the rest of the reference above, so retype the two"
}

table LastEntry | text: Str                   | has_reference: Bool | is_open: Bool {
  pages         | "Mills, 1:4"                | false               | false
  subentry      | "Mills\n  - saw, 1:4;"      | false               | false
  reference     | "Mills, see Dams"           | true                | false
  wrapped       | "Mills, 1:4. See\n  Dams"   | true                | false
  after_comma   | "Mills, see Errata,"        | true                | true
  more_targets  | "Mills\n- saw, see Lumber;" | true                | true
}

test "a line about a volume or an issue takes effect or is refused, wherever it stands" {
  above = each(LastEntry.all)
  (first_indent, indent) = (each(0, 20), each(0, 2, 20))
  for (line, is_title) in [
    ("Volume 2", true),
    ("Vol. 2 (1986)", true),
    ("Volume II", false),
    ("Vol 2", false),
    ("Issue 2: pages 25-48", false),
    ("ISSUE 2, PAGES 25 TO 48", false),
  ] {
    start = "{" ".repeat(first_indent)}Volume 1\n{above.text}\n"
    found = read_year("{start}{" ".repeat(indent)}{line}\nOaks, 1:3")
    could_be_wrapped = above.has_reference and (above.is_open or indent > first_indent)
    if is_title and not could_be_wrapped {
      expect found.ends_with("\nOaks|2.1:3|")
    } else {
      expect found.starts_with("f:{start.count("\n") + 1}: ") and found.lines().size == 1
    }
  }
}

expect read_year("Volume 1\nMills, 1:2\nIssue 2 (school levy), 1:4")
  == "Mills|1.1:2|\nIssue 2 (school levy)|1.1:4|"

// `is_cited` says that the line above has pages or a reference of its own.
table Below   | text: Str                            | is_under: Bool | is_cited: Bool {
  nothing     | ""                                   | false          | false
  heading     | "\nOaks, 1:4"                        | false          | false
  indented    | "\n  Oaks, 1:4\n  Pines, see Oaks"   | true           | false
  dashed      | "\n- errors, 1:4\n-- 1:5\nOaks, 1:4" | true           | false
  pages       | ", 1:4"                              | false          | true
  wrapped     | "\n  1:4"                            | false          | true
  reference   | ". See Mills"                        | false          | true
  later_pages | "\n- errors, 1:4\n- 1:5"             | true           | true
  later_see   | "\n  errors, 1:4\nsee also Mills"    | true           | true
}

// Says whether a main heading is refused. If it isn't, every page has to stay in volume 1.
fn is_refused(heading: Str, below: Below) -> Bool {
  found = read_year("Volume 1\nMills, 1:3\n{heading}{below.text}")
  is_named = found.starts_with("f:3: if this begins a volume") and found.lines().size == 1
  expect is_named or (found.starts_with("Mills|1.1:3|\n") and not found.contains("|2."))
  is_named
}

test "a main heading that names a volume needs pages, a reference or braces" {
  for before in ["Index to ", "NEWSLETTER—", "Société, 1986 (", "Newsletter — "] {
    for volume in ["Volume 2", "VOLUME 12", "vol. 2", "Vol.2", "Volume No. 2", "Volume #2"] {
      for after in ["", " (1986)", ", by Ann"] {
        for below in Below.all {
          title = "{before}{volume}{after}"
          expect is_refused(title, below) == not below.is_cited
          expect not is_refused("\{{title}}", below)
        }
      }
    }
  }
}

test "a Roman numeral names a volume too, but no volume begins with a dash" {
  (title, below) = (each("Volume II", "Index to Vol. xiv"), each(Below.all))
  expect is_refused(title, below) == not (below.is_cited or below == :dashed)
}

test "a main heading that's only years needs something under it, or braces" {
  years =
    each("1986", "1986-87", "1986–1987", "1999 - 2000", "1986/7", "1986 to 1987", "(1986)", "1986.")
  below = each(Below.all)
  expect is_refused(years, below) == not (below.is_cited or below.is_under)
  expect not is_refused("\{{years}}", below)
}

test "other headings aren't taken for titles" {
  heading = each(
    "\{Volume 2}",
    "\{Volume II}",
    "Index to \{Volume 2}",
    "Trade volume in 1936",
    "Subvolume 2",
    "Volumes, 1936",
    "Fire Co., Vol.",
    "1936 flood",
    "1850s",
    "\{Flood}, 1936",
    "Errata\n- to Volume 2",
    "Fairs\n  1986",
  )
  expect not is_refused(heading, each(Below.all))
}

test "a year isn't blamed for a mistake in its only subentry" {
  found = read_year("Volume 1\n1936\n{each("- flood, 1:9-2", " flood, 1:9")}")
  expect found.starts_with("f:3: ") and found.lines().size == 1
}

test "a title at the margin isn't taken for the rest of a reference" {
  start = "Volume 1\nMills, see Dams;\n"
  expect read_year("{start}Index to Volume 2\nOaks, 1:4") == "f:3: {doubts.title_or_reference}"
  expect read_year("{start}{each("  ", "see ")}Index to Volume 2")
    == "Mills||see Dams; see Index to Volume 2"
}

// None of these begins with a digit.
table NextLine | text: Str {
  letter       | "K"
  name         | "Jim"
  word         | "farmer"
  cited        | "Jim, 1:5"
  referred     | "Jim, see also Mills"
  sentence     | "Jim. See also Mills"
  see          | "see also Mills"
  aside        | "(mayor)"
  dashed       | "- farm, 1:6"
  title        | "Volume 2"
  later_title  | "Index to Volume 2"
}

type Columns = Int where 0 <= it <= 6
type NextLines = List<(Columns, NextLine)> where 1 <= it.size <= 3

test "below a reference, open dates are read just as closed ones are" (below: NextLines) {
  rest = below.map(((columns, line)) => " ".repeat(columns) + line.text).join("\n")
  for above in ["Jack, see ", "Halls\n  Jack, 1:2; see also Oaks; ", "Halls\n- Jack, see\n    "] {
    for dates in ["1920-", "1920–", "1920 -"] {
      closed = read_year("Volume 1\n{above}Hall, John, {dates}1990\n{rest}")
      expect read_year("Volume 1\n{above}Hall, John, {dates}\n{rest}") == closed.replace("1990", "")
    }
  }
}
