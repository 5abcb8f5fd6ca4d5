import ./marks

pub fn summary(entry: Entry) -> Text {
  references =
    entry.references.map(each_one => "{each_one.kind.name} {headings.describe(each_one.target)}")
  "{headings.describe(entry.heading)}|{pages.describe(entry.runs)}|{references.join("; ")}"
}

// Returns the entry's summary, or why it's refused. If `page_count` is given, the volume has one
// issue of that many pages.
fn read_entry(
  text: Str,
  parent: Heading = [],
  page_count: pages.Number? = none,
  listed: Str = "",
) -> Text {
  var volume = Volume { number: 7, marks: marks.list_of(listed) }
  if page_count is some(last) {
    volume.issues.push(Run { issue: pages.Issue { volume: 7, number: 1 }, first: 1, last })
  }

  summary(parse(text, parent, volume, Place { file: "f", line: 1 })) catch e { e.why }
}

test "an entry has a heading, pages and references" {
  expect read_entry("Mills") == "Mills||"
  expect read_entry("Abbott, John, 1:3, 12-4; 2:5") == "Abbott, John|7.1:3, 12-14; 7.2:5|"
  expect read_entry("Mills 1:3. See also Dams; Flour -- prices")
    == "Mills|7.1:3|see_also Dams; see_also Flour -- prices"
  expect read_entry("Mills, 1:3 (see also Dams).") == "Mills|7.1:3|see_also Dams"
  expect read_entry("Cows. See Dairy. See also Barns") == "Cows.||see Dairy.; see_also Barns"
  expect read_entry("Mills, SEE UNDER Trade; see also: Dams;") == "Mills||see Trade; see_also Dams"
  expect read_entry("\"Our Town,\" 14", page_count: 99) == "\"Our Town,\"|7.1:14|"
}

test "a subentry is under its parent, and one with no name is the parent's" {
  expect read_entry("grist, 1:3", ["Mills"]) == "Mills -- grist|7.1:3|"
  expect read_entry("see also Dams", ["Mills"]) == "Mills||see_also Dams"
  expect read_entry("14, 15", ["Mills"], 99) == "Mills|7.1:14, 15|"
  expect read_entry("1:3") == "a heading is missing"
}

test "numbers and the word See can be part of a heading" {
  name = each(
    "Flood, 1936",
    "Smith, John, 1820-1890",
    "1936",
    "100 years ago",
    "4-H Club",
    "Infantry, 5th Regiment",
    "Houses, 12 Main Street",
    "School No. 5",
    "Smith, John, III",
    "Holy See",
    "See, Thomas",
    "Tennessee seeds",
  )
  expect read_entry("{name}, 1:14") == "{name}|7.1:14|"
  expect read_entry("{name}, 14", page_count: 99) == "{name}|7.1:14|"
  expect read_entry("Other, see {name}") == "Other||see {name}"
}

test "a number that looks like a year is a page if the volume has that page" {
  expect read_entry("Flood, 1936", page_count: 2000) == "Flood|7.1:1936|"
}

test "braces keep anything in a heading" {
  name = each("Route, 66", "John 3:16", "Things to see in town", "Léger; a life")
  expect read_entry("\{{name}}, 14; see also \{{name}}", page_count: 99)
    == "{name}|7.1:14|see_also {name}"
}

test "a page is never taken for part of a heading or of a reference" {
  expect read_entry("Mills, 14, 1:15").starts_with("page 14 has no issue")
  expect read_entry("Mills, 14ff, 20", page_count: 99).starts_with("\"14ff\" isn't a page")
  expect read_entry("Mills, iv, 20", page_count: 99).starts_with("\"iv\" isn't a page")
  expect read_entry("Mills, 14 (Photo), 20", page_count: 99)
    .starts_with("\"14 (Photo)\" isn't a page")
  expect read_entry("Mills, 414, 20", page_count: 99).starts_with("page 414 isn't in any")
  expect read_entry("Mills 14-6, 20", page_count: 99).starts_with("\"14-6\" may be a page")
  expect read_entry("Mills, p. 14, 20", page_count: 99).starts_with("\"14\" may be a page")
  expect read_entry("Mills (1:4), 1:5").starts_with("\"(1\" isn't an issue's number")
  expect read_entry("Mills 1:4: see also Dams").starts_with("\"1:4:\" names two issues")
  expect read_entry("Mills, see Dams, 1:4").starts_with("\"Dams, 1:4\" has pages")
  expect read_entry("Mills, see Dams; 14", page_count: 99).starts_with("\"14\" has pages")
}

test "a period before a see doesn't make a page part of the heading" {
  mark = each(";", ".")
  expect read_entry("Mills, 14{mark} See Dams", page_count: 99) == "Mills|7.1:14|see Dams"
  expect read_entry("Mills 14{mark} See Dams", page_count: 99).contains("may be a page")
  expect read_entry("Mills, iv{mark} See Dams", page_count: 99).starts_with("\"iv\" isn't a page")
}

expect read_entry("Mills, see") == "a heading is missing"

test "a first page with no comma before it doesn't stay in the heading" {
  expect read_entry("Mills 1: 14; 2: 5").contains("may be a page")
  expect read_entry("Mills....14, 1:20", page_count: 99).contains("may be a page")
  first = each("....14", ", p.14", " 14—16", " 14ff", " 14 (photo)")
  expect read_entry("Mills{first}, 20", page_count: 99).contains("may be a page")
}

test "however a first page is set off and marked, it's read or refused" {
  is_paged = each(true, false)
  for lead in [
    ", ", " ", "....", " . . ", ", p.", " pp. ", ":", "--", "—", " - ", " -", " (", " [", " *",
  ] {
    for issue in [if is_paged { "" } else { "1:" }, "1: ", "1 : "] {
      for page in ["14", "14-16", "14–6", "14—16", "14--16", "14 - 16"] {
        for mark in ["", ".", ")", "*", "f", "ff.", "n", " ff.", " (photo)"] {
          next = if issue == "" { "20" } else { "1:20" }
          text = "Mills{lead}{issue}{page}{mark}, {next}"
          found = read_entry(text, page_count: if is_paged { 99 } else { none })
          is_refused = not found.has('|')
          expect is_refused or found.contains("|7.1:14")
        }
      }
    }
  }
}

test "a number that's joined to a name is no page" {
  name = each(
    "B-17",
    "K9",
    "Engine #1",
    "Class of '05",
    "School No.5",
    "Radio 98.5",
    "Hall (1820-90)",
    "Ward 5 (east) school",
  )
  expect read_entry("{name}, 20", page_count: 99) == "{name}|7.1:20|"
}

test "no mark between a heading and what follows stays in the heading, or hides a see" {
  name = each("Mills", "Route 66", "Hall, John, 1920-", "\{Why not —}")
  heading = name.trim_chars(ascii_set("\{}"))
  for mark in [",", ";", ":", " -", " --", " –", " —", "--", "—"] {
    if name.ends_with("-") and mark is "--" | "—" { continue }  // Two dashes would run together.
    expect read_entry("{name}{mark} 1:4") == "{heading}|7.1:4|"
    for space in ["", " "] {
      expect read_entry("{name}{mark}{space}see also Dams") == "{heading}||see_also Dams"
    }
  }

  expect read_entry("{name} [see also Dams]").starts_with("a reference can be in parentheses")
}

expect read_entry("Must-see sights, 1:4") == "Must-see sights|7.1:4|"
expect read_entry("Hall, John, 1920 -, 1:4") == "Hall, John, 1920 -|7.1:4|"

type Thousands = Int where 1 <= it <= 999
type Group = Int where 0 <= it <= 999

test "a number with commas in it stays in its heading, or is refused" (
  thousands: Thousands,
  group: Group,
  millions: Bool,
) {
  number = "{thousands},{group.zero_pad(3)}{if millions { ",500" } else { "" }}"
  for before in ["Reward of $", "Reward, £", "Crowd of ", "Bond No. ", "Gift ($"] {
    for after in ["", ".", "-900", " Fund", " acres", ")"] {
      name = "{before}{number}{after}"
      for (rest, meant) in [(", 14", "7.1:14|"), (", see Dams", "|see Dams"), ("", "|")] {
        found = read_entry("{name}{rest}", page_count: 999)
        expect found == "{name}|{meant}" or not found.has('|')
        expect read_entry("\{{name}}{rest}", page_count: 999) == "{name}|{meant}"
      }
    }
  }
}

test "a comma with no space after it can still end a heading, or a page" {
  expect read_entry("Mills, 3,125", page_count: 999) == "Mills|7.1:3, 125|"
  expect read_entry("Population, 1,150, 14", page_count: 999) == "Population|7.1:1, 150, 14|"
  expect read_entry("3,125", ["Mills"], 999) == "Mills|7.1:3, 125|"
  for (name, page) in [("Mills", 125), ("Flood, 1936", 125), ("B-17", 12), ("B-17", 1250)] {
    expect read_entry("{name},{page}", page_count: 1300) == "{name}|7.1:{page}|"
  }

  expect read_entry(each("B-17, 125", "\{B-17},125"), page_count: 999) == "B-17|7.1:125|"
}

fn read_marked_entry(text: Str, parent: Heading = []) -> Text {
  read_entry(text, parent, 99, "{marks.sample}drawing = d = h\nfront cover")
}

test "a number with a listed mark begins the pages, even if it looks like a name or an ordinal" {
  (typed, name) = each(
    (" Photo", "photo"),
    ("N", "note"),
    (" Obit.", "obit."),
    ("d", "drawing"),
    (" Front Cover", "front cover"),
  )
  expect read_marked_entry("Dams, 19{typed}, 20") == "Dams|7.1:19 ({name}), 20|"
  expect read_marked_entry("19{typed}", ["Dams"]) == "Dams|7.1:19 ({name})|"
  expect read_marked_entry("Dams, 19{typed}{each(" See Oaks", "; see Oaks", " (see Oaks)")}")
    == "Dams|7.1:19 ({name})|see Oaks"
}

test "a mark's word can be part of a heading" {
  name = each(
    "Dams (photo)",
    "Flood, 1936 (photo)",
    "Flood, 1936 Photo",
    "Hall, 12 Photo Row",
    "Hall, 12 N. Main Street",
    "Hall, 12 Photo-Row",
    "Infantry, 2d Regiment",
    "4-H",
    "Lost, in",
    "12 maps of Ohio",
    "12 (Map) Room",
    "B-17 photos",
    "School No. 5 map",
  )
  expect read_marked_entry("{name}, 6") == "{name}|7.1:6|"
  expect read_marked_entry("Other, see {name}") == "Other||see {name}"
}

test "braces keep a number and its mark in a heading" {
  typed = each("\{Room, 4n}", "Room, \{4} Photo", "Room, 4 Photo \{Row}", "\{Ward 5 map}")
  expect read_marked_entry("{typed}, 7") == "{typed.replace("\{", "").replace("}", "")}|7.1:7|"
}

test "a listed mark hides no page that would be read or refused without it" {
  for before in [
    "", "Mills, ", "Mills; ", "Mills ", "Mills....", "Mills, p. ", "Mills, see Dams, ",
  ] {
    for number in ["14", "14-6", "14 – 16", "1:14", "1: 14", "414", "1936"] {
      for after in ["", ".", ", 20", ", 1:20", ". See Oaks", " (see Oaks)", " — see Oaks", " 20"] {
        bare = read_marked_entry("{before}{number}{after}", ["Top"])
        has_page = not bare.cut('|').0.contains(number) and not bare.contains("|see Dams")
        is_refused = not bare.has('|')
        for mark in [" Photo", " photo", "*", " (Photo)", "(illus, photos)"] {
          found = read_marked_entry("{before}{number}{mark}{after}", ["Top"])
          if is_refused {
            expect not found.has('|')
          } else if has_page {
            expect found.contains(" (photo)") and found.replace(" (photo)", "") == bare
          } else {
            expect found.replace(mark, "") == bare
          }
        }
      }
    }
  }
}

test "a page with a listed mark and something more isn't taken for part of a heading" {
  text = each("19 Photo (map)", "19 Photo*", "19 (Sketch, photo)")
  expect read_marked_entry("{each("", "Dams, ")}{text}, 20", ["Top"])
    == "\"{text}\" isn't a page or a range of pages"
}

test "a Roman page is refused with a listed mark, as it is without one" {
  text = "{each("iv", "ix-xii")}{each(" Photo", "*", " (photo)")}"
  expect read_marked_entry("Mills, {text}{each("", ", 20", ". See Oaks")}")
    == "\"{text}\" isn't a page or a range of pages"
}

test "a period that isn't a page's can come before more words and a see" {
  name = each(
    "Hall, John, 1820-1890. Farm",
    "School No. 5. Teachers",
    "Hall, 12 N. Main Street",
    "Radio, 98.5 FM",
    "Churches, 1st. Baptist",
    "Once, ... and again",
    "\{Mills, 14. But}",
    "Mills, \{14. But}",
  )
  expect read_entry("{name}, see Dams", page_count: 99)
    == "{name.replace("\{", "").replace("}", "")}||see Dams"
}

test "\"also\" can be part of a name" {
  expect read_entry("The Sun Also Rises, 1:4; see also See family")
    == "The Sun Also Rises|7.1:4|see_also See family"
  name = each("Also,", "\{Also}", "Smith-also", "Valso")
  expect read_entry("{name} see Dams") == "{name.trim_chars(ascii_set("\{},"))}||see Dams"
}

test "a colon is part of a name if it's in braces, or has no letter before it or digit after it" {
  name = each("\{Spring:14}", "\{Spring}:14", "Spring:\{14}", "Census: 1850", "Ohio:A History")
  heading = name.replace("\{", "").replace("}", "")
  expect read_entry("{name}, 1:3; see also {name}") == "{heading}|7.1:3|see_also {heading}"
}
