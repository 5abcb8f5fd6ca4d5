import ./doubts { mark_or_entry }
import ./marks
import ./pages

// This volume lists one long issue, so its pages can be cited by number alone.
fn one_issue() -> Volume {
  issue = pages.Issue { volume: 7, number: 1 }
  Volume { number: 7, issues: [pages.Run { issue, first: 1, last: 999 }] }
}

// Returns a summary of each entry in a volume's lines, or else their mistakes.
fn read_lines(text: Str, volume: Volume = Volume { number: 7 }) -> Text {
  var mistakes = List<Mistake>()
  lines = source.lines("f", text, edit mistakes)
  found = read(lines, volume, edit mistakes)
  if not mistakes.is_empty() {
    return mistakes.map(mistake => mistake.describe()).join("\n")
  }

  found.map(entry => entries.summary(entry)).join("\n")
}

test "subentries nest by their indents or their dashes" {
  text = each(
    "Mills\n  - grist\n    - owners, 1:2\n  - saw\nOaks",
    "Mills\n-grist\n--owners, 1:2\n-saw\nOaks",
    "Mills\n— grist\n— — owners, 1:2\n– saw\nOaks",
    "Mills\n\tgrist\n\t\towners, 1:2\n\tsaw\nOaks",
    "    Mills\n      - grist\n        - owners, 1:2\n      - saw\n    Oaks",
  )
  expect read_lines(text)
    == "Mills||\nMills -- grist||\nMills -- grist -- owners|7.1:2|\nMills -- saw||\nOaks||"
}

test "one stray space doesn't nest a subentry" {
  expect read_lines("Mills\n - grist\n  - saw") == "Mills||\nMills -- grist||\nMills -- saw||"
}

test "a reference can wrap anywhere" {
  text = each(
    "Mills\n  see also Great Dams; Flour",
    "Mills,\nsee also Great Dams; Flour",
    "Mills\n  (see also Great Dams; Flour)",
    "Mills, see\n  also Great Dams; Flour",
    "Mills, See also\nGreat Dams; Flour",
    "Mills, see also Great\n  Dams;\n  Flour",
    "Mills, see also Great Dams;\nFlour",
    "Mills, see also Great Dams; Flo-\n  ur",
    "Mills, see also Great Dams\n  see also Flour",
    "Mills, see also Great Dams; see\n  also Flour",
  )
  expect read_lines("{text}\nOaks") == "Mills||see_also Great Dams; see_also Flour\nOaks||"
}

test "a second see can end a line, after a period as after a semicolon" {
  mark = each(";", ".")
  rest = each("See also\nOaks", "See\nalso Oaks", "See also\n  Oaks")
  expect read_lines("Mills, 1:8. See also Dams{mark} {rest}")
    == "Mills|7.1:8|see_also Dams{mark.trim_suffix(";")}; see_also Oaks"
}

expect read_lines("Coal, see Wilkes-\n  Barre --\n  mines") == "Coal||see Wilkes-Barre -- mines"

expect read_lines("-----\nMills, 1:2\n— — —") == "Mills|7.1:2|"

test "pages can wrap" {
  text = each(
    "Mills\n  1:2, 12-4",
    "Mills, 1:2,\n12-4",
    "Mills, 1:2, 12-\n  4",
    "Mills, 1:\n 2, 12–\n 4",
  )
  expect read_lines(text) == "Mills|7.1:2, 12-14|"
}

test "pages can wrap before a comma" {
  expect read_lines("Mills\n  - saw, 5\n  , 8", one_issue()) == "Mills||\nMills -- saw|7.1:5, 8|"
}

test "a first page can wrap after its issue, with no comma after the heading" {
  expect read_lines("Mills 1:\n  3; 2:5") == "Mills|7.1:3; 7.2:5|"
  expect read_lines("Mills:\n  1:\n  3") == "Mills|7.1:3|"
  expect read_lines("Route 66:\n  1:3") == "Route 66|7.1:3|"
  expect read_lines("School No. 1:\n  3", one_issue()).starts_with("f:1: \"3\" may be a page")
}

// Whether a line ends at some point, and where the next one then begins.
type Wrap = unbroken | at_margin | level | deeper

fn Wrap.typed(self, gap: Str) -> Text {
  match self {
    :unbroken => gap
    :at_margin => "\n"
    :level => "\n  "
    :deeper => "\n      "
  }
}

// Types `text` with its gaps broken as `wraps` says, in turn. A gap is one of these:
// - `|` is nothing, if the line doesn't end there.
// - `_` is a space.
// - `~` is a space too, but the line only ends there if the next one goes deeper.
fn broken(text: Str, wraps: [Wrap]) -> Text {
  var wrapped = "", gaps = 0
  for c in text.chars {
    if c is not '|' | '_' | '~' {
      wrapped.push_char(c)
      continue
    }

    drawn = wraps[gaps % wraps.size]
    wrap: Wrap = if c == '~' and drawn != :deeper { :unbroken } else { drawn }
    wrapped.add(wrap.typed(if c == '|' { "" } else { " " }))
    gaps += 1
  }

  wrapped
}

fn unbroken(text: Str) -> Text { broken(text, [:unbroken]) }

// Returns wraps for a text whose later lines all go deeper.
fn deeper_where(is_wrapped: [Bool]) -> List<Wrap> {
  is_wrapped.map(is_broken => if is_broken { Wrap.deeper } else { Wrap.unbroken })
}

type Small = Int where 1 <= it <= 120

data Citation {
  before_mark: Wrap,  // The mark is the comma or semicolon that comes before the citation.
  after_mark: Wrap,
  issue: (Small, Wrap)?,  // The wrap is after the colon.
  first: Small,
  more_pages: (Small, Wrap)?,  // The wrap is after the dash.
  is_shortened: Bool,
}

type Citations = List<Citation> where 1 <= it.size <= 4

// Returns the citations as they're typed after a heading, and the pages that they mean. Only a
// first page that names its issue can do without a comma.
fn typed(cited: Citations, is_paged: Bool, has_comma: Bool) -> (Text, List<pages.Run>) {
  var text = "", runs = List<pages.Run>(), number: Small = 1
  for citation in cited {
    named = if runs.is_empty() { citation.issue else (1, :unbroken) } else { citation.issue }
    (before, after) = (citation.before_mark.typed(""), citation.after_mark.typed(" "))
    if not is_paged and named is some((issue, wrap)) {
      number = issue
      mark = if not runs.is_empty() { "{before};" } else if has_comma { "{before}," } else { "" }
      text.add("{mark}{after}{issue}:{wrap.typed("")}")
    } else {
      text.add("{before},{after}")
    }

    first = citation.first
    last = first + (citation.more_pages?.0 else 0)
    text.add("{first}")
    if citation.more_pages is some((_, wrap)) {
      is_short = citation.is_shortened and first / 10 == last / 10
      text.add("-{wrap.typed("")}{if is_short { last % 10 } else { last }}")
    }

    runs.push(pages.Run { issue: pages.Issue { volume: 7, number }, first, last })
  }

  (text, runs)
}

test "however pages wrap, they keep their heading and their issue" (
  cited: Citations,
  is_paged: Bool,
  has_comma: Bool,
) {
  (text, runs) = typed(cited, is_paged, has_comma)
  volume = if is_paged { one_issue() } else { Volume { number: 7 } }
  for (start, heading) in [
    ("Oaks", "Oaks"),
    ("  - saw", "Mills -- saw"),
    ("  saw", "Mills -- saw"),
  ] {
    file = "Mills\n{start}{text}"
    owned = "Mills||\n{heading}|{pages.describe(runs)}|"
    for mark in ["", ".", ",", ";"] {
      expect read_lines("{file}{mark}\nPines", volume) == "{owned}\nPines||"
      for see in [" See also Dams", " see also\nDams", " (see also Dams)"] {
        expect read_lines("{file}{mark}{see}\nPines", volume) == "{owned}see_also Dams\nPines||"
      }
    }

    expect read_lines("{file}.See\n also Dams", volume) == "{owned}see_also Dams"

    // These can't be read on one line either, and wrapping mustn't turn the page into a heading.
    for mark in [": ", ":", " — ", "—", " [", "! ", " / "] {
      expect read_lines("{file}{mark}see also Dams", volume).starts_with("f:2: ")
    }
  }
}

test "a reference below the subentries belongs to the heading that it's indented under" {
  expect read_lines("Mills\n  - saw\n    see Oaks") == "Mills||\nMills -- saw||see Oaks"
  expect read_lines("Mills\n  - saw\n{each("", "  ", "  - ")}see Oaks")
    == "Mills||\nMills -- saw||\nMills||see Oaks"
}

test "an entry after a reference isn't taken for more of it" {
  expect read_lines("Mills, see Dams;\nOaks, 1:2") == "Mills||see Dams\nOaks|7.1:2|"
  expect read_lines("Mills, see Dams\n  saw, 1:2") == "Mills||see Dams\nMills -- saw|7.1:2|"
  expect read_lines("Pope, see Holy See\nQuakers") == "Pope||see Holy See\nQuakers||"
}

test "a line's only page is noticed, whatever comes before its see" {
  page = "8{each(";", ".")} See also Oaks"
  expect read_lines("Mills, see Dams;\n  saw, {page}", one_issue())
    == "Mills||see Dams\nMills -- saw|7.1:8|see_also Oaks"
  expect read_lines("Mills, see Dams\n  saw\n    owners, {page}", one_issue())
    .starts_with("f:2: this could be a heading")
  expect read_lines("Mills, {page}, Route\n  66", one_issue())
    == "Mills|7.1:8|see_also Oaks, Route 66"
}

test "a heading that begins with a number isn't more of the pages above" {
  name = each("100 years ago", "1936", "4-H", "20 seeds", "10 see-saws", "\{66}")
  above = if name == "\{66}" { "Mills, 3," } else { each("Mills, 3", "Mills, 3;", "Mills, 3.") }
  expect read_lines("{above}\n{name}. See Oaks", one_issue())
    == "Mills|7.1:3|\n{if name == "\{66}" { "66" } else { "{name}." }}||see Oaks"
}

test "a heading can begin with a number below a comma that follows no pages" {
  expect read_lines("Mills,\n100 years ago, 1:4") == "Mills||\n100 years ago|7.1:4|"
}

test "a line that could put pages under the wrong heading is refused" {
  expect read_lines("Mills, see Dams;\nOaks\n- white, 1:2")
    .starts_with("f:2: this could be a heading")
  expect read_lines("Mills, see Dams\n  saw\n    owners, 1:2")
    .starts_with("f:2: this could be a heading")
  expect read_lines("Mills, 1:2\n      17") == "f:1: \"2 17\" isn't a page or a range of pages"
  expect read_lines("- saw, 1:2\nMills") == "f:1: there's no main heading above this line"
}

test "every bad entry is reported" {
  expect read_lines("Mills, 1:0\n- saw, 1:x\nOaks, 1:2").lines().map(line => line.first_bytes(4))
    == ["f:1:", "f:2:"]
}

const pages_or_heading =
  "this could be more of the pages above: join the lines, or put a heading in braces"

test "a wrapped page doesn't become a heading" {
  text = each(
    "Mills, 1:1500,\n  1502; 2:1600",
    "Mills, 1:1399\n1400; 2:1600",
    "Mills, 1:1399\n  , 1402; 2:1600",
    "Mills, 1:3,\n  14ff; 2:5",
    "Mills, 1:3,\n14 (photo); 2:5",
    "Mills, 1:3,\n  iv; 2:5",
    "Mills, 1:3,\n  iv.",
    "Mills, 1:3;\n  iv. See Oaks",
    "Mills, 1:3;\n  14ff. See Oaks",
  )
  expect read_lines(text) == "f:2: {pages_or_heading}"
}

test "the end of a range that wraps before its dash doesn't become a page" {
  expect read_lines("Mills, 23\n  -6", one_issue()) == "f:2: {pages_or_heading}"
}

// The gaps are those of `broken`. N stands for a page, and L for a later one.
table PageForm | text: Str {
  plain        | "N"
  range        | "N|-|L"
  spaced_range | "N |– |L"
  with_issue   | "1:|N"
  following    | "Nff"
  in_note      | "Nn"
  with_remark  | "N (photo)"
  roman        | "iv"
}

test "a wrapped entry is read as it is on one line, or is refused" (
  forms: [PageForm; 3],
  wraps: [Wrap; 12],
  is_paged: Bool,
) {
  issue = pages.Issue { volume: 7, number: 1 }
  volume = Volume {
    number: 7,
    issues: if is_paged { [pages.Run { issue, first: 1, last: 2999 }] } else { [] },
  }

  for first in [3, 1396, 1936, 2096] {
    var text = "Mills\n  - saw, 1:{first}"
    for at, form in forms {
      page = first + 3 * (at + 1)
      text.add("|, |{form.text.replace("N", "{page}").replace("L", "{page + 1}")}")
    }

    found = read_lines(broken(text, wraps), volume)
    expect found.starts_with("f:") or found == read_lines(unbroken(text), volume)
  }
}

test "a subentry that begins with a number isn't doubted without a reason" {
  name = each("1850", "1850s", "100 years", "4-H", "5th Street", "\{66}")
  above =
    each("Fairs\n  ", "Fairs, 1:3\n  ", "Fairs, 1:3;\n  ", "Fairs, 1:3,\n  - ", "Fairs, 1:3\n-")
  expect read_lines("{above}{name}, 1:9", each(one_issue(), Volume { number: 7 }))
    .ends_with("\nFairs -- {name.trim_chars(ascii_set("\{}"))}|7.1:9|")
}

test "a reference can wrap before a number, or inside its dates" {
  expect read_lines("Roads, see Route\n  66") == "Roads||see Route 66"
  expect read_lines("Mayors, see Hall, 1820–\n  1890") == "Mayors||see Hall, 1820–1890"
}

test "the rest of a reference doesn't become a subentry because of a second see" {
  expect read_lines("Shops, see Smith\n  Brothers{each(".", ";")} See also Oaks")
    .starts_with("f:2: this could be a heading or the rest of the reference")
}

// The gaps are those of `broken`.
table Target | text: Str {
  words      | "Smith_Brothers"
  inverted   | "Hall,_John"
  numbered   | "Route_66"
  dated      | "Flood_of_March_17_1936"
  life       | "Hall,_1820–|1890"
  hyphenated | "Wilkes-|Barre"
  titled     | "Our_Town—|A_History"
  subentry   | "Mills --_grist"  // A line that begins with a dash is a subentry.
  braced     | "\{John_3:16}"
}

test "a reference that wraps anywhere is read as it is on one line" (
  targets: [Target; 2],
  is_wrapped: [Bool; 16],
) {
  for start in [",_see", "._See_also", " --_see", " -_see", ",_1:8;_see_also"] {
    for between in [";", ";_see_also", "._See_also"] {
      text = "Mills{start}_{targets[0].text}{between}_{targets[1].text}"
      wrapped = broken(text, deeper_where(is_wrapped))
      (whole, found) = (read_lines(unbroken(text)), read_lines(wrapped))
      expect whole.starts_with("Mills") and whole.lines().size == 1

      // Only a second see, after the end of a name on its line, may leave a doubt.
      has_doubt = wrapped.lines()[1..].any(line => line.contains("; see") or line.contains(". See"))
      expect found == whole
        or (has_doubt and found.contains("this could be a heading or the rest of the reference"))
    }
  }
}

test "a subentry with a see of its own can follow a reference" {
  expect read_lines("Mills, see also Dams\n  saw{each(", see", " see", ". See")} Lumber")
    .starts_with("Mills||see_also Dams\nMills -- saw")
}

test "a heading that's a number isn't taken for the end of a reference" {
  expect read_lines("Flour, see Mills\n911\n  - calls, 1:3").starts_with("f:")
}

test "a stray space before any line changes nothing, or that line is refused" {
  (margin, space) = (each(0, 1, 4), each(" ", "\u{a0}"))

  // A space has to be refused before a main heading, and has to be harmless before any other line.
  lines: List<(Text, Bool)> = [
    ("Dams, 1:2", true),
    ("Elms", true),
    ("- red, 1:3,", false),
    ("4", false),
    ("Flour, see", true),
    ("Mills", false),
    ("Grist, see Mills", true),
    ("Mills, 1:5", true),
    ("  - saw, 1:6", false),
    ("see also Dams", false),
    ("1936", true),
    ("  flood, 1:7", false),
    ("\{66}, 1:8", true),
  ]
  tidy = lines.map(line => " ".repeat(margin) + line.0)
  meant = read_lines(tidy.join("\n"))
  expect meant.lines().size == 11

  for at, (_, is_main) in lines {
    var slipped = copy tidy
    slipped[at] = space + tidy[at]
    found = read_lines(slipped.join("\n"))
    if is_main {
      expect found.starts_with("f:{at + 1}: ") and found.lines().size == 1
    } else {
      expect found == meant
    }
  }
}

test "after pages and a comma, a digit begins more pages or is refused" {
  volume = each(one_issue(), Volume { number: 7 })
  first = if volume.issues.is_empty() { "1:3" } else { "3" }
  for above in ["Mills, ", "Mills\n  - saw, ", "Mills\n  - ", "Mills,\n"] {
    entry = "{above}{first}"
    for indent in ["", " ", "  ", "\t"] {
      for wrap in [",\n{indent}", " ,\n{indent}", "\n{indent}, "] {
        for start in [
          "14", "14 photo", "14 Photo", "14th", "4-H", "100 years ago", "1936", "1850s",
        ] {
          for rest in ["", ", 1:20", ". See Oaks"] {
            found = read_lines("{entry}{wrap}{start}{rest}", volume)
            if start == "14" {
              expect found == read_lines("{entry}, 14{rest}", volume)
                and found.contains("|7.1:3, 14")
            } else {
              expect found.starts_with("f:{entry.lines().size + 1}: {pages_or_heading}")
            }
          }
        }
      }
    }
  }
}

// Gives the volume the sample marks, and also some of several words.
fn with_long_marks(volume: Volume = one_issue()) -> Volume {
  Volume {
    ..volume,
    marks: marks.list_of("{marks.sample}front cover = full page view\nphoto essay"),
  }
}

test "a line can break before a mark's parentheses or inside them, at any indent" {
  text =
    each("19\n(photo, map)", "19 (photo,\nmap)", "19 (photo\n, map)", "19\n(\nillus.,\nMaps\n)")
  indent = each("", " ", "  ", "      ")
  expect read_lines("Dams, {text.replace("\n", "\n{indent}")}, 20", with_long_marks())
    == "Dams|7.1:19 (photo, map), 20|"
}

test "a wrapped mark doesn't move the margin" {
  expect read_lines("{each("", "D\n")}  Dams, 19\n(photo), 20\n  Docks, 3", with_long_marks())
    == "Dams|7.1:19 (photo), 20|\nDocks|7.1:3|"
}

test "parentheses that can't be a page's mark begin an entry" {
  (above, line) = each(
    ("Dams", "(photo), 20"),
    ("Flood, 1936", "(photo), 20"),
    ("Dams, 19; see Route 66", "(map), 20"),
    ("Dams, 19", "- (photo), 20"),
    ("Dams, 19", "(Map) Room, 20"),
    ("Dams, 19", "(old) mill, 20"),
    ("Dams, 19", "(sketch), 20"),
    ("Dams, 19", "(see also\n  Oaks)"),
  )
  text = "{above}\n{each("", "  ")}{line}"
  expect read_lines(text, with_long_marks()) == read_lines(text, one_issue())
}

test "wrapped parentheses that can't be read are refused as they are on one line" {
  text = each(
    "19_(photo, sketch)",
    "19_(sketch,_photo)",
    "19n_(photo)",
    "19,_(photo)",
    "19_(map) 3",
    "19_(map",
  )
  found = read_lines("Dams, {broken(text, [:level])}, 20", with_long_marks())
  expect found.starts_with("f:1: ")
  expect found == read_lines("Dams, {unbroken(text)}, 20", with_long_marks())
}

test "a parenthesis that's left open doesn't hide the mistakes below it" {
  expect read_lines("Dams, 19 (photo,\nOaks, 9-2", with_long_marks())
      .lines()
      .map(line => line.first_bytes(4))
    == ["f:1:", "f:2:"]
}

test "a doubtful page is as doubtful with a mark before or after the break" {
  (before, after) = (each("", " (map)", "n"), each("", " Photo", "*"))
  expect read_lines("Mills, 23{before}\n  -6{after}", with_long_marks())
    == "f:2: {pages_or_heading}"
  expect read_lines("Mills, 1:1399{before}\n1400{after}; 2:1600", with_long_marks(Volume {
    number: 7,
  })) == "f:2: {pages_or_heading}"
}

test "a bare mark that's further in than an unmarked page is refused" {
  above = each("Dams, 19", "Dams, 3 (map), 17-9", "Dams\n  - old, 19", "Dams, 3,\n      19")
  for mark in ["photo", "Obit.", "*", "front cover"] {
    for rest in ["", ", 20", "; 20", ". See also Oaks", " see Oaks", " (see Oaks)", " — see Oaks"] {
      expect read_lines(
        "{above}\n    {mark}{rest.trim_prefix(if mark == "Obit." { "." } else { "" })}",
        with_long_marks(),
      ) == "f:{above.lines().size + 1}: {mark_or_entry}"
    }
  }
}

test "any other line with a mark's word begins an entry" {
  (above, line) = each(
    ("Dams, 19", "Maps, 20"),
    ("Dams, 19", "  - photo, 20"),
    ("Dams\n  old, 19", "  photo, 20"),
    ("Dams, 19", "  photo albums, 20"),
    ("Dams, 19", "  sketch, 20"),
    ("Dams, 19", "  \{photo}, 20"),
    ("Dams, 19", "  front\n    - cover, 20"),
    ("Dams, 19,", "  photo, 20"),
    ("Dams", "  photo, 20"),
    ("Flood, 1936", "  photo, 20"),
    ("Dams, 19; see Route 66", "  maps, 20"),
  )
  found = read_lines("{above}\n{line}", with_long_marks())
  expect found.ends_with("|7.1:20|") and found == read_lines("{above}\n{line}", one_issue())
}

test "a bare mark below a marked page begins a subentry" {
  expect read_lines("Dams, 19{each(" (map)", " map")}\n  photo, 20", with_long_marks())
    == "Dams|7.1:19 (map)|\nDams -- photo|7.1:20|"
}

test "a bare mark that may have wrapped in its middle is refused" {
  text = each(
    "19 Front\n  Cover",
    "19 Front\nCover",
    "19 photo\n  essay",
    "19 Pho-\n  to",
    "19\n  full\n  page\n  view",
  )
  expect read_lines("Dams, {text}, 20", with_long_marks()) == "f:2: {mark_or_entry}"
}

// The gaps are those of `broken`. If a line ends at a `~`, the entry is refused.
table MarkForm | typed: Str                | printed: Str {
  plain        | ""                        | ""
  starred      | "*"                       | " (photo)"
  joined       | "N"                       | " (note)"
  bare         | "~Obit."                  | " (obit.)"
  words        | "~Front~Cover"            | " (front cover)"
  enclosed     | "|(|Photo|)"              | " (photo)"
  shared       | "_(map|,_front_cover,_*)" | " (map, front cover, photo)"
}

test "however marked pages wrap, they keep their marks, their heading and their issue" (
  cited: [(Small, Bool, MarkForm); 3],
  wraps: [Wrap; 24],
  is_paged: Bool,
  wraps_bare_marks: Bool,
) {
  var text = "", printed = ""
  for at, (drawn, is_range, form) in cited {
    first = drawn + 200 * at  // These runs aren't joined, so equal ones would share parentheses.
    issue = if is_paged or at == 1 { "" } else { "{at + 1}:|" }
    text.add("|,_{issue}{first}{if is_range { "-|{first + 2}" } else { "" }}{form.typed}")
    printed.add(if at == 0 { "7.1:" } else if issue == "" { ", " } else { "; 7.3:" })
    printed.add("{first}{if is_range { "-{first + 2}" } else { "" }}{form.printed}")
  }

  wrapped = broken(if wraps_bare_marks { text } else { text.replace("~", " ") }, wraps)
  is_doubtful =
    ["Obit", "Front", "Cover"].any(word => wrapped.contains(broken("~{word}", [:deeper])))

  volume = with_long_marks(if is_paged { one_issue() } else { Volume { number: 7 } })
  for (start, heading) in [
    ("Oaks", "Oaks"),
    ("  - saw", "Mills -- saw"),
    ("  saw", "Mills -- saw"),
  ] {
    for see in [
      "",
      " See also Dams",
      "; see also\nDams",
      " (see also Dams)",
      "\n      see also Dams",
    ] {
      found = read_lines("Mills\n{start}{wrapped}{see}\nPines", volume)
      if is_doubtful {
        expect found.starts_with("f:") and found.contains(mark_or_entry)
      } else {
        expect found
          == "Mills||\n{heading}|{printed}|{if see == "" { "" } else { "see_also Dams" }}\nPines||"
      }
    }
  }
}

// Mistakes are compared by their places, since they quote what was typed.
fn outcome_of(text: Str, volume: Volume) -> Text {
  found = read_lines(text, volume)
  if not found.starts_with("f:") { return found }
  found.lines().map(line => "{line.cut_text(": ").0}").join("\n")
}

test "\"also see\" is read just as \"see also\" is" (wraps: [Wrap; 5], is_paged: Bool) {
  volume = with_long_marks(if is_paged { one_issue() } else { Volume { number: 7 } })
  for before in [
    "Oaks",
    "Route 66",
    "Oaks, 1:3,_14",
    "Oaks, 1:3,_14 Photo",
    "  - saw, 1:12-|4 (map)",
    "  -",
    "Oaks, see Elms",
    "Oaks, 1:3\n  photo",
  ] {
    for lead in ["._", ";_", ",_", "_", "_(", " —_", "."] {
      for (usual, turned) in [
        ("see_also", "also_see"),
        ("See_also", "Also_see"),
        ("SEE_ALSO", "ALSO_SEE"),
      ] {
        for after in ["_Dams", ":_Dams;_Weirs", "_under Dams", " \{Also see}"] {
          closing = if lead == "_(" { ")" } else { "" }
          [meant, found] = [usual, turned].map(words => {
            typed = broken("{before}{lead}{words}{after}{closing}", wraps)
            outcome_of("Mills\n{typed}\n- last, 1:9", volume)
          }) else panic("there are two forms")

          // A second see needs a period or a semicolon before it, or it's part of a broken target.
          if before != "Oaks, see Elms" or lead is "._" | ";_" { expect found == meant }
        }
      }
    }
  }
}

test "whatever comes between a page's period and a see, the page is kept or the line is refused" (
  wraps: [Wrap; 5],
) {
  for start in ["Mills,_", "Mills ", "Mills, 3;_", "Mills\n  - saw,_", "Mills\n  - "] {
    for page in ["14", "14-|6", "1:14", "14*", "14n", "14 Obit", "14 (photo)"] {
      for words in ["But", "but", "For_the_rest,", "N.B.", "Voir_à", "Also,", "In_1936,", "Also"] {
        for space in [" ", ""] {
          text = broken("{start}{page}.{space}{words}_see Dams", wraps)
          found = read_lines(text, with_long_marks())
          expect found.starts_with("f:")
            or (words == "Also"
              and found.contains(if start.has('3') { "|7.1:3, 14" } else { "|7.1:14" }))
        }
      }
    }
  }
}

test "below a page's period, \"But see\" is refused, and an entry with a see isn't" {
  indent = each("", "  ")
  expect read_lines("Mills, 14.\n{indent}But{each(" ", "\n")}see Dams", one_issue())
    .starts_with("f:2: only \"also\"")
  expect read_lines("Mills, 14.\n{indent}Saw{each("", ",", ".")} see Dams", one_issue())
    .ends_with("||see Dams")
}

test "however a heading ends, the pages that wrap below it are its own, or are refused at a dash" {
  (volume, first) = each(
    (with_long_marks(), "14"),
    (with_long_marks(), "1:14"),
    (with_long_marks(Volume { number: 7 }), "1:14"),
  )
  (mark, printed) = each(("", ""), ("*", " (photo)"), ("\n(map)", " (map)"))
  for start in ["", "Top\n  - ", "Top\n  "] {
    for name in ["Mills", "Hall, John, 1920", "Hall (b. 1920", "Plan B"] {
      for end in ["", ",", ";", ".", "-", "–", "—", " -", " --", "-,", " -,"] {
        for indent in ["", "  ", "      "] {
          found = read_lines("{start}{name}{end}\n{indent}{first}{mark}, 1:20\nPines", volume)
          if end.chars.any(source.is_dash) and not end.ends_with(",") {
            expect found.starts_with("f:{start.count("\n") + 2}: this could be a page or the rest")
            expect found.lines().size == 1
          } else {
            expect found.ends_with("|7.1:14{printed}, 20|\nPines||")
          }
        }
      }
    }
  }
}

test "a reference can still wrap after a dash that ends no dates" {
  expect read_lines("Clubs, see 4-\n  H Club") == "Clubs||see 4-H Club"
  expect read_lines("Ruin, see Flood, 1936 {each("--", "—")}\ndamage")
    == "Ruin||see Flood, 1936 -- damage"
  expect read_lines("Ruin, see Flood of 1936—\n  A History") == "Ruin||see Flood of 1936—A History"
}

// The gaps are those of `broken`. The last few can't be read if they wrap.
table LongEntry | text: Str {
  pages         | "Oaks,_1:3|,_14-|6;_2:|5"
  first_page    | "Oaks_1:3"
  marked        | "Oaks, 1:3_(photo,_map),_9 obit."
  cited_see     | "Oaks, 1:3;_see_also_Water_mills;_Weirs"
  sentence      | "Oaks._See_Hall,_1820-|1890"
  turned        | "Oaks, 1:3._Also_see_Dams"
  aside         | "Oaks, 1:3_(see also_Dams)"
  letter        | "Oaks, see_X"
  open_dates    | "Oaks, see_Hall, 1920-"
  family        | "Oaks\n    - red,_1:3,_4._See_Dams\n      - bark,_1:5"
  one_letter    | "O\n    rings,_1:3"
  bare_mark     | "Oaks, 1:3_photo,_9"
  in_subentry   | "Oaks\n    red, 1:3_Front_Cover,_9"
  unlisted      | "Oaks, 1:3,_14ff,_iv"
  second_see    | "Oaks, see Smith_Brothers. See also Dams"
}

type LongEntries = List<(Bool, LongEntry)> where 1 <= it.size <= 4

test "below the alphabet's letters, a line that wraps to the left is read as if it were indented" (
  drawn: LongEntries,
  is_wrapped: [Bool; 11],
) {
  var text = "A"
  for at, (has_letter, entry) in drawn {
    text.add("{if has_letter and at > 0 { "\nN" } else { "" }}\n  {entry.text}")
  }

  typed = broken(text.replace("\n      ", "\n\t"), deeper_where(is_wrapped))
  volume = with_long_marks(Volume { number: 7 })
  meant = read_lines(typed.replace("\n      ", "\n\t\t"), volume)
  expect not meant.contains("A -- ") and not meant.contains("N -- ")
  for indent in ["", " "] {
    expect read_lines(typed.replace("\n      ", "\n{indent}"), volume) == meant
  }
}

test "a letter that has pages or a dash below it, or stands among other headings, is a heading" {
  expect read_lines("A\n  vitamin, 1:2,\nX\n{each("", "  ")}1:5")
    == "A||\nA -- vitamin|7.1:2|\nX|7.1:5|"
  expect read_lines("X\n  - rays, 1:2\nsee also Oaks") == "X||\nX -- rays|7.1:2|\nX||see_also Oaks"
  expect read_lines("A\n  vitamin, see Oaks\nMills\n  saw, 1:2\nOaks, 1:3")
    == "A||\nA -- vitamin||see Oaks\nMills||\nMills -- saw|7.1:2|\nOaks|7.1:3|"
}

test "a wrapped page or see doesn't move the margin of entries that have no letters" {
  expect read_lines("  Dams, 1:2,\n4;\nsee\nOaks\n  Oaks, 1:3")
    == "Dams|7.1:2, 4|see Oaks\nOaks|7.1:3|"
}

test "a heading or a title that's left of the entries isn't taken for the rest of a reference" {
  expect read_lines("  Dams, see Oaks\nMills\n  saw, 1:3")
    .starts_with("f:1: there's no main heading")
  expect read_lines("D\n  Dams, see Oaks\nIndex to Volume 2\n  Oaks, 1:3")
    == "f:3: {title_or_heading}"
}

test "a page that can't be read is refused, wherever it stands and however the entry wraps" (
  wraps: [Wrap; 5],
) {
  volume = each(with_long_marks(), with_long_marks(Volume { number: 7 }))
  for start in ["Mills", "Top\n  - saw", "Top, see also Oaks\n  saw"] {
    for before in ["", ",_1:3", ",_1:3 (map)"] {
      for page in [
        "Spring:|14", "II:|14", "Spr.:|14", "Été:|14-6", "May-June:|14", "Spring 1985:|14",
        "1985:|14", "iv-vi", "iv–vi", "ix—xii", "iv–vi (photo)",
      ] {
        // A reference can wrap after a colon of its own, as in "see Ward: 5".
        cited = if start.contains("see") { page.replace("|", "") } else { page }
        for after in ["", ";_1:20", "._See Oaks"] {
          text =
            broken("{start}{before}{if before == "" { "," } else { ";" }}_{cited}{after}", wraps)
          expect read_lines(text, volume).starts_with("f:")
        }
      }
    }
  }
}
