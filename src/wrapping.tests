import ./outline { Wrap, broken, deeper_where, one_issue, read_lines, unbroken, with_long_marks }
import ./pages

// Pages

test "pages can wrap" {
  text = each(
    "Mills\n  1:2, 12-4",
    "Mills, 1:2,\n12-4",
    "Mills, 1:2, 12-\n  4",
    "Mills, 1:\n 2, 12–\n 4",
  )
  expect read_lines(text) == "Mills|7.1:2, 12-14|"
}

test "pages can wrap before a comma" {
  expect read_lines("Mills\n  - saw, 5\n  , 8", one_issue()) == "Mills||\nMills -- saw|7.1:5, 8|"
}

test "a first page can wrap after its issue, with no comma after the heading" {
  expect read_lines("Mills 1:\n  3; 2:5") == "Mills|7.1:3; 7.2:5|"
  expect read_lines("Mills:\n  1:\n  3") == "Mills|7.1:3|"
  expect read_lines("Route 66:\n  1:3") == "Route 66|7.1:3|"
  expect read_lines("School No. 1:\n  3", one_issue()).starts_with("f:1: \"3\" may be a page")
}

type Small = Int where 1 <= it <= 120

data Citation {
  before_mark: Wrap,  // The mark is the comma or semicolon that comes before the citation.
  after_mark: Wrap,
  issue: (Small, Wrap)?,  // The wrap is after the colon.
  first: Small,
  more_pages: (Small, Wrap)?,  // The wrap is after the dash.
  is_shortened: Bool,
}

type Citations = List<Citation> where 1 <= it.size <= 4

// Returns the citations as they're typed after a heading, and the pages that they mean. Only a
// first page that names its issue can do without a comma.
fn typed(cited: Citations, is_paged: Bool, has_comma: Bool) -> (Text, List<pages.Run>) {
  var text = "", runs = List<pages.Run>(), number: Small = 1
  for citation in cited {
    named = if runs.is_empty() { citation.issue else (1, :unbroken) } else { citation.issue }
    (before, after) = (citation.before_mark.typed(""), citation.after_mark.typed(" "))
    if not is_paged and named is some((issue, wrap)) {
      number = issue
      mark = if not runs.is_empty() { "{before};" } else if has_comma { "{before}," } else { "" }
      text.add("{mark}{after}{issue}:{wrap.typed("")}")
    } else {
      text.add("{before},{after}")
    }

    first = citation.first
    last = first + (citation.more_pages?.0 else 0)
    text.add("{first}")
    if citation.more_pages is some((_, wrap)) {
      is_short = citation.is_shortened and first / 10 == last / 10
      text.add("-{wrap.typed("")}{if is_short { last % 10 } else { last }}")
    }

    runs.push(pages.Run { issue: pages.Issue { volume: 7, number }, first, last })
  }

  (text, runs)
}

test "however pages wrap, they keep their heading and their issue" (
  cited: Citations,
  is_paged: Bool,
  has_comma: Bool,
) {
  (text, runs) = typed(cited, is_paged, has_comma)
  volume = if is_paged { one_issue() } else { Volume { number: 7 } }
  for (start, heading) in [
    ("Oaks", "Oaks"),
    ("  - saw", "Mills -- saw"),
    ("  saw", "Mills -- saw"),
  ] {
    file = "Mills\n{start}{text}"
    owned = "Mills||\n{heading}|{pages.describe(runs)}|"
    for mark in ["", ".", ",", ";"] {
      expect read_lines("{file}{mark}\nPines", volume) == "{owned}\nPines||"
      for see in [" See also Dams", " see also\nDams", " (see also Dams)"] {
        expect read_lines("{file}{mark}{see}\nPines", volume) == "{owned}see_also Dams\nPines||"
      }
    }

    expect read_lines("{file}.See\n also Dams", volume) == "{owned}see_also Dams"

    // These can't be read on one line either, and wrapping mustn't turn the page into a heading.
    for mark in [": ", ":", " — ", "—", " [", "! ", " / "] {
      expect read_lines("{file}{mark}see also Dams", volume).starts_with("f:2: ")
    }
  }
}

// The gaps are those of `broken`. N stands for a page, and L for a later one.
table PageForm | text: Str {
  plain        | "N"
  range        | "N|-|L"
  spaced_range | "N |– |L"
  with_issue   | "1:|N"
  following    | "Nff"
  in_note      | "Nn"
  with_remark  | "N (photo)"
  roman        | "iv"
}

test "a wrapped entry is read as it is on one line, or is refused" (
  forms: [PageForm; 3],
  wraps: [Wrap; 12],
  is_paged: Bool,
) {
  issue = pages.Issue { volume: 7, number: 1 }
  volume = Volume {
    number: 7,
    issues: if is_paged { [pages.Run { issue, first: 1, last: 2999 }] } else { [] },
  }

  for first in [3, 1396, 1936, 2096] {
    var text = "Mills\n  - saw, 1:{first}"
    for at, form in forms {
      page = first + 3 * (at + 1)
      text.add("|, |{form.text.replace("N", "{page}").replace("L", "{page + 1}")}")
    }

    found = read_lines(broken(text, wraps), volume)
    expect found.starts_with("f:") or found == read_lines(unbroken(text), volume)
  }
}

// Marks

test "a line can break before a mark's parentheses or inside them, at any indent" {
  text =
    each("19\n(photo, map)", "19 (photo,\nmap)", "19 (photo\n, map)", "19\n(\nillus.,\nMaps\n)")
  indent = each("", " ", "  ", "      ")
  expect read_lines("Dams, {text.replace("\n", "\n{indent}")}, 20", with_long_marks())
    == "Dams|7.1:19 (photo, map), 20|"
}

test "parentheses that can't be a page's mark begin an entry" {
  (above, line) = each(
    ("Dams", "(photo), 20"),
    ("Flood, 1936", "(photo), 20"),
    ("Dams, 19; see Route 66", "(map), 20"),
    ("Dams, 19", "- (photo), 20"),
    ("Dams, 19", "(Map) Room, 20"),
    ("Dams, 19", "(old) mill, 20"),
    ("Dams, 19", "(sketch), 20"),
    ("Dams, 19", "(see also\n  Oaks)"),
  )
  text = "{above}\n{each("", "  ")}{line}"
  expect read_lines(text, with_long_marks()) == read_lines(text, one_issue())
}

test "wrapped parentheses that can't be read are refused as they are on one line" {
  text = each(
    "19_(photo, sketch)",
    "19_(sketch,_photo)",
    "19n_(photo)",
    "19,_(photo)",
    "19_(map) 3",
    "19_(map",
  )
  found = read_lines("Dams, {broken(text, [:level])}, 20", with_long_marks())
  expect found.starts_with("f:1: ")
  expect found == read_lines("Dams, {unbroken(text)}, 20", with_long_marks())
}

test "a parenthesis that's left open doesn't hide the mistakes below it" {
  expect read_lines("Dams, 19 (photo,\nOaks, 9-2", with_long_marks())
      .lines()
      .map(line => line.first_bytes(4))
    == ["f:1:", "f:2:"]
}

// The gaps are those of `broken`. If a line ends at a `~`, the entry is refused.
table MarkForm | typed: Str                | printed: Str {
  plain        | ""                        | ""
  starred      | "*"                       | " (photo)"
  joined       | "N"                       | " (note)"
  bare         | "~Obit."                  | " (obit.)"
  words        | "~Front~Cover"            | " (front cover)"
  enclosed     | "|(|Photo|)"              | " (photo)"
  shared       | "_(map|,_front_cover,_*)" | " (map, front cover, photo)"
}

test "however marked pages wrap, they keep their marks, their heading and their issue" (
  cited: [(Small, Bool, MarkForm); 3],
  wraps: [Wrap; 24],
  is_paged: Bool,
  wraps_bare_marks: Bool,
) {
  var text = "", printed = ""
  for at, (drawn, is_range, form) in cited {
    first = drawn + 200 * at  // These runs aren't joined, so equal ones would share parentheses.
    issue = if is_paged or at == 1 { "" } else { "{at + 1}:|" }
    text.add("|,_{issue}{first}{if is_range { "-|{first + 2}" } else { "" }}{form.typed}")
    printed.add(if at == 0 { "7.1:" } else if issue == "" { ", " } else { "; 7.3:" })
    printed.add("{first}{if is_range { "-{first + 2}" } else { "" }}{form.printed}")
  }

  wrapped = broken(if wraps_bare_marks { text } else { text.replace("~", " ") }, wraps)
  is_doubtful =
    ["Obit", "Front", "Cover"].any(word => wrapped.contains(broken("~{word}", [:deeper])))

  volume = with_long_marks(if is_paged { one_issue() } else { Volume { number: 7 } })
  for (start, heading) in [
    ("Oaks", "Oaks"),
    ("  - saw", "Mills -- saw"),
    ("  saw", "Mills -- saw"),
  ] {
    for see in [
      "",
      " See also Dams",
      "; see also\nDams",
      " (see also Dams)",
      "\n      see also Dams",
    ] {
      found = read_lines("Mills\n{start}{wrapped}{see}\nPines", volume)
      if is_doubtful {
        expect found.starts_with("f:") and found.contains(doubts.mark_or_entry)
      } else {
        expect found
          == "Mills||\n{heading}|{printed}|{if see == "" { "" } else { "see_also Dams" }}\nPines||"
      }
    }
  }
}

// References

test "a reference can wrap anywhere" {
  text = each(
    "Mills\n  see also Great Dams; Flour",
    "Mills,\nsee also Great Dams; Flour",
    "Mills\n  (see also Great Dams; Flour)",
    "Mills, see\n  also Great Dams; Flour",
    "Mills, See also\nGreat Dams; Flour",
    "Mills, see also Great\n  Dams;\n  Flour",
    "Mills, see also Great Dams;\nFlour",
    "Mills, see also Great Dams; Flo-\n  ur",
    "Mills, see also Great Dams\n  see also Flour",
    "Mills, see also Great Dams; see\n  also Flour",
  )
  expect read_lines("{text}\nOaks") == "Mills||see_also Great Dams; see_also Flour\nOaks||"
}

test "a second see can end a line, after a period as after a semicolon" {
  mark = each(";", ".")
  rest = each("See also\nOaks", "See\nalso Oaks", "See also\n  Oaks")
  expect read_lines("Mills, 1:8. See also Dams{mark} {rest}")
    == "Mills|7.1:8|see_also Dams{mark.trim_suffix(";")}; see_also Oaks"
}

expect read_lines("Coal, see Wilkes-\n  Barre --\n  mines") == "Coal||see Wilkes-Barre -- mines"

test "a reference can wrap before a number, or inside its dates" {
  expect read_lines("Roads, see Route\n  66") == "Roads||see Route 66"
  expect read_lines("Mayors, see Hall, 1820–\n  1890") == "Mayors||see Hall, 1820–1890"
}

test "a reference can still wrap after a dash that ends no dates" {
  expect read_lines("Clubs, see 4-\n  H Club") == "Clubs||see 4-H Club"
  expect read_lines("Ruin, see Flood, 1936 {each("--", "—")}\ndamage")
    == "Ruin||see Flood, 1936 -- damage"
  expect read_lines("Ruin, see Flood of 1936—\n  A History") == "Ruin||see Flood of 1936—A History"
}

// The gaps are those of `broken`.
table Target | text: Str {
  words      | "Smith_Brothers"
  inverted   | "Hall,_John"
  numbered   | "Route_66"
  dated      | "Flood_of_March_17_1936"
  life       | "Hall,_1820–|1890"
  hyphenated | "Wilkes-|Barre"
  titled     | "Our_Town—|A_History"
  subentry   | "Mills --_grist"  // A line that begins with a dash is a subentry.
  braced     | "\{John_3:16}"
}

test "a reference that wraps anywhere is read as it is on one line" (
  targets: [Target; 2],
  is_wrapped: [Bool; 16],
) {
  for start in [",_see", "._See_also", " --_see", " -_see", ",_1:8;_see_also"] {
    for between in [";", ";_see_also", "._See_also"] {
      text = "Mills{start}_{targets[0].text}{between}_{targets[1].text}"
      wrapped = broken(text, deeper_where(is_wrapped))
      (whole, found) = (read_lines(unbroken(text)), read_lines(wrapped))
      expect whole.starts_with("Mills") and whole.lines().size == 1

      // Only a second see, after the end of a name on its line, may leave a doubt.
      has_doubt = wrapped.lines()[1..].any(line => line.contains("; see") or line.contains(". See"))
      expect found == whole
        or (has_doubt and found.contains("this could be a heading or the rest of the reference"))
    }
  }
}

test "an entry after a reference isn't taken for more of it" {
  expect read_lines("Mills, see Dams;\nOaks, 1:2") == "Mills||see Dams\nOaks|7.1:2|"
  expect read_lines("Mills, see Dams\n  saw, 1:2") == "Mills||see Dams\nMills -- saw|7.1:2|"
  expect read_lines("Pope, see Holy See\nQuakers") == "Pope||see Holy See\nQuakers||"
}

test "a line's only page is noticed, whatever comes before its see" {
  page = "8{each(";", ".")} See also Oaks"
  expect read_lines("Mills, see Dams;\n  saw, {page}", one_issue())
    == "Mills||see Dams\nMills -- saw|7.1:8|see_also Oaks"
  expect read_lines("Mills, see Dams\n  saw\n    owners, {page}", one_issue())
    .starts_with("f:2: this could be a heading")
  expect read_lines("Mills, {page}, Route\n  66", one_issue())
    == "Mills|7.1:8|see_also Oaks, Route 66"
}

// Mistakes are compared by their places, since they quote what was typed.
fn outcome_of(text: Str, volume: Volume) -> Text {
  found = read_lines(text, volume)
  if not found.starts_with("f:") { return found }
  found.lines().map(line => "{line.cut_text(": ").0}").join("\n")
}

test "\"also see\" is read just as \"see also\" is" (wraps: [Wrap; 5], is_paged: Bool) {
  volume = with_long_marks(if is_paged { one_issue() } else { Volume { number: 7 } })
  for before in [
    "Oaks",
    "Route 66",
    "Oaks, 1:3,_14",
    "Oaks, 1:3,_14 Photo",
    "  - saw, 1:12-|4 (map)",
    "  -",
    "Oaks, see Elms",
    "Oaks, 1:3\n  photo",
  ] {
    for lead in ["._", ";_", ",_", "_", "_(", " —_", "."] {
      for (usual, turned) in [
        ("see_also", "also_see"),
        ("See_also", "Also_see"),
        ("SEE_ALSO", "ALSO_SEE"),
      ] {
        for after in ["_Dams", ":_Dams;_Weirs", "_under Dams", " \{Also see}"] {
          closing = if lead == "_(" { ")" } else { "" }
          [meant, found] = [usual, turned].map(words => {
            typed = broken("{before}{lead}{words}{after}{closing}", wraps)
            outcome_of("Mills\n{typed}\n- last, 1:9", volume)
          }) else panic("there are two forms")

          // A second see needs a period or a semicolon before it, or it's part of a broken target.
          if before != "Oaks, see Elms" or lead is "._" | ";_" { expect found == meant }
        }
      }
    }
  }
}
