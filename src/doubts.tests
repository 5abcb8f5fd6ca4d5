import ./outline { Wrap, broken, one_issue, read_lines, with_long_marks }

// More pages, or a heading

const pages_or_heading =
  "this could be more of the pages above: join the lines, or put a heading in braces"

test "a wrapped page doesn't become a heading" {
  text = each(
    "Mills, 1:1500,\n  1502; 2:1600",
    "Mills, 1:1399\n1400; 2:1600",
    "Mills, 1:1399\n  , 1402; 2:1600",
    "Mills, 1:3,\n  14ff; 2:5",
    "Mills, 1:3,\n14 (photo); 2:5",
    "Mills, 1:3,\n  iv; 2:5",
    "Mills, 1:3,\n  iv.",
    "Mills, 1:3;\n  iv. See Oaks",
    "Mills, 1:3;\n  14ff. See Oaks",
  )
  expect read_lines(text) == "f:2: {pages_or_heading}"
}

test "the end of a range that wraps before its dash doesn't become a page" {
  expect read_lines("Mills, 23\n  -6", one_issue()) == "f:2: {pages_or_heading}"
}

test "after pages and a comma, a digit begins more pages or is refused" {
  volume = each(one_issue(), Volume { number: 7 })
  first = if volume.issues.is_empty() { "1:3" } else { "3" }
  for above in ["Mills, ", "Mills\n  - saw, ", "Mills\n  - ", "Mills,\n"] {
    entry = "{above}{first}"
    for indent in ["", " ", "  ", "\t"] {
      for wrap in [",\n{indent}", " ,\n{indent}", "\n{indent}, "] {
        for start in [
          "14", "14 photo", "14 Photo", "14th", "4-H", "100 years ago", "1936", "1850s",
        ] {
          for rest in ["", ", 1:20", ". See Oaks"] {
            found = read_lines("{entry}{wrap}{start}{rest}", volume)
            if start == "14" {
              expect found == read_lines("{entry}, 14{rest}", volume)
                and found.contains("|7.1:3, 14")
            } else {
              expect found.starts_with("f:{entry.lines().size + 1}: {pages_or_heading}")
            }
          }
        }
      }
    }
  }
}

test "a doubtful page is as doubtful with a mark before or after the break" {
  (before, after) = (each("", " (map)", "n"), each("", " Photo", "*"))
  expect read_lines("Mills, 23{before}\n  -6{after}", with_long_marks())
    == "f:2: {pages_or_heading}"
  expect read_lines("Mills, 1:1399{before}\n1400{after}; 2:1600", with_long_marks(Volume {
    number: 7,
  })) == "f:2: {pages_or_heading}"
}

test "a page that can't be read is refused, wherever it stands and however the entry wraps" (
  wraps: [Wrap; 5],
) {
  volume = each(with_long_marks(), with_long_marks(Volume { number: 7 }))
  for start in ["Mills", "Top\n  - saw", "Top, see also Oaks\n  saw"] {
    for before in ["", ",_1:3", ",_1:3 (map)"] {
      for page in [
        "Spring:|14", "II:|14", "Spr.:|14", "Été:|14-6", "May-June:|14", "Spring 1985:|14",
        "1985:|14", "iv-vi", "iv–vi", "ix—xii", "iv–vi (photo)",
      ] {
        // A reference can wrap after a colon of its own, as in "see Ward: 5".
        cited = if start.contains("see") { page.replace("|", "") } else { page }
        for after in ["", ";_1:20", "._See Oaks"] {
          text =
            broken("{start}{before}{if before == "" { "," } else { ";" }}_{cited}{after}", wraps)
          expect read_lines(text, volume).starts_with("f:")
        }
      }
    }
  }
}

test "a heading that begins with a number isn't more of the pages above" {
  name = each("100 years ago", "1936", "4-H", "20 seeds", "10 see-saws", "\{66}")
  above = if name == "\{66}" { "Mills, 3," } else { each("Mills, 3", "Mills, 3;", "Mills, 3.") }
  expect read_lines("{above}\n{name}. See Oaks", one_issue())
    == "Mills|7.1:3|\n{if name == "\{66}" { "66" } else { "{name}." }}||see Oaks"
}

test "a heading can begin with a number below a comma that follows no pages" {
  expect read_lines("Mills,\n100 years ago, 1:4") == "Mills||\n100 years ago|7.1:4|"
}

test "a subentry that begins with a number isn't doubted without a reason" {
  name = each("1850", "1850s", "100 years", "4-H", "5th Street", "\{66}")
  above =
    each("Fairs\n  ", "Fairs, 1:3\n  ", "Fairs, 1:3;\n  ", "Fairs, 1:3,\n  - ", "Fairs, 1:3\n-")
  expect read_lines("{above}{name}, 1:9", each(one_issue(), Volume { number: 7 }))
    .ends_with("\nFairs -- {name.trim_chars(ascii_set("\{}"))}|7.1:9|")
}

// A page below a heading's dash

test "however a heading ends, the pages that wrap below it are its own, or are refused at a dash" {
  (volume, first) = each(
    (with_long_marks(), "14"),
    (with_long_marks(), "1:14"),
    (with_long_marks(Volume { number: 7 }), "1:14"),
  )
  (mark, printed) = each(("", ""), ("*", " (photo)"), ("\n(map)", " (map)"))
  for start in ["", "Top\n  - ", "Top\n  "] {
    for name in ["Mills", "Hall, John, 1920", "Hall (b. 1920", "Plan B"] {
      for end in ["", ",", ";", ".", "-", "–", "—", " -", " --", "-,", " -,"] {
        for indent in ["", "  ", "      "] {
          found = read_lines("{start}{name}{end}\n{indent}{first}{mark}, 1:20\nPines", volume)
          if end.chars.any(source.is_dash) and not end.ends_with(",") {
            expect found.starts_with("f:{start.count("\n") + 2}: this could be a page or the rest")
            expect found.lines().size == 1
          } else {
            expect found.ends_with("|7.1:14{printed}, 20|\nPines||")
          }
        }
      }
    }
  }
}

// A bare mark, or a subentry

test "a bare mark that's further in than an unmarked page is refused" {
  above = each("Dams, 19", "Dams, 3 (map), 17-9", "Dams\n  - old, 19", "Dams, 3,\n      19")
  for mark in ["photo", "Obit.", "*", "front cover"] {
    for rest in ["", ", 20", "; 20", ". See also Oaks", " see Oaks", " (see Oaks)", " — see Oaks"] {
      expect read_lines(
        "{above}\n    {mark}{rest.trim_prefix(if mark == "Obit." { "." } else { "" })}",
        with_long_marks(),
      ) == "f:{above.lines().size + 1}: {mark_or_entry}"
    }
  }
}

test "a bare mark that may have wrapped in its middle is refused" {
  text = each(
    "19 Front\n  Cover",
    "19 Front\nCover",
    "19 photo\n  essay",
    "19 Pho-\n  to",
    "19\n  full\n  page\n  view",
  )
  expect read_lines("Dams, {text}, 20", with_long_marks()) == "f:2: {mark_or_entry}"
}

test "any other line with a mark's word begins an entry" {
  (above, line) = each(
    ("Dams, 19", "Maps, 20"),
    ("Dams, 19", "  - photo, 20"),
    ("Dams\n  old, 19", "  photo, 20"),
    ("Dams, 19", "  photo albums, 20"),
    ("Dams, 19", "  sketch, 20"),
    ("Dams, 19", "  \{photo}, 20"),
    ("Dams, 19", "  front\n    - cover, 20"),
    ("Dams, 19,", "  photo, 20"),
    ("Dams", "  photo, 20"),
    ("Flood, 1936", "  photo, 20"),
    ("Dams, 19; see Route 66", "  maps, 20"),
  )
  found = read_lines("{above}\n{line}", with_long_marks())
  expect found.ends_with("|7.1:20|") and found == read_lines("{above}\n{line}", one_issue())
}

test "a bare mark below a marked page begins a subentry" {
  expect read_lines("Dams, 19{each(" (map)", " map")}\n  photo, 20", with_long_marks())
    == "Dams|7.1:19 (map)|\nDams -- photo|7.1:20|"
}

// More of a reference, or a heading

test "a line that could put pages under the wrong heading is refused" {
  expect read_lines("Mills, see Dams;\nOaks\n- white, 1:2")
    .starts_with("f:2: this could be a heading")
  expect read_lines("Mills, see Dams\n  saw\n    owners, 1:2")
    .starts_with("f:2: this could be a heading")
  expect read_lines("Mills, 1:2\n      17") == "f:1: \"2 17\" isn't a page or a range of pages"
  expect read_lines("- saw, 1:2\nMills") == "f:1: there's no main heading above this line"
}

test "the rest of a reference doesn't become a subentry because of a second see" {
  expect read_lines("Shops, see Smith\n  Brothers{each(".", ";")} See also Oaks")
    .starts_with("f:2: this could be a heading or the rest of the reference")
}

test "a heading that's a number isn't taken for the end of a reference" {
  expect read_lines("Flour, see Mills\n911\n  - calls, 1:3").starts_with("f:")
}

test "a subentry with a see of its own can follow a reference" {
  expect read_lines("Mills, see also Dams\n  saw{each(", see", " see", ". See")} Lumber")
    .starts_with("Mills||see_also Dams\nMills -- saw")
}

// Words between a page and its see

test "whatever comes between a page's period and a see, the page is kept or the line is refused" (
  wraps: [Wrap; 5],
) {
  for start in ["Mills,_", "Mills ", "Mills, 3;_", "Mills\n  - saw,_", "Mills\n  - "] {
    for page in ["14", "14-|6", "1:14", "14*", "14n", "14 Obit", "14 (photo)"] {
      for words in ["But", "but", "For_the_rest,", "N.B.", "Voir_à", "Also,", "In_1936,", "Also"] {
        for space in [" ", ""] {
          text = broken("{start}{page}.{space}{words}_see Dams", wraps)
          found = read_lines(text, with_long_marks())
          expect found.starts_with("f:")
            or (words == "Also"
              and found.contains(if start.has('3') { "|7.1:3, 14" } else { "|7.1:14" }))
        }
      }
    }
  }
}

test "below a page's period, \"But see\" is refused, and an entry with a see isn't" {
  indent = each("", "  ")
  expect read_lines("Mills, 14.\n{indent}But{each(" ", "\n")}see Dams", one_issue())
    .starts_with("f:2: only \"also\"")
  expect read_lines("Mills, 14.\n{indent}Saw{each("", ",", ".")} see Dams", one_issue())
    .ends_with("||see Dams")
}

// One column in

test "a stray space before any line changes nothing, or that line is refused" {
  (margin, space) = (each(0, 1, 4), each(" ", "\u{a0}"))

  // A space has to be refused before a main heading, and has to be harmless before any other line.
  lines: List<(Text, Bool)> = [
    ("Dams, 1:2", true),
    ("Elms", true),
    ("- red, 1:3,", false),
    ("4", false),
    ("Flour, see", true),
    ("Mills", false),
    ("Grist, see Mills", true),
    ("Mills, 1:5", true),
    ("  - saw, 1:6", false),
    ("see also Dams", false),
    ("1936", true),
    ("  flood, 1:7", false),
    ("\{66}, 1:8", true),
  ]
  tidy = lines.map(line => " ".repeat(margin) + line.0)
  meant = read_lines(tidy.join("\n"))
  expect meant.lines().size == 11

  for at, (_, is_main) in lines {
    var slipped = copy tidy
    slipped[at] = space + tidy[at]
    found = read_lines(slipped.join("\n"))
    if is_main {
      expect found.starts_with("f:{at + 1}: ") and found.lines().size == 1
    } else {
      expect found == meant
    }
  }
}
