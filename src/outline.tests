// The tests of margins.stet, wrapping.stet and doubts.stet read their lines with these helpers too.
import ./marks
import ./pages

// Returns a summary of each entry in a volume's lines, or else their mistakes.
pub fn read_lines(text: Str, volume: Volume = Volume { number: 7 }) -> Text {
  var mistakes = List<Mistake>()
  lines = source.lines("f", text, edit mistakes)
  found = read(lines, volume, edit mistakes)
  if not mistakes.is_empty() {
    return mistakes.map(mistake => mistake.describe()).join("\n")
  }

  found.map(entry => entries.summary(entry)).join("\n")
}

// This volume lists one long issue, so its pages can be cited by number alone.
pub fn one_issue() -> Volume {
  issue = pages.Issue { volume: 7, number: 1 }
  Volume { number: 7, issues: [pages.Run { issue, first: 1, last: 999 }] }
}

// Gives the volume the sample marks, and also some of several words.
pub fn with_long_marks(volume: Volume = one_issue()) -> Volume {
  Volume {
    ..volume,
    marks: marks.list_of("{marks.sample}front cover = full page view\nphoto essay"),
  }
}

// Whether a line ends at some point, and where the next one then begins.
pub type Wrap = unbroken | at_margin | level | deeper

pub fn Wrap.typed(self, gap: Str) -> Text {
  match self {
    :unbroken => gap
    :at_margin => "\n"
    :level => "\n  "
    :deeper => "\n      "
  }
}

// Types `text` with its gaps broken as `wraps` says, in turn. A gap is one of these:
// - `|` is nothing, if the line doesn't end there.
// - `_` is a space.
// - `~` is a space too, but the line only ends there if the next one goes deeper.
pub fn broken(text: Str, wraps: [Wrap]) -> Text {
  var wrapped = "", gaps = 0
  for c in text.chars {
    if c is not '|' | '_' | '~' {
      wrapped.push_char(c)
      continue
    }

    drawn = wraps[gaps % wraps.size]
    wrap: Wrap = if c == '~' and drawn != :deeper { :unbroken } else { drawn }
    wrapped.add(wrap.typed(if c == '|' { "" } else { " " }))
    gaps += 1
  }

  wrapped
}

pub fn unbroken(text: Str) -> Text { broken(text, [:unbroken]) }

// Returns wraps for a text whose later lines all go deeper.
pub fn deeper_where(is_wrapped: [Bool]) -> List<Wrap> {
  is_wrapped.map(is_broken => if is_broken { Wrap.deeper } else { Wrap.unbroken })
}

test "subentries nest by their indents or their dashes" {
  text = each(
    "Mills\n  - grist\n    - owners, 1:2\n  - saw\nOaks",
    "Mills\n-grist\n--owners, 1:2\n-saw\nOaks",
    "Mills\n— grist\n— — owners, 1:2\n– saw\nOaks",
    "Mills\n\tgrist\n\t\towners, 1:2\n\tsaw\nOaks",
    "    Mills\n      - grist\n        - owners, 1:2\n      - saw\n    Oaks",
  )
  expect read_lines(text)
    == "Mills||\nMills -- grist||\nMills -- grist -- owners|7.1:2|\nMills -- saw||\nOaks||"
}

test "one stray space doesn't nest a subentry" {
  expect read_lines("Mills\n - grist\n  - saw") == "Mills||\nMills -- grist||\nMills -- saw||"
}

test "a reference below the subentries belongs to the heading that it's indented under" {
  expect read_lines("Mills\n  - saw\n    see Oaks") == "Mills||\nMills -- saw||see Oaks"
  expect read_lines("Mills\n  - saw\n{each("", "  ", "  - ")}see Oaks")
    == "Mills||\nMills -- saw||\nMills||see Oaks"
}

expect read_lines("-----\nMills, 1:2\n— — —") == "Mills|7.1:2|"

test "every bad entry is reported" {
  expect read_lines("Mills, 1:0\n- saw, 1:x\nOaks, 1:2").lines().map(line => line.first_bytes(4))
    == ["f:1:", "f:2:"]
}
