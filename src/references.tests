import ./index
import ./volumes

// Returns where each reference of a volume ends.
fn ends_in(text: Str, list: Str = "") -> List<Text> {
  combined = index.merge(volumes.entries_of(text), preferred.list_of(list))
  combined.outcomes.map(outcome => {
    ends = outcome.ends.map(end => headings.describe(end))
    "{headings.describe(outcome.link.from)} > {ends.join("; ")}"
  })
}

test "a chain collapses, and stops at the first entry that has pages" {
  expect ends_in("A, see B\nB, see C\nC, 1:1; see D\nD, 1:2") == ["A > C", "B > C", "C > D"]
}

test "a chain may branch, and pass through subentries" {
  expect ends_in("A, see B\nB, see also C\n- x, see D\nC, 1:1\nD\n- y, 1:2")
    == ["A > C; D", "B > C", "B -- x > D"]
}

test "circles and dead ends lead nowhere" {
  expect ends_in("A, see B\nB, see A\nC, see C\nD, see E\nE, see F\nG, see H\nH")
    == ["A > ", "B > ", "C > ", "D > ", "E > ", "G > "]
  expect ends_in("A, see B\nB, see A; C\nC, 1:1") == ["A > C", "B > C", "B > C"]
}

test "references follow a heading that has changed" {
  expect ends_in("A, see Old -- x\nNew\n- x, 1:1", "New = Old") == ["A > New -- x"]
  expect ends_in("Old, see B\nB, 1:1", "New = Old") == ["New > B", "Old > B"]
}

test "a replaced heading points to its replacement, unless it would be filed beside it" {
  expect ends_in(
    "Old, 1:1\nNEW, 1:2\nNew\n- general, 1:3",
    "New = Old = NEW = Unused = New -- general",
  ) == ["Old > New"]
}
