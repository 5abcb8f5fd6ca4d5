pub fn list_of(text: Str) -> Preferred {
  var mistakes = List<Mistake>()
  list = read("p", text, edit mistakes)
  expect mistakes == []
  list
}

fn renamed(list: Str, heading: Str) -> Text {
  describe(list_of(list).rename(headings.parse(heading)).heading)
}

fn mistakes_in(text: Str) -> List<Text> {
  var mistakes = List<Mistake>()
  _ = read("p", text, edit mistakes)
  mistakes.map(mistake => mistake.describe())
}

test "only what's listed is renamed" {
  list = "# Agreed in May\nSmith, John = Smyth, John = Smith, Jno.\n  = \{J = S}\nMills"
  expect renamed(list, each("Smyth, John", "Smith, Jno.", "J = S", "Smith, John")) == "Smith, John"
  other = each("SMYTH, JOHN", "Smyth, John A.", "Smyth", "Farms -- Smyth, John")
  expect renamed(list, other) == other
}

test "subentries move with their heading, unless they're listed themselves" {
  list = "Mills = Milles\nMills -- grist = Mills -- corn = Gristmills\nLumber = Milles -- saw"
  expect renamed(list, "Milles -- paper -- owners") == "Mills -- paper -- owners"
  expect renamed(list, "Milles -- corn -- owners") == "Mills -- grist -- owners"
  expect renamed(list, "Gristmills") == "Mills -- grist"
  expect renamed(list, "Milles -- saw") == "Lumber"
}

test "a list that contradicts itself is refused" {
  expect mistakes_in("A = C\nB = C") == ["p:2: \"C\" is already a variant of \"A\""]
  expect mistakes_in(each("A = A", "A -- b = A"))
    == ["p:1: \"A\" is a variant on line 1, so it can't be preferred too"]
  expect mistakes_in("A = B\nC = A")
    == ["p:1: \"A\" is a variant on line 2, so it can't be preferred too"]
  expect mistakes_in("= B") == ["p:1: there's no preferred heading above this line"]
  expect mistakes_in("A =") == ["p:1: a heading is missing"]
}

table Sample | text: Str {
  a          | "A"
  b          | "B"
  a_a        | "A -- A"
  a_b        | "A -- B"
  b_a        | "B -- A"
  b_b        | "B -- B"
  a_b_a      | "A -- B -- A"
}

test "renaming ends, whatever the list says" (pairs: [(Sample, Sample); 3], start: Sample) {
  var mistakes = List<Mistake>()
  text = pairs.map(((by, variant)) => "{by.text} = {variant.text}").join("\n")
  heading = headings.parse("{start.text} -- A -- B")
  expect read("p", text, edit mistakes).rename(heading).variants.size <= heading.size
}

test "a suggested line reads back" {
  by: Heading = [each("Mills", "E = mc2", "# 5", "a -- b", "Notes:", ";"), "saw"]
  expect list_of(line_joining(by, ["Other"])).rename(["Other"]).heading == by
}
