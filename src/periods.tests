import ./volumes

// Returns the first entry once it's settled.
fn first_of(text: Str, list: Str = "") -> Text {
  var all = volumes.entries_of(text)
  settle(edit all, preferred.list_of(list))
  entries.summary(all[0])
}

test "a period is part of a name if the name has it elsewhere" {
  expect first_of("Port. See Boston, Mass.\nBoston, Mass., 1:1") == "Port||see Boston, Mass."
  expect first_of("Port. See Boston, Mass.", "Boston = Boston, Mass.") == "Port||see Boston, Mass."
  expect first_of("Wars, see World War I.\nWorld War I, 1:1") == "Wars||see World War I"
}

expect first_of("Smith, John A. See Acme, Inc.") == "Smith, John A.||see Acme, Inc."
expect first_of("World War I. See Wars") == "World War I.||see Wars"
expect first_of("Mills . See Dams") == "Mills||see Dams"
expect first_of(". See Dams") == ".||see Dams"
expect first_of("Mills., 1:1\nMills, 1:2") == "Mills.|1.1:1|"

test "subentries stay with their heading" {
  var all = volumes.entries_of("Mills. See also Dams\n- saw, 1:1")
  settle(edit all, Preferred.empty())
  expect all.map(entry => headings.describe(entry.heading)) == ["Mills", "Mills -- saw"]
}

test "a name before a double dash is no sentence's end" {
  expect first_of("Acme Ltd. -- mill, 1:1\nAcme Ltd, 1:2") == "Acme Ltd. -- mill|1.1:1|"
  expect first_of("Wars, see World War I.\nWorld War I -- army, 1:1") == "Wars||see World War I"
}

type Letter = Int where 0 <= it < 4

// Each kind of last word.
type LastWord =
  | initial(Letter, is_capital: Bool)
  | capital_and_small(Letter, Letter)
  | dotted(Letter, Letter)
  | short_form(Letter)
  | two_small(Letter, Letter)
  | two_capitals(Letter, Letter)
  | small_and_capital(Letter, Letter)
  | capital_and_digit(Letter)
  | longer(Letter, Letter)
  | number(u8)

const capitals: List<Text> = ["A", "I", "Z", "É"]
const smalls: List<Text> = ["a", "o", "z", "é"]
const short_forms: List<Text> = ["Bros", "Inc", "Capt", "ave"]

// Returns the word, and whether a period after it is its own.
fn LastWord.typed(self) -> (Text, Bool) {
  match self {
    :initial(a, is_capital) => (if is_capital { capitals[a] } else { smalls[a] }, true)
    :capital_and_small(a, b) => (capitals[a] + smalls[b], true)
    :dotted(a, b) => ("{capitals[a]}.{capitals[b]}", true)
    :short_form(a) => (short_forms[a], true)
    :two_small(a, b) => (smalls[a] + smalls[b], false)
    :two_capitals(a, b) => (capitals[a] + capitals[b], false)
    :small_and_capital(a, b) => (smalls[a] + capitals[b], false)
    :capital_and_digit(a) => ("{capitals[a]}1", false)
    :longer(a, b) => ("{capitals[a]}{smalls[b]}k", false)
    :number(value) => ("{value}", false)
  }
}

test "only an abbreviation keeps its period, unless the name is elsewhere" (last: LastWord) {
  (word, is_abbreviation) = last.typed()
  name = "Old {word}"
  alone = if is_abbreviation { "{name}." } else { name }
  cases: List<(Text, Text, Text)> = [
    ("", "", alone),
    ("{name}, 1:9", "", name),
    ("{name}., 1:9", "", "{name}."),
    ("{name} -- mill, 1:9", "", name),
    ("{name}. -- mill, 1:9", "", "{name}."),
    ("", name, name),
    ("", "{name}.", "{name}."),
  ]

  for (other_entry, list, right) in cases {
    text = "{name}. See also Dams\n- saw, 1:2\nDams, 1:3. See also {name}.\n- {name}. See Dams"
    var all = volumes.entries_of("{text}\n{other_entry}")
    settle(edit all, preferred.list_of(list))
    expect all[..4].map(entry => entries.summary(entry)) == [
      "{right}||see_also Dams",
      "{right} -- saw|1.1:2|",
      "Dams|1.1:3|see_also {right}",
      "Dams -- {right}||see Dams",
    ]
  }
}

test "a name's period is in doubt only just before its see" (last: LastWord) {
  name = "Old {last.typed().0}"
  for (start, heading) in [
    ("{name}., see", "{name}."),
    ("{name}.; see", "{name}."),
    ("{name}.,\n  see", "{name}."),
    ("{name}. -- see", "{name}."),
    ("\{{name}.} see", "{name}."),
    ("\{{name}.}. See", "{name}."),
    ("\{{name}}. See", name),
    ("{name}. See", name),
    ("{name}.\n  See", name),
    ("{name}.\n  (See", name),
  ] {
    var all = volumes.entries_of("{start} also Dams\n- saw, 1:2\n{name}, 1:3")
    settle(edit all, Preferred.empty())
    expect all.map(entry => headings.describe(entry.heading)) == [heading, "{heading} -- saw", name]
  }
}
