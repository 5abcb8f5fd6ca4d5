import ./volumes

// Returns the first entry once it's settled.
fn first_of(text: Str, list: Str = "") -> Text {
  var all = volumes.entries_of(text)
  settle(edit all, preferred.list_of(list))
  entries.summary(all[0])
}

test "a period is part of a name if the name has it elsewhere" {
  expect first_of("Port. See Boston, Mass.\nBoston, Mass., 1:1") == "Port||see Boston, Mass."
  expect first_of("Port. See Boston, Mass.", "Boston = Boston, Mass.") == "Port||see Boston, Mass."
  expect first_of("Wars, see World War I.\nWorld War I, 1:1") == "Wars||see World War I"
}

expect first_of("Smith, John A. See Acme, Inc.") == "Smith, John A.||see Acme, Inc."
expect first_of("Mills., 1:1\nMills, 1:2") == "Mills.|1.1:1|"

test "subentries stay with their heading" {
  var all = volumes.entries_of("Mills. See also Dams\n- saw, 1:1")
  settle(edit all, Preferred.empty())
  expect all.map(entry => headings.describe(entry.heading)) == ["Mills", "Mills -- saw"]
}
