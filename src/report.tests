import ./volumes

fn report_of(text: Str, listed: Str = "") -> Report {
  all = volumes.entries_of(text)
  list = preferred.list_of(listed)
  write(all, list, index.merge(all, list))
}

expect report_of("M\nMills\n- saw, 1:1; see also Oaks\nOaks, 1:2")
  == Report { text: "", left_out: 0 }

test "broken references say why" {
  text = """
    Broken references, which were left out (3):
      f:2: A, see B ("B" leads to no pages)
      f:3: B, see A ("A" leads to no pages)
      f:4: C, see also Old ("New" isn't a heading)

    """
  expect report_of("A, see B\nB, see A\nC, 1:1; see also Old", "New = Old")
    == Report { text, left_out: 3 }
}

test "a bare heading is reported, even if it has pages elsewhere" {
  text = "Headings with nothing under them (2):\n  f:3: Oaks\n  f:5: Oaks -- white\n"
  expect report_of("Mills, 1:1\nOaks\nOaks, 1:2\n- white") == Report { text, left_out: 2 }
}

test "only a letter marks the alphabet, so any other lone character is reported" {
  text = "Headings with nothing under them (2):\n  f:3: ?\n  f:4: 7\n"
  expect report_of("É\n?\n\{7}\nMills, 1:1") == Report { text, left_out: 2 }
}

test "a heading isn't bare if a line below it, with no name, has its pages or references" {
  below = each("- 1:4", "- see also Dams")
  expect report_of("Dams, 1:2\nMills\n{below}") == Report { text: "", left_out: 0 }
  expect report_of("Dams, 1:2\nMills\n- saw\n-{below}") == Report { text: "", left_out: 0 }
}

test "every change to a reference is listed" {
  text = """
    References from headings that have pages, which became "see also" (1):
      f:5: E, see C

    References that were repaired (3):
      f:2: A, see B (now C)
      f:3: B, see Old (now C)
      f:4: C, see also Old (dropped, since it leads back here)

    Listed variants that no volume uses (1):
      p:1: Olde

    """
  expect report_of("A, see B\nB, see Old\nC, 1:1; see also Old\nE, see C\nE, 1:2", "C = Old = Olde")
    == Report { text, left_out: 0 }
}

test "a suggested line repairs a reference, and listing both headings settles a pair" {
  volume = "Smith, 1:1\nSmyth, 1:2, 4\nDams, see mills\nMills, 1:3"
  text = """
    Broken references, which were left out (1):
      f:4: Dams, see mills ("mills" isn't a heading)

    Possible variants, kept separate: they differ in case, accents, spacing or punctuation (1):
      Mills = mills

    Possible variants, kept separate: they differ by one letter (1):
      Smyth = Smith

    """
  expect report_of(volume).text == text
  expect report_of(volume, "Mills = mills\nSmith\nSmyth").text
    == "References that were repaired (1):\n  f:4: Dams, see mills (now Mills)\n"
}

test "a heading that has only a reference can be a variant" {
  expect report_of("Grist mills, 1:3\nGristmills, see Mills\nMills, 1:4").text
    .ends_with("punctuation (1):\n  Grist mills = Gristmills\n")
}

// What a heading has, when it's in the index.
table Filling        | text: Str {
  pages              | ", 1:2"
  subentry           | "\n- farm, 1:2"
  reference          | ", see Mills"
  chain              | ", see Flour"
  subentry_reference | "\n- farm, see Mills"
}

test "two headings that look alike are listed, whatever they have" {
  (first, second) = (each(Filling.all), each(Filling.all))
  volume = "Flour, see Mills\nMills, 1:1\nSmith{first.text}\nSmyth{second.text}"
  lines = report_of(volume).text.lines().map(line => "{line.trim()}")
  expect lines.count(line => line is "Smith = Smyth" | "Smyth = Smith") == 1
  expect not report_of(volume, "Smith\nSmyth").text.contains(" = ")
}

test "a reference from one spelling to another isn't listed, nor is one that the list leaves" {
  expect report_of("Smith, 1:1\nSmyth, see Smith").text == ""
  expect report_of("Smith, 1:1\nSmyth, 1:2", "Jones = Smyth").text == ""
}
