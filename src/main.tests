// These tests run the real main on a simulated machine.
import server/scenarios { CommandResult, read_file, run_command, write_file }

pub const first_volume = """
  Volume 1 (1985)
  Mills, 1:3, 4; 2:5
    - grist, 1:12-4
  Abbott, John, 2:7
  """

pub const second_volume = """
  Volume 2 (1986)
  Issue 1: pages 1-24
  Issue 2: pages 25-48
  1936 flood, 2
  Mills
    - saw
      - owners, 23-6
    - grist, 30
  """

pub const combined = """
  1936 flood, 2.1:2

  Abbott, John, 1.2:7

  Mills, 1.1:3-4; 1.2:5
    - grist, 1.1:12-14; 2.2:30
    - saw
      - owners, 2.1:23-24; 2.2:25-26

  """

pub const old_index = "Mills, 1.1:3\n"

// Runs `scene` on a machine that has two volumes, an earlier index and the sample list of marks.
pub fn with_tool(scene: fn()) {
  files = [
    ("v1", first_volume),
    ("v2", second_volume),
    ("old", old_index),
    ("marks.txt", marks.sample),
  ]
  scenarios.run(main, autostart: false, files: files.map(x => (x.0, x.1.bytes)), scene)
}

pub fn refusal(exit_code: u8, message: Str) -> CommandResult {
  CommandResult { exit_code, stderr: "cumindex: {message}\n" }
}

test "volumes are combined, in whichever order they're given" with scenarios {
  with_tool(() => {
    expect run_command("v1 v2") == CommandResult { stdout: combined }
    expect run_command("v2 v1 -o old") == CommandResult {}
    expect read_file("old") == combined
  })
}

test "the editor's list joins headings" with scenarios {
  with_tool(() => {
    write_file("v3", "Volume 3\nSmith, 1:2\nSmyth, 1:3\n- farm, 2:2\nSMITH, 1:4")
    write_file("list", "Smith = Smyth")
    expect run_command("v3 -p list").stdout
      == "SMITH, 3.1:4\nSmith, 3.1:2-3\n  - farm, 3.2:2\nSmyth, see Smith\n"
  })
}

test "only a heading without pages has a plain see" with scenarios {
  with_tool(() => {
    write_file("v3", "Volume 3\nA, 1:1; see C; A; B\nB, see C\n- x, 1:2\nC, 1:3\nD, see also C; A")
    expect run_command("v3").stdout
      == "A, 3.1:1; see also B; C\n\nB, see also C\n  - x, 3.1:2\n\nC, 3.1:3\n\nD, see A; C\n"
  })
}

// Expects this index of a single file, and no report.
fn expect_index(file: Str, index: Str) {
  with_tool(() => {
    write_file("year", file)
    expect run_command("year") == CommandResult { stdout: index }
  })
}

test "a wrapped page before a see stays with its subentry" with scenarios {
  see = each(". See also Dams", "; see also Dams", " (see also Dams)")
  expect_index(
    "Volume 1\nIssue 1: pages 1-40\nDams, 2\nMills, 3\n  - saw, 5,\n  8{see}\n  - grist, 9\n",
    "Dams, 1.1:2\n\nMills, 1.1:3\n  - grist, 1.1:9\n  - saw, 1.1:5, 8; see also Dams\n",
  )
}

test "a wrapped page before a see stays in its issue" with scenarios {
  expect_index(
    "Volume 1\nDams, 1:2\nMills, 1:3; 2:5,\n    8. See also Dams\n",
    "Dams, 1.1:2\n\nMills, 1.1:3; 1.2:5, 8; see also Dams\n",
  )
}

test "a range before a see can wrap after its dash" with scenarios {
  issues = "Issue 1: pages 1-24\nIssue 2: pages 25-48"
  expect_index(
    "Volume 3\n{issues}\nDams, 2\nMills, 5, 23-\n    6. See also Dams\n",
    "Dams, 3.1:2\n\nMills, 3.1:5, 23-24; 3.2:25-26; see also Dams\n",
  )
}

test "a page can wrap to the margin, and a heading there can begin with a number" with scenarios {
  file = """
    Volume 1
    Issue 1: pages 1-40
    Dams, 2
    Mills,
        12-4. See also Dams;
        Oaks
    Oaks, 3, 5,
    8. See also Dams
    100 years ago. See also Mills

    """
  index = """
    100 years ago, see Mills

    Dams, 1.1:2

    Mills, 1.1:12-14; see also Dams; Oaks

    Oaks, 1.1:3, 5, 8; see also Dams

    """
  expect_index(file, index)
}

test "the period before a see doesn't stay on a short last word" with scenarios {
  file = """
    Volume 1
    Mills, 1:3
      - history of. See Dams
    Dams, 1:2
    Roads, 1:6
    Route 66. See Roads
    Wars, 2:4
    World War II. See Wars

    """
  index = """
    Dams, 1.1:2

    Mills, 1.1:3
      - history of, see Dams

    Roads, 1.1:6
    Route 66, see Roads

    Wars, 1.2:4
    World War II, see Wars

    """
  expect_index(file, index)
}

test "an abbreviation before a see keeps its period" with scenarios {
  file = """
    Volume 1
    Acme Co. See Mills
    Adams Bros. See Mills
    Lancaster, Pa. See Mills
    Mills, 1:3
    Smith, John A. See Mills
    Smith, Peter, Jr. See Mills
    Washington, D.C. See Mills

    """
  index = """
    Acme Co., see Mills
    Adams Bros., see Mills

    Lancaster, Pa., see Mills

    Mills, 1.1:3

    Smith, John A., see Mills
    Smith, Peter, Jr., see Mills

    Washington, D.C., see Mills

    """
  expect_index(file, index)
}

test "the editor's list settles a period" with scenarios {
  with_tool(() => {
    write_file("v3", "Volume 3\nWars, 1:2\nWorld War I. See Wars")
    write_file("list", "World War I")
    expect run_command("v3 -p list")
      == CommandResult { stdout: "Wars, 3.1:2\nWorld War I, see Wars\n" }
  })
}

test "a broken reference is reported, and the index is still written" with scenarios {
  with_tool(() => {
    write_file("v3", "Volume 3\nMills, 1:1; see also Dams")
    stdout = "Mills, 3.1:1\n"
    findings = """
      Broken references, which were left out (1):
        v3:2: Mills, see also Dams ("Dams" isn't a heading)

      """
    stderr = "cumindex: the index leaves out 1 item, as the report says\n"
    expect run_command("v3") == CommandResult { exit_code: 1, stdout, stderr: findings + stderr }
    expect run_command("v3 -r old") == CommandResult { exit_code: 1, stdout, stderr }
    expect read_file("old") == findings
    expect run_command("v3 -r no/report").stdout == ""
  })
}

test "every unreadable line is listed, and the old index is kept" with scenarios {
  with_tool(() => {
    write_file("bad", "Volume 3\nMills, 1:9-2\nOaks, 1:2\nPines, 1:\u{7}\n")
    stderr = """
      bad:2: the range "9-2" doesn't run forward, so write it in full
      bad:4: the line has a control character
      cumindex: 2 mistakes, so no index was written

      """
    expect run_command("v1 bad -o old") == CommandResult { exit_code: 2, stderr }
    expect read_file("old") == old_index
  })
}

// Each of these is read the same wherever it stands. `~` stands for a byte that isn't UTF-8.
pub table EntryLine | text: Str                      | is_bad: Bool {
  heading           | "Oaks, 1:2"                    | false
  subentry          | "  - saw, 1:4-6"               | false
  wrapped           | "Dams, 1:5,\n  7"              | false
  reference         | "Elms, 1:8. See also\n  Mills" | false
  comment           | "# Typed by Ann"               | false
  blank             | ""                             | false
  ruled             | "-----"                        | false
  not_utf8          | "L~ger, 1:2"                   | true
  control           | "Pines, 1:\u{7}2"              | true
  backward          | "Pines, 1:9-2"                 | true
  in_subentry       | "  - white, 1:14ff"            | true
  in_wrapped_part   | "Pines, 1:5,\n  0"             | true
  no_issue          | "Pines, 14"                    | true
  open_brace        | "\{Pines, 1:3"                 | true
  pages_after_see   | "Pines, 1:2; see Mills, 1:4"   | true
  no_name           | "Pines -- \{}, 1:2"            | true
  volume_again      | "Volume 1\nPines, 1:2"         | true
}

table ListLine | text: Str        | is_bad: Bool {
  joining      | "Mills = Milles" | false
  more         | "  = Mils"       | false
  comment      | "# Agreed"       | false
  not_utf8     | "Mills = M~lls"  | true
  no_variant   | "Mills ="        | true
  open_brace   | "Mills = \{Mls"  | true
}

pub table LineEnd | text: Str {
  unix            | "\n"
  windows         | "\r\n"
  old_mac         | "\r"
}

// Writes the file, and returns the place where each of its bad lines begins.
pub fn plant(name: Str, top: Str, lines: [(Str, Bool)], end: LineEnd) -> List<Text> {
  var text = "{top}\n", places = List<Text>()
  for (line, is_bad) in lines {
    if is_bad { places.push("{name}:{text.count("\n") + 1}") }
    text.add("{line}\n")
  }

  write_file(name, text.replace("\n", end.text).bytes
    .map(byte => if byte == '~' { u8(0xe9) } else { byte }))
  places
}

pub type EntryLines = List<EntryLine> where it.size <= 8

type ListLines = List<ListLine> where it.size <= 3

test "just the bad lines are named, wherever they are, and nothing is written" (
  files: [EntryLines; 2],
  list: ListLines,
  end: LineEnd,
) with scenarios {
  with_tool(() => {
    var places = plant("list", "Mills", list.map(line => (line.text, line.is_bad)), end)
    for at, lines in files {
      top = "Volume {at + 1}\nMills, 1:1"
      places.append(plant("v{at + 1}", top, lines.map(line => (line.text, line.is_bad)), end))
    }

    ran = run_command("v1 v2 -p list -o old -r findings")
    if places.is_empty() {
      expect ran == CommandResult {}
      expect read_file("old") is some(index) and index.contains("Mills, 1.1:1; 2.1:1")
      return
    }

    expect ran.exit_code == 2 and ran.stdout == ""
    expect ran.stderr.lines().map(line => "{line.cut_text(": ").0}") == places + ["cumindex"]
    expect read_file("old") == old_index and read_file("findings") is none
  })
}

test "files that were joined end to end keep their volumes" with scenarios {
  expect_index(
    "\u{feff}Volume 1\nMills, 1:3\n\u{feff}Volume 2\nOaks, 1:4\n",
    "Mills, 1.1:3\n\nOaks, 2.1:4\n",
  )
}

test "a word processor's hyphen or line break still begins a subentry" with scenarios {
  start = each("\n\u{2010}", "\n\u{200b}-", "\u{b}-", "\u{c}-")
  expect_index("Volume 1\nMills, 1:3{start} saw, 1:4", "Mills, 1.1:3\n  - saw, 1.1:4\n")
}

test "a ruled line doesn't hide the issues below it" with scenarios {
  expect_index(
    "Volume 1\n--------\nIssue 1: pages 1-24\nIssue 2: pages 25-48\nMills, 1:23-6",
    "Mills, 1.1:23-24; 1.2:25-26\n",
  )
}

test "entries can be indented below the letters of the alphabet" with scenarios {
  expect_index(
    "Volume 1\nA\n  Abbott, 1:2\nM\n  Mills, 1:3\n    - saw, 1:4",
    "Abbott, 1.1:2\n\nMills, 1.1:3\n  - saw, 1.1:4\n",
  )
}

test "a dash can come before a see, or before the pages" with scenarios {
  expect_index(
    "Volume 1\nDams - 1:2\nMills -- see also Dams\n- saw, 1:3\nOaks—see also Dams\n- white, 1:4",
    "Dams, 1.1:2\n\nMills, see also Dams\n  - saw, 1.1:3\n\nOaks, see also Dams\n  - white, 1.1:4\n",
  )
}

test "a period before a comma or in braces ends no sentence" with scenarios {
  with_tool(() => {
    acme = "Acme Ltd, 1:5\nAcme Ltd., see also Dams\n- mill, 1:1"
    write_file("v3", "Volume 3\n{acme}\nDams, 1:2\n\{Dover, Del.}. See Dams")
    expect run_command("v3").stdout == """
      Acme Ltd, 3.1:5
      Acme Ltd., see also Dams
        - mill, 3.1:1

      Dams, 3.1:2
      Dover, Del., see Dams

      """
  })
}

// Expects that just this line of a single file is named, and that nothing is written.
fn expect_refused(file: Str, line: Int) {
  with_tool(() => {
    write_file("year", file)
    ran = run_command("year")
    expect ran.exit_code == 2 and ran.stdout == ""
    expect ran.stderr.lines().map(text => "{text.cut_text(": ").0}") == ["year:{line}", "cumindex"]
  })
}

test "one stray space doesn't hide a heading" with scenarios {
  expect_refused("Volume 1\nMills, 1:3\n Oaks, 1:4\nPines, 1:5\n", 3)
}

test "a later title doesn't leave its pages in the volume above" with scenarios {
  expect_refused("Volume 1\nMills, 1:3\n\nIndex to Volume 2\n  Oaks, 1:4\n  Pines, 1:5\n", 4)
  expect_refused("Volume 1\nMills, 1:3\n{each("Index to Volume 2", "1986")}\nOaks, 1:4\n", 3)
}

test "a sum of money doesn't become a page" with scenarios {
  issues = "Issue 1: pages 1-120\nIssue 2: pages 121-240"
  expect_refused("Volume 1\n{issues}\nOaks, 3\nReward of $1,200, 14\n", 5)
}

test "wrapped pages don't make a heading at the margin" with scenarios {
  expect_refused("Volume 1\nMills, 1:3,\n14 photo, 1:20\n", 3)
}

test "the forms that are close to a refused one are still read" with scenarios {
  file = """
    Volume 1
    Issue 1: pages 1-120
    Issue 2: pages 121-240
    1936
      - flood, 5
    Gristmills, see Water
     mills
    \{Index to Volume 2}
      - errors, 7
    Mills, 3,125,
     8
     - saw, 4,
    \{100 years ago}, 20
    Oaks, 5
      white, 6
    \{Reward of $1,200}, 14
    Water mills, 9

    """
  index = """
    100 years ago, 1.1:20
    1936
      - flood, 1.1:5

    Gristmills, see Water mills

    Index to Volume 2
      - errors, 1.1:7

    Mills, 1.1:3, 8; 1.2:125
      - saw, 1.1:4

    Oaks, 1.1:5
      - white, 1.1:6

    Reward of $1,200, 1.1:14

    Water mills, 1.1:9

    """
  expect_index(file, index)
}

// Runs the command on a single file, with the sample list of marks.
pub fn run_with_marks(file: Str, options: Str = "") -> CommandResult {
  write_file("year", file)
  run_command("year --marks marks.txt {options}".trim_end())
}

pub fn one_mistake(message: Str) -> CommandResult {
  CommandResult {
    exit_code: 2,
    stderr: "{message}\ncumindex: 1 mistake, so no index was written\n",
  }
}

test "marks can wrap" with scenarios {
  file = """
    Volume 4
    Bridges, 1:9-11
          (photo), 14,
    15 map, 2:3 (photo,
          map). See also Dams
    Dams, 1:19
      - photos, 1:20
    Maps, 1:2

    """
  stdout = """
    Bridges, 4.1:9-11 (photo), 14, 15 (map); 4.2:3 (photo, map); see also Dams

    Dams, 4.1:19
      - photos, 4.1:20

    Maps, 4.1:2

    """
  with_tool(() => {
    ran = run_with_marks(file)
    expect ran.exit_code == 0 and ran.stdout == stdout
  })
}

test "a wrapped mark doesn't become a subentry" with scenarios {
  why = "this could be a mark on the page above: join the lines, or add a dash for a subentry"
  with_tool(() => {
    expect run_with_marks("Volume 4\nDams, 1:19\n    photo, 1:20\n") == one_mistake("year:3: {why}")
  })
}

const two_issues = "Volume 1 (1985)\nIssue 1: pages 1-24\nIssue 2: pages 25-48"

test "a page before \"Also see\" is kept" with scenarios {
  file = """
    {two_issues}
    Dams, 2; also see Oaks
    Mills, 14. Also see Dams
      - saw, 30
          Also see Oaks
    Oaks, 15
    ALSO SEE Mills
      - white, 16
    Weirs. Also see Dams

    """
  index = """
    Dams, 1.1:2; see also Oaks

    Mills, 1.1:14; see also Dams
      - saw, 1.2:30; see also Oaks

    Oaks, 1.1:15; see also Mills
      - white, 1.1:16

    Weirs, see Dams

    """
  expect_index(file, index)
}

test "a page before \"But see\" isn't taken into a heading" with scenarios {
  expect_refused("{two_issues}\nDams, 2\nMills, 14. But see Dams\n", 5)
}

test "a page below open dates isn't taken for the rest of them" with scenarios {
  expect_refused("{two_issues}\nDams, 2\nHall, John, 1920-\n    14, 15\n", 6)
}

test "a reference that ends in open dates doesn't swallow the next line" with scenarios {
  file = """
    Volume 1
    H
    Hall family
      Jack, see Hall, John, 1920-
      Jim, see also Mills
        farm, 1:14
    Hall, John, 1820-1890, 1:2
    Hall, John, 1920-,
        1:3, 4
    J
    Jack, see Hall, John, 1820-
        1890
    Junior, see Hall, John, 1920-
    M
    Mills, 1:4

    """
  stdout = """
    Hall, John, 1820-1890, 1.1:2
    Hall, John, 1920-, 1.1:3-4
    Hall family
      - Jack, see Hall, John, 1920-
      - Jim, see also Mills
        - farm, 1.1:14

    Jack, see Hall, John, 1820-1890
    Junior, see Hall, John, 1920-

    Mills, 1.1:4

    """
  with_tool(() => {
    write_file("year", file)
    expect run_command("year -r report") == CommandResult { stdout }
  })
}

test "a page that wraps to the alphabet's margin doesn't file entries under letters"
    with scenarios {
  file = """
    Volume 1
    A
      Abbott, 1:3,
    4
      Adams, 1:5;
    see also Bridges
        - farm, 1:7
    B
      Bridges, 1:6
    (photo), 9

    """
  stdout = """
    Abbott, 1.1:3-4
    Adams, 1.1:5; see also Bridges
      - farm, 1.1:7

    Bridges, 1.1:6 (photo), 9

    """
  with_tool(() => { expect run_with_marks(file) == CommandResult { stdout } })
}

test "a page in an issue called Spring doesn't become a heading" with scenarios {
  expect_refused("Volume 1\nDams, 1:2\nMills, 2:3;\n    Spring:14; 3:4\n", 4)
  expect_refused("Volume 1\nMills, II:14; 3:3\n", 2)
}

test "a year isn't taken for an issue" with scenarios {
  expect_refused("Volume 1\nMills, Spring 1985:14\n", 2)
}

test "headings are filed word by word, with numbers first" with scenarios {
  file = """
    Volume 1
    The Gazette, 1:1
    Smithy, 1:2
    Smith Brothers, 1:3
    Smith, John, 1:4
    Newark, 1:5
    New York, 1:6
    Elms, 1:7
    École Street, 1:8
    100 years ago, 1:9
    20 Mile Creek, 1:10
    de Witt, Ann, 1:11

    """
  index = """
    20 Mile Creek, 1.1:10
    100 years ago, 1.1:9

    de Witt, Ann, 1.1:11

    École Street, 1.1:8
    Elms, 1.1:7

    New York, 1.1:6
    Newark, 1.1:5

    Smith, John, 1.1:4
    Smith Brothers, 1.1:3
    Smithy, 1.1:2

    The Gazette, 1.1:1

    """
  expect_index(file, index)
}

test "the report lists broken references, empty headings and repairs" with scenarios {
  file = """
    Volume 1
    Creeks, see Rivers
    Flour, see Gristmills
    Gristmills, see Mills
    Mills, 1:3; see also Dams
    Orchards
    Rivers, see Creeks

    """
  findings = """
    Broken references, which were left out (3):
      year.txt:2: Creeks, see Rivers ("Rivers" leads to no pages)
      year.txt:5: Mills, see also Dams ("Dams" isn't a heading)
      year.txt:7: Rivers, see Creeks ("Creeks" leads to no pages)

    Headings with nothing under them (1):
      year.txt:6: Orchards

    References that were repaired (1):
      year.txt:3: Flour, see Gristmills (now Mills)

    """
  stdout = """
    Flour, see Mills

    Gristmills, see Mills

    Mills, 1.1:3

    """
  stderr = "cumindex: the index leaves out 4 items, as the report says\n"
  with_tool(() => {
    write_file("year.txt", file)
    expect run_command("year.txt -r report") == CommandResult { exit_code: 1, stdout, stderr }
    expect read_file("report") == findings
  })
}

test "the editor's list can make a heading a subentry, and keep similar names apart"
    with scenarios {
  file = """
    Volume 2
    Gristmills, 1:3
      - owners, 1:5
    Haller, John, 1:7
    Hiller, John, 1:8
    Mills
      - grist, 1:4
    Smith, Anne, 2:1, 5
    Smyth, Anne, 2:2

    """
  stderr = """
    Listed variants that no volume uses (1):
      list.txt:2: Grist mills

    Possible variants, kept separate: they differ by one letter (1):
      Smith, Anne = Smyth, Anne

    """
  stdout = """
    Gristmills, see Mills -- grist

    Haller, John, 2.1:7
    Hiller, John, 2.1:8

    Mills
      - grist, 2.1:3-4
        - owners, 2.1:5

    Smith, Anne, 2.2:1, 5
    Smyth, Anne, 2.2:2

    """
  with_tool(() => {
    write_file(
      "list.txt",
      "Mills -- grist = Gristmills\n  = Grist mills\nHaller, John\nHiller, John\n",
    )
    write_file("year.txt", file)
    expect run_command("year.txt -p list.txt") == CommandResult { stdout, stderr }
  })
}

test "a file can hold volumes in any order, each typed in its own way" with scenarios {
  file = """
    Vol. 10 (1994)
    ----------
    Issue 1: pages 1-100
    Issue 2: pages 101-120
    Issue 3: pages 121-140
    Mills, 99–123
    \tsaw, 118-9, 120, 121
    Volume 9, 1993
    Mills, 2:1; 1:24
    -saw
    --owners, 3:12-4

    """
  index = """
    Mills, 9.1:24; 9.2:1; 10.1:99-100; 10.2:101-120; 10.3:121-123
      - saw, 10.2:118-120; 10.3:121
        - owners, 9.3:12-14

    """
  expect_index(file.replace("\n", "\r\n"), index)
}

test "mistakes in the editor's list and in the yearly files are listed together" with scenarios {
  stderr = """
    1986.txt:1: volume 1 also begins at 1985.txt:1
    list.txt:1: "Mills" is a variant on line 2, so it can't be preferred too
    cumindex: 2 mistakes, so no index was written

    """
  with_tool(() => {
    write_file("list.txt", "Mills = Gristmills\nFactories = Mills\n")
    write_file("1985.txt", "Volume 1 (1985)\nMills, 1:3\n")
    write_file("1986.txt", "Volume 1 (1986)\nOaks, 1:4\n")
    expect run_command("1985.txt 1986.txt -p list.txt") == CommandResult { exit_code: 2, stderr }
  })
}

test "a name that ends in See needs braces before a reference in parentheses" with scenarios {
  rest = " (see also Rome)\n  - envoys, 1:3\nRome, 1:2\n"
  expect_index(
    "Volume 1\n\{Holy See}{rest}",
    "Holy See, see also Rome\n  - envoys, 1.1:3\n\nRome, 1.1:2\n",
  )

  // README.md lists this among the misreadings.
  with_tool(() => {
    write_file("year", "Volume 1\nHoly See{rest}")
    ran = run_command("year")
    expect ran.exit_code == 1 and ran.stdout == "Holy\n  - envoys, 1.1:3\n\nRome, 1.1:2\n"
  })
}
