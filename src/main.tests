// These tests run the real main on a simulated machine.
import server/scenarios { CommandResult, read_file, run_command, write_file }

pub const first_volume = """
  Volume 1 (1985)
  Mills, 1:3, 4; 2:5
    - grist, 1:12-4
  Abbott, John, 2:7
  """

pub const second_volume = """
  Volume 2 (1986)
  Issue 1: pages 1-24
  Issue 2: pages 25-48
  1936 flood, 2
  Mills
    - saw
      - owners, 23-6
    - grist, 30
  """

pub const combined = """
  1936 flood, 2.1:2

  Abbott, John, 1.2:7

  Mills, 1.1:3-4; 1.2:5
    - grist, 1.1:12-14; 2.2:30
    - saw
      - owners, 2.1:23-24; 2.2:25-26

  """

pub const old_index = "Mills, 1.1:3\n"

// Runs `scene` on a machine that has two volumes, an earlier index and the sample list of marks.
pub fn with_tool(scene: fn()) {
  files = [
    ("v1", first_volume),
    ("v2", second_volume),
    ("old", old_index),
    ("marks.txt", marks.sample),
  ]
  scenarios.run(main, autostart: false, files: files.map(x => (x.0, x.1.bytes)), scene)
}

pub fn refusal(exit_code: u8, message: Str) -> CommandResult {
  CommandResult { exit_code, stderr: "cumindex: {message}\n" }
}

test "volumes are combined, in whichever order they're given" with scenarios {
  with_tool(() => {
    expect run_command("v1 v2") == CommandResult { stdout: combined }
    expect run_command("v2 v1 -o old") == CommandResult {}
    expect read_file("old") == combined
  })
}

test "the editor's list joins headings" with scenarios {
  with_tool(() => {
    write_file("v3", "Volume 3\nSmith, 1:2\nSmyth, 1:3\n- farm, 2:2\nSMITH, 1:4")
    write_file("list", "Smith = Smyth")
    expect run_command("v3 -p list").stdout
      == "SMITH, 3.1:4\nSmith, 3.1:2-3\n  - farm, 3.2:2\nSmyth, see Smith\n"
  })
}

test "only a heading without pages has a plain see" with scenarios {
  with_tool(() => {
    write_file("v3", "Volume 3\nA, 1:1; see C; A; B\nB, see C\n- x, 1:2\nC, 1:3\nD, see also C; A")
    expect run_command("v3").stdout
      == "A, 3.1:1; see also B; C\n\nB, see also C\n  - x, 3.1:2\n\nC, 3.1:3\n\nD, see A; C\n"
  })
}

// Expects this index of a single file, and no report.
pub fn expect_index(file: Str, index: Str) {
  with_tool(() => {
    write_file("year", file)
    expect run_command("year") == CommandResult { stdout: index }
  })
}

test "a broken reference is reported, and the index is still written" with scenarios {
  with_tool(() => {
    write_file("v3", "Volume 3\nMills, 1:1; see also Dams")
    stdout = "Mills, 3.1:1\n"
    findings = """
      Broken references, which were left out (1):
        v3:2: Mills, see also Dams ("Dams" isn't a heading)

      """
    stderr = "cumindex: the index leaves out 1 item, as the report says\n"
    expect run_command("v3") == CommandResult { exit_code: 1, stdout, stderr: findings + stderr }
    expect run_command("v3 -r old") == CommandResult { exit_code: 1, stdout, stderr }
    expect read_file("old") == findings
    expect run_command("v3 -r no/report").stdout == ""
  })
}

test "every unreadable line is listed, and the old index is kept" with scenarios {
  with_tool(() => {
    write_file("bad", "Volume 3\nMills, 1:9-2\nOaks, 1:2\nPines, 1:\u{7}\n")
    stderr = """
      bad:2: the range "9-2" doesn't run forward, so write it in full
      bad:4: the line has a control character
      cumindex: 2 mistakes, so no index was written

      """
    expect run_command("v1 bad -o old") == CommandResult { exit_code: 2, stderr }
    expect read_file("old") == old_index
  })
}

// Each of these is read the same wherever it stands. `~` stands for a byte that isn't UTF-8.
pub table EntryLine | text: Str                      | is_bad: Bool {
  heading           | "Oaks, 1:2"                    | false
  subentry          | "  - saw, 1:4-6"               | false
  wrapped           | "Dams, 1:5,\n  7"              | false
  reference         | "Elms, 1:8. See also\n  Mills" | false
  comment           | "# Typed by Ann"               | false
  blank             | ""                             | false
  ruled             | "-----"                        | false
  not_utf8          | "L~ger, 1:2"                   | true
  control           | "Pines, 1:\u{7}2"              | true
  backward          | "Pines, 1:9-2"                 | true
  in_subentry       | "  - white, 1:14ff"            | true
  in_wrapped_part   | "Pines, 1:5,\n  0"             | true
  no_issue          | "Pines, 14"                    | true
  open_brace        | "\{Pines, 1:3"                 | true
  pages_after_see   | "Pines, 1:2; see Mills, 1:4"   | true
  no_name           | "Pines -- \{}, 1:2"            | true
  volume_again      | "Volume 1\nPines, 1:2"         | true
}

table ListLine | text: Str        | is_bad: Bool {
  joining      | "Mills = Milles" | false
  more         | "  = Mils"       | false
  comment      | "# Agreed"       | false
  not_utf8     | "Mills = M~lls"  | true
  no_variant   | "Mills ="        | true
  open_brace   | "Mills = \{Mls"  | true
}

pub table LineEnd | text: Str {
  unix            | "\n"
  windows         | "\r\n"
  old_mac         | "\r"
}

// Writes the file, and returns the place where each of its bad lines begins.
pub fn plant(name: Str, top: Str, lines: [(Str, Bool)], end: LineEnd) -> List<Text> {
  var text = "{top}\n", places = List<Text>()
  for (line, is_bad) in lines {
    if is_bad { places.push("{name}:{text.count("\n") + 1}") }
    text.add("{line}\n")
  }

  write_file(name, text.replace("\n", end.text).bytes
    .map(byte => if byte == '~' { u8(0xe9) } else { byte }))
  places
}

pub type EntryLines = List<EntryLine> where it.size <= 8

type ListLines = List<ListLine> where it.size <= 3

test "just the bad lines are named, wherever they are, and nothing is written" (
  files: [EntryLines; 2],
  list: ListLines,
  end: LineEnd,
) with scenarios {
  with_tool(() => {
    var places = plant("list", "Mills", list.map(line => (line.text, line.is_bad)), end)
    for at, lines in files {
      top = "Volume {at + 1}\nMills, 1:1"
      places.append(plant("v{at + 1}", top, lines.map(line => (line.text, line.is_bad)), end))
    }

    ran = run_command("v1 v2 -p list -o old -r findings")
    if places.is_empty() {
      expect ran == CommandResult {}
      expect read_file("old") is some(index) and index.contains("Mills, 1.1:1; 2.1:1")
      return
    }

    expect ran.exit_code == 2 and ran.stdout == ""
    expect ran.stderr.lines().map(line => "{line.cut_text(": ").0}") == places + ["cumindex"]
    expect read_file("old") == old_index and read_file("findings") is none
  })
}

// Expects that just this line of a single file is named, and that nothing is written.
pub fn expect_refused(file: Str, line: Int) {
  with_tool(() => {
    write_file("year", file)
    ran = run_command("year")
    expect ran.exit_code == 2 and ran.stdout == ""
    expect ran.stderr.lines().map(text => "{text.cut_text(": ").0}") == ["year:{line}", "cumindex"]
  })
}

// Runs the command on a single file, with the sample list of marks.
pub fn run_with_marks(file: Str, options: Str = "") -> CommandResult {
  write_file("year", file)
  run_command("year --marks marks.txt {options}".trim_end())
}

pub fn one_mistake(message: Str) -> CommandResult {
  CommandResult {
    exit_code: 2,
    stderr: "{message}\ncumindex: 1 mistake, so no index was written\n",
  }
}

pub const two_issues = "Volume 1 (1985)\nIssue 1: pages 1-24\nIssue 2: pages 25-48"

test "headings are filed word by word, with numbers first" with scenarios {
  file = """
    Volume 1
    The Gazette, 1:1
    Smithy, 1:2
    Smith Brothers, 1:3
    Smith, John, 1:4
    Newark, 1:5
    New York, 1:6
    Elms, 1:7
    École Street, 1:8
    100 years ago, 1:9
    20 Mile Creek, 1:10
    de Witt, Ann, 1:11

    """
  index = """
    20 Mile Creek, 1.1:10
    100 years ago, 1.1:9

    de Witt, Ann, 1.1:11

    École Street, 1.1:8
    Elms, 1.1:7

    New York, 1.1:6
    Newark, 1.1:5

    Smith, John, 1.1:4
    Smith Brothers, 1.1:3
    Smithy, 1.1:2

    The Gazette, 1.1:1

    """
  expect_index(file, index)
}

test "the report lists broken references, empty headings and repairs" with scenarios {
  file = """
    Volume 1
    Creeks, see Rivers
    Flour, see Gristmills
    Gristmills, see Mills
    Mills, 1:3; see also Dams
    Orchards
    Rivers, see Creeks

    """
  findings = """
    Broken references, which were left out (3):
      year.txt:2: Creeks, see Rivers ("Rivers" leads to no pages)
      year.txt:5: Mills, see also Dams ("Dams" isn't a heading)
      year.txt:7: Rivers, see Creeks ("Creeks" leads to no pages)

    Headings with nothing under them (1):
      year.txt:6: Orchards

    References that were repaired (1):
      year.txt:3: Flour, see Gristmills (now Mills)

    """
  stdout = """
    Flour, see Mills

    Gristmills, see Mills

    Mills, 1.1:3

    """
  stderr = "cumindex: the index leaves out 4 items, as the report says\n"
  with_tool(() => {
    write_file("year.txt", file)
    expect run_command("year.txt -r report") == CommandResult { exit_code: 1, stdout, stderr }
    expect read_file("report") == findings
  })
}

test "the editor's list can make a heading a subentry, and keep similar names apart"
    with scenarios {
  file = """
    Volume 2
    Gristmills, 1:3
      - owners, 1:5
    Haller, John, 1:7
    Hiller, John, 1:8
    Mills
      - grist, 1:4
    Smith, Anne, 2:1, 5
    Smyth, Anne, 2:2

    """
  stderr = """
    Listed variants that no volume uses (1):
      list.txt:2: Grist mills

    Possible variants, kept separate: they differ by one letter (1):
      Smith, Anne = Smyth, Anne

    """
  stdout = """
    Gristmills, see Mills -- grist

    Haller, John, 2.1:7
    Hiller, John, 2.1:8

    Mills
      - grist, 2.1:3-4
        - owners, 2.1:5

    Smith, Anne, 2.2:1, 5
    Smyth, Anne, 2.2:2

    """
  with_tool(() => {
    write_file(
      "list.txt",
      "Mills -- grist = Gristmills\n  = Grist mills\nHaller, John\nHiller, John\n",
    )
    write_file("year.txt", file)
    expect run_command("year.txt -p list.txt") == CommandResult { stdout, stderr }
  })
}

test "mistakes in the editor's list and in the yearly files are listed together" with scenarios {
  stderr = """
    1986.txt:1: volume 1 also begins at 1985.txt:1
    list.txt:1: "Mills" is a variant on line 2, so it can't be preferred too
    cumindex: 2 mistakes, so no index was written

    """
  with_tool(() => {
    write_file("list.txt", "Mills = Gristmills\nFactories = Mills\n")
    write_file("1985.txt", "Volume 1 (1985)\nMills, 1:3\n")
    write_file("1986.txt", "Volume 1 (1986)\nOaks, 1:4\n")
    expect run_command("1985.txt 1986.txt -p list.txt") == CommandResult { exit_code: 2, stderr }
  })
}
