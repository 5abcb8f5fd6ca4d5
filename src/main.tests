// The helpers of the tests in end_to_end/, which run the real main on a simulated machine. Each
// file there has one subject.
import server/scenarios { CommandResult, run_command, write_file }

pub const first_volume = """
  Volume 1 (1985)
  Mills, 1:3, 4; 2:5
    - grist, 1:12-4
  Abbott, John, 2:7
  """

pub const second_volume = """
  Volume 2 (1986)
  Issue 1: pages 1-24
  Issue 2: pages 25-48
  1936 flood, 2
  Mills
    - saw
      - owners, 23-6
    - grist, 30
  """

pub const old_index = "Mills, 1.1:3\n"

pub const combined = """
  1936 flood, 2.1:2

  Abbott, John, 1.2:7

  Mills, 1.1:3-4; 1.2:5
    - grist, 1.1:12-14; 2.2:30
    - saw
      - owners, 2.1:23-24; 2.2:25-26

  """

pub const two_issues = "Volume 1 (1985)\nIssue 1: pages 1-24\nIssue 2: pages 25-48"

// Runs `scene` on a machine that has two volumes, an earlier index and the sample list of marks.
pub fn with_tool(scene: fn()) {
  files = [
    ("v1", first_volume),
    ("v2", second_volume),
    ("old", old_index),
    ("marks.txt", marks.sample),
  ]
  scenarios.run(main, autostart: false, files: files.map(x => (x.0, x.1.bytes)), scene)
}

// Runs the command on a single file, with the sample list of marks.
pub fn run_with_marks(file: Str, options: Str = "") -> CommandResult {
  write_file("year", file)
  run_command("year --marks marks.txt {options}".trim_end())
}

// Expects this index of a single file, and no report.
pub fn expect_index(file: Str, index: Str) {
  with_tool(() => {
    write_file("year", file)
    expect run_command("year") == CommandResult { stdout: index }
  })
}

// Expects that just this line of a single file is named, and that nothing is written.
pub fn expect_refused(file: Str, line: Int) {
  with_tool(() => {
    write_file("year", file)
    ran = run_command("year")
    expect ran.exit_code == 2 and ran.stdout == ""
    expect ran.stderr.lines().map(text => "{text.cut_text(": ").0}") == ["year:{line}", "cumindex"]
  })
}

pub fn refusal(exit_code: u8, message: Str) -> CommandResult {
  CommandResult { exit_code, stderr: "cumindex: {message}\n" }
}

pub fn one_mistake(message: Str) -> CommandResult {
  CommandResult {
    exit_code: 2,
    stderr: "{message}\ncumindex: 1 mistake, so no index was written\n",
  }
}

pub table LineEnd | text: Str {
  unix            | "\n"
  windows         | "\r\n"
  old_mac         | "\r"
}

// Each of these is read the same wherever it stands. `~` stands for a byte that isn't UTF-8.
pub table EntryLine | text: Str                      | is_bad: Bool {
  heading           | "Oaks, 1:2"                    | false
  subentry          | "  - saw, 1:4-6"               | false
  wrapped           | "Dams, 1:5,\n  7"              | false
  reference         | "Elms, 1:8. See also\n  Mills" | false
  comment           | "# Typed by Ann"               | false
  blank             | ""                             | false
  ruled             | "-----"                        | false
  not_utf8          | "L~ger, 1:2"                   | true
  control           | "Pines, 1:\u{7}2"              | true
  backward          | "Pines, 1:9-2"                 | true
  in_subentry       | "  - white, 1:14ff"            | true
  in_wrapped_part   | "Pines, 1:5,\n  0"             | true
  no_issue          | "Pines, 14"                    | true
  open_brace        | "\{Pines, 1:3"                 | true
  pages_after_see   | "Pines, 1:2; see Mills, 1:4"   | true
  no_name           | "Pines -- \{}, 1:2"            | true
  volume_again      | "Volume 1\nPines, 1:2"         | true
}

pub type EntryLines = List<EntryLine> where it.size <= 8

// Writes the file, and returns the place where each of its bad lines begins.
pub fn plant(name: Str, top: Str, lines: [(Str, Bool)], end: LineEnd) -> List<Text> {
  var text = "{top}\n", places = List<Text>()
  for (line, is_bad) in lines {
    if is_bad { places.push("{name}:{text.count("\n") + 1}") }
    text.add("{line}\n")
  }

  write_file(name, text.replace("\n", end.text).bytes
    .map(byte => if byte == '~' { u8(0xe9) } else { byte }))
  places
}
