// Each bad line is named, and nothing is written.
import server/scenarios { CommandResult, read_file, run_command, write_file }
import ../main { EntryLines, LineEnd, old_index, plant, with_tool }

test "every unreadable line is listed, and the old index is kept" with scenarios {
  with_tool(() => {
    write_file("bad", "Volume 3\nMills, 1:9-2\nOaks, 1:2\nPines, 1:\u{7}\n")
    stderr = """
      bad:2: the range "9-2" doesn't run forward, so write it in full
      bad:4: the line has a control character
      cumindex: 2 mistakes, so no index was written

      """
    expect run_command("v1 bad -o old") == CommandResult { exit_code: 2, stderr }
    expect read_file("old") == old_index
  })
}

test "mistakes in the editor's list and in the yearly files are listed together" with scenarios {
  stderr = """
    1986.txt:1: volume 1 also begins at 1985.txt:1
    list.txt:1: "Mills" is a variant on line 2, so it can't be preferred too
    cumindex: 2 mistakes, so no index was written

    """
  with_tool(() => {
    write_file("list.txt", "Mills = Gristmills\nFactories = Mills\n")
    write_file("1985.txt", "Volume 1 (1985)\nMills, 1:3\n")
    write_file("1986.txt", "Volume 1 (1986)\nOaks, 1:4\n")
    expect run_command("1985.txt 1986.txt -p list.txt") == CommandResult { exit_code: 2, stderr }
  })
}

table ListLine | text: Str        | is_bad: Bool {
  joining      | "Mills = Milles" | false
  more         | "  = Mils"       | false
  comment      | "# Agreed"       | false
  not_utf8     | "Mills = M~lls"  | true
  no_variant   | "Mills ="        | true
  open_brace   | "Mills = \{Mls"  | true
}

type ListLines = List<ListLine> where it.size <= 3

test "just the bad lines are named, wherever they are, and nothing is written" (
  files: [EntryLines; 2],
  list: ListLines,
  end: LineEnd,
) with scenarios {
  with_tool(() => {
    var places = plant("list", "Mills", list.map(line => (line.text, line.is_bad)), end)
    for at, lines in files {
      top = "Volume {at + 1}\nMills, 1:1"
      places.append(plant("v{at + 1}", top, lines.map(line => (line.text, line.is_bad)), end))
    }

    ran = run_command("v1 v2 -p list -o old -r findings")
    if places.is_empty() {
      expect ran == CommandResult {}
      expect read_file("old") is some(index) and index.contains("Mills, 1.1:1; 2.1:1")
      return
    }

    expect ran.exit_code == 2 and ran.stdout == ""
    expect ran.stderr.lines().map(line => "{line.cut_text(": ").0}") == places + ["cumindex"]
    expect read_file("old") == old_index and read_file("findings") is none
  })
}
