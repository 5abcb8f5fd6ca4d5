// No slip on the command line costs a yearly file or a list.
import server/scenarios { CommandResult, read_file, read_file_bytes, run_command, write_file }
import ../main {
  EntryLines, LineEnd, combined, first_volume, old_index, plant, refusal, second_volume, with_tool,
}
import ../marks

fn yearly_refusal(file: Str) -> CommandResult {
  refusal(2, "{file} begins like a yearly file, so it can't follow --out, --report or --preferred")
}

fn replacing_refusal(file: Str) -> CommandResult {
  refusal(2, "{file} doesn't look like an index or a report, so it won't be replaced")
}

// An output that's also an input

test "an input is never overwritten" with scenarios {
  with_tool(() => {
    expect run_command("v1 v2 -o ./v2") == refusal(2, "won't overwrite v2")
    expect run_command("v1 -p old -o old") == refusal(2, "won't overwrite old")
    expect run_command("v1 v2 -r v2") == refusal(2, "won't overwrite v2")
    expect run_command("v1 -r new -o ./new") == refusal(2, "won't overwrite new")
    expect read_file("v2") == second_volume
  })
}

test "the list of marks is never overwritten" with scenarios {
  with_tool(() => {
    expect run_command("v1 -m marks.txt {each("-o", "-r")} ./marks.txt")
      == refusal(2, "won't overwrite marks.txt")
    expect read_file("marks.txt") == marks.sample
  })
}

// A yearly file after an option

test "forgetting the name after an option doesn't cost a year" with scenarios {
  option = each("-o", "-r", "-p")
  year = "# Indexed in the winter of 1986\n\nVolume 1 (1985)\nMills, 1:3\nOaks, 1:4\n"
  with_tool(() => {
    write_file("1985.txt", year)
    write_file("1986.txt", "Volume 2 (1986)\nDams, 1:5\nMills, 2:7\n")
    expect run_command("{option} 1985.txt 1986.txt") == yearly_refusal("1985.txt")
    expect read_file("1985.txt") == year
    expect run_command("1985.txt 1986.txt")
      == CommandResult { stdout: "Dams, 2.1:5\n\nMills, 1.1:3; 2.2:7\n\nOaks, 1.1:4\n" }
  })
}

test "a yearly file isn't left out because its option is given again" with scenarios {
  option = each("-o", "-r", "-p")
  with_tool(() => {
    expect run_command("{option} v1 v2 {option} old") == yearly_refusal("v1")
    expect read_file("old") == old_index
  })
}

test "a yearly file isn't taken for the list of marks, even if another list follows"
    with scenarios {
  with_tool(() => {
    expect run_command("-m v1 v2{each("", " -m marks.txt")} -o old")
      == refusal(2, "v1 begins like a yearly file, so it can't follow --marks")
    expect read_file("old") == old_index
  })
}

table Preamble | text: Str {
  nothing      | ""
  order_mark   | "\u{feff}"
  comment      | "# Typed by Ann\n\n"
  not_utf8     | "# Typed by L~ger\n"
  ruled        | "\u{c}-----\n"
}

table Title | text: Str            | is_readable: Bool {
  plain     | "Volume 3"           | true
  centered  | "    VOL. 3 (1987)"  | true
  dated     | "Volume 3, 1987-88"  | true
  not_utf8  | "Volume 3 (1987~88)" | true
  control   | "Volume 3\u{7}"      | true
  roman     | "Volume III"         | false
  worded    | "Index to Volume 3"  | false
  no_period | "Vol 3: 1987"        | false
}

test "a yearly file after any option stops the run, whatever mistakes it has" (
  preamble: Preamble,
  title: Title,
  lines: EntryLines,
  end: LineEnd,
  is_utf16: Bool,
) with scenarios {
  with_tool(() => {
    top = "{preamble.text}{title.text}{if title.is_readable { "" } else { "\nMills, 1:1" }}"
    _ = plant("year", top, lines.map(line => (line.text, line.is_bad)), end)
    var year = read_file_bytes("year") else panic("it was just written")
    if is_utf16 {
      year = concat([[u8(0xff), 0xfe], year.flat_map(byte => copy [byte, 0][..])])
    }

    write_file("year", year)

    for options in ["-o year -r old", "-o old -r year", "-p year -o old -r new"] {
      expect run_command("v1 {options}") == yearly_refusal("year")
      expect read_file_bytes("year") == year
      expect read_file("old") == old_index and read_file("new") is none
    }
  })
}

table Naming | option: Str {
  as_input   | ""
  as_out     | "-o "
  as_report  | "--report="
  as_list    | "-p "
  as_marks   | "-m "
}

test "each yearly file that's named is in the index, or nothing is written" with scenarios {
  (first, second) = (each(Naming.all), each(Naming.all))
  later = each("", " -o old", " -r old", " -p old", " -o index -r new -p old")
  with_tool(() => {
    write_file("v3", "Volume 3\nZinc, 1:2")
    ran = run_command("{first.option}v1 {second.option}v2 v3{later}")
    if first == :as_input and second == :as_input {
      expect ran.exit_code == 0
      expect [ran.stdout, read_file("old") else "", read_file("index") else ""].has(
        "{combined}\nZinc, 3.1:2\n"
      )
    } else {
      expect ran.exit_code == 2 and ran.stdout == ""
      expect read_file("old") == old_index
      expect read_file("index") is none and read_file("new") is none
    }

    expect read_file("v1") == first_volume and read_file("v2") == second_volume
  })
}

test "a preferred list can be about a volume" with scenarios {
  with_tool(() => {
    write_file("list", each("\{Volume 2}", "Volume II", "Volume control", "Mills\nVolume 2"))
    expect run_command("v1 v2 -p list") == CommandResult { stdout: combined }
  })
}

// An output that has something else in it

test "typing -o for -p doesn't cost the preferred list" with scenarios {
  list = "# Decided at the spring meeting\nMills = Gristmills\nSmith, Anne = Smyth, Anne\n"
  stdout = """
    Gristmills, see Mills

    Mills, 1.1:3-4

    Smith, Anne, 1.2:7
    Smyth, Anne, see Smith, Anne

    """
  with_tool(() => {
    write_file("preferred.txt", list)
    write_file("1985.txt", "Volume 1 (1985)\nGristmills, 1:3\nMills, 1:4\nSmyth, Anne, 2:7\n")
    expect run_command("-o preferred.txt 1985.txt") == replacing_refusal("preferred.txt")
    expect run_command("-p preferred.txt 1985.txt") == CommandResult { stdout }
  })
}

// What the editor or a volunteer may have typed, including lines that were copied from a run.
table KeptLine | text: Str {
  joining      | "Mills = Gristmills"
  more         | "  = Grist mills"
  preferred    | "Hill, John"
  marks        | "photo = illus = *"
  page_comment | "# Mills, 1.1:3 is the gristmill"
  comment      | "# Possible variants, kept separate: they differ by one letter (1):"
  own_title    | "Decided in the spring (1):"
  above_title  | "Newsletter index"
  entry        | "Mills, 1:3"
  reference    | "Gristmills, see Mills"
  not_utf8     | "L~ger = Leger"
}

type KeptLines = List<KeptLine> where it.size <= 4

test "no list or yearly file is replaced, whichever output it follows" (
  lines: KeptLines,
  last: KeptLine,
  end: LineEnd,
) with scenarios {
  copied = "Possible variants, kept separate: they differ by one letter (1):\n  Smith = Smyth"
  with_tool(() => {
    for top in ["# Decisions", "Mills", "Newsletter index\nVolume 3", copied, "Mills, 1.1:3"] {
      typed = (lines + [last]).map(line => line.text) + ["Oaks = Oakes"]
      _ = plant("kept", top, typed.map(text => (text, false)), end)
      before = read_file_bytes("kept")
      for options in ["-o kept -r new", "-o old -r kept", "-p kept -p old -o kept"] {
        expect run_command("v1 {options}") == replacing_refusal("kept")
        expect read_file_bytes("kept") == before
        expect read_file("old") == old_index and read_file("new") is none
      }
    }
  })
}

test "a file with just a comment and one typed line isn't replaced" with scenarios {
  line = each(KeptLine.all)
  with_tool(() => {
    _ = plant("kept", "# Decisions", [(line.text, false)], :unix)
    expect run_command("v1 {each("-o", "-r")} kept") == replacing_refusal("kept")
  })
}

// An output that an earlier run wrote

test "an index and a report that are out of date are replaced" with scenarios {
  with_tool(() => {
    write_file("year.txt", "Volume 1\nMills, 1:3, 4\n")
    write_file("index", "Flour, see Mills\n\nMills\n  - saw, 1.1:3\n")
    write_file("report", "Headings with nothing under them (1):\n  year.txt:6: Orchards\n")
    expect run_command("year.txt -o index -r report") == CommandResult {}
    expect read_file("index") == "Mills, 1.1:3-4\n" and read_file("report") == ""
  })
}

test "an earlier index or report is replaced, even if it's about a volume" with scenarios {
  first = each(
    "Volume 1 reprinted, 1:2\n\{Waltzes in 3:4 time}, 1:3",
    "Volume 1, 1985, 1:2",
    "Volume II\n- errata, 1:2",
    "Volume 1, 1985, see Zinc",
    "\{Index to Volume 2}\n- errors, 1:7",
  )
  with_tool(() => {
    write_file("v3", "Volume 3\n{first}\nZinc, 1:5\nZinc., 1:6")
    expect run_command("v3 -o index -r report") == CommandResult {}
    expect run_command("v1 v2 -o index -r report") == CommandResult {}
    expect read_file("index") == combined and read_file("report") == ""
  })
}

test "either output replaces an empty file, or any index or report that a run wrote"
    with scenarios {
  entries = each(
    "",
    "\{# 1 Engine}, 1:2",
    "\{- saw}, 1:2\n\{--}, 1:3",
    "\{A = B}\n- old\n-- older, see Zinc\nZinc, 1:2",
    "Dams, see Oaks\nElms\nSmith, 1:2\nSmyth, 1:3; see Flour\nFlour, see Smith",
  )
  with_tool(() => {
    write_file("v3", "Volume 3\n{entries}")
    ran = run_command("v3 -r report")
    for earlier in [ran.stdout, read_file("report") else "", run_command("v3").stderr] {
      for end in ["\n", "\r\n"] {
        for name in ["index", "report"] { write_file(name, earlier.replace("\n", end)) }
        expect run_command("v1 v2 -o index -r report") == CommandResult {}
        expect read_file("index") == combined and read_file("report") == ""
      }
    }
  })
}

// Which refusal comes first

test "an input's name is refused first, then a yearly file, and then any other output"
    with scenarios {
  with_tool(() => {
    write_file("list", "Mills = Gristmills\n")
    expect run_command("v1 -o list -p v2 -r v1") == refusal(2, "won't overwrite v1")
    expect run_command("v1 -o list -p v2") == yearly_refusal("v2")
    expect run_command("v1 -o list -p missing") == replacing_refusal("list")
  })
}
