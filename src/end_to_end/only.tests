// The index of one mark.
import server/scenarios { CommandResult, read_file, run_command, write_file }
import ../main { old_index, one_mistake, refusal, run_with_marks, with_tool }

// What's printed

test "--only prints the pages with that mark, by any of its spellings" with scenarios {
  spelling = each("obit", "Obit.", "OBITUARY", "obituary.")
  file = """
    Volume 12 (1996)
    Issue 1: pages 1-24
    Issue 2: pages 25-48
    Abbott, John, 3-5, 4 (photo, obit.), 31n
    Academy, 7, 8 (map)
    Bridges, 10-12
    Cole, Eliza, 22 obit., 23 (Obituary), 30*
    Curtis, Amos, 40 obit.

    """
  stdout = """
    Abbott, John, 12.1:4 (obit.)

    Cole, Eliza, 12.1:22-23 (obit.)
    Curtis, Amos, 12.2:40 (obit.)

    """
  with_tool(() => {
    expect run_with_marks(file, "--only {spelling}") == CommandResult { stdout }
  })
}

test "--only keeps a heading above a subentry that has the mark" with scenarios {
  spelling = each("Illus.", "*")
  first = """
    Volume 1
    Depot, 1:2
      - fire at, 1:3 (map)
    Mills, 1:8
      - grist, 1:9
        - owners, 1:10*
        - wheels, 1:11
      - saw, 2:4
    Schools, 2:6-7 (photo)
      - teachers, 2:8

    """
  stdout = """
    Mills
      - grist
        - owners, 1.1:10 (photo); 2.3:1-2 (photo)

    Schools, 1.2:6-7 (photo)

    """
  with_tool(() => {
    write_file("v1", first)
    write_file("v2", "Volume 2\nMills\n  - grist\n    - owners, 3:1 (map, photo), 2 photo\n")
    expect run_command("--only {spelling} v1 v2 -m marks.txt") == CommandResult { stdout }
  })
}

test "--only carries references over, and renames as usual" with scenarios {
  first = """
    Volume 1
    Abbott, John, 1:3, 4 obit.; see also Smyth, Ann
    Bridges, 1:5; see also Abbott, John
    Miller, Ann, see Smyth, Ann
    Smyth, Ann, 2:7 (obit.)

    """
  stdout = """
    Abbott, John, 1.1:4 (obit.); see also Smith, Ann

    Miller, Ann, see Smith, Ann

    Smith, Ann, 1.2:7 (obit.); 2.1:9 (obit.)
    Smyth, Ann, see Smith, Ann

    """
  with_tool(() => {
    write_file("list", "Smith, Ann = Smyth, Ann\n")
    write_file("v1", first)
    write_file("v2", "Volume 2\nSmith, Ann, 1:2, 9 (obit.)\n")
    full = "v1 v2 -p list -m marks.txt"
    stderr = run_command(full).stderr
    expect run_command("{full} --only obituary") == CommandResult { stdout, stderr }
    expect run_command("{full} --only obituary -o old -r new") == CommandResult {}
    expect read_file("old") == stdout and read_file("new") == stderr
  })
}

test "--only keeps those of a reference's targets that have the mark" with scenarios {
  file = """
    Volume 3
    Cole, Eliza, 1:2 obit.; see also Young, Amos
    Miller, Ann, see Cole, Eliza; Young, Amos
    Young, Amos, 1:3 (photo)

    """
  stderr = """
    References to entries without the mark (2):
      year.txt:2: Cole, Eliza, see also Young, Amos (left out)
      year.txt:3: Miller, Ann, see Young, Amos (left out)

    """
  stdout = """
    Cole, Eliza, 3.1:2 (obit.)

    Miller, Ann, see Cole, Eliza

    """
  with_tool(() => {
    write_file("two-marks", "photo\nobit.\n")
    write_file("year.txt", file)
    expect run_command("year.txt -m two-marks --only obit") == CommandResult { stdout, stderr }
  })
}

// What's reported

test "--only still reports on the headings that it leaves out" with scenarios {
  stderr = """
    Possible variants, kept separate: they differ by one letter (1):
      Abbot, John = Abbott, John

    """
  with_tool(() => {
    expect run_with_marks("Volume 12\nAbbot, John, 1:2\nAbbott, John, 1:3 (obit.)\n", "--only map")
      == CommandResult { stderr }

    broken = run_with_marks("Volume 12\nMills, 1:2; see also Dams\n", "--only map")
    expect broken.exit_code == 1
    expect broken == CommandResult { ..run_command("year"), stdout: "" }
  })
}

test "a reference to a heading that --only leaves out is reported, with exit code 0"
    with scenarios {
  stderr = """
    References to entries without the mark (1):
      year:3: Miller, Ann, see Smith, Ann (left out)

    """
  file = "Volume 12\nCole, 1:2 obit.\nMiller, Ann, see Smith, Ann\nSmith, Ann, 1:3*\n"
  with_tool(() => {
    expect run_with_marks(file, "--only obit")
      == CommandResult { stdout: "Cole, 12.1:2 (obit.)\n", stderr }
  })
}

test "a mistake on a line without the mark still stops the run" with scenarios {
  with_tool(() => {
    expect run_with_marks("Volume 12\nAbbott, John, 1:3 (obit.)\nBridges, 1:198-2\n", "--only obit")
      == one_mistake("year:3: the range \"198-2\" doesn't run forward, so write it in full")
  })
}

// Naming the mark

test "--only needs one listed mark, or nothing is written" with scenarios {
  (options, message) = each(
    ("-m marks.txt --only sketch", "\"sketch\" isn't in the list of marks"),
    ("-m marks.txt --only=", "\"\" isn't in the list of marks"),
    ("-m marks.txt --only v2", "\"v2\" isn't in the list of marks"),
    ("--only obit", "--only needs --marks (see --help)"),
    ("-m marks.txt --only obit --only photo", "--only was given twice (see --help)"),
    ("-m marks.txt --only obit --only obit", "--only was given twice (see --help)"),
  )
  with_tool(() => {
    expect run_command("v1 {options}{each("", " -o old -r new")}") == refusal(2, message)
    expect read_file("old") == old_index and read_file("new") is none
  })
}

test "--only finds a mark however its accent was typed" with scenarios {
  forms = ["nécrologie", "ne\u{301}crologie"]
  (listed, asked) = (forms[each(0, 1)], forms[each(0, 1)])
  with_tool(() => {
    write_file("marks.txt", "obit. = {listed}")
    write_file("v3", "Volume 3\nCole, 1:2, 4 obit.")
    expect run_command("v3 -m marks.txt --only {asked}")
      == CommandResult { stdout: "Cole, 3.1:4 (obit.)\n" }
  })
}
