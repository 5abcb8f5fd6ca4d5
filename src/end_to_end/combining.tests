// Combining the volumes into one index, and reporting on it.
import server/scenarios { CommandResult, read_file, run_command, write_file }
import ../main { combined, expect_index, with_tool }

// The index

test "volumes are combined, in whichever order they're given" with scenarios {
  with_tool(() => {
    expect run_command("v1 v2") == CommandResult { stdout: combined }
    expect run_command("v2 v1 -o old") == CommandResult {}
    expect read_file("old") == combined
  })
}

test "headings are filed word by word, with numbers first" with scenarios {
  file = """
    Volume 1
    The Gazette, 1:1
    Smithy, 1:2
    Smith Brothers, 1:3
    Smith, John, 1:4
    Newark, 1:5
    New York, 1:6
    Elms, 1:7
    École Street, 1:8
    100 years ago, 1:9
    20 Mile Creek, 1:10
    de Witt, Ann, 1:11

    """
  index = """
    20 Mile Creek, 1.1:10
    100 years ago, 1.1:9

    de Witt, Ann, 1.1:11

    École Street, 1.1:8
    Elms, 1.1:7

    New York, 1.1:6
    Newark, 1.1:5

    Smith, John, 1.1:4
    Smith Brothers, 1.1:3
    Smithy, 1.1:2

    The Gazette, 1.1:1

    """
  expect_index(file, index)
}

test "only a heading without pages has a plain see" with scenarios {
  with_tool(() => {
    write_file("v3", "Volume 3\nA, 1:1; see C; A; B\nB, see C\n- x, 1:2\nC, 1:3\nD, see also C; A")
    expect run_command("v3").stdout
      == "A, 3.1:1; see also B; C\n\nB, see also C\n  - x, 3.1:2\n\nC, 3.1:3\n\nD, see A; C\n"
  })
}

// The editor's list

test "the editor's list joins headings" with scenarios {
  with_tool(() => {
    write_file("v3", "Volume 3\nSmith, 1:2\nSmyth, 1:3\n- farm, 2:2\nSMITH, 1:4")
    write_file("list", "Smith = Smyth")
    expect run_command("v3 -p list").stdout
      == "SMITH, 3.1:4\nSmith, 3.1:2-3\n  - farm, 3.2:2\nSmyth, see Smith\n"
  })
}

test "the editor's list can make a heading a subentry, and keep similar names apart"
    with scenarios {
  file = """
    Volume 2
    Gristmills, 1:3
      - owners, 1:5
    Haller, John, 1:7
    Hiller, John, 1:8
    Mills
      - grist, 1:4
    Smith, Anne, 2:1, 5
    Smyth, Anne, 2:2

    """
  stderr = """
    Listed variants that no volume uses (1):
      list.txt:2: Grist mills

    Possible variants, kept separate: they differ by one letter (1):
      Smith, Anne = Smyth, Anne

    """
  stdout = """
    Gristmills, see Mills -- grist

    Haller, John, 2.1:7
    Hiller, John, 2.1:8

    Mills
      - grist, 2.1:3-4
        - owners, 2.1:5

    Smith, Anne, 2.2:1, 5
    Smyth, Anne, 2.2:2

    """
  with_tool(() => {
    write_file(
      "list.txt",
      "Mills -- grist = Gristmills\n  = Grist mills\nHaller, John\nHiller, John\n",
    )
    write_file("year.txt", file)
    expect run_command("year.txt -p list.txt") == CommandResult { stdout, stderr }
  })
}

// The report

test "a broken reference is reported, and the index is still written" with scenarios {
  with_tool(() => {
    write_file("v3", "Volume 3\nMills, 1:1; see also Dams")
    stdout = "Mills, 3.1:1\n"
    findings = """
      Broken references, which were left out (1):
        v3:2: Mills, see also Dams ("Dams" isn't a heading)

      """
    stderr = "cumindex: the index leaves out 1 item, as the report says\n"
    expect run_command("v3") == CommandResult { exit_code: 1, stdout, stderr: findings + stderr }
    expect run_command("v3 -r old") == CommandResult { exit_code: 1, stdout, stderr }
    expect read_file("old") == findings
    expect run_command("v3 -r no/report").stdout == ""
  })
}

test "the report lists broken references, empty headings and repairs" with scenarios {
  file = """
    Volume 1
    Creeks, see Rivers
    Flour, see Gristmills
    Gristmills, see Mills
    Mills, 1:3; see also Dams
    Orchards
    Rivers, see Creeks

    """
  findings = """
    Broken references, which were left out (3):
      year.txt:2: Creeks, see Rivers ("Rivers" leads to no pages)
      year.txt:5: Mills, see also Dams ("Dams" isn't a heading)
      year.txt:7: Rivers, see Creeks ("Creeks" leads to no pages)

    Headings with nothing under them (1):
      year.txt:6: Orchards

    References that were repaired (1):
      year.txt:3: Flour, see Gristmills (now Mills)

    """
  stdout = """
    Flour, see Mills

    Gristmills, see Mills

    Mills, 1.1:3

    """
  stderr = "cumindex: the index leaves out 4 items, as the report says\n"
  with_tool(() => {
    write_file("year.txt", file)
    expect run_command("year.txt -r report") == CommandResult { exit_code: 1, stdout, stderr }
    expect read_file("report") == findings
  })
}
