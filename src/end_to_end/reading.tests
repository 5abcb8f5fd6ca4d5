// Reading a yearly file's volumes, levels and entries.
import server/scenarios { CommandResult, run_command, write_file }
import ../main { expect_index, expect_refused, two_issues, with_tool }

// Volumes and their issues

test "files that were joined end to end keep their volumes" with scenarios {
  expect_index(
    "\u{feff}Volume 1\nMills, 1:3\n\u{feff}Volume 2\nOaks, 1:4\n",
    "Mills, 1.1:3\n\nOaks, 2.1:4\n",
  )
}

test "a file can hold volumes in any order, each typed in its own way" with scenarios {
  file = """
    Vol. 10 (1994)
    ----------
    Issue 1: pages 1-100
    Issue 2: pages 101-120
    Issue 3: pages 121-140
    Mills, 99–123
    \tsaw, 118-9, 120, 121
    Volume 9, 1993
    Mills, 2:1; 1:24
    -saw
    --owners, 3:12-4

    """
  index = """
    Mills, 9.1:24; 9.2:1; 10.1:99-100; 10.2:101-120; 10.3:121-123
      - saw, 10.2:118-120; 10.3:121
        - owners, 9.3:12-14

    """
  expect_index(file.replace("\n", "\r\n"), index)
}

test "a ruled line doesn't hide the issues below it" with scenarios {
  expect_index(
    "Volume 1\n--------\nIssue 1: pages 1-24\nIssue 2: pages 25-48\nMills, 1:23-6",
    "Mills, 1.1:23-24; 1.2:25-26\n",
  )
}

test "a later title doesn't leave its pages in the volume above" with scenarios {
  expect_refused("Volume 1\nMills, 1:3\n\nIndex to Volume 2\n  Oaks, 1:4\n  Pines, 1:5\n", 4)
  expect_refused("Volume 1\nMills, 1:3\n{each("Index to Volume 2", "1986")}\nOaks, 1:4\n", 3)
}

// Levels

test "a word processor's hyphen or line break still begins a subentry" with scenarios {
  start = each("\n\u{2010}", "\n\u{200b}-", "\u{b}-", "\u{c}-")
  expect_index("Volume 1\nMills, 1:3{start} saw, 1:4", "Mills, 1.1:3\n  - saw, 1.1:4\n")
}

test "entries can be indented below the letters of the alphabet" with scenarios {
  expect_index(
    "Volume 1\nA\n  Abbott, 1:2\nM\n  Mills, 1:3\n    - saw, 1:4",
    "Abbott, 1.1:2\n\nMills, 1.1:3\n  - saw, 1.1:4\n",
  )
}

test "one stray space doesn't hide a heading" with scenarios {
  expect_refused("Volume 1\nMills, 1:3\n Oaks, 1:4\nPines, 1:5\n", 3)
}

// Pages

test "a sum of money doesn't become a page" with scenarios {
  issues = "Issue 1: pages 1-120\nIssue 2: pages 121-240"
  expect_refused("Volume 1\n{issues}\nOaks, 3\nReward of $1,200, 14\n", 5)
}

test "a page in an issue called Spring doesn't become a heading" with scenarios {
  expect_refused("Volume 1\nDams, 1:2\nMills, 2:3;\n    Spring:14; 3:4\n", 4)
  expect_refused("Volume 1\nMills, II:14; 3:3\n", 2)
}

test "a year isn't taken for an issue" with scenarios {
  expect_refused("Volume 1\nMills, Spring 1985:14\n", 2)
}

// References

test "a dash can come before a see, or before the pages" with scenarios {
  expect_index(
    "Volume 1\nDams - 1:2\nMills -- see also Dams\n- saw, 1:3\nOaks—see also Dams\n- white, 1:4",
    "Dams, 1.1:2\n\nMills, see also Dams\n  - saw, 1.1:3\n\nOaks, see also Dams\n  - white, 1.1:4\n",
  )
}

test "a page before \"Also see\" is kept" with scenarios {
  file = """
    {two_issues}
    Dams, 2; also see Oaks
    Mills, 14. Also see Dams
      - saw, 30
          Also see Oaks
    Oaks, 15
    ALSO SEE Mills
      - white, 16
    Weirs. Also see Dams

    """
  index = """
    Dams, 1.1:2; see also Oaks

    Mills, 1.1:14; see also Dams
      - saw, 1.2:30; see also Oaks

    Oaks, 1.1:15; see also Mills
      - white, 1.1:16

    Weirs, see Dams

    """
  expect_index(file, index)
}

test "a page before \"But see\" isn't taken into a heading" with scenarios {
  expect_refused("{two_issues}\nDams, 2\nMills, 14. But see Dams\n", 5)
}

test "a name that ends in See needs braces before a reference in parentheses" with scenarios {
  rest = " (see also Rome)\n  - envoys, 1:3\nRome, 1:2\n"
  expect_index(
    "Volume 1\n\{Holy See}{rest}",
    "Holy See, see also Rome\n  - envoys, 1.1:3\n\nRome, 1.1:2\n",
  )

  // README.md lists this among the misreadings.
  with_tool(() => {
    write_file("year", "Volume 1\nHoly See{rest}")
    ran = run_command("year")
    expect ran.exit_code == 1 and ran.stdout == "Holy\n  - envoys, 1.1:3\n\nRome, 1.1:2\n"
  })
}

// A period before a see

test "the period before a see doesn't stay on a short last word" with scenarios {
  file = """
    Volume 1
    Mills, 1:3
      - history of. See Dams
    Dams, 1:2
    Roads, 1:6
    Route 66. See Roads
    Wars, 2:4
    World War II. See Wars

    """
  index = """
    Dams, 1.1:2

    Mills, 1.1:3
      - history of, see Dams

    Roads, 1.1:6
    Route 66, see Roads

    Wars, 1.2:4
    World War II, see Wars

    """
  expect_index(file, index)
}

test "an abbreviation before a see keeps its period" with scenarios {
  file = """
    Volume 1
    Acme Co. See Mills
    Adams Bros. See Mills
    Lancaster, Pa. See Mills
    Mills, 1:3
    Smith, John A. See Mills
    Smith, Peter, Jr. See Mills
    Washington, D.C. See Mills

    """
  index = """
    Acme Co., see Mills
    Adams Bros., see Mills

    Lancaster, Pa., see Mills

    Mills, 1.1:3

    Smith, John A., see Mills
    Smith, Peter, Jr., see Mills

    Washington, D.C., see Mills

    """
  expect_index(file, index)
}

test "the editor's list settles a period" with scenarios {
  with_tool(() => {
    write_file("v3", "Volume 3\nWars, 1:2\nWorld War I. See Wars")
    write_file("list", "World War I")
    expect run_command("v3 -p list")
      == CommandResult { stdout: "Wars, 3.1:2\nWorld War I, see Wars\n" }
  })
}

test "a period before a comma or in braces ends no sentence" with scenarios {
  with_tool(() => {
    acme = "Acme Ltd, 1:5\nAcme Ltd., see also Dams\n- mill, 1:1"
    write_file("v3", "Volume 3\n{acme}\nDams, 1:2\n\{Dover, Del.}. See Dams")
    expect run_command("v3").stdout == """
      Acme Ltd, 3.1:5
      Acme Ltd., see also Dams
        - mill, 3.1:1

      Dams, 3.1:2
      Dover, Del., see Dams

      """
  })
}

// Forms of all these kinds

test "the forms that are close to a refused one are still read" with scenarios {
  file = """
    Volume 1
    Issue 1: pages 1-120
    Issue 2: pages 121-240
    1936
      - flood, 5
    Gristmills, see Water
     mills
    \{Index to Volume 2}
      - errors, 7
    Mills, 3,125,
     8
     - saw, 4,
    \{100 years ago}, 20
    Oaks, 5
      white, 6
    \{Reward of $1,200}, 14
    Water mills, 9

    """
  index = """
    100 years ago, 1.1:20
    1936
      - flood, 1.1:5

    Gristmills, see Water mills

    Index to Volume 2
      - errors, 1.1:7

    Mills, 1.1:3, 8; 1.2:125
      - saw, 1.1:4

    Oaks, 1.1:5
      - white, 1.1:6

    Reward of $1,200, 1.1:14

    Water mills, 1.1:9

    """
  expect_index(file, index)
}
