// Entries that wrap onto further lines.
import server/scenarios { CommandResult, run_command, write_file }
import ../main { expect_index, expect_refused, one_mistake, run_with_marks, two_issues, with_tool }

// Pages

test "a wrapped page before a see stays with its subentry" with scenarios {
  see = each(". See also Dams", "; see also Dams", " (see also Dams)")
  expect_index(
    "Volume 1\nIssue 1: pages 1-40\nDams, 2\nMills, 3\n  - saw, 5,\n  8{see}\n  - grist, 9\n",
    "Dams, 1.1:2\n\nMills, 1.1:3\n  - grist, 1.1:9\n  - saw, 1.1:5, 8; see also Dams\n",
  )
}

test "a wrapped page before a see stays in its issue" with scenarios {
  expect_index(
    "Volume 1\nDams, 1:2\nMills, 1:3; 2:5,\n    8. See also Dams\n",
    "Dams, 1.1:2\n\nMills, 1.1:3; 1.2:5, 8; see also Dams\n",
  )
}

test "a range before a see can wrap after its dash" with scenarios {
  issues = "Issue 1: pages 1-24\nIssue 2: pages 25-48"
  expect_index(
    "Volume 3\n{issues}\nDams, 2\nMills, 5, 23-\n    6. See also Dams\n",
    "Dams, 3.1:2\n\nMills, 3.1:5, 23-24; 3.2:25-26; see also Dams\n",
  )
}

test "a page can wrap to the margin, and a heading there can begin with a number" with scenarios {
  file = """
    Volume 1
    Issue 1: pages 1-40
    Dams, 2
    Mills,
        12-4. See also Dams;
        Oaks
    Oaks, 3, 5,
    8. See also Dams
    100 years ago. See also Mills

    """
  index = """
    100 years ago, see Mills

    Dams, 1.1:2

    Mills, 1.1:12-14; see also Dams; Oaks

    Oaks, 1.1:3, 5, 8; see also Dams

    """
  expect_index(file, index)
}

test "wrapped pages don't make a heading at the margin" with scenarios {
  expect_refused("Volume 1\nMills, 1:3,\n14 photo, 1:20\n", 3)
}

test "a page below open dates isn't taken for the rest of them" with scenarios {
  expect_refused("{two_issues}\nDams, 2\nHall, John, 1920-\n    14, 15\n", 6)
}

test "a page that wraps to the alphabet's margin doesn't file entries under letters"
    with scenarios {
  file = """
    Volume 1
    A
      Abbott, 1:3,
    4
      Adams, 1:5;
    see also Bridges
        - farm, 1:7
    B
      Bridges, 1:6
    (photo), 9

    """
  stdout = """
    Abbott, 1.1:3-4
    Adams, 1.1:5; see also Bridges
      - farm, 1.1:7

    Bridges, 1.1:6 (photo), 9

    """
  with_tool(() => { expect run_with_marks(file) == CommandResult { stdout } })
}

// Marks

test "marks can wrap" with scenarios {
  file = """
    Volume 4
    Bridges, 1:9-11
          (photo), 14,
    15 map, 2:3 (photo,
          map). See also Dams
    Dams, 1:19
      - photos, 1:20
    Maps, 1:2

    """
  stdout = """
    Bridges, 4.1:9-11 (photo), 14, 15 (map); 4.2:3 (photo, map); see also Dams

    Dams, 4.1:19
      - photos, 4.1:20

    Maps, 4.1:2

    """
  with_tool(() => {
    ran = run_with_marks(file)
    expect ran.exit_code == 0 and ran.stdout == stdout
  })
}

test "a wrapped mark doesn't become a subentry" with scenarios {
  why = "this could be a mark on the page above: join the lines, or add a dash for a subentry"
  with_tool(() => {
    expect run_with_marks("Volume 4\nDams, 1:19\n    photo, 1:20\n") == one_mistake("year:3: {why}")
  })
}

// References

test "a reference that ends in open dates doesn't swallow the next line" with scenarios {
  file = """
    Volume 1
    H
    Hall family
      Jack, see Hall, John, 1920-
      Jim, see also Mills
        farm, 1:14
    Hall, John, 1820-1890, 1:2
    Hall, John, 1920-,
        1:3, 4
    J
    Jack, see Hall, John, 1820-
        1890
    Junior, see Hall, John, 1920-
    M
    Mills, 1:4

    """
  stdout = """
    Hall, John, 1820-1890, 1.1:2
    Hall, John, 1920-, 1.1:3-4
    Hall family
      - Jack, see Hall, John, 1920-
      - Jim, see also Mills
        - farm, 1.1:14

    Jack, see Hall, John, 1820-1890
    Junior, see Hall, John, 1920-

    Mills, 1.1:4

    """
  with_tool(() => {
    write_file("year", file)
    expect run_command("year -r report") == CommandResult { stdout }
  })
}
