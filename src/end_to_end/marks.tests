// Pages with marks, and the list of marks.
import server/scenarios { CommandResult, read_file, run_command, write_file }
import ../main { old_index, one_mistake, run_with_marks, with_tool }

test "marks are printed after their pages" with scenarios {
  file = """
    Volume 12 (1996)
    Issue 1: pages 1-24
    Issue 2: pages 25-48
    Abbott, John, 3-5, 4 (photo), 31n
    Academy, 7, 8 (Map, illus.), 9
    Baker, Eliza, 22 obit. See also Abbott, John
    Depot, 26*, 27
    Flood, 1936, 23-6, 24-5 (photos)

    """
  stdout = """
    Abbott, John, 12.1:3-5, 4 (photo); 12.2:31 (note)
    Academy, 12.1:7, 8 (photo, map), 9

    Baker, Eliza, 12.1:22 (obit.); see also Abbott, John

    Depot, 12.2:26 (photo), 27

    Flood, 1936, 12.1:23-24, 24 (photo); 12.2:25-26, 25 (photo)

    """
  with_tool(() => { expect run_with_marks(file) == CommandResult { stdout } })
}

test "marks move with a renamed heading, and a reference can end at marked pages" with scenarios {
  first = """
    Volume 1
    Flour, see Gristmills
    Gristmills, 1:3 (photo), 6 (map), 8
    Mills, 1:4 illus., 5 (photo, map); 2:6(photo)
    Oaks, 1:9n, 9-10 (photo), 9-12, 9 (map)
    Portraits, see Smith, Ann

    """
  stdout = """
    Flour, see Mills

    Gristmills, see Mills

    Mills, 1.1:3-5 (photo), 5-6 (map), 8; 1.2:6 (photo)
      - owners, 2.1:7 (obit.)

    Oaks, 1.1:9-12, 9 (map, note), 9-10 (photo)

    Portraits, see Smith, Ann

    Smith, Ann, 2.1:2 (photo)

    """
  with_tool(() => {
    write_file("list", "Mills = Gristmills\n")
    write_file("v1", first)
    write_file("v2", "Volume 2\nGristmills\n  - owners, 1:7 Obituary\nSmith, Ann, 1:2*\n")
    expect run_command("v1 v2 -p list -m marks.txt -r report") == CommandResult { stdout }
  })
}

test "a number with a mark is a page just where the bare number would be" with scenarios {
  file = """
    Volume 3
    Issue 1: pages 1-24
    Dams, 19 Photo, 20
    Dams (photo), 21
    Flood, 1936 (photo), 5
    Hall, 12 Photo Row, 6
    \{Room, 4n}, 7

    """
  stdout = """
    Dams, 3.1:19 (photo), 20
    Dams (photo), 3.1:21

    Flood, 1936 (photo), 3.1:5

    Hall, 12 Photo Row, 3.1:6

    Room, 4n, 3.1:7

    """
  with_tool(() => {
    ran = run_with_marks(file)
    expect ran.exit_code == 0 and ran.stdout == stdout
    expect run_with_marks("Volume 3\nIssue 1: pages 1-24\nVolume 2, 1986, 14 Photo\nZinc, 5").stdout
      == "Volume 2, 1986, 3.1:14 (photo)\n\nZinc, 3.1:5\n"
  })
}

test "a mark that isn't listed is refused, and so is any mark without a list" with scenarios {
  with_tool(() => {
    expect run_with_marks("Volume 5\nMills, 1:2 (photo), 3 (sketch)\n")
      == one_mistake("year:2: \"3 (sketch)\" isn't a page or a range of pages")
    expect run_command("year")
      == one_mistake("year:2: \"2 (photo)\" isn't a page or a range of pages")
  })
}

test "a mistake in the list of marks is named, and no page is blamed for it" with scenarios {
  with_tool(() => {
    write_file("marks.txt", "photo = illus\ndrawing = Illus. = sketch\n")
    write_file("year", "Volume 5\nMills, 1:2{each("", " (sketch)")}\n")
    expect run_command("year -m marks.txt -o old")
      == one_mistake("marks.txt:2: \"Illus.\" is already a spelling of \"photo\"")
    expect read_file("old") == old_index
  })
}
