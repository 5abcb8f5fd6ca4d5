fn run_of(volume: Number, number: Number, first: Number, last: Number) -> Run {
  Run { issue: Issue { volume, number }, first, last }
}

fn joined(runs: [Run]) -> Text { describe(join(runs)) }

test "neighboring, overlapping and repeated pages are joined" {
  expect joined([]) == ""
  expect joined([run_of(1, 1, 4, 4), run_of(1, 1, 3, 3), run_of(1, 1, 3, 3)]) == "1.1:3-4"
  expect joined([run_of(1, 1, 1, 9), run_of(1, 1, 2, 3), run_of(1, 1, 10, 10)]) == "1.1:1-10"
  expect joined([run_of(1, 1, 3, 3), run_of(1, 1, 5, 6)]) == "1.1:3, 5-6"
}

test "pages of different issues or volumes are never joined" {
  expect joined([run_of(1, 2, 25, 26), run_of(1, 1, 23, 24)]) == "1.1:23-24; 1.2:25-26"
  expect joined([run_of(10, 1, 4, 4), run_of(9, 1, 3, 3)]) == "9.1:3; 10.1:4"
}

test "the largest page number can be joined" {
  top = Int.max_value()
  expect joined([run_of(1, 1, top, top), run_of(1, 1, 1, top)]) == "1.1:1-{top}"
}

const photo = Mark { rank: 0, name: "photo" }
const map = Mark { rank: 1, name: "map" }

fn marked(first: Number, last: Number, mark: Mark? = none, number: Number = 1) -> Run {
  Run { ..run_of(1, number, first, last), mark }
}

test "plain pages join only plain pages, and each mark's join only each other" {
  expect joined([marked(4, 4, photo), marked(3, 5)]) == "1.1:3-5, 4 (photo)"
  expect joined([marked(7, 7), marked(8, 8, photo), marked(9, 9)]) == "1.1:7, 8 (photo), 9"
  expect joined([marked(3, 3, photo), marked(4, 4, map), marked(4, 5, photo), marked(5, 6, map)])
    == "1.1:3-5 (photo), 4-6 (map)"
}

test "marked ranges that come out equal share parentheses, in the list's order" {
  expect joined([marked(3, 4, map), marked(3, 3, photo), marked(4, 4, photo), marked(3, 4)])
    == "1.1:3-4, 3-4 (photo, map)"
  expect joined([marked(3, 3, photo), marked(3, 3, map, number: 2)]) == "1.1:3 (photo); 1.2:3 (map)"
}

test "at a tie the plain range comes first, and then the shorter" {
  expect joined([marked(9, 10, photo), marked(9, 9, map), marked(9, 12)])
    == "1.1:9-12, 9 (map), 9-10 (photo)"
}
