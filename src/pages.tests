fn run_of(volume: Number, number: Number, first: Number, last: Number) -> Run {
  Run { issue: Issue { volume, number }, first, last }
}

fn joined(runs: [Run]) -> Text { describe(join(runs)) }

test "neighboring, overlapping and repeated pages are joined" {
  expect joined([]) == ""
  expect joined([run_of(1, 1, 4, 4), run_of(1, 1, 3, 3), run_of(1, 1, 3, 3)]) == "1.1:3-4"
  expect joined([run_of(1, 1, 1, 9), run_of(1, 1, 2, 3), run_of(1, 1, 10, 10)]) == "1.1:1-10"
  expect joined([run_of(1, 1, 3, 3), run_of(1, 1, 5, 6)]) == "1.1:3, 5-6"
}

test "pages of different issues or volumes are never joined" {
  expect joined([run_of(1, 2, 25, 26), run_of(1, 1, 23, 24)]) == "1.1:23-24; 1.2:25-26"
  expect joined([run_of(10, 1, 4, 4), run_of(9, 1, 3, 3)]) == "9.1:3; 10.1:4"
}

test "the largest page number can be joined" {
  top = Int.max_value()
  expect joined([run_of(1, 1, top, top), run_of(1, 1, 1, top)]) == "1.1:1-{top}"
}
