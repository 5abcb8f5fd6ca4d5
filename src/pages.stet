// Runs of pages, and how neighboring ones are joined.
part proofs/pages

pub type Number = Int where it >= 1

pub data Issue { volume: Number, number: Number }

// Consecutive pages of one issue. A range that crosses into another issue can't be written as one.
pub data Run { issue: Issue, first: Number, last: Number } where first <= last

pub spec fn holds(run: Run, issue: Issue, page: Int) -> Bool {
  run.issue == issue and run.first <= page <= run.last
}

pub spec fn cites(runs: [Run], issue: Issue, page: Int) -> Bool {
  any run in runs { holds(run, issue, page) }
}

// True if `earlier` is in an earlier issue, or if there's a page between the two.
pub spec fn is_well_before(earlier: Run, later: Run) -> Bool {
  if earlier.issue == later.issue { return earlier.last + 1 < later.first }
  (earlier.issue.volume, earlier.issue.number) < (later.issue.volume, later.issue.number)
}

// True if the runs are in order, and no two of them overlap or touch.
pub spec fn are_joined(runs: [Run]) -> Bool {
  every later in 0..runs.size {
    every earlier in 0..later { is_well_before(runs[earlier], runs[later]) }
  }
}

fn start_of(run: Run) -> (Int, Int, Int) { (run.issue.volume, run.issue.number, run.first) }

// Extends the last run if the new one touches it, and otherwise adds the new one.
fn add_last(edit joined: List<Run>, run: Run) {
  proved require if joined.last() is some(open) { start_of(open) <= start_of(run) }
  claim every issue: Issue, page: Int {
    cites(joined, issue, page) == (cites(old joined, issue, page) or holds(run, issue, page))
  }

  claim if are_joined(old joined) { are_joined(joined) }

  if joined.last() is some(open) and open.issue == run.issue and run.first - 1 <= open.last {
    joined[joined.size - 1] = Run { ..open, last: max(open.last, run.last) }
  } else {
    joined.push(run)
  }
}

// Puts the runs in order, and joins those that overlap or touch within an issue.
pub fn join(runs: [Run]) -> List<Run> {
  // No page is lost, none is added, and none moves to another issue.
  claim every issue: Issue, page: Int { cites(result, issue, page) == cites(runs, issue, page) }

  claim result.is_empty() == runs.is_empty()

  // Nothing is left to join.
  claim are_joined(result)

  ordered = runs.sorted_by(run => start_of(run))
  var joined = List<Run>()
  for done, run in ordered {
    invariant every issue: Issue, page: Int {
      cites(joined, issue, page) == cites(ordered[..done], issue, page)
    }

    add_last(edit joined, run)
  }

  joined
}

// Runs are written as in "12.1:3, 12-14; 12.2:5", which is volume, issue and pages.
pub spec fn written(runs: [Run]) -> [u8] {
  run = runs.last() else return []
  earlier = runs[..runs.size - 1]
  written(earlier) + written_before(run, earlier.last()) + written_range(run)
}

spec fn written_before(run: Run, previous: Run?) -> [u8] {
  issue = decimal(run.issue.volume) + "." + decimal(run.issue.number) + ":"
  other = previous else return issue
  if other.issue == run.issue { ", ".bytes } else { "; " + issue }
}

spec fn written_range(run: Run) -> [u8] {
  if run.first == run.last {
    decimal(run.first)
  } else {
    decimal(run.first) + "-" + decimal(run.last)
  }
}

pub fn describe(runs: [Run]) -> Text {
  claim result == written(runs)

  var text = ""
  for at, run in runs {
    if at > 0 and runs[at - 1].issue == run.issue {
      text.add(", ")
    } else {
      if at > 0 { text.add("; ") }
      text.add("{run.issue.volume}.{run.issue.number}:")
    }

    text.add(if run.first == run.last { "{run.first}" } else { "{run.first}-{run.last}" })
  }

  text
}
