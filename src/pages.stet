// Runs of pages, and how neighboring ones are joined.
part proofs/pages

import ./marks { Mark }

pub type Number = Int where it >= 1

pub data Issue { volume: Number, number: Number }

// Consecutive pages of one issue. A range that crosses into another issue can't be written as one.
// One with several marks makes a run for each, and a plain one has no mark.
pub data Run { issue: Issue, first: Number, last: Number, mark: Mark? = none } where first <= last

pub spec fn holds(run: Run, issue: Issue, page: Int, mark: Mark?) -> Bool {
  run.issue == issue and run.first <= page <= run.last and run.mark == mark
}

pub spec fn cites(runs: [Run], issue: Issue, page: Int, mark: Mark?) -> Bool {
  any run in runs { holds(run, issue, page, mark) }
}

// Only runs that are alike can be joined.
fn are_alike(run: Run, other: Run) -> Bool { run.issue == other.issue and run.mark == other.mark }

// True if no two runs of one issue overlap or touch, unless their marks differ.
spec fn are_apart(runs: [Run]) -> Bool {
  every later in 0..runs.size {
    every earlier in 0..later { is_apart_from(runs[earlier], runs[later]) }
  }
}

spec fn is_apart_from(run: Run, other: Run) -> Bool {
  run.issue != other.issue
    or run.mark != other.mark
    or run.last + 1 < other.first
    or other.last + 1 < run.first
}

// Within an issue, runs go by first page. At a tie the plain one comes first, then the shorter, and
// then the mark that's first in the list.
spec fn can_precede(earlier: Run, later: Run) -> Bool {
  if earlier.issue != later.issue {
    return (earlier.issue.volume, earlier.issue.number) < (later.issue.volume, later.issue.number)
  }

  if earlier.first != later.first { return earlier.first < later.first }
  mark = earlier.mark else return true
  later.mark is some(other) and (earlier.last, mark.rank) <= (later.last, other.rank)
}

// True if the runs are in order, and none are left to join.
pub spec fn are_joined(runs: [Run]) -> Bool {
  are_apart(runs) and every later in 0..runs.size {
    every earlier in 0..later { can_precede(runs[earlier], runs[later]) }
  }
}

fn rank_of(run: Run) -> Int { run.mark?.rank else -1 }

// This order brings runs that are alike together.
fn joining_key(run: Run) -> (Int, Int, Int, Str, Int) {
  (run.issue.volume, run.issue.number, rank_of(run), run.mark?.name else "", run.first)
}

fn printing_key(run: Run) -> (Int, Int, Int, Bool, Int, Int) {
  (run.issue.volume, run.issue.number, run.first, run.mark is not none, run.last, rank_of(run))
}

// True if the runs are in the order for joining, with a page between any two that are alike.
spec fn are_spaced(runs: [Run]) -> Bool {
  every later in 0..runs.size {
    every earlier in 0..later {
      joining_key(runs[earlier]) <= joining_key(runs[later])
        and if are_alike(runs[earlier], runs[later]) { runs[earlier].last + 1 < runs[later].first }
    }
  }
}

// Extends the last run if the new one touches it, and otherwise adds the new one.
fn add_last(edit joined: List<Run>, run: Run) {
  proved require every earlier in joined { joining_key(earlier) <= joining_key(run) }
  claim every issue: Issue, page: Int, mark: Mark? {
    cites(joined, issue, page, mark)
      == (cites(old joined, issue, page, mark) or holds(run, issue, page, mark))
  }

  claim every later in joined { joining_key(later) <= joining_key(run) }
  claim if are_spaced(old joined) { are_spaced(joined) }

  if joined.last() is some(open) and are_alike(open, run) and run.first - 1 <= open.last {
    joined[joined.size - 1].last = max(open.last, run.last)
  } else {
    joined.push(run)
  }
}

// Puts the runs in order, and joins those that overlap or touch within an issue, if they're plain
// or have the same mark.
pub fn join(runs: [Run]) -> List<Run> {
  // No page is lost, none is added, none moves to another issue, and each keeps just its own marks.
  claim every issue: Issue, page: Int, mark: Mark? {
    cites(result, issue, page, mark) == cites(runs, issue, page, mark)
  }

  claim result.is_empty() == runs.is_empty()

  // Nothing is left to join.
  claim are_joined(result)

  ordered = runs.sorted_by(run => joining_key(run))
  var joined = List<Run>()
  for done, run in ordered {
    invariant every issue: Issue, page: Int, mark: Mark? {
      cites(joined, issue, page, mark) == cites(ordered[..done], issue, page, mark)
    }

    invariant are_spaced(joined)

    add_last(edit joined, run)
  }

  sort_for_printing(edit joined)
  joined
}

fn sort_for_printing(edit runs: List<Run>) {
  claim is_permutation(runs, old runs)
  claim if are_apart(old runs) { are_joined(runs) }

  runs.sort_by(run => printing_key(run))
}

pub fn with_mark(runs: [Run], mark: Mark) -> List<Run> {
  claim every issue: Issue, page: Int, other: Mark? {
    cites(result, issue, page, other) == (other == mark and cites(runs, issue, page, other))
  }

  claim if are_joined(runs) { are_joined(result) }

  runs.filter(run => run.mark == mark)
}

// Runs are written as in "12.1:3, 12-14; 12.2:5 (photo, map)": volume, issue, pages and marks.
pub spec fn written(runs: [Run]) -> [u8] { left_open(runs) + written_after(runs.last()) }

// This is all but the last run's closing parenthesis.
spec fn left_open(runs: [Run]) -> [u8] {
  run = runs.last() else return []
  earlier = runs[..runs.size - 1]
  left_open(earlier) + written_next(run, earlier.last())
}

spec fn written_next(run: Run, previous: Run?) -> [u8] {
  cited = written_after(previous) + written_before(run, previous) + written_range(run)
  mark = run.mark else return cited
  if shares_parentheses(run, previous) { ", " + mark.name } else { cited + " (" + mark.name }
}

spec fn shares_parentheses(run: Run, previous: Run?) -> Bool {
  previous is some(other)
    and other.mark is not none
    and (other.issue, other.first, other.last) == (run.issue, run.first, run.last)
}

spec fn written_after(last: Run?) -> [u8] {
  if last is some(run) and run.mark is not none { ")".bytes } else { [] }
}

spec fn written_before(run: Run, previous: Run?) -> [u8] {
  issue = decimal(run.issue.volume) + "." + decimal(run.issue.number) + ":"
  other = previous else return issue
  if other.issue == run.issue { ", ".bytes } else { "; " + issue }
}

spec fn written_range(run: Run) -> [u8] {
  if run.first == run.last {
    decimal(run.first)
  } else {
    decimal(run.first) + "-" + decimal(run.last)
  }
}

pub fn describe(runs: [Run]) -> Text {
  claim result == written(runs)

  var text = ""
  for at, run in runs { add_next(edit text, run, runs[..at].last()) }
  if runs.last() is some(last) and last.mark is not none { text.add(")") }
  text
}

fn add_next(edit text: Text, run: Run, previous: Run?) {
  claim text == old text + written_next(run, previous)

  if previous is some(other) and other.mark is not none {
    if run.mark is some(mark) and is_same_range(other, run) { return text.add(", {mark.name}") }
    text.add(")")
  }

  if previous is some(other) and other.issue == run.issue {
    text.add(", ")
  } else {
    if previous is not none { text.add("; ") }
    text.add("{run.issue.volume}.{run.issue.number}:")
  }

  text.add(if run.first == run.last { "{run.first}" } else { "{run.first}-{run.last}" })
  if run.mark is some(mark) { text.add(" ({mark.name}") }
}

fn is_same_range(run: Run, other: Run) -> Bool {
  run.issue == other.issue and run.first == other.first and run.last == other.last
}
