// A reader of printed pages, and the proof that it finds the runs that were written.
part of pages

// Where the reader is. A gap is the space after a comma between two marks.
type Stage = in_pages | in_mark | in_gap

// What the reader knows so far. `number` is the one being read, and `first` is the one before a
// dash.
spec data Reading {
  spans: List<Span> = [],
  volume: Int = 0,
  issue: Int = 0,
  first: Int? = none,
  number: Int = 0,
  stage: Stage = :in_pages,
  is_marked: Bool = false,
  mark: List<u8> = [],
}

spec data Span { volume: Int, issue: Int, first: Int, last: Int, is_marked: Bool, mark: List<u8> }

spec fn after_byte(reading: Reading, byte: u8) -> Reading {
  if reading.stage == :in_gap { return Reading { ..reading, stage: :in_mark } }
  if reading.stage == :in_mark {
    return match byte {
      ',' => Reading { ..reading, spans: spans_of(reading), stage: :in_gap, mark: [] }
      ')' => Reading { ..reading, stage: :in_pages }
      else => Reading { ..reading, mark: reading.mark + [byte] }
    }
  }

  match byte {
    '0'..='9' => Reading { ..reading, number: reading.number * 10 + (byte - '0') }
    '.' => Reading { ..reading, volume: reading.number, number: 0 }
    ':' => Reading { ..reading, issue: reading.number, number: 0 }
    '-' => Reading { ..reading, first: reading.number, number: 0 }
    '(' => Reading { ..reading, stage: :in_mark, is_marked: true }
    ',' | ';' => Reading { spans: spans_of(reading), volume: reading.volume, issue: reading.issue }
    else => reading
  }
}

spec fn after_text(reading: Reading, text: [u8]) -> Reading {
  byte = text.last() else return reading
  after_byte(after_text(reading, text[..text.size - 1]), byte)
}

spec fn spans_of(reading: Reading) -> List<Span> {
  reading.spans + [
    Span {
      volume: reading.volume,
      issue: reading.issue,
      first: reading.first else reading.number,
      last: reading.number,
      is_marked: reading.is_marked,
      mark: reading.mark,
    },
  ]
}

spec fn name_of(run: Run) -> [u8] {
  if run.mark is some(mark) { mark.name.bytes } else { [] }
}

spec fn span_of(run: Run) -> Span {
  Span {
    volume: run.issue.volume,
    issue: run.issue.number,
    first: run.first,
    last: run.last,
    is_marked: run.mark is not none,
    mark: name_of(run),
  }
}

// Whoever reads the printed pages finds each run, in its own volume and issue and with its own
// mark, and no other.
pub proof fn written_pages_read_back(runs: [Run]) {
  require not runs.is_empty()
  claim spans_of(after_text(Reading {}, written(runs))) == runs.map(run => span_of(run))

  reading_stops_in_last_run(runs)
}

// The reader has found `spans`, and all of `run` but any closing parenthesis.
spec fn stopped_in(run: Run, spans: List<Span>) -> Reading {
  Reading {
    spans,
    volume: run.issue.volume,
    issue: run.issue.number,
    first: if run.first == run.last { none } else { run.first },
    number: run.last,
    stage: if run.mark is none { :in_pages } else { :in_mark },
    is_marked: run.mark is not none,
    mark: name_of(run),
  }
}

proof fn reading_stops_in_last_run(runs: [Run]) {
  require not runs.is_empty()
  decreases runs.size
  claim after_text(Reading {}, left_open(runs))
    == stopped_in(runs[runs.size - 1], runs[..runs.size - 1].map(run => span_of(run)))

  run = runs[runs.size - 1]
  earlier = runs[..runs.size - 1]
  before = after_text(Reading {}, left_open(earlier))
  if not earlier.is_empty() { reading_stops_in_last_run(earlier) }

  reading_goes_on(Reading {}, left_open(earlier), written_next(run, earlier.last()))
  next_reads_back(before, run, earlier.last())
}

spec fn is_after(reading: Reading, previous: Run?) -> Bool {
  reading == if previous is some(other) { stopped_in(other, reading.spans) } else { Reading {} }
}

proof fn next_reads_back(reading: Reading, run: Run, previous: Run?) {
  require is_after(reading, previous)
  claim after_text(reading, written_next(run, previous))
    == stopped_in(run, if previous is none { [] } else { spans_of(reading) })

  cited = written_after(previous) + written_before(run, previous) + written_range(run)
  pages_read_back(reading, run, previous)
  if run.mark is some(mark) {
    if shares_parentheses(run, previous) {
      // The comma ends the span before, and the same pages stay open for this mark.
      reading_goes_on(reading, ", ", mark.name)
      name_reads_back(after_text(reading, ", "), mark.name)
    } else {
      numbered = after_text(reading, cited)
      prove after_text(numbered, " (") == after_byte(after_byte(numbered, ' '), '(')
      reading_goes_on(reading, cited, " (")
      reading_goes_on(reading, cited + " (", mark.name)
      name_reads_back(after_text(numbered, " ("), mark.name)
    }
  }
}

proof fn pages_read_back(reading: Reading, run: Run, previous: Run?) {
  require is_after(reading, previous)
  claim after_text(
    reading,
    written_after(previous) + written_before(run, previous) + written_range(run),
  ) == stopped_in(Run { ..run, mark: none }, if previous is none { [] } else { spans_of(reading) })

  closed = after_text(reading, written_after(previous))
  prove closed == Reading { ..reading, stage: :in_pages }
  lead = written_before(run, previous)
  reading_goes_on(reading, written_after(previous), lead)
  lead_reads_back(closed, run, previous)
  range_reads_back(after_text(closed, lead), run)
}

proof fn name_reads_back(reading: Reading, name: [u8]) {
  require reading.stage == :in_mark, not name.has(','), not name.has(')')
  decreases name.size
  claim after_text(reading, name) == Reading { ..reading, mark: reading.mark + name }

  if not name.is_empty() { name_reads_back(reading, name[..name.size - 1]) }
}

proof fn lead_reads_back(reading: Reading, run: Run, previous: Run?) {
  require reading.stage == :in_pages
  require if previous is some(other) {
    reading.volume == other.issue.volume and reading.issue == other.issue.number
  } else {
    reading == Reading {}
  }

  claim after_text(reading, written_before(run, previous)) == Reading {
    spans: if previous is none { [] } else { spans_of(reading) },
    volume: run.issue.volume,
    issue: run.issue.number,
  }

  issue = decimal(run.issue.volume) + "." + decimal(run.issue.number) + ":"
  if previous is some(other) {
    prove after_text(reading, ", ") == after_byte(reading, ',')

    reading_goes_on(reading, "; ", issue)
    issue_reads_back(after_text(reading, "; "), run.issue)
  } else {
    issue_reads_back(reading, run.issue)
  }
}

proof fn issue_reads_back(reading: Reading, issue: Issue) {
  require reading.stage == :in_pages, reading.number == 0
  claim after_text(reading, decimal(issue.volume) + "." + decimal(issue.number) + ":")
    == Reading { ..reading, volume: issue.volume, issue: issue.number }

  number_reads_back(reading, issue.volume)
  reading_goes_on(reading, decimal(issue.volume) + ".", decimal(issue.number))
}

proof fn range_reads_back(reading: Reading, run: Run) {
  require reading.stage == :in_pages, reading.number == 0, reading.first is none
  claim after_text(reading, written_range(run)) == Reading {
    ..reading,
    first: if run.first == run.last { none } else { run.first },
    number: run.last,
  }

  number_reads_back(reading, run.first)
  number_reads_back(Reading { ..reading, first: run.first }, run.last)
  reading_goes_on(reading, decimal(run.first) + "-", decimal(run.last))
}

proof fn number_reads_back(reading: Reading, number: Int) {
  require reading.stage == :in_pages, reading.number == 0, number >= 0
  decreases number
  claim after_text(reading, decimal(number)) == Reading { ..reading, number }

  if number >= 10 { number_reads_back(reading, number / 10) }
}

proof fn reading_goes_on(reading: Reading, start: [u8], rest: [u8]) {
  claim after_text(reading, start + rest) == after_text(after_text(reading, start), rest)
}
