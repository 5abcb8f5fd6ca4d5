// A reader of printed pages, and the proof that it finds the runs that were written.
part of pages

// What the reader knows so far. `number` is the one being read, and `first` is the one before a
// dash.
spec data Reading {
  spans: List<Span> = [],
  volume: Int = 0,
  issue: Int = 0,
  first: Int? = none,
  number: Int = 0,
}

spec data Span { volume: Int, issue: Int, first: Int, last: Int }

spec fn after_byte(reading: Reading, byte: u8) -> Reading {
  match byte {
    '0'..='9' => Reading { ..reading, number: reading.number * 10 + (byte - '0') }
    '.' => Reading { ..reading, volume: reading.number, number: 0 }
    ':' => Reading { ..reading, issue: reading.number, number: 0 }
    '-' => Reading { ..reading, first: reading.number, number: 0 }
    ',' | ';' => Reading { ..reading, spans: spans_of(reading), first: none, number: 0 }
    else => reading
  }
}

spec fn after_text(reading: Reading, text: [u8]) -> Reading {
  byte = text.last() else return reading
  after_byte(after_text(reading, text[..text.size - 1]), byte)
}

spec fn spans_of(reading: Reading) -> List<Span> {
  last = reading.number
  reading.spans
    + [Span { volume: reading.volume, issue: reading.issue, first: reading.first else last, last }]
}

spec fn span_of(run: Run) -> Span {
  Span { volume: run.issue.volume, issue: run.issue.number, first: run.first, last: run.last }
}

// Whoever reads the printed pages finds each run, in its own volume and issue, and no other.
pub proof fn written_pages_read_back(runs: [Run]) {
  require not runs.is_empty()
  claim spans_of(after_text(Reading {}, written(runs))) == runs.map(run => span_of(run))

  reading_stops_in_last_run(runs)
}

proof fn reading_stops_in_last_run(runs: [Run]) {
  require not runs.is_empty()
  decreases runs.size

  spec reading = after_text(Reading {}, written(runs))
  claim spans_of(reading) == runs.map(run => span_of(run))
  claim reading.volume == runs[runs.size - 1].issue.volume
    and reading.issue == runs[runs.size - 1].issue.number

  run = runs[runs.size - 1]
  earlier = runs[..runs.size - 1]
  lead = written_before(run, earlier.last())
  before = after_text(Reading {}, written(earlier))
  if not earlier.is_empty() { reading_stops_in_last_run(earlier) }
  reading_goes_on(Reading {}, written(earlier), lead)
  reading_goes_on(Reading {}, written(earlier) + lead, written_range(run))
  lead_reads_back(before, run, earlier.last())
  range_reads_back(after_text(before, lead), run)
}

proof fn lead_reads_back(reading: Reading, run: Run, previous: Run?) {
  require if previous is some(other) {
    reading.volume == other.issue.volume and reading.issue == other.issue.number
  } else {
    reading == Reading {}
  }

  claim after_text(reading, written_before(run, previous)) == Reading {
    spans: if previous is none { [] } else { spans_of(reading) },
    volume: run.issue.volume,
    issue: run.issue.number,
  }

  issue = decimal(run.issue.volume) + "." + decimal(run.issue.number) + ":"
  if previous is some(other) {
    prove after_text(reading, ", ") == after_byte(reading, ',')

    reading_goes_on(reading, "; ", issue)
    issue_reads_back(after_text(reading, "; "), run.issue)
  } else {
    issue_reads_back(reading, run.issue)
  }
}

proof fn issue_reads_back(reading: Reading, issue: Issue) {
  require reading.number == 0
  claim after_text(reading, decimal(issue.volume) + "." + decimal(issue.number) + ":")
    == Reading { ..reading, volume: issue.volume, issue: issue.number }

  number_reads_back(reading, issue.volume)
  reading_goes_on(reading, decimal(issue.volume) + ".", decimal(issue.number))
}

proof fn range_reads_back(reading: Reading, run: Run) {
  require reading.number == 0, reading.first is none
  claim after_text(reading, written_range(run)) == Reading {
    ..reading,
    first: if run.first == run.last { none } else { run.first },
    number: run.last,
  }

  number_reads_back(reading, run.first)
  number_reads_back(Reading { ..reading, first: run.first }, run.last)
  reading_goes_on(reading, decimal(run.first) + "-", decimal(run.last))
}

proof fn number_reads_back(reading: Reading, number: Int) {
  require reading.number == 0, number >= 0
  decreases number
  claim after_text(reading, decimal(number)) == Reading { ..reading, number }

  if number >= 10 { number_reads_back(reading, number / 10) }
}

proof fn reading_goes_on(reading: Reading, start: [u8], rest: [u8]) {
  claim after_text(reading, start + rest) == after_text(after_text(reading, start), rest)
}
