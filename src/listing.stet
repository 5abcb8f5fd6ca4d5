// Decides which lines the index has, in what order, and what each one holds.
import ./headings { Heading, is_within }
import ./index { Index }
import ./pages { Run }
import ./references { Outcome }

// One line of the index, which may have a blank line above it.
pub data Row {
  starts_section: Bool,
  heading: Heading,
  runs: List<Run>,
  is_real: Bool,
  targets: List<Heading>,
} where heading.size > 0

// Leaves out a reference from a heading to itself, which joining two headings often makes.
pub spec fn refers(outcomes: [Outcome], from: Heading, end: Heading) -> Bool {
  end != from and any outcome in outcomes { outcome.link.from == from and outcome.ends.has(end) }
}

spec fn leads_away(outcome: Outcome) -> Bool { outcome.ends.any(end => end != outcome.link.from) }

// True if the heading or a subentry of it has pages, or a reference that's printed.
pub spec fn is_shown(heading: Heading, combined: Index) -> Bool {
  combined.real.has(heading) or any outcome in combined.outcomes {
    is_within(outcome.link.from, heading) and leads_away(outcome)
  }
}

// A row prints only its last name, so a reader takes the others from the row above. This is true
// if those are always the right ones, and no heading comes twice.
pub spec fn is_outline(order: [Heading]) -> Bool {
  every at, heading in order {
    heading.size > 0
      and (heading.size == 1
        or (at > 0 and heading[..heading.size - 1].is_prefix_of(order[at - 1])))
      and every earlier in 0..at { order[earlier] != heading }
  }
}

pub spec fn is_true_to(row: Row, combined: Index) -> Bool {
  row.runs == (combined.runs.get(row.heading) else [])
    and row.is_real == combined.real.has(row.heading)
    and every end: Heading {
      row.targets.has(end) == refers(combined.outcomes, row.heading, end)
    }
}

pub spec fn shows(rows: [Row], combined: Index) -> Bool {
  order = rows.map(row => row.heading)
  is_outline(order)
    and (every heading: Heading { order.has(heading) == is_shown(heading, combined) })
    and every row in rows { is_true_to(row, combined) }
}

pub fn rows_of(combined: Index) -> List<Row> {
  claim shows(result, combined)

  targets = targets_by_heading(combined)
  order = shown_in_order(combined, targets)
  var rows = List<Row>(), section: Text? = none
  for heading in order {
    var starts_section = false
    if heading.size == 1 {
      letter = initial(heading[0])
      starts_section = section is some(previous) and previous != letter
      section = letter
    }

    rows.push(row_of(heading, starts_section, combined, targets))
  }

  rows
}

fn shown_in_order(combined: Index, targets: Targets) -> List<Heading> {
  proved require are_targets_in(targets, combined)
  claim every heading: Heading { result.has(heading) == is_shown(heading, combined) }
  claim is_outline(result)

  shown = combined.real.union(headings.with_parents(targets.keys()))
  prove every heading: Heading { shown.has(heading) == is_shown(heading, combined) }
  order = headings.in_filing_order(shown.keys())
  prove every heading: Heading { order.has(heading) == is_shown(heading, combined) }
  prove every heading in order {
    heading.size > 0 and (heading.size == 1 or is_shown(heading[..heading.size - 1], combined))
  }

  prove every later in 0..order.size {
    every earlier in 0..later { order[earlier] != order[later] }
  }

  proof families_make_an_outline(order)
  order
}

proof fn families_make_an_outline(order: [Heading]) {
  require headings.keeps_families_together(order)
  require every heading in order {
    heading.size > 0 and (heading.size == 1 or order.has(heading[..heading.size - 1]))
  }

  require every later in 0..order.size {
    every earlier in 0..later { order[earlier] != order[later] }
  }

  claim is_outline(order)
}

fn row_of(heading: Heading, starts_section: Bool, combined: Index, targets: Targets) -> Row {
  proved require are_targets_in(targets, combined)
  claim result.heading == heading and is_true_to(result, combined)

  Row {
    starts_section,
    heading,
    runs: combined.runs.get(heading) else [],
    is_real: combined.real.has(heading),
    targets: if targets.get(heading) is some(ends) {
      headings.in_filing_order(ends.keys())
    } else {
      []
    },
  }
}

type Targets = Map<Heading, Set<Heading>>

spec fn has_target(targets: Targets, from: Heading, end: Heading) -> Bool {
  targets.get(from) is some(ends) and ends.has(end)
}

spec fn are_targets_in(targets: Targets, combined: Index) -> Bool {
  (every from: Heading, end: Heading {
    has_target(targets, from, end) == refers(combined.outcomes, from, end)
  })
    and every from: Heading {
      targets.has(from)
        == any outcome in combined.outcomes { outcome.link.from == from and leads_away(outcome) }
    }
}

fn targets_by_heading(combined: Index) -> Targets {
  claim are_targets_in(result, combined)

  var targets = Map<Heading, Set<Heading>>()
  for done, outcome in combined.outcomes {
    invariant every from: Heading, end: Heading {
      has_target(targets, from, end) == refers(combined.outcomes[..done], from, end)
    }

    invariant every from: Heading {
      targets.has(from) == any earlier in combined.outcomes[..done] {
        earlier.link.from == from and leads_away(earlier)
      }
    }

    add_targets(edit targets, outcome)
  }

  targets
}

fn add_targets(edit targets: Targets, outcome: Outcome) {
  claim every from: Heading, end: Heading {
    has_target(targets, from, end)
      == (has_target(old targets, from, end)
        or (from == outcome.link.from and end != from and outcome.ends.has(end)))
  }

  claim every from: Heading {
    targets.has(from)
      == ((old targets).has(from) or (from == outcome.link.from and leads_away(outcome)))
  }

  for done, end in outcome.ends {
    invariant every from: Heading {
      targets.has(from)
        == ((old targets).has(from)
          or (from == outcome.link.from and outcome.ends[..done].any(other => other != from)))
    }

    invariant every from: Heading, other: Heading {
      has_target(targets, from, other)
        == (has_target(old targets, from, other)
          or (from == outcome.link.from and other != from and outcome.ends[..done].has(other)))
    }

    if end != outcome.link.from { targets.get_or_insert(outcome.link.from, Set()).add(end) }
  }
}

// Names that don't begin with a letter make one section.
fn initial(name: Str) -> Text {
  words = headings.words(name)
  if words.first() is some(word) and not word.is_number() { word.text.first_chars(1) } else { "" }
}
