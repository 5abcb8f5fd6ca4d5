// The two texts that a run writes, and what's proved of them from end to end.
import ./entries { Entry }
import ./headings { Heading }
import ./index { Index }
import ./layout
import ./listing { Row }
import ./marks { Mark }
import ./pages { Issue }
import ./preferred { Preferred }
import ./report { Report }

pub data Edition { index: Text, report: Report }

// With `only`, the index has just the pages with that mark.
pub fn make(all: [Entry], list: Preferred, only: Mark?) -> Edition {
  claim any rows: List<Row>, combined: Index, shown: Index {
    result.index == rows.flat_map(row => layout.printed(row))
      and listing.shows(rows, shown)
      and (if only is some(mark) {
        index.is_excerpt(shown, combined, mark)
          and report.lists_stranded(result.report.text, combined, shown)
      } else {
        identical(shown, combined)
      })
      and index.has_pages_of(combined, all, list)
      and index.has_references_of(combined, all, list)
      and report.lists_broken(result.report.text, combined.outcomes)
      and result.report.left_out >= combined.outcomes.count(outcome => outcome.ends.is_empty())
  }

  // The report says all that the full index's does, and counts just as much as left out.
  claim result.report.text.starts_with(report.write(all, list, index.merge(all, list)).text)
  claim result.report.left_out == report.write(all, list, index.merge(all, list)).left_out

  combined = index.merge(all, list)
  findings = report.write(all, list, combined)
  mark = only else return Edition { index: layout.lay_out(combined), report: findings }
  excerpt = index.excerpt(combined, mark)
  Edition {
    index: layout.lay_out(excerpt),
    report: report.with_stranded(findings, combined, excerpt),
  }
}

// The rest says what that means to someone who has only the printed rows.

// A page is on a heading's row just if it was cited for that heading, or for a variant of it. That
// goes for each mark by itself, and for plain pages, whose mark is none.
pub proof fn just_the_cited_pages_are_printed(
  rows: [Row],
  combined: Index,
  all: [Entry],
  list: Preferred,
) {
  require listing.shows(rows, combined), index.has_pages_of(combined, all, list)
  claim every heading: Heading, issue: Issue, page: Int, mark: Mark? {
    (any row in rows {
      row.heading == heading and pages.cites(row.runs, issue, page, mark)
    }) == index.any_cites(all, list, heading, issue, page, mark)
  }

  claim every row in rows { pages.are_joined(row.runs) }
}

// With --only, a heading's row has exactly the pages that have the mark on its row in the full
// index, and they have no other mark.
pub proof fn just_the_marked_pages_are_printed(
  rows: [Row],
  excerpt: Index,
  full_rows: [Row],
  full: Index,
  mark: Mark,
) {
  require listing.shows(rows, excerpt),
    listing.shows(full_rows, full),
    index.is_excerpt(excerpt, full, mark)
  claim every heading: Heading, issue: Issue, page: Int, other: Mark? {
    (any row in rows {
      row.heading == heading and pages.cites(row.runs, issue, page, other)
    })
      == (other == mark and any row in full_rows {
        row.heading == heading and pages.cites(row.runs, issue, page, other)
      })
  }

  claim every row in rows { pages.are_joined(row.runs) }
}

// Nothing is printed on the row of a heading that has lost its pages, or under it.
pub proof fn left_out_headings_have_no_rows(rows: [Row], excerpt: Index, full: Index, mark: Mark) {
  require listing.shows(rows, excerpt), index.is_excerpt(excerpt, full, mark)
  claim every row in rows { not index.has_lost_pages(row.heading, full, excerpt.real) }

  prove every row in rows { not index.has_lost_pages(row.heading, full, excerpt.real) } by {
    prove listing.is_shown(row.heading, excerpt)
    prove if excerpt.real.has(row.heading) {
      every size in 1..=row.heading.size { excerpt.real.has(row.heading[..size]) }
    }

    prove every outcome in excerpt.outcomes {
      every end in outcome.ends {
        not index.has_lost_pages(outcome.link.from, full, excerpt.real)
      }
    } by {
      prove index.sends(excerpt.outcomes, outcome.link.from, end)
    }
  }
}

// Whoever follows a printed reference finds that row, with pages on it or on one of its subentries.
pub proof fn printed_references_lead_to_pages(rows: [Row], combined: Index) {
  require listing.shows(rows, combined)
  claim every row in rows {
    every target in row.targets {
      (any found in rows { found.heading == target }) and any inner in rows {
        headings.is_within(inner.heading, target) and not inner.runs.is_empty()
      }
    }
  }

  prove every row in rows {
    every target in row.targets {
      (any found in rows { found.heading == target }) and any inner in rows {
        headings.is_within(inner.heading, target) and not inner.runs.is_empty()
      }
    }
  } by {
    prove listing.refers(combined.outcomes, row.heading, target)
    real_heading_has_pages(rows, combined, target)
  }
}

// Every end of a reference is on its heading's row, unless it leads back to that heading.
pub proof fn every_end_is_printed(rows: [Row], combined: Index) {
  require listing.shows(rows, combined)
  claim every outcome in combined.outcomes {
    every end in outcome.ends {
      end == outcome.link.from
        or any row in rows { row.heading == outcome.link.from and row.targets.has(end) }
    }
  }

  prove every outcome in combined.outcomes {
    every end in outcome.ends {
      end == outcome.link.from
        or any row in rows { row.heading == outcome.link.from and row.targets.has(end) }
    }
  } by {
    shown_heading_has_row(rows, combined, outcome.link.from)
  }
}

proof fn shown_heading_has_row(rows: [Row], combined: Index, heading: Heading) {
  require listing.shows(rows, combined)
  claim if listing.is_shown(heading, combined) {
    any row in rows { row.heading == heading and listing.is_true_to(row, combined) }
  }
}

proof fn real_heading_has_pages(rows: [Row], combined: Index, heading: Heading) {
  require listing.shows(rows, combined), combined.real.has(heading)
  claim any row in rows {
    headings.is_within(row.heading, heading) and not row.runs.is_empty()
  }

  prove every inner, _ in combined.runs {
    any row in rows { row.heading == inner and not row.runs.is_empty() }
  } by {
    prove combined.real.has(inner)
  }
}
