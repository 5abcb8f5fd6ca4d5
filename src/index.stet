// The combined index.
import ./entries { Entry }
import ./headings { Heading }
import ./marks { Mark }
import ./pages { Issue, Run, cites }
import ./preferred { Preferred }
import ./references { Link, Outcome }

pub type Index {
  pub readonly runs: Map<Heading, List<Run>>,
  pub readonly real: Set<Heading>,
  pub readonly outcomes: List<Outcome>,
}
  // Each heading's runs are in order, and none are left to join.
  claim every heading, listed in @runs {
    heading.size > 0 and not listed.is_empty() and pages.are_joined(listed)
  }

  // The real headings are just those with pages of their own or in a subentry.
  claim every heading: Heading { @real.has(heading) == has_pages_within(@runs, heading) }

  // A reference only ends at a real heading.
  claim every outcome in @outcomes { outcome.ends.all(end => @real.has(end)) }

  // It has every end that its chains lead to, and no other.
  claim every outcome in @outcomes {
    every end: Heading {
      outcome.ends.has(end)
        == references.leads_to(@outcomes.map(other => other.link), @real, outcome.link.target, end)
    }
  }

  // One that names a real heading ends there.
  claim every outcome in @outcomes {
    if @real.has(outcome.link.target) { outcome.ends == [outcome.link.target] }
  }

pub spec fn has_pages_within(runs: Map<Heading, List<Run>>, heading: Heading) -> Bool {
  any inner, listed in runs { headings.is_within(inner, heading) and not listed.is_empty() }
}

pub spec fn lists(
  runs: Map<Heading, List<Run>>,
  heading: Heading,
  issue: Issue,
  page: Int,
  mark: Mark?,
) -> Bool {
  runs.get(heading) is some(listed) and cites(listed, issue, page, mark)
}

pub spec fn any_cites(
  all: [Entry],
  list: Preferred,
  heading: Heading,
  issue: Issue,
  page: Int,
  mark: Mark?,
) -> Bool {
  any entry in all {
    list.rename(entry.heading).heading == heading and cites(entry.runs, issue, page, mark)
  }
}

// True if each heading has exactly the pages that were cited for it and for its variants, each with
// just the marks that it was cited with, and plain only if it was cited plain.
pub spec fn has_pages_of(combined: Index, all: [Entry], list: Preferred) -> Bool {
  every heading: Heading, issue: Issue, page: Int, mark: Mark? {
    lists(combined.runs, heading, issue, page, mark)
      == any_cites(all, list, heading, issue, page, mark)
  }
}

// True if every reference has an outcome, and none is made up.
pub spec fn has_references_of(combined: Index, all: [Entry], list: Preferred) -> Bool {
  has_each = every entry in all {
    every reference in entry.references {
      any outcome in combined.outcomes {
        references.stands_for(outcome.link, entry, reference, list)
      }
    }
  }

  has_each and every outcome in combined.outcomes { references.has_source(outcome.link, all, list) }
}

pub fn merge(all: [Entry], list: Preferred) -> Index {
  claim has_pages_of(result, all, list)
  claim has_references_of(result, all, list)

  runs = join_each(gather(all, list))
  real = headings.with_parents(runs.keys())
  Index { runs, real, outcomes: references.resolve(references.collect(all, list), real) }
}

fn gather(all: [Entry], list: Preferred) -> Map<Heading, List<Run>> {
  claim every heading: Heading, issue: Issue, page: Int, mark: Mark? {
    lists(result, heading, issue, page, mark) == any_cites(all, list, heading, issue, page, mark)
  }

  claim every heading, runs in result { heading.size > 0 and not runs.is_empty() }

  var gathered = Map<Heading, List<Run>>()
  for entry in all {
    if not entry.runs.is_empty() {
      add_runs(edit gathered, list.rename(entry.heading).heading, entry.runs)
    }
  }

  gathered
}

fn add_runs(edit gathered: Map<Heading, List<Run>>, under: Heading, runs: [Run]) {
  claim every heading: Heading, issue: Issue, page: Int, mark: Mark? {
    lists(gathered, heading, issue, page, mark)
      == (lists(old gathered, heading, issue, page, mark)
        or (heading == under and cites(runs, issue, page, mark)))
  }

  gathered.get_or_insert(under, []).extend(runs)
}

fn join_each(gathered: Map<Heading, List<Run>>) -> Map<Heading, List<Run>> {
  claim every heading: Heading, issue: Issue, page: Int, mark: Mark? {
    lists(result, heading, issue, page, mark) == lists(gathered, heading, issue, page, mark)
  }

  claim every heading, runs in result {
    gathered.get(heading) is some(before) and runs.is_empty() == before.is_empty()
  }

  claim every _, runs in result { pages.are_joined(runs) }

  var joined = Map<Heading, List<Run>>()
  for heading, runs in gathered { joined[heading] = pages.join(runs) }
  joined
}

// True if each heading has exactly the pages that have `mark` in `full`, with that mark alone.
pub spec fn has_just(
  runs: Map<Heading, List<Run>>,
  full: Map<Heading, List<Run>>,
  mark: Mark,
) -> Bool {
  every heading: Heading, issue: Issue, page: Int, other: Mark? {
    lists(runs, heading, issue, page, other)
      == (other == mark and lists(full, heading, issue, page, other))
  }
}

// True if the heading, or one that it's under, has pages in the full index and none in an excerpt.
// `kept` has the excerpt's real headings.
pub spec fn has_lost_pages(heading: Heading, full: Index, kept: Set<Heading>) -> Bool {
  any size in 1..=heading.size {
    full.real.has(heading[..size]) and not kept.has(heading[..size])
  }
}

pub spec fn sends(outcomes: [Outcome], from: Heading, end: Heading) -> Bool {
  any outcome in outcomes { outcome.link.from == from and outcome.ends.has(end) }
}

// An excerpt has just the references of `full` whose entry and end both stay.
pub spec fn is_excerpt(shown: Index, full: Index, mark: Mark) -> Bool {
  has_just(shown.runs, full.runs, mark) and every from: Heading, end: Heading {
    sends(shown.outcomes, from, end)
      == (sends(full.outcomes, from, end)
        and not has_lost_pages(from, full, shown.real)
        and shown.real.has(end))
  }
}

// Returns the index of just the pages that have `mark`.
pub fn excerpt(full: Index, mark: Mark) -> Index {
  claim is_excerpt(result, full, mark)

  runs = keep_marked(full.runs, mark)
  real = headings.with_parents(runs.keys())
  Index { runs, real, outcomes: references.resolve(carry_over(full, real), real) }
}

fn keep_marked(all: Map<Heading, List<Run>>, mark: Mark) -> Map<Heading, List<Run>> {
  proved require every heading, runs in all { heading.size > 0 and pages.are_joined(runs) }
  claim has_just(result, all, mark)
  claim every heading, runs in result {
    heading.size > 0 and not runs.is_empty() and pages.are_joined(runs)
  }

  var kept = Map<Heading, List<Run>>()
  for heading, runs in all {
    invariant every key: Heading, issue: Issue, page: Int, other: Mark? {
      lists(kept, key, issue, page, other)
        == (not _rest.has(key) and other == mark and lists(all, key, issue, page, other))
    }

    marked = pages.with_mark(runs, mark)
    if not marked.is_empty() { kept[heading] = marked }
  }

  kept
}

pub fn is_left_out(heading: Heading, full: Index, kept: Set<Heading>) -> Bool {
  claim result == has_lost_pages(heading, full, kept)

  for size in 1..heading.size + 1 {
    if full.real.has(heading[..size]) and not kept.has(heading[..size]) { return true }
  }

  false
}

spec fn joins(links: [Link], from: Heading, end: Heading) -> Bool {
  any link in links { link.from == from and link.target == end }
}

// Returns a link straight to each end that's kept. Following the chains again would take a reader
// through a heading that's left out, and on by its "see also" to someone else.
fn carry_over(full: Index, kept: Set<Heading>) -> List<Link> {
  claim every link in result { kept.has(link.target) }
  claim every from: Heading, end: Heading {
    joins(result, from, end)
      == (sends(full.outcomes, from, end)
        and not has_lost_pages(from, full, kept)
        and kept.has(end))
  }

  var links = List<Link>()
  for outcome in full.outcomes {
    if not is_left_out(outcome.link.from, full, kept) { add_links(edit links, outcome, kept) }
  }

  links
}

fn add_links(edit links: List<Link>, outcome: Outcome, kept: Set<Heading>) {
  claim every from: Heading, end: Heading {
    joins(links, from, end)
      == (joins(old links, from, end)
        or (from == outcome.link.from and outcome.ends.has(end) and kept.has(end)))
  }

  for end in outcome.ends {
    if kept.has(end) { links.push(Link { ..outcome.link, target: end }) }
  }
}
