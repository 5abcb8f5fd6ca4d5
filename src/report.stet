// What the editor should look at after a run.
import ./entries { Entry }
import ./headings { Heading, describe }
import ./index { Index }
import ./pages { Run }
import ./preferred { Preferred }
import ./references { Link, Outcome }
import ./source { Place }
import ./variants { Likeness }

// `left_out` counts what's in the volumes but not in the index.
pub data Report { text: Text, left_out: Int }

// A reference as its entry has it, after the file and the line where that begins.
pub spec fn naming(link: Link) -> [u8] {
  words = if link.kind == :see { ", see " } else { ", see also " }
  place = link.place.file + ":" + signed_decimal(link.place.line)
  place + ": " + link.from.join(" -- ") + words + link.written.join(" -- ")
}

// True if `text` begins with a list of the references that end nowhere, with a line that names
// each.
pub spec fn lists_broken(text: [u8], outcomes: [Outcome]) -> Bool {
  broken = outcomes.filter(outcome => outcome.ends.is_empty())
  broken.is_empty() or any lines: List<Text> {
    names_each(lines, broken) and text.starts_with(titled(broken_title, lines))
  }
}

spec fn names_each(lines: [Text], named: [Outcome]) -> Bool {
  lines.size == named.size
    and every at, line in lines { line.starts_with(naming(named[at].link) + " (") }
}

spec fn titled(title: [u8], lines: [Text]) -> [u8] {
  title + " (" + decimal(lines.size) + "):\n  " + lines.join("\n  ") + "\n"
}

const broken_title = "Broken references, which were left out"
const bare_title = "Headings with nothing under them"
const softened_title = "References from headings that have pages, which became \"see also\""
const repaired_title = "References that were repaired"
const unused_title = "Listed variants that no volume uses"
const stranded_title = "References to entries without the mark"

fn variants_title(likeness: Likeness) -> Text {
  "Possible variants, kept separate: {likeness.description}"
}

// An earlier report is known by these.
pub fn titles() -> List<Text> {
  fixed: List<Text> = [
    broken_title,
    bare_title,
    softened_title,
    repaired_title,
    unused_title,
    stranded_title,
  ]
  fixed + Likeness.all.map(likeness => variants_title(likeness))
}

pub fn write(all: [Entry], list: Preferred, combined: Index) -> Report {
  claim lists_broken(result.text, combined.outcomes)
  claim result.left_out >= combined.outcomes.count(outcome => outcome.ends.is_empty())

  broken = broken_references(all, list, combined.outcomes)
  bare = bare_headings(all)
  var sections: List<Text> = [
    section(broken_title, broken),
    section(bare_title, bare),
    section(softened_title, softened_references(combined)),
    section(repaired_title, repaired_references(combined.outcomes)),
    section(unused_title, unused_variants(all, list)),
  ]

  sections.append(possible_variants(list, combined))

  Report { text: spaced_out(sections), left_out: broken.size + bare.size }
}

// Puts a blank line between the sections that aren't empty.
fn spaced_out(sections: [Text]) -> Text {
  claim if sections.first() is some(first) { result.starts_with(first) }
  claim if sections.last() is some(last) { result.ends_with(last) }

  var text = ""
  for part in sections {
    if not text.is_empty() and not part.is_empty() { text.add("\n") }
    text.add(part)
  }

  text
}

fn section(title: Str, lines: [Text]) -> Text {
  claim lines.is_empty() or result == titled(title, lines)

  if lines.is_empty() { "" } else { "{title} ({lines.size}):\n  {lines.join("\n  ")}\n" }
}

fn at(place: Place, text: Str) -> Text { "{place.describe()}: {text}" }

fn as_written(link: Link) -> Text {
  claim result == naming(link)

  words = if link.kind == :see { "see" } else { "see also" }
  at(link.place, "{describe(link.from)}, {words} {describe(link.written)}")
}

fn broken_references(all: [Entry], list: Preferred, outcomes: [Outcome]) -> List<Text> {
  claim names_each(result, outcomes.filter(outcome => outcome.ends.is_empty()))

  known = headings.with_parents(all.map(entry => list.rename(entry.heading).heading))
  outcomes.filter(outcome => outcome.ends.is_empty()).map(outcome => {
    target = outcome.link.target
    why = if known.has(target) { "leads to no pages" } else { "isn't a heading" }
    "{as_written(outcome.link)} (\"{describe(target)}\" {why})"
  })
}

// Such a line is often the rest of a reference, or has pages that weren't recognized. But a single
// letter only marks its part of the alphabet.
fn bare_headings(all: [Entry]) -> List<Text> {
  var lines = List<Text>()
  for position, entry in all {
    heading = entry.heading
    has_subentry = all.get(position + 1) is some(next)
      and (next.heading.size > heading.size or next.inherited == heading.size)
      and next.heading[..heading.size] == heading
    is_letter = heading.size == 1 and headings.is_letter(heading[0])
    if entry.runs.is_empty()
        and entry.references.is_empty()
        and not has_subentry
        and not is_letter {
      lines.push(at(entry.place, describe(heading)))
    }
  }

  lines
}

// One volunteer thought that the two headings were the same, and another didn't.
fn softened_references(combined: Index) -> List<Text> {
  combined.outcomes
    .filter(outcome => {
      outcome.link.kind == :see
        and combined.real.has(outcome.link.from)
        and outcome.ends.any(end => end != outcome.link.from)
    })
    .map(outcome => as_written(outcome.link))
}

fn repaired_references(outcomes: [Outcome]) -> List<Text> {
  var lines = List<Text>()
  for outcome in outcomes {
    link = outcome.link
    others = headings.in_filing_order(outcome.ends.filter(end => end != link.from))
    if outcome.ends == [link.from] {
      lines.push("{as_written(link)} (dropped, since it leads back here)")
    } else if not others.is_empty() and others != [link.written] {
      lines.push("{as_written(link)} (now {others.map(end => describe(end)).join("; ")})")
    }
  }

  lines
}

// Returns a section for each kind of likeness, whose lines can be copied to the preferred list. The
// targets of broken references are compared too, since a variant is what usually breaks one.
fn possible_variants(list: Preferred, combined: Index) -> List<Text> {
  missing =
    combined.outcomes.filter(outcome => outcome.ends.is_empty()).map(outcome => outcome.link.target)
  signposts = signposts_of(list, combined)
  without_pages = headings.with_parents(missing + signposts.map(((from, _)) => from))
  compared = headings.in_filing_order(combined.real.union(without_pages).keys())

  // By listing both as preferred, the editor has said that they're different.
  pairs = variants.find(compared).filter(pair => {
    not (list.chosen.has(pair.first) and list.chosen.has(pair.second))
      and not signposts.has((pair.first, pair.second))
      and not signposts.has((pair.second, pair.first))
  })

  Likeness.all.map(likeness => {
    lines = pairs.filter(pair => pair.likeness == likeness).map(pair => {
      if standing(pair.second, list, combined) > standing(pair.first, list, combined) {
        preferred.line_joining(pair.second, pair.first)
      } else {
        preferred.line_joining(pair.first, pair.second)
      }
    })

    section(variants_title(likeness), lines)
  })
}

// Pairs each heading that's printed only for its references with those that it sends a reader to.
// The variants that the editor has already joined are left out.
fn signposts_of(list: Preferred, combined: Index) -> Set<(Heading, Heading)> {
  var signposts = Set<(Heading, Heading)>()
  for outcome in combined.outcomes {
    from = outcome.link.from
    if outcome.ends.is_empty() or combined.real.has(from) or list.variants.has(from) { continue }
    for to in outcome.ends + [outcome.link.target] { signposts.add((copy from, copy to)) }
  }

  signposts
}

// The heading with the higher standing is suggested as the preferred one. Its ranges are counted as
// they would be without marks.
fn standing(heading: Heading, list: Preferred, combined: Index) -> (Bool, Bool, Int) {
  ranges = if combined.runs.get(heading) is some(runs) { count_unmarked(runs) } else { 0 }
  (list.chosen.has(heading), combined.real.has(heading), ranges)
}

fn count_unmarked(joined: [Run]) -> Int {
  if joined.all(run => run.mark is none) { return joined.size }
  pages.join(joined.map(run => Run { ..run, mark: none })).size
}

// A misspelled variant joins nothing, and the editor wouldn't otherwise know.
fn unused_variants(all: [Entry], list: Preferred) -> List<Text> {
  var used = Set<Heading>()
  for entry in all {
    used.extend(list.rename(entry.heading).variants)
    for reference in entry.references { used.extend(list.rename(reference.target).variants) }
  }

  list.variants.filter_map((variant, replacement) => {
    if used.has(variant) { none } else { at(replacement.place, describe(variant)) }
  })
}

// True if the reference's entry stays in the excerpt, and one of its ends doesn't.
spec fn loses_an_end(outcome: Outcome, full: Index, excerpt: Index) -> Bool {
  not index.has_lost_pages(outcome.link.from, full, excerpt.real)
    and any end in outcome.ends { not excerpt.real.has(end) }
}

// True if `text` ends with a list of those references, with a line that names each.
pub spec fn lists_stranded(text: [u8], full: Index, excerpt: Index) -> Bool {
  stranded = full.outcomes.filter(outcome => loses_an_end(outcome, full, excerpt))
  stranded.is_empty() or any lines: List<Text> {
    names_each(lines, stranded) and text.ends_with(titled(stranded_title, lines))
  }
}

// Adds the references that an excerpt can't carry over whole. The editor asked for that, so they
// don't count as left out.
pub fn with_stranded(findings: Report, full: Index, excerpt: Index) -> Report {
  claim result.text.starts_with(findings.text) and result.left_out == findings.left_out
  claim lists_stranded(result.text, full, excerpt)

  stranded = section(stranded_title, stranded_references(full, excerpt))
  Report { ..findings, text: spaced_out([findings.text, stranded]) }
}

fn stranded_references(full: Index, excerpt: Index) -> List<Text> {
  claim names_each(result, full.outcomes.filter(outcome => loses_an_end(outcome, full, excerpt)))

  full.outcomes.filter(outcome => is_stranded(outcome, full, excerpt)).map(outcome => {
    kept = outcome.ends.filter(end => end != outcome.link.from and excerpt.real.has(end))
    names = headings.in_filing_order(kept).map(end => describe(end)).join("; ")
    "{as_written(outcome.link)} ({if kept.is_empty() { "left out" } else { "now just {names}" }})"
  })
}

fn is_stranded(outcome: Outcome, full: Index, excerpt: Index) -> Bool {
  claim result == loses_an_end(outcome, full, excerpt)

  outcome.ends.any(end => not excerpt.real.has(end))
    and not index.is_left_out(outcome.link.from, full, excerpt.real)
}
