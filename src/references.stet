// Follows each see reference to the entries where a reader will find pages.
part proofs/references

import graph
import ./entries { Entry, Reference }
import ./headings { Heading, is_within }
import ./preferred { Preferred }
import ./see_words { Kind }
import ./source { Place }

// `from` and `target` are preferred headings, and `written` is the target as it was typed.
pub data Link { place: Place, kind: Kind, from: Heading, written: Heading, target: Heading }
  where from.size > 0

// The reference is broken if it has no `ends`.
pub data Outcome { link: Link, ends: List<Heading> }

// True if `link` is this reference of this entry, with the editor's headings at both ends.
pub spec fn stands_for(link: Link, entry: Entry, reference: Reference, list: Preferred) -> Bool {
  link.place == entry.place
    and link.kind == reference.kind
    and link.written == reference.target
    and link.from == list.rename(entry.heading).heading
    and link.target == list.rename(reference.target).heading
}

// True if a volunteer wrote `link`, or it leads from a variant to the editor's choice.
pub spec fn has_source(link: Link, all: [Entry], list: Preferred) -> Bool {
  if list.variants.get(link.from) is some(listed) and listed.by == link.target { return true }
  any entry in all {
    any reference in entry.references { stands_for(link, entry, reference, list) }
  }
}

// Returns the volumes' references, and one from each heading that the editor has replaced.
pub fn collect(all: [Entry], list: Preferred) -> List<Link> {
  claim every entry in all {
    every reference in entry.references {
      any link in result { stands_for(link, entry, reference, list) }
    }
  }

  claim every link in result { has_source(link, all, list) }

  var links = List<Link>(), replaced = Set<Heading>()
  for entry in all {
    renaming = list.rename(entry.heading)
    replaced.extend(renaming.variants)
    for reference in entry.references {
      links.push(Link {
        place: entry.place,
        kind: reference.kind,
        from: renaming.heading,
        written: reference.target,
        target: list.rename(reference.target).heading,
      })
    }
  }

  for variant, replacement in list.variants {
    if replaced.has(variant) and not is_found_beside(variant, replacement.by) {
      target = replacement.by
      links.push(Link {
        place: replacement.place,
        kind: :see,
        from: variant,
        written: target,
        target,
      })
    }
  }

  links
}

// A reader who looks for "MILLS" or for "Mills -- general" finds "Mills" without being told.
fn is_found_beside(variant: Heading, by: Heading) -> Bool {
  by.size <= variant.size
    and variant[..by.size].map(name => headings.words(name)) == by.map(name => headings.words(name))
}

// True if a reader who's sent to `start` gets to the pages of `end` by at most `steps` references.
// A heading without pages sends a reader on by its references, and by those of its subentries.
pub spec fn leads_within(
  links: [Link],
  real: Set<Heading>,
  start: Heading,
  end: Heading,
  steps: Int,
) -> Bool {
  decreases max(steps, 0)

  claim if result { real.has(end) }

  if real.has(start) { return steps >= 0 and start == end }
  steps > 0 and any link in links {
    is_within(link.from, start) and leads_within(links, real, link.target, end, steps - 1)
  }
}

pub spec data Steps { count: Int }

pub spec fn leads_to(links: [Link], real: Set<Heading>, start: Heading, end: Heading) -> Bool {
  any steps: Steps { leads_within(links, real, start, end, steps.count) }
}

// `real` has the headings with pages of their own or in a subentry. A chain stops at the first.
pub fn resolve(links: [Link], real: Set<Heading>) -> List<Outcome> {
  // No reference is left out.
  claim result.size == links.size and every at in 0..links.size { result[at].link == links[at] }
  claim result.map(outcome => outcome.link) == links

  // None ends at a heading that isn't real.
  claim every outcome in result { outcome.ends.all(end => real.has(end)) }

  // One that was right isn't changed.
  claim every outcome in result {
    if real.has(outcome.link.target) { outcome.ends == [outcome.link.target] }
  }

  // Each has every end that its chains lead to, and no other.
  claim every outcome in result {
    every end: Heading {
      outcome.ends.has(end) == leads_to(links, real, outcome.link.target, end)
    }
  }

  ends = ends_of_chains(links, real)
  links.map(link => {
    if real.has(link.target) { return Outcome { link, ends: [link.target] } }
    Outcome { link, ends: ends.get(link.target) else [] }
  })
}

spec fn pairs_with(lists: Map<Heading, List<Heading>>, key: Heading, item: Heading) -> Bool {
  lists.get(key) is some(items) and items.has(item)
}

// Returns where each heading without pages leads. It works back from the real entries, so that a
// long chain is walked once and a circle does no harm.
fn ends_of_chains(links: [Link], real: Set<Heading>) -> Map<Heading, List<Heading>> {
  claim every _, ends in result { ends.all(end => real.has(end)) }
  claim every start: Heading, end: Heading {
    pairs_with(result, start, end)
      == (real.has(end) and not real.has(start) and leads_to(links, real, start, end))
  }

  sources = sources_by_target(links, real)
  var found = Map<Heading, List<Heading>>()
  for end in real {
    invariant every start: Heading, other: Heading {
      pairs_with(found, start, other)
        == (real.has(other)
          and not _rest.has(other)
          and not real.has(start)
          and leads_to(links, real, start, other))
    }

    starts = leading_to(end, sources)
    proof chains_are_found(links, real, sources, end, starts)
    add_to_each(edit found, starts, end)
  }

  found
}

fn add_to_each(edit found: Map<Heading, List<Heading>>, starts: Set<Heading>, end: Heading) {
  claim every start: Heading, other: Heading {
    pairs_with(found, start, other)
      == (pairs_with(old found, start, other) or (other == end and starts.has(start)))
  }

  for start in starts {
    invariant every key: Heading, other: Heading {
      pairs_with(found, key, other)
        == (pairs_with(old found, key, other)
          or (other == end and starts.has(key) and not _rest.has(key)))
    }

    found.get_or_insert(start, []).push(end)
  }
}

// True if `found` has all that `sources` reaches from `end`, each after the one that it came from.
spec fn is_search_from(
  end: Heading,
  sources: Map<Heading, List<Heading>>,
  found: Set<Heading>,
) -> Bool {
  (every target: Heading, source: Heading {
    if (target == end or found.has(target)) and pairs_with(sources, target, source) {
      found.has(source)
    }
  })
    and every at, source in found.keys() {
      pairs_with(sources, end, source)
        or any earlier in 0..at { pairs_with(sources, found.keys()[earlier], source) }
    }
}

fn leading_to(end: Heading, sources: Map<Heading, List<Heading>>) -> Set<Heading> {
  claim is_search_from(end, sources, result)

  starts = sources.get(end) else return Set()
  graph.reachable(starts, target => sources.get(target) else [])
}

spec fn are_sources(
  sources: Map<Heading, List<Heading>>,
  links: [Link],
  real: Set<Heading>,
) -> Bool {
  every target: Heading, source: Heading {
    pairs_with(sources, target, source)
      == (not real.has(source)
        and any link in links { link.target == target and is_within(link.from, source) })
  }
}

// Returns the headings without pages that send a reader straight to each target.
fn sources_by_target(links: [Link], real: Set<Heading>) -> Map<Heading, List<Heading>> {
  claim are_sources(result, links, real)

  var sources = Map<Heading, List<Heading>>()
  for link in links { add_sources(edit sources, link, real) }

  sources
}

fn add_sources(edit sources: Map<Heading, List<Heading>>, link: Link, real: Set<Heading>) {
  claim every target: Heading, source: Heading {
    pairs_with(sources, target, source)
      == (pairs_with(old sources, target, source)
        or (not real.has(source) and link.target == target and is_within(link.from, source)))
  }

  for size in 1..link.from.size + 1 {
    invariant every target: Heading, source: Heading {
      pairs_with(sources, target, source)
        == (pairs_with(old sources, target, source)
          or (not real.has(source)
            and link.target == target
            and is_within(link.from, source)
            and source.size < size))
    }

    heading = link.from[..size]
    if not real.has(heading) { sources.get_or_insert(link.target, []).push(heading) }
  }
}
