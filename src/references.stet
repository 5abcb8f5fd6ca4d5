// Follows each see reference to the entries where a reader will find pages.
import graph
import ./entries { Entry, Kind, Reference }
import ./headings { Heading }
import ./preferred { Preferred }
import ./source { Place }

// `from` and `target` are preferred headings, and `written` is the target as it was typed.
pub data Link { place: Place, kind: Kind, from: Heading, written: Heading, target: Heading }

// The reference is broken if it has no `ends`.
pub data Outcome { link: Link, ends: List<Heading> }

// True if `link` is this reference of this entry, with the editor's headings at both ends.
pub spec fn stands_for(link: Link, entry: Entry, reference: Reference, list: Preferred) -> Bool {
  link.place == entry.place
    and link.kind == reference.kind
    and link.written == reference.target
    and link.from == list.rename(entry.heading).heading
    and link.target == list.rename(reference.target).heading
}

// True if a volunteer wrote `link`, or it leads from a variant to the editor's choice.
pub spec fn has_source(link: Link, all: [Entry], list: Preferred) -> Bool {
  if list.variants.get(link.from) is some(listed) and listed.by == link.target { return true }
  any entry in all {
    any reference in entry.references { stands_for(link, entry, reference, list) }
  }
}

// Returns the volumes' references, and one from each heading that the editor has replaced.
pub fn collect(all: [Entry], list: Preferred) -> List<Link> {
  claim every entry in all {
    every reference in entry.references {
      any link in result { stands_for(link, entry, reference, list) }
    }
  }

  claim every link in result { has_source(link, all, list) }

  var links = List<Link>(), replaced = Set<Heading>()
  for entry in all {
    renaming = list.rename(entry.heading)
    replaced.extend(renaming.variants)
    for reference in entry.references {
      links.push(Link {
        place: entry.place,
        kind: reference.kind,
        from: renaming.heading,
        written: reference.target,
        target: list.rename(reference.target).heading,
      })
    }
  }

  for variant, replacement in list.variants {
    if replaced.has(variant) and not is_found_beside(variant, replacement.by) {
      target = replacement.by
      links.push(Link {
        place: replacement.place,
        kind: :see,
        from: variant,
        written: target,
        target,
      })
    }
  }

  links
}

// A reader who looks for "MILLS" or for "Mills -- general" finds "Mills" without being told.
fn is_found_beside(variant: Heading, by: Heading) -> Bool {
  by.size <= variant.size
    and variant[..by.size].map(name => headings.words(name)) == by.map(name => headings.words(name))
}

// `real` has the headings with pages of their own or in a subentry. A chain stops at the first.
pub fn resolve(links: [Link], real: Set<Heading>) -> List<Outcome> {
  // No reference is left out.
  claim result.size == links.size and every at in 0..links.size { result[at].link == links[at] }

  // None ends at a heading that isn't real.
  claim every outcome in result { outcome.ends.all(end => real.has(end)) }

  // One that was right isn't changed.
  claim every outcome in result {
    if real.has(outcome.link.target) { outcome.ends == [outcome.link.target] }
  }

  ends = ends_of_chains(links, real)
  links.map(link => {
    if real.has(link.target) { return Outcome { link, ends: [link.target] } }
    Outcome { link, ends: ends.get(link.target) else [] }
  })
}

// Returns where each heading without pages leads. It works back from the real entries, so that a
// long chain is walked once and a circle does no harm.
fn ends_of_chains(links: [Link], real: Set<Heading>) -> Map<Heading, List<Heading>> {
  claim every _, ends in result { ends.all(end => real.has(end)) }

  sources = sources_by_target(links, real)
  var found = Map<Heading, List<Heading>>()
  for end in real {
    starts = sources.get(end) else continue
    for heading in graph.reachable(starts, target => sources.get(target) else []) {
      found.get_or_insert(heading, []).push(end)
    }
  }

  found
}

// A heading without pages sends a reader on by its references, and by those of its subentries.
fn sources_by_target(links: [Link], real: Set<Heading>) -> Map<Heading, List<Heading>> {
  var sources = Map<Heading, List<Heading>>()
  for link in links {
    for size in 1..=link.from.size {
      heading = link.from[..size]
      if not real.has(heading) { sources.get_or_insert(link.target, []).push(heading) }
    }
  }

  sources
}
