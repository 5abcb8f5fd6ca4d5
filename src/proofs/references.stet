// Why a search back from a real heading finds just the headings whose chains end there.
part of references

proof fn chains_are_found(
  links: [Link],
  real: Set<Heading>,
  sources: Map<Heading, List<Heading>>,
  end: Heading,
  found: Set<Heading>,
) {
  require real.has(end), are_sources(sources, links, real), is_search_from(end, sources, found)
  claim every start: Heading {
    found.has(start) == (not real.has(start) and leads_to(links, real, start, end))
  }

  prove every start: Heading, steps: Steps {
    if not real.has(start) and leads_within(links, real, start, end, steps.count) {
      found.has(start)
    }
  } by {
    no_chain_is_missed(links, real, sources, end, found, start, steps.count)
  }

  prove every at, start in found.keys() {
    not real.has(start) and leads_to(links, real, start, end)
  } by {
    only_chains_are_found(links, real, sources, end, found, at)
  }
}

// This goes by induction on the chain's length.
proof fn no_chain_is_missed(
  links: [Link],
  real: Set<Heading>,
  sources: Map<Heading, List<Heading>>,
  end: Heading,
  found: Set<Heading>,
  start: Heading,
  steps: Int,
) {
  require are_sources(sources, links, real), is_search_from(end, sources, found)
  decreases max(steps, 0)
  claim if not real.has(start) and leads_within(links, real, start, end, steps) { found.has(start) }

  if steps > 0 and not real.has(start) {
    prove every link in links {
      if is_within(link.from, start) and leads_within(links, real, link.target, end, steps - 1) {
        found.has(start)
      }
    } by {
      no_chain_is_missed(links, real, sources, end, found, link.target, steps - 1)
    }
  }
}

// This goes by induction on the order of the search.
proof fn only_chains_are_found(
  links: [Link],
  real: Set<Heading>,
  sources: Map<Heading, List<Heading>>,
  end: Heading,
  found: Set<Heading>,
  at: Int,
) {
  require real.has(end),
    are_sources(sources, links, real),
    is_search_from(end, sources, found),
    0 <= at < found.size
  decreases at
  claim not real.has(found.keys()[at]) and leads_to(links, real, found.keys()[at], end)

  start = found.keys()[at]
  if pairs_with(sources, end, start) {
    one_more_step(links, real, sources, start, end, end)
  } else {
    prove every earlier in 0..at {
      if pairs_with(sources, found.keys()[earlier], start) {
        not real.has(start) and leads_to(links, real, start, end)
      }
    } by {
      only_chains_are_found(links, real, sources, end, found, earlier)
      one_more_step(links, real, sources, start, found.keys()[earlier], end)
    }
  }
}

proof fn one_more_step(
  links: [Link],
  real: Set<Heading>,
  sources: Map<Heading, List<Heading>>,
  start: Heading,
  next: Heading,
  end: Heading,
) {
  require are_sources(sources, links, real),
    pairs_with(sources, next, start),
    leads_to(links, real, next, end)
  claim not real.has(start) and leads_to(links, real, start, end)

  prove every steps: Steps {
    if leads_within(links, real, next, end, steps.count) { leads_to(links, real, start, end) }
  } by {
    prove leads_within(links, real, start, end, Steps { count: steps.count + 1 }.count)
  }
}
