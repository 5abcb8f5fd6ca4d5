// Why sorting by keys puts each subentry under its own heading.
part of headings

proof fn sorting_keeps_families_together(filed: [(Keys, Heading)]) {
  require every pair in filed { are_keys_of(pair.0, pair.1) }
  require every later in 0..filed.size {
    every earlier in 0..later { not (filed[later].0 < filed[earlier].0) }
  }

  claim keeps_families_together(filed.map(pair => pair.1))

  prove every outer in 0..filed.size {
    every inner in 0..filed.size {
      if filed[outer].1.size < filed[inner].1.size and filed[outer].1.is_prefix_of(filed[inner].1) {
        outer < inner
          and every between in outer..inner { filed[outer].1.is_prefix_of(filed[between].1) }
      }
    }
  } by {
    // A subentry's keys start with its heading's.
    keys_start_alike(filed[outer].0, filed[outer].1, filed[inner].0, filed[inner].1)

    // So it sorts after the heading.
    start_sorts_first(filed[outer].0, filed[inner].0)

    // And whatever sorts between the two starts with those keys too.
    prove every between in outer..inner { filed[outer].1.is_prefix_of(filed[between].1) } by {
      start_is_shared_between(filed[outer].0, filed[between].0, filed[inner].0)
      keys_start_alike(filed[outer].0, filed[outer].1, filed[between].0, filed[between].1)
    }
  }
}

proof fn keys_start_alike(outer_keys: Keys, outer: Heading, inner_keys: Keys, inner: Heading) {
  require are_keys_of(outer_keys, outer), are_keys_of(inner_keys, inner)
  claim outer_keys.is_prefix_of(inner_keys) == outer.is_prefix_of(inner)
}

proof fn start_sorts_first(start: Keys, whole: Keys) {
  claim if start.is_prefix_of(whole) and start.size < whole.size { start < whole }
}

proof fn start_is_shared_between(start: Keys, between: Keys, whole: Keys) {
  claim if start.is_prefix_of(whole) and not (between < start) and not (whole < between) {
    start.is_prefix_of(between)
  }
}
