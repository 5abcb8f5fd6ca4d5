// The editor's list of preferred headings, which is the only thing that joins two headings.
import ./headings { Heading, describe }
import ./source { Mistake, Place, Unreadable }

pub data Replacement { by: Heading, place: Place } where by.size > 0

pub type Variants = Map<Heading, Replacement>

pub type Preferred {
  pub readonly chosen: Map<Heading, Place> = Map(),
  pub readonly variants: Variants = Map(),
}
  // No preferred heading is a variant, or is under one.
  claim every _, listed in @variants { not starts_with_variant(listed.by, @variants) }

// The lines so far, which may yet contradict each other. `current` is the last preferred heading.
type Draft {
  chosen: Map<Heading, Place> = Map(),
  variants: Variants = Map(),
  current: Heading? = none,
}
  claim every _, listed in @variants { @chosen.has(listed.by) }
  claim if @current is some(heading) { @chosen.has(heading) }

pub fn Preferred.empty() -> Preferred { Preferred {} }

// Each line is "Preferred = Variant = Variant", and one that begins with "=" adds more variants.
pub fn read(file: Str, contents: [u8], edit mistakes: List<Mistake>) -> Preferred {
  var list = Draft {}
  for line in source.lines(file, contents, edit mistakes) {
    list.add_line(line) catch e { mistakes.push(Mistake { place: line.place, why: e.why }) }
  }

  for heading, place in list.chosen {
    if find_variant(heading, list.variants) is some(size) {
      variant = heading[..size]
      listed = list.variants[variant].place.line
      why = "\"{describe(variant)}\" is a variant on line {listed}, so it can't be preferred too"
      mistakes.push(Mistake { place, why })
    }
  }

  if not mistakes.is_empty() { return Preferred {} }
  Preferred { chosen: list.chosen, variants: list.variants }
}

fn Draft.add_line(edit self, line: source.Line) {
  headings.check_braces(line.text)
  pieces = headings.split_unbraced(line.text, "=")
  if not pieces[0].is_empty() {
    heading = headings.parse(pieces[0])
    @chosen[heading] = line.place
    @current = heading
  }

  by = @current else fail Unreadable { why: "there's no preferred heading above this line" }
  for piece in pieces[1..] {
    variant = headings.parse(piece)
    if @variants.get(variant) is some(earlier) and earlier.by != by {
      fail Unreadable {
        why: "\"{describe(variant)}\" is already a variant of \"{describe(earlier.by)}\"",
      }
    }

    @variants[variant] = Replacement { by, place: line.place }
  }
}

// Returns the line of the list that would join these two.
pub fn line_joining(by: Heading, variant: Heading) -> Text {
  [by, variant].map(heading => heading.map(name => protected(name)).join(" -- ")).join(" = ")
}

fn protected(name: Str) -> Text {
  reads_back = (headings.parse(name) == [name]) catch _ { false }
  is_plain = reads_back and not name.has('=') and not name.starts_with("#")
  if is_plain { name } else { "\{{name}}" }
}

// True if the editor listed this heading as a variant, or one that it's under.
pub spec fn starts_with_variant(heading: [Text], variants: Variants) -> Bool {
  any size in 1..=heading.size { variants.has(heading[..size]) }
}

// True if the longest start of `heading` that's a variant has this size.
pub spec fn has_variant_at(heading: Heading, size: Int, variants: Variants) -> Bool {
  1 <= size <= heading.size
    and variants.has(heading[..size])
    and every longer in size + 1..=heading.size { not variants.has(heading[..longer]) }
}

fn find_variant(heading: Heading, variants: Variants) -> Size? {
  claim (result is not none) == starts_with_variant(heading, variants)
  claim if result is some(size) { has_variant_at(heading, size, variants) }

  for size in reverse 1..heading.size + 1 {
    if variants.has(heading[..size]) { return size }
  }

  none
}

// `variants` are the listed ones that led to `heading`.
pub data Renaming { heading: Heading, variants: List<Heading> }

// Subentries move with their heading, and may then be variants themselves. That ends, because no
// preferred heading is under a variant, so each later match uses up more of the original.
pub fn Preferred.rename(self, heading: Heading) -> Renaming {
  // A heading that the editor didn't list stays as it is.
  claim if not starts_with_variant(heading, @variants) { result.heading == heading }

  // One that's listed becomes its preferred heading.
  claim if heading.size > 0 and @variants.get(heading) is some(listed) {
    result.heading == listed.by
  }

  // A subentry of one moves with it, unless the list renames it again there.
  claim every size in 1..=heading.size {
    if has_variant_at(heading, size, @variants) {
      moved = @variants[heading[..size]].by + heading[size..]
      starts_with_variant(moved, @variants) or result.heading == moved
    }
  }

  // No variant is left.
  claim not starts_with_variant(result.heading, @variants)

  claim if heading.size > 0 { result.heading.size > 0 }

  var current = heading, variants = List<Heading>()
  while find_variant(current, @variants) is some(size) {
    invariant every first in 1..=heading.size {
      if has_variant_at(heading, first, @variants) {
        moved = @variants[heading[..first]].by + heading[first..]
        starts_with_variant(moved, @variants) or current == heading or current == moved
      }
    }

    variants.push(current[..size])
    current = @variants[current[..size]].by + current[size..]
  }

  Renaming { heading: current, variants }
}
