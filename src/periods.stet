// Tells a period that ends a sentence, as in "Dams. See Mills.", from one that's part of a name, as
// in "see Acme Co.". Only the other entries can say which it is.
import unicode
import ./entries { Entry }
import ./headings { Heading }
import ./preferred { Preferred }

// True if `after` is `before`, or is that without a final period and any spaces in front of it.
pub spec fn is_same_name(before: [u8], after: [u8]) -> Bool {
  after == before
    or (after.size > 0 and before.ends_with(".") and after == before[..before.size - 1].trim_end())
}

pub spec fn is_same_heading(before: Heading, after: Heading) -> Bool {
  after.size == before.size and every at, name in before { is_same_name(name, after[at]) }
}

// True if nothing has changed but the final periods of names.
pub spec fn is_same_entry(before: Entry, after: Entry) -> Bool {
  after.place == before.place
    and after.inherited == before.inherited
    and after.has_own_period == before.has_own_period
    and after.runs == before.runs
    and is_same_heading(before.heading, after.heading)
    and after.references.size == before.references.size
    and every at, reference in before.references {
      after.references[at].kind == reference.kind
        and is_same_heading(reference.target, after.references[at].target)
    }
}

// True if the name at this depth is on the entry's own line, and pages or a period that's plainly
// the name's come after it.
pub spec fn is_plain_name(entry: Entry, depth: Int) -> Bool {
  (not entry.runs.is_empty() or entry.has_own_period)
    and min(entry.inherited, entry.heading.size - 1) <= depth
}

pub fn settle(edit all: List<Entry>, list: Preferred) {
  // No entry, page or reference is lost, and a name loses nothing but a final period.
  claim all.size == (old all).size and every at, entry in old all { is_same_entry(entry, all[at]) }

  // The names on a line that has pages, or a period of its own, don't change at all.
  claim every at, entry in old all {
    every depth, name in entry.heading {
      if is_plain_name(entry, depth) { all[at].heading[depth] == name }
    }
  }

  // A name is settled alike in every heading, so subentries stay under theirs.
  claim every at, entry in old all {
    every other_at, other in old all {
      every depth in 0..min(entry.heading.size, other.heading.size) {
        if entry.heading[depth] == other.heading[depth] {
          all[at].heading[depth] == all[other_at].heading[depth]
        }
      }
    }
  }

  certain = certain_names(all, list)
  for edit entry in all { settle_entry(edit entry, certain) }
}

spec fn is_settled_from(before: Entry, after: Entry, certain: Set<Text>) -> Bool {
  is_same_entry(before, after) and every depth, name in before.heading {
    after.heading[depth] == settled_name(name, certain)
      and (not certain.has(name) or after.heading[depth] == name)
  }
}

fn settle_entry(edit entry: Entry, certain: Set<Text>) {
  claim is_settled_from(old entry, entry, certain)

  entry.heading = settled(entry.heading, certain)
  for edit reference in entry.references { reference.target = settled(reference.target, certain) }
}

// Returns the names that were written somewhere other than next to a "see".
fn certain_names(all: [Entry], list: Preferred) -> Set<Text> {
  claim every entry in all {
    every depth, name in entry.heading {
      if is_plain_name(entry, depth) { result.has(name) }
    }
  }

  var names = Set<Text>()
  for entry in all {
    last = entry.heading.size - 1
    names.extend(entry.heading[min(entry.inherited, last)..last])
    if entry.references.is_empty() or not entry.runs.is_empty() or entry.has_own_period {
      names.add(entry.heading[last])
    }
  }

  for heading, _ in list.chosen { names.extend(heading) }
  for heading, _ in list.variants { names.extend(heading) }
  names
}

fn settled(heading: Heading, certain: Set<Text>) -> Heading {
  heading.map(name => settled_name(name, certain))
}

fn settled_name(name: Text, certain: Set<Text>) -> Text {
  claim is_same_name(name, result)
  claim if certain.has(name) { result == name }

  some(stem) = name.strip_suffix(".")?.trim_end() else return name
  if stem.is_empty() { return name }
  is_part_of_name = certain.has(name) or (not certain.has(stem) and looks_abbreviated(stem))
  if is_part_of_name { name } else { "{stem}" }
}

const abbreviations: List<Text> = ["ave", "bros", "capt", "col", "gen", "inc", "mrs", "rev"]

fn looks_abbreviated(stem: Str) -> Bool {
  word = stem.cut_last(' ').1 else stem
  if word.has('.') or abbreviations.has(word.lower_ascii()) { return true }
  match word.char_list() {
    [initial] => unicode.is_letter(initial)
    [first, second] => unicode.is_upper(first) and unicode.is_lower(second)  // "Co", but not "II"
    else => false
  }
}
