// Tells a period that ends a sentence, as in "Dams. See Mills.", from one that's part of a name, as
// in "see Acme Co.". Only the other entries can say which it is.
import unicode
import ./entries { Entry }
import ./headings { Heading }
import ./preferred { Preferred }

pub fn settle(edit all: List<Entry>, list: Preferred) {
  // No entry is lost, and no page changes.
  claim all.size == (old all).size
    and every at in 0..all.size { all[at].runs == (old all)[at].runs }

  certain = certain_names(all, list)
  for edit entry in all {
    entry.heading = settled(entry.heading, certain)
    for edit reference in entry.references { reference.target = settled(reference.target, certain) }
  }
}

// Returns the names that were written somewhere other than next to a "see".
fn certain_names(all: [Entry], list: Preferred) -> Set<Text> {
  var names = Set<Text>()
  for entry in all {
    last = entry.heading.size - 1
    names.extend(entry.heading[min(entry.inherited, last)..last])
    if entry.references.is_empty() or not entry.runs.is_empty() { names.add(entry.heading[last]) }
  }

  for heading, _ in list.chosen { names.extend(heading) }
  for heading, _ in list.variants { names.extend(heading) }
  names
}

fn settled(heading: Heading, certain: Set<Text>) -> Heading {
  heading.map(name => {
    some(stem) = name.strip_suffix(".")?.trim_end() else return name
    if stem.is_empty() { return name }
    is_part_of_name = certain.has(name) or (not certain.has(stem) and looks_abbreviated(stem))
    if is_part_of_name { name } else { "{stem}" }
  })
}

const abbreviations: List<Text> = ["ave", "bros", "capt", "col", "gen", "inc", "mrs", "rev"]

fn looks_abbreviated(stem: Str) -> Bool {
  word = stem.cut_last(' ').1 else stem
  if word.has('.') or abbreviations.has(word.lower_ascii()) { return true }
  match word.char_list() {
    [initial] => unicode.is_letter(initial)
    [first, second] => unicode.is_upper(first) and unicode.is_lower(second)  // "Co", but not "II"
    else => false
  }
}
