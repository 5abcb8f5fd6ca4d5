// Headings, how they're written and the order in which they're filed.
part proofs/headings

import text_search
import unicode
import ./source { Unreadable }

// A main heading's name, followed by that of each subentry on the way down.
pub type Heading = List<Text>

pub fn describe(heading: Heading) -> Text { heading.join(" -- ") }

// A letter by itself may only mark its part of the alphabet.
pub fn is_letter(name: Str) -> Bool { name.char_count() == 1 and name.chars.all(unicode.is_letter) }

// True if `inner` is `outer`, or a subentry of it at any depth.
pub spec fn is_within(inner: [Text], outer: [Text]) -> Bool {
  outer.size > 0 and outer.is_prefix_of(inner)
}

// Returns the headings, and all those that they're under.
pub fn with_parents(all: [Heading]) -> Set<Heading> {
  claim every heading: Heading {
    result.has(heading) == all.any(whole => is_within(whole, heading))
  }

  var found = Set<Heading>()
  for heading in all {
    for size in 1..=heading.size { found.add(heading[..size]) }
  }

  found
}

// Text in braces is part of a name, whatever it looks like. This blanks it out and keeps its size,
// so that a position that's found in the result holds for `text` too.
pub fn hide_braced(text: Str) -> Text {
  if not text.has('{') { return text }
  var hidden = "", is_inside = false
  for c in text.chars {
    if c == '{' { is_inside = true }
    if is_inside { hidden.add("_".repeat(c.utf8_size())) } else { hidden.push_char(c) }
    if c == '}' { is_inside = false }
  }

  hidden
}

// Splits `text` at each separator that isn't in braces.
pub fn split_unbraced(text: Str, separator: Str) -> List<Text> {
  var pieces = List<Text>(), start = 0
  hidden = hide_braced(text)
  for piece in hidden.split_text(separator) {
    pieces.push(text[start..start + piece.size].trim())
    start += piece.size + separator.size
  }

  pieces
}

pub fn check_braces(text: Str) {
  braces = text.bytes.filter(byte => byte is '{' | '}')
  if braces != "\{}".repeat(braces.size / 2).bytes {
    fail Unreadable { why: "the braces don't come in pairs" }
  }
}

pub const loose_punctuation = ascii_set(" ,;:")

// Reads "Mills" or "Mills -- grist".
pub fn parse(text: Str) -> Heading {
  var heading = List<Text>()
  for piece in split_unbraced(text.replace(" — ", " -- "), " -- ") {
    unbraced = piece.trim_chars(loose_punctuation).replace("\{", "").replace("}", "")
    if unbraced.is_blank() { fail Unreadable { why: "a heading is missing" } }
    heading.push(unbraced.words().list().join(" "))
  }

  heading
}

// `follows_comma` is also true after an opening parenthesis.
pub data Word { text: Text, follows_comma: Bool }

// Returns a name's runs of letters and of digits, in lower case and without accents. An apostrophe
// doesn't end a word.
pub fn words(name: Str) -> List<Word> {
  var found = List<Word>(), follows_comma = false, previous = ' '
  folded = text_search.fold(name)
  for c in folded.chars {
    if c is '\'' | '’' { continue }
    if not is_in_word(c) {
      if c is ',' | '(' { follows_comma = true }
    } else if is_in_word(previous) and previous.is_digit() == c.is_digit() {
      found[found.size - 1].text.push_char(c)
    } else {
      found.push(Word { text: "{c}", follows_comma })
      follows_comma = false
    }

    previous = c
  }

  found
}

fn is_in_word(c: Char) -> Bool { c.is_digit() or unicode.is_letter(c) }

pub fn Word.is_number(self) -> Bool { @text[0].is_digit() }

type FilingKey = List<(Bool, Bool, Int, Text)>

// Words are filed one by one. One that follows a comma comes first, which keeps "Smith, John" ahead
// of "Smith Brothers". Numbers come before letters, and a shorter number is a smaller one.
fn filing_key(name: Str) -> FilingKey {
  var key: FilingKey = []
  for at, word in words(name) {
    is_plain = at == 0 or not word.follows_comma
    digits = word.text.trim_start_chars("0")
    key.push(
      if word.is_number() {
        (is_plain, false, digits.size, digits)
      } else {
        (is_plain, true, 0, word.text)
      }
    )
  }

  key
}

// A heading comes just before its own subentries. Names that file alike go by their exact text.
pub fn in_filing_order(all: [Heading]) -> List<Heading> {
  claim is_permutation(result, all)
  claim keeps_families_together(result)

  var filed = all.map(heading => (keys_of(heading), heading))
  spec unsorted = filed
  prove unsorted.map(pair => pair.1) == all
  sort_by_keys(edit filed)
  proof sorting_keeps_families_together(filed)
  filed.map(pair => pair.1)
}

// True if no heading comes after a subentry of its own, and nothing else comes between the two.
pub spec fn keeps_families_together(order: [Heading]) -> Bool {
  every outer in 0..order.size {
    every inner in 0..order.size {
      if order[outer].size < order[inner].size and order[outer].is_prefix_of(order[inner]) {
        outer < inner
          and every between in outer..inner { order[outer].is_prefix_of(order[between]) }
      }
    }
  }
}

type Keys = List<(FilingKey, Text)>

spec fn are_keys_of(keys: Keys, heading: Heading) -> Bool {
  keys.size == heading.size and every at in 0..keys.size {
    keys[at].1 == heading[at] and keys[at].0 == filing_key(heading[at])
  }
}

fn keys_of(heading: Heading) -> Keys {
  claim are_keys_of(result, heading)

  heading.map(name => (filing_key(name), name))
}

fn sort_by_keys(edit filed: List<(Keys, Heading)>) {
  claim is_permutation(filed, old filed)
  claim every later in 0..filed.size {
    every earlier in 0..later { not (filed[later].0 < filed[earlier].0) }
  }

  filed.sort()
}
