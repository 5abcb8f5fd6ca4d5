// Recognizes the words that begin a reference. They can be in capitals or small letters.
import unicode
import ./headings { hide_braced }
import ./source

pub type Kind = see | see_also

// Either of these can be followed by "also", and then by "under".
table Opening | words: Str {
  see         | "see"
  also_see    | "also see"
}

const before_words = ascii_set(" ,;:.([")
const after_words = ascii_set(" ,:")

// This is asked at every byte of an entry, and most of them fail the first test.
inline fn opening_at(text: Str, at: Size) -> Opening? {
  if text[at] is not 's' | 'S' | 'a' | 'A' { return none }
  if has_words_at(text, at, Opening.see.words) { return :see }
  if has_words_at(text, at, Opening.also_see.words) { :also_see } else { none }
}

fn has_words_at(text: Str, at: Size, words: Str) -> Bool {
  rest = text.bytes[at..]
  rest.first_items(words.size).equals_no_case_ascii(words)
    and after_words.has(rest.get(words.size) else ' ')
}

fn skip_words(text: Str, at: Size, words: Str) -> Size {
  if has_words_at(text, at, words) { at + words.size } else { at }
}

// Where "see", "see also", "also see" or "see under" is in an entry.
pub data See { start: Size, end: Size, kind: Kind }

pub fn find_see(text: Str) -> See? {
  hidden = hide_braced(text)
  for start in 0..hidden.size {
    opening = opening_at(hidden, start) else continue
    if ends_in_word(hidden[..start]) or (opening == :see and is_name(hidden, start)) { continue }

    after_opening = start + opening.words.size
    after_also = skip_words(hidden, after_opening, " also")
    kind: Kind = if opening == :also_see or after_also > after_opening { :see_also } else { :see }
    return See { start, end: skip_words(hidden, after_also, " under"), kind }
  }

  none
}

// A hyphen doesn't end a word, as in "Must-see".
fn ends_in_word(text: Str) -> Bool {
  (stem, dashes) = unicode.split_suffix_where(text, source.is_dash)
  dashes is "" | "-" | "–" and stem.bytes.last() is some(last) and not before_words.has(last)
}

// True if the "see" at `start` is like that of "See, Thomas" or "Holy See".
fn is_name(text: Str, start: Size) -> Bool {
  match text.get(start + Opening.see.words.size) {
    some(next) => next == ','
    none => text[start] == 'S' and ends_in_word(text[..start].trim_end())
  }
}

// Splits before each "see" or "also see" that follows a period. A plain "see" needs a space after
// it.
pub fn sentences(text: Str) -> List<Text> {
  var found = List<Text>(), start = 0
  hidden = hide_braced(text)
  for at in 0..hidden.size {
    if not hidden.bytes[..at].ends_with(". ") { continue }
    opening = opening_at(hidden, at) else continue
    if opening == :also_see or hidden.get(at + opening.words.size) == ' ' {
      found.push(text[start..at].trim_suffix(" "))
      start = at
    }
  }

  found.push(text[start..])
  found
}

// Returns where the first "see" or "also see" begins, in text that has only words and spaces.
// Unlike `find_see`, this takes no "See" for a name.
pub fn find_among_words(words: Str) -> Size? {
  for at in 0..words.size {
    if (at == 0 or words[at - 1] == ' ') and opening_at(words, at) is not none { return at }
  }

  none
}

// True if a line break after `open` comes between "see" and "also", in either order.
pub fn splits_see_also(open: Str, next: Str) -> Bool {
  if not ["see", "also"].any(word => has_words_at(next, 0, word)) { return false }

  last = open.cut_last(' ').1 else open
  find_see("{last} {next}") is some(see)
    and see.kind == :see_also
    and see.start < last.size < see.end
}
