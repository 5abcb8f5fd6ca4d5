// The editor's list of the marks that volunteers put on pages, as in "14 (photo)" and "31n".
import unicode
import ./see_words
import ./source { Mistake, Unreadable }

// A printed mark ends at a comma or a closing parenthesis.
pub type Name = Text where not it.has(',') and not it.has(')')

// `name` is what's printed, and `rank` puts the marks in the list's order.
pub data Mark { rank: Size, name: Name }

// Each spelling is kept as `key_of` gives it.
pub type Marks { by_spelling: Map<Text, Mark> = Map() }

pub fn Marks.empty() -> Marks { Marks {} }

pub fn Marks.is_empty(self) -> Bool { @by_spelling.is_empty() }

fn key_of(spelling: Str) -> Text { unicode.fold_full(spelling.trim().trim_suffix(".")) }

pub fn Marks.find(self, spelling: Str) -> Mark? { @by_spelling.get(key_of(spelling)) }

// True if a listed spelling has these words, and then more.
pub fn Marks.has_longer(self, words: Str) -> Bool {
  start = "{key_of(words)} "
  @by_spelling.any((spelling, _) => spelling.starts_with(start))
}

// Reads all that follows a page: one bare mark, or several in parentheses. This is none unless each
// of them is listed.
pub fn Marks.parse(self, text: Str) -> List<Mark>? {
  claim if result is some(found) { not found.is_empty() }

  some(inside) =
    text.trim().trim_suffix(".").strip_prefix("(")?.strip_suffix(")") else return [try @find(text)]
  var found = List<Mark>()
  for spelling in inside.split(',') { found.push_unique(try @find(spelling)) }
  found
}

// Returns `text` without the listed marks that follow its last number, and those marks.
pub fn Marks.split_final(self, text: Str) -> (Str, List<Mark>) {
  if @is_empty() { return (text, []) }
  (numbered, after) = unicode.split_suffix_where(text, c => not c.is_digit())
  if not numbered.is_empty() and @parse(after) is some(found) {
    (numbered, found)
  } else {
    (text, [])
  }
}

// Returns what follows a listed mark that begins `text`. Parentheses count if any mark in them is
// listed, so that the others are refused and not taken for part of a heading.
pub fn Marks.skip(self, text: Str) -> Str? {
  if text.strip_prefix("(") is some(opened) {
    (inside, after) = opened.cut(')')
    if not inside.split(',').any(spelling => @find(spelling) is not none) { return none }
    return after else ""
  }

  (words, _) = unicode.split_prefix_where(text, is_in_words)
  spelling = if see_words.find_among_words(words) is some(at) {
    words[..at].trim_suffix(" ")
  } else {
    words
  }

  size = if text.starts_with("*") { 1 } else { spelling.size }
  if @find(text[..size]) is none { none } else { text[size..] }
}

pub fn is_in_words(c: Char) -> Bool { c == ' ' or unicode.is_letter(c) }

// Each line is "mark = spelling = spelling", and one that begins with "=" adds more spellings.
pub fn read(file: Str, contents: [u8], edit mistakes: List<Mistake>) -> Marks {
  var list = Marks {}, current: Mark? = none
  for line in source.lines(file, contents, edit mistakes) {
    list.add_line(line.text, edit current) catch e {
      mistakes.push(Mistake { place: line.place, why: e.why })
    }
  }

  list
}

fn Marks.add_line(edit self, text: Str, edit current: Mark?) {
  spellings = text.split('=').map(piece => piece.trim())
  name = spellings[0]
  if not name.is_empty() {
    check_spelling(name)
    current = Mark { rank: @find(name)?.rank else @by_spelling.size, name }
  }

  mark = current else fail Unreadable { why: "there's no mark above this line" }
  for spelling in spellings[if name.is_empty() { 1 } else { 0 }..] {
    check_spelling(spelling)
    if @find(spelling) is some(earlier) and earlier != mark {
      fail Unreadable { why: "\"{spelling}\" is already a spelling of \"{earlier.name}\"" }
    }

    @by_spelling[key_of(spelling)] = mark
  }
}

fn check_spelling(spelling: Str) {
  if spelling.is_empty() { fail Unreadable { why: "a spelling is missing" } }
  words = spelling.trim_suffix(".").split(' ').list()
  are_letters = words.all(word => not word.is_empty() and word.chars.all(unicode.is_letter))
  if not are_letters and words != ["*"] {
    fail Unreadable { why: "\"{spelling}\" isn't * or words of letters, so it can't be a mark" }
  }

  if see_words.find_among_words(spelling.trim_suffix(".")) is not none {
    fail Unreadable { why: "\"{spelling}\" has the word \"see\", which begins a reference" }
  }
}
