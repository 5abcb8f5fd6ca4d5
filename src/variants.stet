// Finds headings that look like variants of each other. It only suggests, and never joins them.
import ./headings { Heading, Word }

pub table Likeness | description: Str {
  same_letters     | "they differ in case, accents, spacing or punctuation"
  same_words       | "they differ in word order, plurals or abbreviations"
  fuller_name      | "one is a fuller form of the name"
  one_letter       | "they differ by one letter"
}

pub data Pair { first: Heading, second: Heading, likeness: Likeness }

// The forms in which a heading's last name is compared. `surname` is empty unless it has a comma.
data Forms {
  letters: List<Char>,
  standard_words: Text,
  numbers: Text,
  initials: Text,
  surname: Text,
  given_names: List<Text>,
}

// Compares headings that have the same parent. Pairs and their members keep the order of `all`.
pub fn find(all: [Heading]) -> List<Pair> {
  forms = all.map(heading => forms_of(heading[heading.size - 1]))

  // Comparing every two would be too slow, so only those that share a key are compared.
  var earlier = Map<(Heading, Text), List<Size>>(), found = List<(Size, Size, Likeness)>()
  for at, heading in all {
    var candidates = Set<Size>()
    for key in keys_of(forms[at]) {
      edit sharing = earlier.get_or_insert((copy heading[..heading.size - 1], key), [])
      candidates.extend(sharing)
      sharing.push(at)
    }

    for other in candidates {
      if compare(forms[other], forms[at]) is some(likeness) { found.push((other, at, likeness)) }
    }
  }

  found.sort_by(((first, second, _)) => (first, second))
  found.map(((first, second, likeness)) => Pair {
    first: all[first],
    second: all[second],
    likeness,
  })
}

fn compare(a: Forms, b: Forms) -> Likeness? {
  if a.letters == b.letters and a.numbers == b.numbers { return :same_letters }
  if a.standard_words == b.standard_words { return :same_words }
  if is_fuller_name(a, b) or is_fuller_name(b, a) { return :fuller_name }

  // "Class of 1901" isn't "Class of 1902", and "Smith, John A." isn't "Smith, John B.".
  is_misspelling = a.numbers == b.numbers
    and a.initials == b.initials
    and max(a.letters.size, b.letters.size) >= min_misspelled_size
    and differ_by_one(a.letters, b.letters)
  if is_misspelling { :one_letter } else { none }
}

// Too many shorter words are one letter apart.
const min_misspelled_size = 5

// Keys are cut here only to keep them small, since `compare` looks at the whole name.
const key_size = 32

// Any two names that `compare` finds alike have a key in common.
fn keys_of(forms: Forms) -> Set<Text> {
  var keys = Set<Text>()
  keys.add("words {forms.standard_words}")
  if forms.given_names.first() is some(given) {
    keys.add("name {forms.surname} {given.first_chars(1)}")
  }

  start = forms.letters.first_items(key_size)
  for omitted in 0..=start.size {
    var key = "letters {forms.numbers} "
    for at, letter in start {
      if at != omitted { key.push_char(letter) }
    }

    keys.add(key)
  }

  keys
}

// True if a letter was added, dropped or changed, or two neighbors were swapped.
fn differ_by_one(a: [Char], b: [Char]) -> Bool {
  if a.size < b.size { return differ_by_one(b, a) }
  var at = 0
  while at < b.size and a[at] == b[at] { at += 1 }
  if a.size > b.size { return a[at + 1..] == b[at..] }
  if at == a.size { return false }

  is_swap =
    at + 1 < a.size and a[at] == b[at + 1] and a[at + 1] == b[at] and a[at + 2..] == b[at + 2..]
  is_swap or a[at + 1..] == b[at + 1..]
}

// As "Smith, John A. (1820-1890)" is of "Smith, J." or "Smith, John".
fn is_fuller_name(full: Forms, short: Forms) -> Bool {
  if short.given_names.is_empty() or full.surname != short.surname { return false }
  if full.given_names.size < short.given_names.size { return false }
  for at, name in short.given_names {
    other = full.given_names[at]
    if not other.starts_with(name) and not name.starts_with(other) { return false }
  }

  true
}

fn forms_of(name: Str) -> Forms {
  words = headings.words(name)
  texts = words.map(word => word.text)
  comma = words.find_where(word => word.follows_comma) else words.size
  standard =
    texts.filter(text => text is not "the" | "and" | "of").map(text => singular(usual_form(text)))

  Forms {
    letters: texts.join("").char_list(),
    standard_words: if standard.is_empty() { name } else { standard.sorted().join(" ") },
    numbers: words.filter(word => word.is_number()).map(word => word.text).join(" "),
    initials: texts.filter(text => text.char_count() == 1).join(""),
    surname: texts[..comma].join(" "),
    given_names: texts[comma..].map(text => "{usual_form(text)}"),
  }
}

fn singular(word: Str) -> Text {
  if word.size <= 3 { return word }
  if word.strip_suffix("ies") is some(stem) { return "{stem}y" }
  if ["ches", "shes", "sses", "xes"].any(ending => word.ends_with(ending)) {
    return word.trim_suffix("es")
  }

  if word.ends_with("ss") { word } else { word.trim_suffix("s") }
}

fn usual_form(word: Str) -> Str {
  match word {
    "association" => "assn"
    "avenue" => "ave"
    "brothers" => "bros"
    "company" | "county" => "co"
    "fort" => "ft"
    "mount" => "mt"
    "road" => "rd"
    "saint" | "street" => "st"
    "chas" => "charles"
    "jas" => "james"
    "jno" => "john"
    "robt" => "robert"
    "thos" => "thomas"
    "wm" => "william"
    else => word
  }
}
