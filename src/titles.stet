// Tells which text may have been meant as a volume's title, though it can't be read as one.
import ./citations
import ./headings { Word, hide_braced }

pub fn starts_like_title(text: Str) -> Bool {
  ["volume ", "vol ", "vol."].any(start => text.lower_ascii().starts_with(start))
}

// True if "Volume" or "Vol." comes before a number, outside braces.
pub fn names_volume(text: Str, roman_too: Bool = true) -> Bool {
  words = headings.words(hide_braced(text).lower_ascii().replace("vol.", "volume "))
    .filter(word => word.text != "no")
  for at in 1..words.size {
    is_number = words[at].is_number() or (roman_too and is_roman(words[at]))
    if is_number and words[at - 1].text == "volume" { return true }
  }

  false
}

fn is_roman(word: Word) -> Bool { word.text.chars.all(c => c is 'i' | 'v' | 'x' | 'l') }

// True of "1986", "1986-87" and "1986 to 1987", without braces.
pub fn is_only_years(text: Str) -> Bool {
  numbers = headings.words(text.replace(" to ", "-"))
  not text.has('{')
    and 1 <= numbers.size <= 2
    and numbers.all(word => word.is_number())
    and numbers[0].text.to_int() is some(first)
    and citations.is_year(first)
}
