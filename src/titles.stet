// Reads a volume's title, and tells which other text may have been meant as one.
import ./citations { Volume }
import ./headings { Word, hide_braced }
import ./marks { Marks }
import ./page_search
import ./pages { Number }
import ./see_words

// Reads "Volume 12", "Vol. 12 (1985-86)" or "Volume 12, 1985".
pub fn volume_number(text: Str, list: Marks) -> Number? {
  lower = text.lower_ascii()
  numbered = try (lower.strip_prefix("volume ") else lower.strip_prefix("vol."))
  (number, after) = numbered.trim().cut_in(ascii_set(" ,"))
  remark = (after else "").trim()
  is_years =
    remark.size >= 4 and remark.bytes[..4].all(byte => byte.is_digit()) and not remark.has(':')
  is_title = remark.is_empty() or is_years or (remark.starts_with("(") and remark.ends_with(")"))
  if not is_title { return none }
  volume = Volume { number: try citations.parse_number(number), marks: list }
  if cites_anything(text, volume) { none } else { volume.number }
}

// True of an entry about a volume, such as "Volume 2, 1986, 14". A title's remark can have numbers,
// as in "(nos. 1, 2)".
fn cites_anything(text: Str, volume: Volume) -> Bool {
  outside = text.split('(').map(part => part.cut(')').1 else part).join("")
  see_words.find_see(text) is not none
    or page_search.has_issue_and_page(text)
    or page_search.find_pages(outside, volume) is not none
}

pub fn starts_like_title(text: Str) -> Bool {
  ["volume ", "vol ", "vol."].any(start => text.lower_ascii().starts_with(start))
}

// True if "Volume" or "Vol." comes before a number, outside braces.
pub fn names_volume(text: Str, roman_too: Bool = true) -> Bool {
  words = headings.words(hide_braced(text).lower_ascii().replace("vol.", "volume "))
    .filter(word => word.text != "no")
  for at in 1..words.size {
    is_number = words[at].is_number() or (roman_too and is_roman(words[at]))
    if is_number and words[at - 1].text == "volume" { return true }
  }

  false
}

fn is_roman(word: Word) -> Bool { word.text.chars.all(c => c is 'i' | 'v' | 'x' | 'l') }

// True of "1986", "1986-87" and "1986 to 1987", without braces.
pub fn is_only_years(text: Str) -> Bool {
  numbers = headings.words(text.replace(" to ", "-"))
  not text.has('{')
    and 1 <= numbers.size <= 2
    and numbers.all(word => word.is_number())
    and numbers[0].text.to_int() is some(first)
    and citations.is_year(first)
}
