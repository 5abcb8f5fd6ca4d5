// Tells what an earlier run wrote from what somebody typed, so that only the first is replaced.
import ./citations { parse_number }
import ./report

pub fn is_replaceable(contents: [u8]) -> Bool {
  text = contents.utf8() else return false
  unified = text.trim_prefix("\u{feff}").replace("\r\n", "\n").replace("\r", "\n")
  lines = unified.lines()
  lines.all(line => line.is_blank()) or is_index(lines) or is_report(lines)
}

// Every index cites a page, and a heading with no pages has a reference or a subentry.
fn is_index(lines: [Str]) -> Bool {
  for at, line in lines {
    has_subentry = lines.get(at + 1) is some(next) and next.trim_start().starts_with("- ")
    if not (line.is_blank() or cites_page(line) or line.contains(", see ") or has_subentry) {
      return false
    }
  }

  lines.any(line => cites_page(line))
}

// True of "Mills, 2.1:14", which only an index has.
fn cites_page(line: Str) -> Bool {
  line.split_text(", ").any(piece => {
    (before, some(page)) = piece.cut(':') else return false
    (volume, some(issue)) = before.cut('.') else return false
    parse_number(volume) is not none
      and parse_number(issue) is not none
      and page.get(0) is some('0'..='9')
  })
}

// The counts have to be right, since a preferred list may have begun as a copy of the report. One
// that was saved from standard error may end with the program's last message.
fn is_report(lines: [Str]) -> Bool {
  size = lines.size
    - if lines.last() is some(last) and last.starts_with("cumindex: ") { 1 } else { 0 }
  titles = report.titles()
  lines[..size].split_where(line => line.is_blank()).all(section => {
    section.is_empty() or titles.any(title => section[0] == "{title} ({section.size - 1}):")
  })
}
