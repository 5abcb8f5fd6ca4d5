// Tells from a file's contents whether it's a yearly file, or one that an earlier run wrote.
import ./citations { parse_number }
import ./marks { Marks }
import ./page_search
import ./report
import ./source
import ./titles
import ./volumes

// True if the file begins with a volume's title, whatever mistakes it has. A title that has to be
// retyped, such as "Volume XII", counts if the file cites pages as a volunteer does.
pub fn is_yearly_file(contents: [u8]) -> Bool {
  first = source.find_legible_line(contents, _ => true) else return false
  if titles.volume_number(first, Marks.empty()) is not none { return true }
  (titles.starts_like_title(first) or titles.names_volume(first))
    and not page_search.has_issue_and_page(first)
    and source.find_legible_line(contents, text => is_volunteers(text)) is not none
}

// An index cites "2.1:14", and never "1:14".
fn is_volunteers(text: Str) -> Bool {
  volumes.gives_issues_pages(text) or text.split_in(ascii_set(" ,;")).any(word => {
    page_search.starts_with_issue_and_page(word) and parse_number(word.cut(':').0) is not none
  })
}

// True of a blank file, an index or a report, none of which has anything that somebody typed.
pub fn is_replaceable(contents: [u8]) -> Bool {
  text = contents.utf8() else return false
  unified = text.trim_prefix("\u{feff}").replace("\r\n", "\n").replace("\r", "\n")
  lines = unified.lines()
  lines.all(line => line.is_blank()) or is_index(lines) or is_report(lines)
}

// Every index cites a page, and a heading with no pages has a reference or a subentry.
fn is_index(lines: [Str]) -> Bool {
  for at, line in lines {
    has_subentry = lines.get(at + 1) is some(next) and next.trim_start().starts_with("- ")
    if not (line.is_blank() or cites_page(line) or line.contains(", see ") or has_subentry) {
      return false
    }
  }

  lines.any(line => cites_page(line))
}

// True of "Mills, 2.1:14", which only an index has.
fn cites_page(line: Str) -> Bool {
  line.split_text(", ").any(piece => {
    (before, some(page)) = piece.cut(':') else return false
    (volume, some(issue)) = before.cut('.') else return false
    parse_number(volume) is not none
      and parse_number(issue) is not none
      and page.get(0) is some('0'..='9')
  })
}

// The counts have to be right, since a preferred list may have begun as a copy of the report. One
// that was saved from standard error may end with the program's last message.
fn is_report(lines: [Str]) -> Bool {
  size = lines.size
    - if lines.last() is some(last) and last.starts_with("cumindex: ") { 1 } else { 0 }
  section_titles = report.titles()
  lines[..size].split_where(line => line.is_blank()).all(section => {
    section.is_empty() or section_titles.any(title => section[0] == "{title} ({section.size - 1}):")
  })
}
