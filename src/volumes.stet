// Reads the yearly files, each of which says which volume it indexes.
import ./citations { Volume }
import ./doubts
import ./entries { Entry }
import ./line_ends
import ./margins
import ./marks { Marks }
import ./outline
import ./pages { Issue, Number, Run }
import ./source { Line, Mistake, Place, Unreadable }
import ./titles { volume_number }

// All that's been read so far. `volumes` has the place where each one begins, and `marks` has
// those that may follow a page in any of them.
pub data Shelf {
  marks: Marks = Marks.empty(),
  volumes: Map<Number, Place> = Map(),
  entries: List<Entry> = [],
}

// A file may hold several volumes, one after another.
pub fn Shelf.add_file(edit self, file: Str, contents: [u8], edit mistakes: List<Mistake>) {
  lines = source.lines(file, contents, edit mistakes)
  if lines.is_empty() or volume_number(lines[0].text, @marks) is none {
    mistakes.push(Mistake {
      place: lines.first()?.place else Place { file, line: 1 },
      why: "the file has to begin with its volume, as in \"Volume 12\"",
    })

    return
  }

  var start = 0
  while lines.get(start) is some(title) and volume_number(title.text, @marks) is some(number) {
    rest = lines[start + 1..]
    size = rest.find_where(line => volume_number(line.text, @marks) is not none) else rest.size
    found = @read_volume(number, title.place, rest[..size], edit mistakes)
    ends_in_reference = found.last() is some(last) and not last.references.is_empty()
    if ends_in_reference
        and rest.get(size) is some(next)
        and refuses_title(next, rest[..size], title) {
      mistakes.push(Mistake { place: next.place, why: doubts.title_or_reference })
    }

    @entries.append(found)
    start += 1 + size
  }
}

// Below a reference, a title may be the rest of it. One that's indented no more than the title
// before it is only laid out that way.
fn refuses_title(title: Line, above: [Line], earlier_title: Line) -> Bool {
  title.indent > max(earlier_title.indent, margins.margin_of(above))
    or (above.last() is some(line) and line_ends.reference_runs_on(line.text, title.text))
}

fn Shelf.read_volume(
  edit self,
  number: Number,
  place: Place,
  lines: [Line],
  edit mistakes: List<Mistake>,
) -> List<Entry> {
  // A title that was copied from last year's file would send readers to the wrong volume.
  if @volumes.get(number) is some(earlier) {
    mistakes.push(Mistake { place, why: "volume {number} also begins at {earlier.describe()}" })
  }

  @volumes[number] = place
  var volume = Volume { number, marks: copy @marks }
  issue_count = lines.find_where(line => not is_issue_line(line.text)) else lines.size
  for line in lines[..issue_count] {
    add_issue(edit volume, line.text) catch e {
      mistakes.push(Mistake { place: line.place, why: e.why })
    }
  }

  misplaced = lines[issue_count..].filter(line => gives_issues_pages(line.text))
  for line in misplaced {
    why = "a volume's issues have to be listed just below its title"
    mistakes.push(Mistake { place: line.place, why })
  }

  // Without an issue, every entry that cites it would be reported too.
  if volume.issues.size < issue_count or not misplaced.is_empty() { return [] }

  outline.read(lines[issue_count..], volume, edit mistakes)
}

fn is_issue_line(text: Str) -> Bool {
  text.lower_ascii().strip_prefix("issue ") is some(rest) and rest.get(0) is some('0'..='9')
}

// False of an entry such as "Issue 2 (school levy), 1:4".
pub fn gives_issues_pages(text: Str) -> Bool {
  is_issue_line(text) and text.lower_ascii().cut_text("pages ").1?.get(0) is some('0'..='9')
}

// Reads "Issue 2: pages 25-48".
fn add_issue(edit volume: Volume, text: Str) {
  malformed = Unreadable { why: "expected an issue's pages, as in \"Issue 2: pages 25-48\"" }
  lower = text.lower_ascii()
  (before, some(after)) = lower.trim_prefix("issue ").cut_text(": pages ") else fail malformed
  number = citations.parse_number(before) else fail malformed
  range = citations.parse_range(after)

  for other in volume.issues {
    if other.issue.number == number { fail Unreadable { why: "issue {number} is listed twice" } }
    if other.first <= range.last and range.first <= other.last {
      fail Unreadable {
        why: "issue {other.issue.number} has some of these pages too, so list no issues and cite ISSUE:PAGE",
      }
    }
  }

  issue = Issue { volume: volume.number, number }
  volume.issues.push(Run { issue, first: range.first, last: range.last })
}
