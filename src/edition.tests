// Compares the whole path from files to index with a slow model, which shares no code with it.
import ./file_kinds
import ./marks
import ./periods
import ./source { Mistake }
import ./volumes { Shelf }

// Plain sorting puts these in filing order.
table Main | text: Text {
  upper    | "DAMS"
  dams     | "Dams"
  dems     | "Dems"
  mills    | "Mills"
}

table Sub | text: Text {
  former  | "old"
  saw     | "saw"
}

// The depth is drawn by itself, since a list this far inside another is seldom long.
type Depth = Int where 0 <= it <= 3
data Name { main: Main, subs: [Sub; 3], depth: Depth }
type Names = List<Text>

fn Name.names(self) -> Names { [@main.text] + @subs[..@depth].map(sub => sub.text) }

fn full(names: [Text]) -> Text { names.join(" -- ") }

fn starts(names: [Text], start: [Text]) -> Bool { names.first_items(start.size) == start }

fn with_starts(names: Names) -> List<Names> {
  List.filled_by(names.size, last => copy names[..last + 1])
}

// Volume 1 has issues 1 and 2, which both have pages 8 to 13. Volume 2 numbers its pages straight
// through, with 8 to 10 in issue 1, and 11 to 13 in issue 2.
type Page = Int where 8 <= it <= 13
type OneOrTwo = Int where 1 <= it <= 2

// `names` are as they're printed. The sample list has photo before map.
table Marking | typed: Str       | names: List<Text> {
  plain       | ""               | []
  starred     | "*"              | ["photo"]
  bare        | " Maps"          | ["map"]
  shared      | " (map, illus.)" | ["photo", "map"]
}

type Fact =
  | cited(issue: OneOrTwo, from: Page, to: Page, marking: Marking)
  | referred(target: Name, is_also: Bool, wraps: Bool)

data Statement { volume: OneOrTwo, name: Name, fact: Fact }
type Statements = List<Statement> where it.size <= 24

fn Statement.typed_fact(self) -> Text {
  match @fact {
    :cited(issue, from, to, marking) => {
      (first, last) = (min(from, to), max(from, to))
      ending = if first == last { "" } else if first >= 10 { "-{last % 10}" } else { "-{last}" }
      "{if @volume == 1 { "{issue}:" } else { "" }}{first}{ending}{marking.typed}"
    }
    :referred(target, is_also, wraps) => "see{if is_also { " also" } else { "" }}{if wraps { "\n     " } else { "" }} {full(target.names())}"
  }
}

// How a volunteer types a subentry.
type Style = indents | dashes | one_line

// Types the lines down to the heading's last name. It leaves out those that `above` has supplied.
fn Style.typed(self, names: Names, above: Names) -> Text {
  if self == :one_line { return full(names) }
  var lines = List<Text>()
  for depth, name in names {
    if depth < names.size - 1 and starts(above, names[..depth + 1]) { continue }
    lines.push(
      if depth == 0 or self == :dashes {
        "-".repeat(depth) + name
      } else {
        "{"  ".repeat(depth)}- {name}"
      }
    )
  }

  lines.join("\n")
}

// A line of the editor's list.
data Joining { by: Name, variant: Name }
type Joinings = List<Joining> where it.size <= 6

fn typed_list(list: [Joining]) -> Text {
  list.map(line => "{full(line.by.names())} = {full(line.variant.names())}\n").join("")
}

fn is_consistent(list: [Joining]) -> Bool {
  list.all(line => list.all(other => {
    not starts(line.by.names(), other.variant.names())
      and (line.variant.names() != other.variant.names() or line.by.names() == other.by.names())
  }))
}

// A reference, with the start of the report's line about it.
data Pointer { from: Names, target: Names, described: Text }

data Model {
  statements: List<Statement>,
  list: List<Joining> = [],
  files: List<Text> = ["Volume 1\n", "Volume 2\nIssue 1: pages 8-10\nIssue 2: pages 11-13\n"],
  written: List<Names> = [],  // Each heading that a line gives.
  pointers: List<Pointer> = [],
  only: Text? = none,  // The one mark that's wanted, as it's printed.
}

// Leaves out each joining that repeats or contradicts those before it.
fn Model.new(statements: Statements, joinings: Joinings, styles: [Style; 2]) -> Model {
  var model = Model { statements }
  for line in joinings {
    is_repeat = model.list.any(other => other.variant.names() == line.variant.names())
    if not is_repeat and is_consistent(model.list + [line]) { model.list.push(line) }
  }

  for at, style in styles {
    var above: Names = []
    for statement in statements.filter(other => other.volume == at + 1) {
      model.type_in(statement, style, above)
      above = statement.name.names()
    }
  }

  model.add_editors_pointers()
  model
}

fn Model.type_in(edit self, statement: Statement, style: Style, above: Names) {
  names = statement.name.names()
  @written.append(if style == :one_line { [names] } else { with_starts(names) })
  at = statement.volume - 1
  @files[at].add(style.typed(names, above))
  place = "v{statement.volume}:{@files[at].lines().size}"
  @files[at].add(", {statement.typed_fact()}\n")

  :referred(target, is_also, _) = statement.fact else return
  from = @renamed(names)
  described =
    "{place}: {full(from)}, see{if is_also { " also" } else { "" }} {full(target.names())}"
  @pointers.push(Pointer { from, target: @renamed(target.names()), described })
}

fn Model.add_editors_pointers(edit self) {
  used = @written.flat_map(names => @renaming(names).1)
  for at, line in copy @list {
    (from, target) = (line.variant.names(), line.by.names())
    is_beside = starts(from.map(name => name.lower_ascii()), target.map(name => name.lower_ascii()))
    if used.has(line) and not is_beside {
      described = "list:{at + 1}: {full(from)}, see {full(target)}"
      @pointers.push(Pointer { from, target, described })
    }
  }
}

// Returns the preferred heading, and the lines of the list that led to it.
fn Model.renaming(self, names: Names) -> (Names, List<Joining>) {
  matching = @list.filter(line => starts(names, line.variant.names()))
  line = matching.max_by(other => other.variant.depth) else return (names, [])
  (last, used) = @renaming(line.by.names() + names[line.variant.names().size..])
  (last, used + [line])
}

fn Model.renamed(self, names: Names) -> Names { @renaming(names).0 }

fn Statement.unmarked(self) -> Statement {
  :cited(issue, from, to, _) = @fact else return self
  Statement { ..self, fact: :cited(issue, from, to, :plain) }
}

// `mark` is empty for a plain page.
fn Statement.has_page(self, volume: Int, issue: Int, page: Int, mark: Text) -> Bool {
  :cited(named_issue, from, to, marking) = @fact else return false
  real_issue = if @volume == 1 { named_issue } else if page <= 10 { 1 } else { 2 }
  has_mark = if mark == "" { marking == :plain } else { marking.names.has(mark) }
  @volume == volume and real_issue == issue and min(from, to) <= page <= max(from, to) and has_mark
}

// Tries each range in the order of printing, to see whether it has just one stretch of pages.
fn ranges_in(own: [Statement], volume: Int, issue: Int, only: Text?) -> List<Text> {
  groups: List<List<Text>> = if only is some(mark) { [[mark]] } else { [[""], ["photo", "map"]] }
  var ranges = List<Text>()
  for first in 8..=13 {
    for group in groups {
      for last in first..=13 {
        found = group.filter(
          mark => List.filled_by(last - first + 3, at => first - 1 + at).all(page => {
            own.any(other => other.has_page(volume, issue, page, mark)) == (first <= page <= last)
          })
        )

        range = if first == last { "{first}" } else { "{first}-{last}" }
        if found == [""] {
          ranges.push(range)
        } else if not found.is_empty() {
          ranges.push("{range} ({found.join(", ")})")
        }
      }
    }
  }

  ranges
}

fn Model.page_list(self, names: Names) -> Text {
  own = @statements.filter(statement => @renamed(statement.name.names()) == names)
  var issues = List<Text>()
  for volume in 1..=2 {
    for issue in 1..=2 {
      ranges = ranges_in(own, volume, issue, @only)
      if ranges != [] { issues.push("{volume}.{issue}:{ranges.join(", ")}") }
    }
  }

  issues.join("; ")
}

fn Model.is_real(self, names: Names) -> Bool {
  @statements.any(other => other.fact is :cited(..) and starts(@renamed(other.name.names()), names))
}

// True if the heading or a subentry of it has pages that are wanted.
fn Model.keeps_pages(self, names: Names) -> Bool {
  mark = @only else return @is_real(names)
  @statements.any(other => {
    other.fact is :cited(_, _, _, marking)
      and marking.names.has(mark)
      and starts(@renamed(other.name.names()), names)
  })
}

fn Model.is_left_out(self, names: Names) -> Bool {
  with_starts(names).any(start => @is_real(start) and not @keeps_pages(start))
}

// Returns the real entries that a reader reaches from these, in the full index.
fn Model.ends(self, targets: List<Names>) -> List<Names> {
  var reached = Set.of(targets).keys(), done = 0
  while done < reached.size {
    names = copy reached[done]
    done += 1
    if @is_real(names) { continue }
    for pointer in @pointers {
      if starts(pointer.from, names) { reached.push_unique(pointer.target) }
    }
  }

  reached.filter(names => @is_real(names)).sorted()
}

fn Model.printed_targets(self, names: Names) -> Text {
  if @is_left_out(names) { return "" }
  targets = @pointers.filter(pointer => pointer.from == names).map(pointer => pointer.target)
  @ends(targets)
    .filter(end => end != names and not @is_left_out(end))
    .map(end => full(end))
    .join("; ")
}

fn Model.index_text(self) -> Text {
  filled = (@written.map(names => @renamed(names)) + @pointers.map(pointer => pointer.from)).filter(
    names => @page_list(names) != "" or @printed_targets(names) != ""
  )

  var text = "", letter = ""
  for names in Set.of(filled.flat_map(other => with_starts(other))).keys().sorted() {
    if text != "" and names[0][..1] != letter { text.add("\n") }
    letter = names[0][..1]
    if names.size > 1 { text.add("  ".repeat(names.size - 1) + "- ") }
    text.add(names[names.size - 1])

    own = @page_list(names)
    targets = @printed_targets(names)
    if own != "" { text.add(", {own}") }
    if targets != "" {
      text.add(
        if own != "" { "; see also " } else if @is_real(names) { ", see also " } else { ", see " }
      )
      text.add(targets)
    }

    text.add("\n")
  }

  text
}

fn Model.broken_lines(self) -> List<Text> {
  @pointers.filter(pointer => @ends([pointer.target]) == []).map(pointer => {
    is_known = @written.any(names => starts(@renamed(names), pointer.target))
    why = if is_known { "leads to no pages" } else { "isn't a heading" }
    "  {pointer.described} (\"{full(pointer.target)}\" {why})\n"
  })
}

fn Model.stranded_lines(self) -> List<Text> {
  @pointers.filter_map(pointer => {
    ends = @ends([pointer.target]).filter(end => end != pointer.from)
    kept = ends.filter(end => not @is_left_out(end))
    if @is_left_out(pointer.from) or kept == ends { return none }
    fate = if kept == [] { "left out" } else { "now just {kept.map(end => full(end)).join("; ")}" }
    "  {pointer.described} ({fate})\n"
  })
}

// Fails with the first mistake, if there's one.
fn run_on(files: [List<u8>], listed: [u8], listed_marks: Str = "", only: Str = "") -> Edition {
  var shelf = Shelf { marks: marks.list_of(listed_marks) }, mistakes = List<Mistake>()
  list = preferred.read("list", listed, edit mistakes)
  for at, file in files { shelf.add_file("v{at + 1}", file, edit mistakes) }
  if not mistakes.is_empty() { fail mistakes[0] }
  periods.settle(edit shelf.entries, list)
  make(shelf.entries, list, shelf.marks.find(only))
}

// The next run has to be able to save over both.
fn expect_replaceable(made: Edition) {
  expect file_kinds.is_replaceable(made.index) and file_kinds.is_replaceable(made.report.text)
}

test "the index is the model's, and each broken reference is reported" (
  statements: Statements,
  joinings: Joinings,
  styles: [Style; 2],
) {
  model = Model.new(statements.map(statement => statement.unmarked()), joinings, styles)
  made = run_on(model.files.map(file => copy file.bytes), typed_list(model.list))
  expect made.index == model.index_text()
  expect_replaceable(made)

  // With marks, the index is the model's too, and the report is the same.
  marked_model = Model.new(statements, joinings, styles)
  files = marked_model.files.map(file => copy file.bytes)
  expect run_on(files, typed_list(model.list), marks.sample)
    == Edition { index: marked_model.index_text(), report: made.report }

  broken = model.broken_lines()
  expect made.report.left_out == broken.size
  listed = "Broken references, which were left out ({broken.size}):\n{broken.join("")}"
  expect made.report.text.starts_with(listed) == (broken != [])
}

test "the index of one mark is the model's, and the report adds each reference that lost an end" (
  statements: Statements,
  joinings: Joinings,
  styles: [Style; 2],
) {
  only = each("photo", "map")
  model = Model { ..Model.new(statements, joinings, styles), only }
  files = model.files.map(file => copy file.bytes)
  made = run_on(files, typed_list(model.list), marks.sample, only)
  expect made.index == model.index_text()
  expect_replaceable(made)

  usual = run_on(files, typed_list(model.list), marks.sample).report
  stranded = model.stranded_lines()
  listed = "References to entries without the mark ({stranded.size}):\n{stranded.join("")}"
  added = if stranded == [] { "" } else if usual.text == "" { listed } else { "\n{listed}" }
  expect made.report == Report { text: usual.text + added, left_out: usual.left_out }
}

test "a list is refused just if it contradicts itself" (joinings: Joinings) {
  is_read = (run_on([], typed_list(joinings)).index == "") catch Mistake { .. } { false }
  expect is_read == is_consistent(joinings)
}

const scraps: List<Text> = [
  "\n",
  "\n",
  "\n  ",
  "\n- ",
  "-",
  "–",
  " -- ",
  " ",
  ", ",
  ";",
  ":",
  ".",
  "(",
  ")",
  "\{",
  "}",
  "=",
  "'",
  "see",
  " See ",
  " also",
  "Mills",
  "é",
  "ß",
  "\u{301}",
  "0",
  "1",
  "1:2",
  "1936",
  "iv",
  "Volume 2",
  "Issue 1: pages ",
  "*",
  "n",
  " Photo",
  "(map",
]

test "jumbled input is read or refused, and never crashes" (picks: List<u8>, has_issues: Bool) {
  listed_marks = each("", "{marks.sample}é = photo ß")
  jumble = picks.map(pick => scraps[Int(pick) % scraps.size]).join("")
  start = if has_issues { "Volume 1\nIssue 1: pages 1-99\n" } else { "Volume 1\n" }
  _ = run_on([concat([start, jumble])], "", listed_marks) catch Mistake { .. } {}
  _ = run_on(
    [concat([start, "Mills, 1:2\nOaks", jumble])],
    "",
    listed_marks,
  ) catch Mistake { .. } {}
  _ = run_on([concat([start, "Mills, 1:2", jumble])], "", listed_marks) catch Mistake { .. } {}
  _ = run_on([concat([start, "Mills, 1:2"])], jumble) catch Mistake { .. } {}

  var ignored = List<Mistake>()
  _ = marks.read("marks", jumble, edit ignored)
}

// A drawn line is a lead, a start and an ending. Each W in it becomes a word that's used nowhere
// else, and each N a number, so that whatever goes missing is noticed. Those are its tracers.
table Lead | text: Str {
  margin   | ""
  indent   | "  "
  deeper   | "      "
  dash     | "  - "
  dashes   | "--"
}

table Start      | text: Str {
  nothing        | ""
  name           | "W"
  two_names      | "W -- W"
  sentence       | "W."
  braced         | "\{W, N}"
  page           | "N"
  issue_and_page | "1:N"
  marked_page    | "N Photo"
  bare_mark      | "photo"
  wrapped_mark   | "(photo)"
  rest_of_marks  | "map)"
  see            | "see W"
  year           | "W, 1936"
  issue          | "Issue 2: pages N-N"
  volume         | "Volume 2"
  volume_year    | "Volume 3, 1987"
  volume_remark  | "Vol. 4 (reprint)"
}

table Ending     | text: Str {
  nothing        | ""
  comma          | ","
  page           | ", N"
  issue_and_page | ", 1:N"
  no_comma       | " 1:N"
  range          | ", 1:N-N;"
  see            | ", see W"
  see_more       | "; see also W;"
  see_sentence   | ", 1:N. See W."
  see_aside      | " (see also W)"
  page_and_aside | ", 1:N (see also W)"
  page_and_note  | ", N (photo)"
  open_marks     | ", 1:N (photo,"
}

type DrawnLines = List<(Lead, Start, Ending)> where it.size <= 16
data TracedLine { text: Text, tracers: List<Text> }

// Numbers go up in twos, so that no two pages are joined.
fn with_tracers(drawn: DrawnLines) -> List<TracedLine> {
  var lines = List<TracedLine>(), number = 100
  for (lead, start, ending) in drawn {
    var line = TracedLine { text: "", tracers: [] }
    for c in "{lead.text}{start.text}{ending.text}".chars {
      if c is not 'W' | 'N' {
        line.text.push_char(c)
        continue
      }

      number += 2
      tracer = if c == 'W' { "Name{number}x" } else { "{number}" }
      line.text.add(tracer)
      line.tracers.push(tracer)
    }

    lines.push(line)
  }

  lines
}

// An issue that's listed below a volume's title cites nothing, so its numbers aren't printed.
fn owed_tracers(lines: [TracedLine]) -> List<Text> {
  var owed = List<Text>(), is_below_title = true
  for line in lines {
    text = line.text.trim()
    is_listed_issue = is_below_title and text == "Issue 2: pages {line.tracers.join("-")}"
    if text.is_empty() or is_listed_issue { continue }
    is_below_title = text.starts_with("Vol") and line.tracers.is_empty()
    owed.append(line.tracers)
  }

  owed
}

test "all that an accepted file says is in the index or the report" (
  drawn: DrawnLines,
  has_issues: Bool,
) {
  listed_marks = each("", marks.sample)
  top = if has_issues { "Volume 1\nIssue 1: pages 1-999\n" } else { "Volume 1\n" }
  var lines = with_tracers(drawn)
  loop {
    file = top + lines.map(line => line.text).join("\n")
    made = run_on([copy file.bytes], "", listed_marks) catch mistake {
      // The editor takes out the line that's named, and tries again.
      _ = lines.remove(mistake.place.line - top.lines().size - 1)
      continue
    }

    expect_replaceable(made)
    shown = made.index + made.report.text
    expect owed_tracers(lines).filter(tracer => not shown.contains(tracer)) == []
    return
  }
}

type Margin = Int where 0 <= it <= 4
type RuledLines = List<(u8, Margin)> where it.size <= 4

test "ruled lines and the alphabet's letters change nothing" (
  ruled: RuledLines,
  margin: Margin,
  letters_margin: Margin?,
) {
  var lines: List<Text> = ["Volume 1", "Issue 1: pages 1-24", "Issue 2: pages 25-48"]
  for entry in ["Dams, 23-6", "Mills, see also\n  Dams\n  saw, 3\n- grist, 4", "X\n- rays, 5"] {
    if letters_margin is some(columns) { lines.push(" ".repeat(min(columns, margin)) + entry[..1]) }
    lines.append(entry.lines().map(line => " ".repeat(margin) + line))
  }

  for (position, columns) in ruled {
    lines.insert(Int(position) % (lines.size + 1), " ".repeat(columns) + "--- — –")
  }

  index = """
    Dams, 1.1:23-24; 1.2:25-26

    Mills, see also Dams
      - grist, 1.1:4
      - saw, 1.1:3

    X
      - rays, 1.1:5

    """
  made = run_on([copy lines.join("\n").bytes], "")
  expect made.index == index and made.report.text == ""
}

test "marks don't decide which of two variants is suggested as the preferred one" {
  file = "Volume 1\nSmith, 1:2, 4\nSmyth, 1:3-5, 4 (photo, map)"
  expect run_on([copy file.bytes], "", marks.sample).report.text.contains("  Smith = Smyth\n")
}

fn obituaries_in(text: Str) -> Edition {
  run_on([concat(["Volume 1\n", text])], "", marks.sample, "obit")
}

test "a heading that loses its pages takes its references and its subentries' with it" {
  text =
    "Dams, 1:2; see also Oaks\n- old, see Oaks\nOaks, 1:3 obit.\n- red, 1:4\n  - bark, see Oaks"
  expect obituaries_in(text).index == "Oaks, 1.1:3 (obit.)\n"
}

test "a heading that keeps pages only in a subentry keeps its references too" {
  text = "Dams, 1:2; see also Oaks\n- new, 1:5 obit.\n- old, see Oaks\nOaks, 1:3 obit."
  expect obituaries_in(text).index
    == "Dams, see also Oaks\n  - new, 1.1:5 (obit.)\n  - old, see Oaks\n\nOaks, 1.1:3 (obit.)\n"
}

test "a reference doesn't end at a heading that's left out, or go on through it" {
  text = "Miller, see Smith\nSmith, 1:2; see also Young\nYoung, 1:3 obit.; see also Smith"
  expect obituaries_in(text).index == "Young, 1.1:3 (obit.)\n"
}

test "a chain keeps its end, even if it passed under a heading that's left out" {
  text = "Ash, see Mills -- saw\nMills, 1:2\n- saw, see Oaks; Pines\nOaks, 1:3 obit.\nPines, 1:4"
  expect obituaries_in(text).index == "Ash, see Oaks\n\nOaks, 1.1:3 (obit.)\n"
}

test "a reference that loses an end is reported, unless its own entry is left out" {
  text = """
    Ash, see Trees
    Dams, 1:2; see also Pines
    Oaks, 1:3 obit.; see also Pines
    Pines, 1:4
    Trees, see Oaks; Pines
    """
  findings = """
    References that were repaired (1):
      v1:2: Ash, see Trees (now Oaks; Pines)

    References to entries without the mark (3):
      v1:2: Ash, see Trees (now just Oaks)
      v1:4: Oaks, see also Pines (left out)
      v1:6: Trees, see Pines (left out)

    """
  expect obituaries_in(text).report == Report { text: findings, left_out: 0 }
}
