// Compares the whole path from files to index with a slow model, which shares no code with it.
import ./periods
import ./preferred
import ./report
import ./source { Mistake }
import ./volumes { Shelf }

// These are in filing order.
table Name  | main: Str | sub: Str {
  dams      | "Dams"    | ""
  dams_old  | "Dams"    | "old"
  dems      | "Dems"    | ""
  dems_old  | "Dems"    | "old"
  mills     | "Mills"   | ""
  mills_saw | "Mills"   | "saw"
  oaks      | "Oaks"    | ""
}

// Volume 1 has issues 1 and 2, which both have pages 8 to 13. Volume 2 numbers its pages straight
// through, with 8 to 10 in issue 1, and 11 to 13 in issue 2.
type Page = Int where 8 <= it <= 13
type OneOrTwo = Int where 1 <= it <= 2
type Fact = cited(issue: OneOrTwo, from: Page, to: Page) | referred(target: Name, wraps: Bool)
data Statement { volume: OneOrTwo, name: Name, fact: Fact }

fn full_name(name: Name) -> Text {
  if name.sub == "" { name.main } else { "{name.main} -- {name.sub}" }
}

fn typed(statement: Statement) -> Text {
  name = statement.name
  start = if name.sub == "" { "{name.main}" } else { "{name.main}\n  - {name.sub}" }
  match statement.fact {
    :cited(issue, from, to) => {
      (first, last) = (min(from, to), max(from, to))
      ending = if first == last { "" } else if first >= 10 { "-{last % 10}" } else { "-{last}" }
      "{start}, {if statement.volume == 1 { "{issue}:" } else { "" }}{first}{ending}\n"
    }
    :referred(target, wraps) =>
      "{start}, see{if wraps { "\n     " } else { "" }} {full_name(target)}\n"
  }
}

// If `is_joined`, the editor prefers Dams to Dems.
data Model { statements: List<Statement>, is_joined: Bool }

fn Model.renamed(self, name: Name) -> Name {
  match name {
    :dems if @is_joined => :dams
    :dems_old if @is_joined => :dams_old
    else => name
  }
}

fn Model.has_page(self, name: Name, volume: Int, issue: Int, page: Int) -> Bool {
  @statements.any(statement => {
    :cited(named_issue, from, to) = statement.fact else return false
    real_issue = if statement.volume == 1 { named_issue } else if page <= 10 { 1 } else { 2 }
    @renamed(statement.name) == name
      and (statement.volume == volume and real_issue == issue)
      and min(from, to) <= page <= max(from, to)
  })
}

fn Model.page_list(self, name: Name) -> Text {
  var issues = List<Text>()
  for volume in 1..=2 {
    for issue in 1..=2 {
      var pages_text = ""
      for page in 8..=13 {
        if not @has_page(name, volume, issue, page) { continue }
        if not @has_page(name, volume, issue, page - 1) {
          pages_text.add(", {page}")
        } else if not @has_page(name, volume, issue, page + 1) {
          pages_text.add("-{page}")
        }
      }

      if pages_text != "" { issues.push("{volume}.{issue}:{pages_text[2..]}") }
    }
  }

  issues.join("; ")
}

fn family(name: Name) -> List<Name> {
  Name.all.filter(other => other == name or (name.sub == "" and other.main == name.main))
}

fn Model.is_real(self, name: Name) -> Bool { family(name).any(member => @page_list(member) != "") }

fn Model.targets(self, name: Name) -> List<Name> {
  var found = @statements.filter_map(statement => {
    :referred(target, _) = statement.fact else return none
    if @renamed(statement.name) == name { @renamed(target) } else { none }
  })

  if @is_joined and name == :dems and @statements.any(statement => statement.name.main == "Dems") {
    found.push(:dams)
  }

  found
}

// Returns the real entries that a reader reaches from these.
fn Model.ends(self, starts: [Name]) -> List<Name> {
  var reached = Set.of(starts)
  for _ in Name.all {
    for name in reached.keys() {
      if not @is_real(name) {
        reached.extend(family(name).flat_map(member => @targets(member)))
      }
    }
  }

  Name.all.filter(name => reached.has(name) and @is_real(name))
}

fn Model.printed_targets(self, name: Name) -> List<Text> {
  @ends(@targets(name)).filter(end => end != name).map(end => full_name(end))
}

fn Model.index_text(self) -> Text {
  var text = "", letter = ""
  for name in Name.all {
    if not @is_real(name) and family(name).all(member => @printed_targets(member) == []) {
      continue
    }

    if text != "" and name.main[..1] != letter { text.add("\n") }
    letter = name.main[..1]
    text.add(if name.sub == "" { "{name.main}" } else { "  - {name.sub}" })

    own = @page_list(name)
    targets = @printed_targets(name).join("; ")
    if own != "" { text.add(", {own}") }
    if targets != "" {
      text.add(
        if own != "" { "; see also " } else if @is_real(name) { ", see also " } else { ", see " }
      )
      text.add(targets)
    }

    text.add("\n")
  }

  text
}

fn Model.broken_count(self) -> Int {
  Name.all.sum(name => @targets(name).count(target => @ends([target]) == []))
}

fn run_on(files: [List<u8>], listed: [u8]) -> (Text, report.Report) {
  var shelf = Shelf {}, mistakes = List<Mistake>()
  list = preferred.read("list", listed, edit mistakes)
  for file in files { shelf.add_file("file", file, edit mistakes) }
  if not mistakes.is_empty() { fail mistakes[0] }
  periods.settle(edit shelf.entries, list)
  combined = index.merge(shelf.entries, list)
  (lay_out(combined), report.write(shelf.entries, list, combined))
}

test "the index is the model's, and each broken reference is reported" (model: Model) {
  var files: List<Text> = ["Volume 1\n", "Volume 2\nIssue 1: pages 8-10\nIssue 2: pages 11-13\n"]
  for statement in model.statements { files[statement.volume - 1].add(typed(statement)) }

  (text, findings) =
    run_on(files.map(file => copy file.bytes), if model.is_joined { "Dams = Dems" } else { "" })
  expect text == model.index_text()
  expect findings.left_out == model.broken_count()
}

const scraps: List<Text> = [
  "\n",
  "\n",
  "\n  ",
  "\n- ",
  "-",
  "–",
  " -- ",
  " ",
  ", ",
  ";",
  ":",
  ".",
  "(",
  ")",
  "\{",
  "}",
  "=",
  "'",
  "see",
  " See ",
  " also",
  "Mills",
  "é",
  "ß",
  "\u{301}",
  "0",
  "1",
  "1:2",
  "1936",
  "iv",
  "Volume 2",
  "Issue 1: pages ",
]

test "jumbled input is read or refused, and never crashes" (picks: List<u8>, has_issues: Bool) {
  jumble = picks.map(pick => scraps[Int(pick) % scraps.size]).join("")
  start = if has_issues { "Volume 1\nIssue 1: pages 1-99\n" } else { "Volume 1\n" }
  _ = run_on([concat([start, jumble])], "") catch Mistake { .. } {}
  _ = run_on([concat([start, "Mills, 1:2\nOaks", jumble])], "") catch Mistake { .. } {}
  _ = run_on([concat([start, "Mills, 1:2"])], jumble) catch Mistake { .. } {}
}
