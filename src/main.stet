// Reads the inputs, and writes the index and the report. The only other module that reaches outside
// the program is protection.stet.
import cli
import io
import printf
import system
import ./command_line { Options }
import ./edition
import ./entries { Entry }
import ./file_kinds
import ./marks { Mark }
import ./periods
import ./preferred { Preferred }
import ./protection { holds_no_year, is_no_input, may_write, read_unless_yearly }
import ./source { Mistake }
import ./volumes { Shelf }

type Failure = mistakes(List<Mistake>) | unlisted_mark(Text) | unwritten(io.Error) | unshown

// `run` has a claim about every call of the one function that can change a file.
claim never uses files except [files.read, run]

// Returns every volume's entries, the preferred list and the mark that --only names, unless any
// line has a mistake.
fn read_inputs(options: Options) -> (List<Entry>, Preferred, Mark?) {
  claim if succeeds { (result.2 is none) == (options.only is none) }

  var shelf = Shelf {}, mistakes = List<Mistake>()
  list = if options.preferred() is some(file) {
    preferred.read(file.text(), read_unless_yearly(file, :preferred), edit mistakes)
  } else {
    Preferred.empty()
  }

  if options.marks() is some(file) {
    earlier = mistakes.size
    shelf.marks = marks.read(file.text(), read_unless_yearly(file, :marks), edit mistakes)

    // Without one spelling, every page that has it would be reported too.
    if mistakes.size > earlier { fail Failure.mistakes(mistakes) }
  }

  var only: Mark? = none
  if options.only is some(spelling) {
    only = shelf.marks.find(source.as_in_line(spelling)) else fail Failure.unlisted_mark(spelling)
  }

  for file in options.files {
    shelf.add_file(file.text(), io.read(file.path()), edit mistakes)
  }

  if not mistakes.is_empty() { fail Failure.mistakes(mistakes) }

  periods.settle(edit shelf.entries, list)
  (shelf.entries, list, only)
}

spec fn was_written(to: cli.File?, text: Str) -> Bool { write(to?.path(), text) returned _ }

spec fn was_shown(text: Str) -> Bool {
  text.is_empty() or Stderr.write(safe_to_show(text)) returned :done
}

fn run(options: Options) -> u8 {
  claim never uses files except [files.read, io.save_or_print]

  // Nothing is saved to a file until it's been found not to be any of the inputs.
  claim before io.save_or_print(out, _) {
    if out is some(path) { is_no_input(path, options) }
  }

  // No yearly file is replaced, even if it isn't an input. Nothing at all is written until every
  // file that follows an option has been looked at.
  claim before io.save_or_print(out, _) {
    (if out is some(path) { holds_no_year(path) })
      and (every file in options.outs { holds_no_year(file.path()) })
      and (every file in options.reports { holds_no_year(file.path()) })
      and (every file in options.lists { holds_no_year(file.path()) })
      and every file in options.mark_lists { holds_no_year(file.path()) }
  }

  // Nor is a list replaced, or anything else but an index or a report. Only the two outputs are
  // written, and neither until both have been looked at.
  claim before io.save_or_print(out, _) {
    (out == options.out()?.path() or out == options.report()?.path())
      and may_write(options.out())
      and may_write(options.report())
  }

  // No yearly file is taken for the preferred list, or for the list of marks.
  claim before preferred.read(_, contents, _) { not file_kinds.is_yearly_file(contents) }
  claim before marks.read(_, contents, _) { not file_kinds.is_yearly_file(contents) }

  // Nothing is written but the index and the report of the inputs that were read.
  claim before write(_, text) {
    any read_inputs(_) returned inputs {
      any edition.make(all, list, only) returned made {
        all == inputs.0
          and identical(list, inputs.1)
          and only == inputs.2
          and (text == made.index or text == made.report.text)
      }
    }
  }

  // Exit codes 0 and 1 mean that both were written, and 0 that the index leaves nothing out.
  claim if succeeds {
    any edition.make(_, _, _) returned made {
      (result == 0) == (made.report.left_out == 0)
        and was_written(options.out(), made.index)
        and if options.report() is none {
          was_shown(made.report.text)
        } else {
          was_written(options.report(), made.report.text)
        }
    }
  }

  protection.check_files(options)
  (all, list, only) = read_inputs(options)
  made = edition.make(all, list, only)
  findings = made.report

  // The report goes first, so that there's never an index that leaves something out unreported.
  if options.report() is some(file) {
    write(file.path(), findings.text)

    // Two names for a new file can only be compared once it exists.
    protection.check_outputs_are_separate(options)
  } else if not findings.text.is_empty() {
    if Stderr.write(safe_to_show(findings.text)) is not :done { fail Failure.unshown }
  }

  write(options.out()?.path(), made.index)
  if findings.left_out == 0 { return 0 }
  stop(1, "the index leaves out {findings.left_out.with_noun("item", "items")}, as the report says")
}

// The report has the names of files, which may hold anything.
fn safe_to_show(text: Str) -> Text {
  text.split('\n').map(line => printf.replace_control_chars(line)).join("\n")
}

fn write(path: Path?, text: Str) {
  claim if succeeds { io.save_or_print(path, _) returned _ }

  io.save_or_print(path, add => add(text)) catch e { fail Failure.unwritten(e) }
}

fn stop(exit_code: u8, message: Str) -> u8 {
  io.report(exit_code, "cumindex: {system.unquoted_line(message)}")
}

fn main() -> u8 {
  // Once it has begun, a run that fails never gets exit code 0 or 1.
  claim if run called and result <= 1 { run returned result }

  options = cli.read<Options>("cumindex", reject_repeats: true) catch e { return cli.report(e) }
  run(options) catch e {
    match e {
      io.Error(reason) => stop(2, "{reason}")
      protection.Refusal(refusal) => stop(2, refusal.describe())
      Failure(:unlisted_mark(spelling)) => stop(2, "\"{spelling}\" isn't in the list of marks")
      Failure(:unwritten(reason)) => stop(3, "couldn't write the output: {reason}")
      Failure(:unshown) => stop(3, "couldn't write the report")
      Failure(:mistakes(mistakes)) => {
        for mistake in mistakes.sorted_by(found => (found.place.file, found.place.line)) {
          io.print_error(mistake.describe())
        }

        stop(2, "{mistakes.size.with_noun("mistake", "mistakes")}, so no index was written")
      }
    }
  }
}
