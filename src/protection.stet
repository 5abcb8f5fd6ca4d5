// Keeps a slip on the command line from costing the editor a file. This module only reads.
import cli
import io
import ./command_line { FileOption, Options }
import ./file_kinds

// These are in the order in which `check_files` looks for them.
pub type Refusal =
  | same_file(Text)
  | yearly_after_option(file: Text, option: FileOption)
  | not_an_output(Text)

pub fn Refusal.describe(self) -> Text {
  match self {
    :same_file(file) => "won't overwrite {file}"
    :yearly_after_option(file, option) => {
      named = match option {
        :out | :report | :preferred => "--out, --report or --preferred"
        :marks => "--marks"
      }

      "{file} begins like a yearly file, so it can't follow {named}"
    }
    :not_an_output(file) => "{file} doesn't look like an index or a report, so it won't be replaced"
  }
}

// This comes before anything is written, and stops at the first refusal.
pub fn check_files(options: Options) {
  claim if succeeds { saves_over_no_input(options) }
  claim if succeeds { has_no_year_after_option(options) }
  claim if succeeds { may_write(options.out()) and may_write(options.report()) }

  // 1. An output can't be one of this run's inputs, or the other output, whatever it holds.
  check_outputs_are_separate(options)

  // 2. In `-o 19*.txt` the option takes the first year, which would be replaced or left out. So no
  // option can have a yearly file, even as a value that a later one overrides.
  check_none_is_yearly(options.outs, :out)
  check_none_is_yearly(options.reports, :report)
  check_none_is_yearly(options.lists, :preferred)
  check_none_is_yearly(options.mark_lists, :marks)

  // 3. With -o typed for -p, a list that this run doesn't read would be replaced. So an output can
  // only replace what an earlier run could have written.
  check_replaceable(options.out())
  check_replaceable(options.report())
}

// Refuses an output that's the same file as an input or as the other output, by any name.
pub fn check_outputs_are_separate(options: Options) {
  claim if succeeds { saves_over_no_input(options) }

  var kept = options.files.map(file => file)
  if options.preferred() is some(file) { kept.push(file) }
  if options.marks() is some(file) { kept.push(file) }
  if options.report() is some(file) {
    check_is_none_of(file.path(), kept)
    kept.push(file)
  }

  if options.out() is some(file) { check_is_none_of(file.path(), kept) }
}

fn check_is_none_of(output: Path, kept: [cli.File]) {
  claim if succeeds {
    every file in kept { differs_from(output, file) }
  }

  for file in kept {
    if io.is_same_file(output, file.path()) { fail Refusal.same_file(file.text()) }
  }
}

// Reading a pipe or a device could wait forever, or take what was meant for another program.
fn check_none_is_yearly(files: [cli.File], option: FileOption) {
  claim if succeeds {
    every file in files { holds_no_year(file.path()) }
  }

  for file in files {
    if io.stat(file.path())?.kind == :file { _ = read_unless_yearly(file, option) }
  }
}

// A list is read this way too, since `check_files` doesn't look inside a pipe.
pub fn read_unless_yearly(file: cli.File, option: FileOption) -> List<u8> {
  contents = io.read(file.path())
  if file_kinds.is_yearly_file(contents) { fail Refusal.yearly_after_option(file.text(), option) }
  contents
}

fn check_replaceable(output: cli.File?) {
  claim if succeeds { may_write(output) }

  file = output else return
  if is_stream(file) or io.stat(file.path())?.kind != :file { return }
  if not file_kinds.is_replaceable(io.read(file.path())) { fail Refusal.not_an_output(file.text()) }
}

// A standard stream is only added to, even if it leads to a regular file.
fn is_stream(file: cli.File) -> Bool {
  file.text() is "/dev/stdout" | "/dev/stderr" | "/dev/fd/1" | "/dev/fd/2"
}

// The rest are the terms of the claims, here and in `main.run`.

spec fn saves_over_no_input(options: Options) -> Bool {
  (if options.report() is some(file) { is_no_input(file.path(), options) })
    and if options.out() is some(file) { is_no_input(file.path(), options) }
}

spec fn has_no_year_after_option(options: Options) -> Bool {
  (every file in options.outs { holds_no_year(file.path()) })
    and (every file in options.reports { holds_no_year(file.path()) })
    and (every file in options.lists { holds_no_year(file.path()) })
    and every file in options.mark_lists { holds_no_year(file.path()) }
}

pub spec fn is_no_input(output: Path, options: Options) -> Bool {
  (every file in options.files { differs_from(output, file) })
    and (if options.preferred() is some(file) { differs_from(output, file) })
    and if options.marks() is some(file) { differs_from(output, file) }
}

spec fn differs_from(output: Path, file: cli.File) -> Bool {
  io.is_same_file(output, file.path()) returned false
}

// True if the path was found to have no regular file, or one that isn't a yearly file.
pub spec fn holds_no_year(path: Path) -> Bool {
  (any io.stat(asked) returned found { asked == path and found?.kind != :file })
    or any io.read(asked, _) returned contents {
      asked == path and not file_kinds.is_yearly_file(contents)
    }
}

pub spec fn may_write(output: cli.File?) -> Bool {
  if output is some(file) { is_stream(file) or holds_nothing_typed(file.path()) }
}

// True if the path was found to have no regular file, or one that an earlier run could have
// written.
spec fn holds_nothing_typed(path: Path) -> Bool {
  (any io.stat(asked) returned found { asked == path and found?.kind != :file })
    or any io.read(asked, _) returned contents {
      asked == path and file_kinds.is_replaceable(contents)
    }
}
