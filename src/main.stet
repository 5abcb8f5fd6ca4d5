// The command line and the files. No other module reaches outside the program.
import cli
import io
import system
import ./index
import ./layout
import ./preferred { Preferred }
import ./source { Mistake }
import ./volumes { Shelf }

// Combines a newsletter's yearly indexes into one alphabetical index.
data Options {
  files: Files,          // the yearly indexes
  preferred: cli.File?,  // the list of preferred headings
  out: cli.File?,        // where to save the index, in place of standard output
}

type Files = List<cli.File> where it.size > 0

Options is cli.Cli {
  files as "FILE", preferred as "-p --preferred FILE", out as "-o --out FILE"
}

type Failure = mistakes(List<Mistake>) | would_overwrite(Text) | unwritten(io.Error)

fn check_outputs(options: Options) {
  some(out) = options.out else return
  var inputs = options.files.map(file => file)
  if options.preferred is some(file) { inputs.push(file) }
  for file in inputs {
    if io.is_same_file(out.path(), file.path()) { fail Failure.would_overwrite(file.text()) }
  }
}

fn run(options: Options) -> u8 {
  check_outputs(options)

  var shelf = Shelf {}, mistakes = List<Mistake>()
  list = if options.preferred is some(file) {
    preferred.read(file.text(), io.read(file.path()), edit mistakes)
  } else {
    Preferred.empty()
  }

  for file in options.files {
    shelf.add_file(file.text(), io.read(file.path()), edit mistakes)
  }

  if not mistakes.is_empty() { fail Failure.mistakes(mistakes) }

  write(options.out?.path(), layout.lay_out(index.merge(shelf.entries, list)))
  0
}

fn write(path: Path?, text: Str) {
  io.save_or_print(path, add => add(text)) catch e { fail Failure.unwritten(e) }
}

fn stop(exit_code: u8, message: Str) -> u8 {
  io.report(exit_code, "cumindex: {system.unquoted_line(message)}")
}

fn main() -> u8 {
  options = cli.read<Options>("cumindex") catch e { return cli.report(e) }
  run(options) catch e {
    match e {
      io.Error(reason) => stop(2, "{reason}")
      Failure(:would_overwrite(file)) => stop(2, "won't overwrite {file}")
      Failure(:unwritten(reason)) => stop(3, "couldn't write the output: {reason}")
      Failure(:mistakes(mistakes)) => {
        for mistake in mistakes.sorted_by(found => (found.place.file, found.place.line)) {
          io.print_error(mistake.describe())
        }

        stop(2, "{mistakes.size.with_noun("mistake", "mistakes")}, so no index was written")
      }
    }
  }
}
