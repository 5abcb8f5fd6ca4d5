// The options and the files that a run is given. The comments in `Options` are its --help.
import cli

// Combines a newsletter's yearly indexes into one alphabetical index.
pub data Options {
  files: Files,                // the yearly indexes
  lists: List<cli.File>,       // the last one is the list of preferred headings
  mark_lists: List<cli.File>,  // the last one is the list of marks on pages
  outs: List<cli.File>,        // the last one gets the index, in place of standard output
  reports: List<cli.File>,     // the last one gets the report, in place of standard error
  only: Text?,                 // print just the pages with this mark
} where only is none or not mark_lists.is_empty(), "--only needs --marks"

pub type Files = List<cli.File> where it.size > 0

pub Options is cli.Cli {
  files as "FILE",
  lists as "-p --preferred FILE",
  mark_lists as "-m --marks FILE",
  only as "--only MARK",
  outs as "-o --out FILE",
  reports as "-r --report FILE"
}

// A file's option that's repeated has its last value. The others are kept, since one may be a
// yearly file.
pub fn Options.preferred(self) -> cli.File? { @lists.last() }
pub fn Options.marks(self) -> cli.File? { @mark_lists.last() }
pub fn Options.out(self) -> cli.File? { @outs.last() }
pub fn Options.report(self) -> cli.File? { @reports.last() }

// The options that a file follows.
pub type FileOption = out | report | preferred | marks
