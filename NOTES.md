# Notes

Below, `/` is a line break.

## Rules that must always hold
These are about lines as they're read. README.md lists the forms that are still misread, which
can break a rule about pages, marks or references without a warning.

1. Every cited page is in the index under its heading, or the one that the editor prefers to it, and
   no heading has a page that a volunteer didn't cite for it. Dropping a period never changes that.
   With `--only`, each heading has exactly the pages that have that mark under it in the full index.
2. Under each heading, a page is printed with exactly the marks that were typed for it, and is
   printed plain only if it was cited plain. With `--only`, it's printed with that mark alone.
3. No range runs from one issue into another.
4. Neither wrapping nor a mark ever loses or adds a page, or moves one to another heading or issue,
   whatever punctuation comes before the entry's `see`. At worst the line is refused. That's for
   pages in the forms that README.md gives, and not for a break before a bare mark that's no further
   in than its entry.
5. Every see reference ends at an entry that has pages, or is reported. With `--only`, that means
   pages in the index that's printed, and a reference goes unreported if its own entry is left out.
6. "Also see" gives the same index as "see also".
7. Similar names stay separate unless the editor has joined them.
8. A line that can't be read, or is in a doubtful form, is never skipped or guessed at: I'm told
   where it is, and no index is written. The doubtful forms are an entry one column in, a heading
   that may be a later title, a heading that would end inside a number such as 1,200, a heading that
   begins with a digit below pages and a comma, a subentry that may be a wrapped mark, words between
   a page's period and a `see`, a page below a heading's dash, and an issue that's a word or an
   unlisted year.
9. My lists and yearly files are never overwritten, whichever option I type before them. README.md
   gives the limit: a list that's only a copy of an index or a report is safe just while it's in use.
10. A yearly file that I name on the command line is in the index, or no index is written. After
    `--preferred`, that's only so if it begins with its title.

## Other rules
These are the ones that neither SPEC.md nor README.md gives.

### Characters and names
- Spacing, invisible characters, dashes that look alike, and whether an accent was typed as one
  character or two never make two headings. A form feed or a manual line break ends a line.
- A comma, colon, semicolon or dash after a heading isn't part of it, except the dash of `1920-`.
- A name that's elsewhere both with a final period and without one keeps the period that it has.

### Where a heading ends and its pages begin
- After a comma, a number is part of the heading if it's an ordinal, comes with a capitalized word,
  or is from 1400 to 2099 and above the volume's last listed page. Otherwise it begins the pages.
  A listed mark makes no ordinal or capitalized word, so with `d` listed, `2d` by itself is a page.
- In a volume that lists its issues, a heading can't end in a number up to the last page, since
  `Mills 14, 15` looks like `Route 66, 15`. It needs braces, unless the number follows `No.`. That
  goes for `Mills....14`, `Mills 14ff` and `Mills 14 (photo), 15` too, and for `Mills 1: 14` in any
  volume, with or without a listed mark, which may be bare, as in `Ward 5 map, 12`.
- A page such as `14ff`, `iv` or `iv–vi` is refused, though one that looks like a name, such as
  `cover` or `IV`, is only refused after another page on its line.
- A range that would run backward, such as `198-2`, is refused.
- `Spring:14` is refused in a reference too, and if the line breaks after a heading's colon.
- Words before a `see` are refused after the period of anything that would be read or refused as a
  page without them, so `Mills 14. But see Dams` is too. They aren't if the entry has pages after
  them. If a line breaks just after the period, only `But` is refused.
- A reference in square brackets is refused.

### Wrapped lines
- A line that begins with a page, or with a comma and a page, continues the entry above, even at the
  margin. One that begins with a dash never does, so a range can wrap only after its dash, and `-6`
  below `23` is refused. So are `14ff` and `14 (photo)` below a page or a comma, unless the mark is
  listed, and `iv` below a comma.
- A line that begins with `1936` has a page if the volume lists an issue with that page. It's
  refused if the volume lists no issues and it could go on from pages of four digits.
- A comma that wraps to the start of a line counts as ending the pages above it.
- An indented line without a dash continues a reference above it, unless it has pages or a `see` of
  its own. It's refused if it could as well be the heading of the line below, or if it's like
  `Brothers. See also Oaks`, which could be either.
- Open dates are a year with a dash after it, other than the ` -- ` or ` — ` that names a subentry.
  After any other dash a reference goes on to the next line, as in `see 4- / H Club`.
- Parentheses with a listed mark, at the start of a line below pages, belong to those pages unless a
  word follows them, as in `(Map) Room`. So `Dams, 19, / (photo)` is refused as it is on one line.
- A bare mark of several words that may have wrapped, as in `19 Front / Cover`, is refused. A bare
  mark begins a subentry below an entry that ends with a comma, a semicolon or a period.
- A mistake in a wrapped entry is listed at the entry's first line.

### Levels and the alphabet's letters
- Depth goes by columns, so `-- owners` at the margin is level with `- grist` indented by two.
- Ruled lines of dashes are ignored. So are single letters that mark the alphabet, if they stand at
  the entries' margin or to the left of it. A letter with a dash or pages just below it is a heading,
  and one below an unfinished reference may be taken for more of it.
- A line that has wrapped to the left of the entries is read as if it were further in than any of
  them. So a `see` out there belongs to the line above, even if that's a subentry, and a bare mark is
  refused. Below a reference, a line at the letters' margin with no pages is more of that reference.

### Volumes and their titles
- A file may hold several volumes, but no volume may be given twice. A line such as `Volume 2, 1986`
  begins one at any indent, unless it has pages or a `see`, which make it an entry.
- A line that begins with `Volume` or `Vol`, and has no pages, reference or subentry, is refused at
  any indent unless it's a title. So is a title that could be the rest of a reference, and an issue
  that's listed among the entries.
- Punctuation or `No.` between `Volume` and its number doesn't hide a title, and nor does a ` -- `
  on its line. A year is from 1400 to 2099.
- A Roman numeral is a number, so `Index to Volume II` is refused. With a dash just below it, it's a
  heading, since no volume begins with one.
- A file that doesn't begin with its volume, or a volume with a bad line among its issues, is
  refused for that. Mistakes in its entries are listed once that's mended.

### The preferred list
- A variant has one preferred heading, which can't be a variant itself or be under one.
- A variant that a volume used as a heading is left as a `see` reference, unless it differs from
  its preferred heading only in case, accents or punctuation, or is a subentry of it.

### The list of marks
- A mark that's on the left of two lines is one mark if it's typed alike on both, and has its first
  line's place in the order. `photo` and `Photo` on the left are two marks, so they're refused.
- Mistakes in the yearly files are listed once the list of marks has none.

### References
- A chain stops at the first heading with pages of its own or in a subentry. It passes through any
  other heading, by all of its references and those of its subentries.
- A heading with pages gets `see also`, and one without gets `see`, whichever was typed. So one
  volume's `Smyth, see Smith` doesn't move the pages that another has under Smyth.
- A reference that leads back to its own heading is dropped, and the report says so.
- With `--only`, a reference keeps those of its ends in the full index that still have pages. It
  isn't sent on through a heading that's left out, whose `see also` may be about someone else. A
  heading that never had pages stays as long as it has a reference to print.

### The index and the report
- Filing is word by word, ignoring case, accents and punctuation. `Smith, John` comes before
  `Smith Brothers`, numbers come first by value, and `The` counts as a word.
- Only headings with the same parent are compared as possible variants. A pair isn't listed if one
  has no pages and refers to the other.
- The report is written before the index.

### Files that follow an option
- A file counts as yearly even if it isn't UTF-8 or has control characters. One whose title has to
  be retyped, such as `Volume XII`, counts if it cites a page as `1:14` or lists an issue's pages.
- An earlier index or a preferred list whose first line reads as a title, such as a heading
  `Volume 2`, is taken for a yearly file. Remove that index, or put braces in the list.
- A file's option that's repeated has its last value, but none of its values may be a yearly file.
- An existing output that can't be read isn't replaced, since it may be a list or a yearly file.
- `/dev/stdout` and `/dev/stderr` are only added to, so a file that they lead to needn't look like
  an index or a report.
