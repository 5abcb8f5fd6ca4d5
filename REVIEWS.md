# Reviews

## 2027-01-09, at 26465e3

I found two bugs, both in reading a yearly file, and none in `--only`. Below, `/` is a line break.

What I tried, on the built program:
- About 2,600 drawn indexes with `--only`, each against a filter of its full index, with subentries,
  chains and a preferred list. All agreed, in their reports and exit codes too.
- About 70,000 entries wrapped at drawn gaps, each against the same entry on one line, and 33,000
  lines of scrambled punctuation, numbers and marks. Nothing panicked.
- By hand: odd spellings of MARK, text that resembles pages or titles, accented filing, a file given
  twice, cut short or joined to another, a hard link, a full disk, and the index piped back in.
- Size: 4,000 headings that share a long start took 1.3 s, and an entry of 2,000 lines took 0.5 s.

### Bug 1. A page that wraps below open dates, such as `1920-`, is lost without warning

    Volume 1
    Issue 1: pages 1-24
    Hall, John, 1920-
        14, 15

- **Right:** `Hall, John, 1920-, 1.1:14-15`, or a refusal. Pages may wrap, and `Hall, John / 14, 15`
  and `Hall, John, 1820-1890 / 14, 15` both keep page 14. On one line, `Hall, John, 1920- 14, 15` is
  refused. SPEC.md says that every cited page survives under its heading, and see rules 1 and 8 in
  NOTES.md. README.md doesn't list this among what can be misread.
- **Got:** `Hall, John, 1920-14, 1.1:15`, with exit code 0 and no report. Page 14 is gone, and page
  15 is under a heading that nobody typed.
- It's the same with an en dash, and with a mark. With `14 (obit.), 15` on the last line,
  `--only obit` prints an empty index, again with exit code 0 and no report.
- `Mills- / 14, 15` likewise gives `Mills-14, 1.1:15`, though `Mills— / 14, 15` is refused.

### Bug 2. A page in an issue called Spring becomes a heading, and takes the pages after it

    Volume 1
    Mills, 2:3;
        Spring:14; 3:4

- **Right:** exit code 2, naming the line. NOTES.md says that a page "in an issue called Spring" is
  refused, and rule 8 that wrapping never changes which heading a page is under. On one line, this
  entry is refused with `"Spring" isn't an issue's number`.
- **Got:** `Mills, 1.2:3 /   - Spring:14, 1.3:4`, with exit code 0 and no report. Mills has lost
  two of its three pages to a subentry that nobody meant.
- It isn't refused as an entry's first page either. `Mills, Spring:14, 2:3` gives the heading
  `Mills, Spring:14`, and `Mills, II:14; 3:3` the heading `Mills, II:14`. That's like README.md's
  `Mills, cover, 14`, but NOTES.md promises a refusal.
- `Mills, Spring 1985:14; 2:3` gives `Mills, Spring, 1.2:3; 1.1985:14`, which cites an issue 1985.

### For the owner to decide

These follow a ticket, README.md or NOTES.md, but could hurt. I saw each one, with exit code 0.

1. **A yearly file with a line above its title can be overwritten.** If 1984.txt begins
   `Newsletter index / Volume 1`, then `cumindex -o 1984.txt 1986.txt` replaces it, and
   `-p 1984.txt` leaves its year out with no message. As an input it would be refused until that
   line was taken out, so the risk is to a file that's fresh from a volunteer. Should a title just
   below the first line count too?
2. **One unmarked page hides a maiden name from `--only`.** With `Miller, Ann, see Smith, Ann` and
   `Smith, Ann, 4 obit.`, the obituaries have the reference. Once any volume has `Miller, Ann, 3`,
   they don't, and the report doesn't list it as left out. `Miller, 3 / - Ann, see Smith, Ann` goes
   the same way. The ticket asks for this, but it also wants maiden names to be found.
3. **What README.md lists under "What can still be misread" gives no warning.** The worst that I
   tried move or lose pages: `Mills, 14 Photo, 20` without the mark listed, `Dams, 19 / photo, 20`
   at the margin, `Second volume` above indented entries, and the page that wraps to the margin
   below the alphabet's letters. Some like them aren't in that table:
   - `Smith, 22 Obit. and photo, 30` is a heading with page 30, even with both marks listed.
   - `Mills, 3, / cover, 20` and `Mills, / 14 passim, 20`, indented, make subentries with page 20.
     Both are refused on one line.
   - One divider such as `X-Z`, among letters above indented entries, makes every entry a subentry.
   - `Map, scale 1:24000, 1:3` cites page 24000, and `John 3:16, 1:4` cites page 16 of issue 3.
4. **A repeated `-p` drops the earlier list, and doesn't protect it.** `-p a -p b` uses only b, and
   `-p a -p b -o a` replaces a with the index. Should a repeat be refused, as it is for `--only`?
