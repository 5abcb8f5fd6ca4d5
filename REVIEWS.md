# Reviews

## 2027-01-09, at 26465e3

I found two bugs, both in reading a yearly file, and none in `--only`. Below, `/` is a line break.

What I tried, on the built program:
- About 2,600 drawn indexes with `--only`, each against a filter of its full index, with subentries,
  chains and a preferred list. All agreed, in their reports and exit codes too.
- About 70,000 entries wrapped at drawn gaps, each against the same entry on one line, and 33,000
  lines of scrambled punctuation, numbers and marks. Nothing panicked.
- By hand: odd spellings of MARK, text that resembles pages or titles, accented filing, a file given
  twice, cut short or joined to another, a hard link, a full disk, and the index piped back in.
- Size: 4,000 headings that share a long start took 1.3 s, and an entry of 2,000 lines took 0.5 s.

### Bug 1. A page that wraps below open dates, such as `1920-`, is lost without warning

    Volume 1
    Issue 1: pages 1-24
    Hall, John, 1920-
        14, 15

- **Right:** `Hall, John, 1920-, 1.1:14-15`, or a refusal. Pages may wrap, and `Hall, John / 14, 15`
  and `Hall, John, 1820-1890 / 14, 15` both keep page 14. On one line, `Hall, John, 1920- 14, 15` is
  refused. SPEC.md says that every cited page survives under its heading, and see rules 1 and 8 in
  NOTES.md. README.md doesn't list this among what can be misread.
- **Got:** `Hall, John, 1920-14, 1.1:15`, with exit code 0 and no report. Page 14 is gone, and page
  15 is under a heading that nobody typed.
- It's the same with an en dash, and with a mark. With `14 (obit.), 15` on the last line,
  `--only obit` prints an empty index, again with exit code 0 and no report.
- `Mills- / 14, 15` likewise gives `Mills-14, 1.1:15`, though `Mills— / 14, 15` is refused.

### Bug 2. A page in an issue called Spring becomes a heading, and takes the pages after it

    Volume 1
    Mills, 2:3;
        Spring:14; 3:4

- **Right:** exit code 2, naming the line. NOTES.md says that a page "in an issue called Spring" is
  refused, and rule 8 that wrapping never changes which heading a page is under. On one line, this
  entry is refused with `"Spring" isn't an issue's number`.
- **Got:** `Mills, 1.2:3 /   - Spring:14, 1.3:4`, with exit code 0 and no report. Mills has lost
  two of its three pages to a subentry that nobody meant.
- It isn't refused as an entry's first page either. `Mills, Spring:14, 2:3` gives the heading
  `Mills, Spring:14`, and `Mills, II:14; 3:3` the heading `Mills, II:14`. That's like README.md's
  `Mills, cover, 14`, but NOTES.md promises a refusal.
- `Mills, Spring 1985:14; 2:3` gives `Mills, Spring, 1.2:3; 1.1985:14`, which cites an issue 1985.

### For the owner to decide

These follow a ticket, README.md or NOTES.md, but could hurt. I saw each one, with exit code 0.

1. **A yearly file with a line above its title can be overwritten.** If 1984.txt begins
   `Newsletter index / Volume 1`, then `cumindex -o 1984.txt 1986.txt` replaces it, and
   `-p 1984.txt` leaves its year out with no message. As an input it would be refused until that
   line was taken out, so the risk is to a file that's fresh from a volunteer. Should a title just
   below the first line count too?
2. **One unmarked page hides a maiden name from `--only`.** With `Miller, Ann, see Smith, Ann` and
   `Smith, Ann, 4 obit.`, the obituaries have the reference. Once any volume has `Miller, Ann, 3`,
   they don't, and the report doesn't list it as left out. `Miller, 3 / - Ann, see Smith, Ann` goes
   the same way. The ticket asks for this, but it also wants maiden names to be found.
3. **What README.md lists under "What can still be misread" gives no warning.** The worst that I
   tried move or lose pages: `Mills, 14 Photo, 20` without the mark listed, `Dams, 19 / photo, 20`
   at the margin, `Second volume` above indented entries, and the page that wraps to the margin
   below the alphabet's letters. Some like them aren't in that table:
   - `Smith, 22 Obit. and photo, 30` is a heading with page 30, even with both marks listed.
   - `Mills, 3, / cover, 20` and `Mills, / 14 passim, 20`, indented, make subentries with page 20.
     Both are refused on one line.
   - One divider such as `X-Z`, among letters above indented entries, makes every entry a subentry.
   - `Map, scale 1:24000, 1:3` cites page 24000, and `John 3:16, 1:4` cites page 16 of issue 3.
4. **A repeated `-p` drops the earlier list, and doesn't protect it.** `-p a -p b` uses only b, and
   `-p a -p b -o a` replaces a with the index. Should a repeat be refused, as it is for `--only`?

## 2027-01-09, a second review, at 3b9aa07

I looked where the review above didn't: the wording of references, the preferred list, the report's
suggestions and the order of the files. I found five more bugs, all in reading a yearly file. The
code hasn't changed, so the two above are still open, and the numbers here go on from theirs.

What I tried, on the built program:
- 4,000 drawn sets of volumes with drawn preferred lists, shortened ranges and three levels. The
  pages agreed with a model of my own. Shuffling the files and the list, or putting the volumes in
  one file, changed neither the index nor the exit code.
- About 10,000 suggested pairs, each copied from the report to the list. Each was no longer
  suggested and lost no page, or was refused for contradicting the list, as in item 8 below.
- 8,000 scrambled lists of headings and of marks. Nothing panicked.
- By hand: other ways to word and place a reference, odd spaces as indents, comments after text,
  symbolic links, pipes as inputs, missing folders, UTF-16, and twenty runs saving to one file.
- Size: a chain or a circle of 20,000 references, a list of 20,000 lines, 36,000 subentries of one
  heading, 365 issues, and 100 references through a heading with 5,000. The slowest took 2.2 s.

### Bug 3. A page before "Also see" is lost without warning

    Volume 1
    Issue 1: pages 1-24
    Dams, 2
    Mills, 14. Also see Dams

- **Right:** `Mills, 1.1:14; see also Dams`, as for `14. See also Dams`, or a refusal. SPEC.md says
  that every cited page survives under its heading. NOTES.md does put a number that "comes with a
  capitalized word" in the heading, but no owner would want that across the end of a sentence.
  `14; also see Dams`, `14, 20. Also see Dams` and `1:14. Also see Dams` are all refused.
- **Got:** `Mills, 14. Also, see Dams`, with exit code 0 and no report. Page 14 isn't cited, and
  Mills has no entry.
- It's the same in a subentry, and with `14. But see Dams` or `14. For the rest, see Dams`.
- `Mills, 14 / Also see Dams`, indented, prints a subentry `Also`. At the margin, above
  `- grist, 15`, it makes a main heading `Also` that takes the subentry and its page from Mills.

### Bug 4. A reference to a heading that begins with "Under" goes to another heading

    Volume 1
    Deputies, see Under Sheriff
    Sheriff, 1:3
    Under Sheriff, 1:9

- **Right:** `Deputies, see Under Sheriff`, or a refusal. The reference names a real heading exactly.
  README.md says that such a reference isn't redirected, and neither it nor NOTES.md mentions
  "see under" or lists this among what can be misread.
- **Got:** `Deputies, see Sheriff`, with exit code 0 and no report.
- `Columns, see Under the Elms` is left out as broken, with exit code 1, though `Under the Elms` has
  pages. It works in braces, or as the second target of a reference.

### Bug 5. A reference that ends in open dates swallows the next subentry, whose pages move

    Volume 1
    Hall family
      Jack, see Hall, John, 1920-
      Jim, see also Mills
        farm, 1:14
    Hall, John, 1920-, 1:3
    Mills, 1:4

- **Right:** Jack and Jim each keep their reference, and the farm is under Jim, as it is with
  `1920-1990`. NOTES.md says that an indented line continues a reference "unless it has pages or a
  `see` of its own", and that the dash of `1920-` is part of the heading. See rules 1 and 2 too.
- **Got:** `Hall family /   - Jack /     - farm, 1.1:14`. Jim and both references are gone. The exit
  code is 1, for a broken reference to `Hall, John, 1920-Jim, see also Mills`, but nothing says that
  a page has moved. `Jack, see Mills;` in that place moves the farm to Jack too.
- A letter of the alphabet is swallowed as well, though NOTES.md says that those are ignored.
  `Jack, see Hall, John, 1920- / K`, at the margin, is left out as a reference to `1920-K`.

### Bug 6. A Roman range with an en dash becomes a heading, and takes the pages after it

    Volume 1
    Mills, iv–vi, 1:14

- **Right:** exit code 2, as for `iv-vi`. NOTES.md says that a page such as `iv` is refused, and
  `4–6` with the same dash is read as a range.
- **Got:** `Mills, iv–vi, 1.1:14`, with exit code 0 and no report. Page 14 isn't under Mills.
- In a volume that lists its issues, `Mills, 3, / iv–vi, 14`, indented, makes a subentry with page
  14, though NOTES.md refuses "`iv` below a comma". `Mills, iv (photo), 14` without `--marks` also
  makes a heading.

### Bug 7. A period before "See" sticks when "See" starts the next line, and diverts references

    Volume 1
    Dams.
    See also Mills
    Mills, 1:4
    Weirs. See Dams.
    Volume 2
    Dams, 1:3

- **Right:** `Dams, 2.1:3; see also Mills` and `Weirs, see Dams`, as when `See also Mills` is
  indented or on the line above. README.md drops a period before a heading's "See" if the name is
  elsewhere without it. `Dams.` has a reference and no pages, so it doesn't count as elsewhere.
- **Got:** two headings, `Dams, 2.1:3` and `Dams., see Mills`, and then `Weirs, see Mills`, with exit
  code 0. The report does list that as a repair, and suggests `Dams = Dams.`.
- It's the same with `- see also Mills`. A subentry below it is filed under `Dams.`.

### For the owner to decide

I saw each of these. The exit code is 0 unless I give another.

5. **The preferred list accepts lines in a yearly file's style, and says nothing.**
   - `Mills / - grist = Gristmills` makes a main heading named `- grist`. It's filed under G and
     printed as `Gardens, 1.1:2 / - grist, 1.1:3`, so a reader takes it for a subentry of Gardens.
   - `Gristmills, see Mills` joins nothing, and an earlier index given to `-p` is accepted too.
   - A comment after text is part of the name, here and in a yearly file. `Mills # main form /
     = Gristmills` prints a heading `Mills # main form`. README.md doesn't say that a comment needs a
     line of its own.
6. **Typing `-o` for `-p` replaces the preferred list with the index.** A list is protected only
   while it's in use, yet it holds all of the editor's decisions. `-r` for `-m` does the same to the
   list of marks. Should an existing output have to look like an index or a report?
7. **Some headings need braces, and README.md's table doesn't list them.**
   - `Sears, 1:3 / See family / - Thomas, 1:14` puts Thomas under Sears. The exit code is 1, but the
     report has only a broken reference to `family`.
   - In a volume with pages 1901-2000, `Flood, 1936, 1950` cites page 1936, and
     `Hall, John, 1910-1985, 1950` cites 76 pages. NOTES.md has the rule. A newsletter that numbers
     its pages on from year to year would reach those pages.
8. **The report's suggestions have two gaps.**
   - `Smith, John, 1820-1890` and `Smith, John A., 1820-1890` aren't listed, though they are without
     the dates. Nor are they with `Jr.` after each.
   - With `Mills -- grist = Gristmills` in the list, and pages for Mill and Gristmills, the report
     suggests `Mill = Mills`. Copying that line, as README.md says to, stops the run with exit
     code 2. `Mills = Mill` works.
