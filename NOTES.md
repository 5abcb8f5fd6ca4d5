# Notes

## Open questions
- **How do the real files cite a page?** The spec gives no sample. Two ways are read: `2:14` for
  issue and page, and plain pages in a volume that says which pages each issue has. Anything else,
  such as `14ff`, `iv` or an issue called Spring, is refused with its line.
- **Are `MILLS` and `Mills` one heading?** Not until the editor joins them, since `MacDonald` and
  `Macdonald` may be two families. They're listed as possible variants.
- **Does one volume's `Smyth, see Smith` move the pages that another has under Smyth?** No, since a
  volunteer isn't the editor. The pages stay, and the reference becomes a `see also`.

## Rules that must always hold
1. Every cited page is in the index under its heading, or the one that the editor prefers to it.
2. The index cites no page that a volunteer didn't cite for that heading.
3. No range runs from one issue into another.
4. Every see reference ends at an entry that has pages, or is reported.
5. Similar names stay separate unless the editor has joined them.
6. A line that can't be read is never skipped: I'm told where it is, and no index is written.
7. My input files are never overwritten.
