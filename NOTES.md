# Notes

## Open questions about the spec

None.

## Rules that must always hold

1. If a feature perfectly separates the groups, I'm told, however few kits there are.
2. I'm told when chance could explain a finding, allowing for how many features were tried.
3. The shareable summary never shows a kit's assignment or a revealing value, and a file's name
   counts as a value. It never says which order of times or which kit numbers go with a group.
4. The same seed and tree give me the same findings.
5. I never get an all-clear if a kit was left out or couldn't be read.
6. The check never changes the kits' folders, and never puts the private report among them.
7. The private report is never saved by a path that, as I wrote it, runs into the kits.

## Other rules that a user would notice

- A feature separates the groups perfectly if one range of its values picks out exactly one group,
  or if no value occurs in both groups and at least half of the kits share their value with another
  kit. Without that last condition, any feature whose values all differ would count.
- Files are matched across kits by path, then by path with any numbers masked (`label-#.pdf`), then
  by extension (`*.pdf`). Several that match in one kit are paired off in name order, so documents
  with wholly random names may be paired wrongly. Each kit's totals and extremes are tested too.
- A name or a link's target is measured whole, by its length, with its numbers masked, and by each
  number. If it differs between kits in more than its numbers, it's also measured by each word and
  each word's last character.
- The folder that a file is in, such as `v1` or `v2`, is measured as its name is.
- An entry's place in the order of times is how many of its kit's files are older, and how many of
  its folders, counting the kit's own.
- For every two documents that all the kits have, whether the one is older than, as old as or newer
  than the other is a feature, to the nanosecond. A document is anything but a folder, so an entry
  that's a folder in any kit isn't one.
- The name of a kit's own folder is a feature, so a range of kit numbers that went to one group
  tells. So does whether each number in that name is odd or even. The numbers are matched by their
  place from the start, and also from the end if some names have more of them than others.
- A kit has to be a real folder. One that's a link or an archive stops the check.
- A name's length is counted in characters.
- A perfect separation gives exit code 1 even if chance could explain it.
- Perfect findings rank first, and then the stronger ones. A split by value is marked down for how
  many values there are, so it can be perfect with a strength below 1.
- If a size, mode, owner or time tells only because some kits lack the file, the advice is to give
  every kit the same files.
- Shuffles keep the sizes of the groups, and know nothing of blocks or strata. There must be at
  least 19, or chance could never be ruled out.
- The list may use commas, semicolons or tabs. The order of its rows, other columns, the case of
  the headings and spaces around a cell are ignored. The case of a kit or a group matters. No two
  columns may have the same heading, and no space may come before a cell's opening quote.
- A relative path is judged from the current folder's real path, and also from the shell's `PWD` if
  that's another path to the same folder.
- A kit's relative link is worked out both from `KITS` as it was written and from where it really
  is. A private file at either place is refused.
- The report can't be the list, a link or the file that the summary is redirected to.
- If a check stops before it has any findings, an earlier report is left as it was.
