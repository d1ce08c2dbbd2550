# Notes

## Open questions about the spec

- Should the one-word rule apply to a document that's already matched in every kit, with no guess?
  Read strictly, it makes `label-*-v1.txt` and `label-*-v01.txt` two documents, and adds "which
  files are there" to an answer that the ticket gives as just "name lengths". So there it doesn't
  apply. README.md gives the cost, under "Which files are compared".
- Should a thin leak be found if each small site's label has a size of its own, say a byte more than
  that site's usual size? Pooling splits the values as they are, so it's missed, with or without a
  lopsided site. Another way of judging could find it, but would take a share of the 5%.

## Rules that must always hold

1. If a feature perfectly separates the groups, I'm told, however few kits there are. With `--site`,
   I'm also told if it gets every kit right at each site where it varies, however small the sites.
   With `--so-far`, that goes for the kits that have arrived.
2. I'm told when chance could explain a finding, allowing for how many features and sites were
   tried, and for each way of judging them.
3. The shareable summary never shows a kit's assignment or a revealing value, and a file's name
   counts as a value. It never says which order of times or which kit numbers go with a group. It
   never names a site, or says how many sites tell or have only one group.
4. The same seed and tree give me the same findings.
5. I never get an all-clear if a kit was left out or couldn't be read. A kit that's still to come
   is left out.
6. The check never changes the kits' folders, and never puts the private report among them.
7. The private report is never saved by a path that, as I wrote it, runs into the kits.
8. Without `--site`, the list's sites change no answer.
9. Without `--so-far`, a listed kit with no folder stops the check. If every kit has arrived, the
   option changes nothing.
10. Which files are compared never depends on the groups.
11. With or without `--site`, about one harmless trial in 20, at most, gets a finding with no note.
12. I never get an all-clear while a kit's folder holds no document.

## Other rules that a user would notice

- A feature separates the groups perfectly if one range of its values picks out exactly one group,
  or if no value occurs in both groups and at least half of the kits share their value with another
  kit. Without that last condition, any feature whose values all differ would count.
- Files are matched across kits by path, then by path with any numbers masked (`label-#.pdf`), then
  by extension (`*.pdf`). Several that match in one kit are paired off in name order, so documents
  with wholly random names may be paired wrongly. Each kit's totals and extremes are tested too.
- Matches by word are added to those, and replace none. Folders are matched by word too, but only
  with folders. If an earlier way made the same match, the report keeps that way's title.
- A name or a link's target is measured whole, by its length, with its numbers masked, and by each
  number. If it differs between kits in more than its numbers, it's also measured by each word and
  each word's last character.
- The folder that a file is in, such as `v1` or `v2`, is measured as its name is.
- An entry's place in the order of times is how many of its kit's files are older, and how many of
  its folders, counting the kit's own.
- For every two documents that all the kits have, whether the one is older than, as old as or newer
  than the other is a feature, to the nanosecond. A document is anything but a folder, so an entry
  that's a folder in any kit isn't one.
- The documents in common are counted twice: without the matches by word, and with those in place of
  any that share a file with them. Each list that has at most 20 has its pairs compared.
- The name of a kit's own folder is a feature, so a range of kit numbers that went to one group
  tells. So does whether each number in that name is odd or even. The numbers are matched by their
  place from the start, and also from the end if some names have more of them than others.
- A kit has to be a real folder. One that's a link or an archive stops the check.
- A name's length is counted in characters. The count of digits in each of its numbers is a length
  too. A number is matched by its place from the start, and for that count also from the end, if
  some names have more numbers than others.
- A perfect separation gives exit code 1 even if chance could explain it.
- Perfect findings rank first. Then the whole trial's come before those within sites, and pooled
  ones come last. Among those, the stronger come first. A split by value is marked down for how many
  values there are, so it can be perfect with a strength below 1.
- If a size, mode, owner or time tells only because some kits lack the file, the advice is to give
  every kit the same files.
- Shuffles keep the sizes of the groups, at each site if there's a `--site`. They know nothing of
  blocks or other strata. There must be at least 19, or chance could never be ruled out.
- The list may use commas, semicolons or tabs. The order of its rows, other columns, the case of
  the headings and spaces around a cell are ignored. The case of a kit, a group or a site matters.
  No two columns may have the same heading, and no space may come before a cell's opening quote.
- A relative path is judged from the current folder's real path, and also from the shell's `PWD` if
  that's another path to the same folder.
- A kit's relative link is worked out both from `KITS` as it was written and from where it really
  is. A private file at either place is refused.
- The report can't be the list, a link or the file that the summary is redirected to.
- If a check stops before the kits are judged, an earlier report is left as it was.
- A link, a pipe or an empty file is a document, so its kit's folder isn't empty. If several kits
  have no document, the error names the first, in the order of the names' bytes.

With `--site`:
- The check stops if that column is missing, a cell in it is empty, or no site has both groups.
- A feature varies at a site if its kits' values differ, or only some have one. Sites with only one
  group aren't judged, so they aren't among the sites where the report says that a feature varies.
- A feature is perfect within sites if it varies at one site or more, and is perfect at each of
  those, taking that site's kits as the whole trial. So whether values repeat is decided there too.
- Nothing is reported within sites if there's only one site, or if the feature is perfect in the
  whole trial. One that's partial in the whole trial can have a second finding within sites, and the
  report counts it as one feature.
- In the summary, being within sites makes a finding neither better nor worse than an earlier one of
  its kind. So a partial separation in the whole trial stands for one within sites.
- Within sites or pooled, a missing file gets the blame if the finding wouldn't stand among just the
  kits that have the file. A perfect one stands if some site still has both groups and differing
  values, and a partial one if it still beats chance.
- A feature gets a pooled finding only if it isn't reported in the whole trial, and doesn't beat
  chance within sites. Both texts call that a "partial separation".
- Pooling shares the one allowance for chance (rule 11), so it can tip a finding that's close to the
  5% limit. A perfect one is still reported, with the note.
- For a finding within sites, the report names every site where it's perfect, and shows the three
  with the lowest rough chance, from the lowest. Chances that agree to nine digits are tied. Ties go
  in the order of the names' bytes, so `10` comes before `9`.

With `--so-far`:
- A listed kit has arrived if its name is in `KITS`, even if its folder is empty or it's also named
  with `--ignore`. Otherwise it's still to come.
- The findings are those of a list that has only the arrived kits' rows. But every row is checked.
- The check stops unless both groups have arrived, and with `--site`, both at some one site. The
  message doesn't say which group is lacking.
- While kits are still to come there's no all-clear, so an empty folder doesn't stop the check.
- The summary only counts the kits that are still to come. The report names them on the next line,
  in the order of the names' bytes.
