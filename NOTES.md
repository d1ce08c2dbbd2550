# Notes

## Rules that must always hold

1. If a feature perfectly separates the groups, I'm told, however few kits there are. With `--site`,
   I'm also told if it gets every kit right at each site where it varies, however small the sites.
   With `--so-far`, that goes for the kits that have arrived.
2. I'm told when chance could explain a finding, allowing for how many features, sites and ways of
   judging were tried. So with or without `--site`, about one harmless trial in 20, at most, gets a
   finding with no note.
3. The shareable summary never shows a kit's assignment or a revealing value, and a file's name
   counts as a value. It never says which order of times or which kit numbers go with a group. It
   never names a site, or says how many sites tell or have only one group.
4. The same seed and tree give me the same findings.
5. I never get an all-clear if a kit was left out, couldn't be read or has no document in its
   folder. A listed kit with no folder is left out: it stops the check, or with `--so-far` it's
   still to come.
6. The check never changes the kits' folders, and never saves the private report among them, or by
   a path that runs into them as I wrote it.
7. Which files are compared never depends on the groups.

## Other rules that a user would notice

These are the rules that neither SPEC.md nor README.md gives.

The list and the kits:
- The list may use commas, semicolons or tabs. The order of its rows, other columns, the case of
  the headings and spaces around a cell are ignored. The case of a kit, a group or a site matters.
  No two columns may have the same heading, and no space may come before a cell's opening quote.
- A kit has to be a real folder. One that's a link, an archive or any other file stops the check,
  even with `--so-far`.
- If several kits have no document, the error names the first, in the order of the names' bytes.

What's measured:
- Folders are matched by word too, but only with folders. If an earlier way made the same match,
  the report keeps that way's title.
- Each kit's totals and extremes are features, such as its total size and its oldest file's time.
- A name or a link's target is measured whole, by its length, with its numbers masked, and by each
  number. If it differs between kits in more than its numbers, it's also measured by each word and
  each word's last character.
- A name's length is counted in characters. The count of digits in each of its numbers is a length
  too.
- The folder that a file is in, such as `v1` or `v2`, is measured as its name is.
- The name of a kit's own folder is a feature, so a range of kit numbers that went to one group
  tells. So does whether each number in that name is odd or even.
- Numbers and words are matched by their place from the start. If some names have more of them than
  others, then a word, a count of digits and odd or even are also matched from the end.
- An entry's place in the order of times is how many of its kit's files are older, and how many of
  its folders, counting the kit's own.
- For every two documents that all the kits have, whether the one is older than, as old as or newer
  than the other is a feature, to the nanosecond. An entry that's a folder in any kit is in no pair.
- For the limit of 20 on those pairs, the documents in common are counted twice: without the matches
  by word, and with those in place of any that share a file with them. Each list that's within the
  limit has its pairs compared.

Findings and advice:
- Shuffles know nothing of blocks or other strata, apart from the sites.
- A split by value is marked down for how many values there are, so it can be perfect with a
  strength below 1.
- A finding on a size, mode, owner or time can be blamed on a missing file, and the advice is then
  to give every kit the same files. In the whole trial, that happens only if its split picks out
  just the kits that have the file. So a file that's mostly in one group's kits may get the advice
  to pad it first, with the missing file lower down.

The private files:
- A relative path is judged from the current folder's real path, and also from the shell's `PWD` if
  that's another path to the same folder.
- A kit's relative link is worked out both from `KITS` as it was written and from where it really
  is. A private file at either place is refused.

With `--site`:
- A feature varies at a site if its kits' values differ, or only some have one. Sites with only one
  group aren't among those where the report says that a feature varies.
- A feature is perfect within sites only if it varies at one site or more. Each site's kits are
  taken as the whole trial, so whether values repeat is decided there too.
- A feature that's partial in the whole trial can have a second finding within sites, and the report
  counts it as one feature.
- In the summary, being within sites makes a finding neither better nor worse than an earlier one of
  its kind. So a partial separation in the whole trial stands for one within sites.
- Within sites or pooled, a missing file gets the blame if the finding wouldn't stand among just the
  kits that have the file. A perfect one stands if some site still has both groups and differing
  values, and a partial one if it still beats chance.
- The report shows a finding's three sites from the lowest rough chance. Chances that agree to nine
  digits are tied. Ties go in the order of the names' bytes, so `10` comes before `9`.

With `--so-far`:
- A listed kit whose name is in `KITS` has arrived, even if its folder is empty or it's also named
  with `--ignore`.
- If only one group has arrived, the message doesn't say which.
- The report names the kits that are still to come in the order of the names' bytes.
