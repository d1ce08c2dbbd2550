# Notes

## Open questions about the spec

- **What is a perfect separation?** If every kit has a different time, then "the times differ
  between the groups" is true of any assignment, and means nothing. So a feature counts as perfect
  if one range of its values picks out exactly one group, or if no value occurs in both groups and
  at least half of the kits share their value with another kit.
- **May the summary go to the study sites?** It shows no assignment or value, but it does say which
  kind of feature tells. Someone who also holds the uncorrected folders would know where to look.
  It's meant for a sponsor or a monitor, and the folders should be corrected before they go out.
- **Can a trial have more than two arms?** The spec speaks of the placebo and the real treatment,
  so the list must have exactly two groups. That also catches a misspelled group. For several
  doses, call them all `active`.
- **Will the sites get copies, or see the original disk?** We assume copies. Access times, change
  times, inode numbers, the sizes of folders and their order on disk don't survive a copy, and
  aren't surveyed.

## Rules that must always hold

1. If a feature perfectly separates the groups, I'm told, however few kits there are.
2. I'm told when chance could explain a finding, allowing for how many features were tried.
3. The shareable summary never shows a kit's assignment or a revealing value, and a file's name
   counts as a value.
4. The same seed and tree give me the same findings.
5. I never get an all-clear if a kit was left out or couldn't be read.
6. The check never changes the kits' folders, and never puts the private report among them.
