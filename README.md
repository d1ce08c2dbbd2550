# Does the Folder Tell

In a blinded trial, the study sites mustn't be able to tell which kits are the placebo.
`folder-tell` is a Linux program that checks whether the kits' document folders give that away. The
trial's coordinator runs it with the private list of assignments, before the folders are sent out.

It measures what a site could see in a listing: names, numbers in names, sizes, modes, owners, times
and links. Each thing that it measures, such as the label's size, is a **feature**. It reports the
features that separate the two groups, and says what to make uniform.

## Running a check

You need a folder that holds one folder for each kit, and a CSV list with the columns `kit` and
`group`. Run from the top of this project, these commands build the program and check a small trial
in which the placebo's labels are one byte longer:

    stet release -o out/folder-tell
    mkdir -p /tmp/trial && echo kit,group > /tmp/trial/list.csv
    for kit in $(seq -w 1 16); do
      case $kit in 02|03|05|08|09|12|14|15) group=placebo ;; *) group=active ;; esac
      echo "$kit,$group" >> /tmp/trial/list.csv
      mkdir -p /tmp/trial/kits/$kit && echo $group > /tmp/trial/kits/$kit/label-$kit.txt
    done
    out/folder-tell /tmp/trial/kits /tmp/trial/list.csv --report /tmp/trial/private.txt

The check prints this **shareable summary**:

    Does the Folder Tell: shareable summary
    Checked 16 kits against 10,000 shuffled assignments (seed 1).

    What separates the groups, strongest first:

    1. file sizes: perfect separation
       Pad each document to one size in every kit.

    Not examined: what the documents say, and the files that links lead to.

The summary names only kinds of feature, so a sponsor or a monitor may see it. **Don't give it to a
site that holds uncorrected folders,** since it says where to look. The **private report,** which
`--report` saves, names the files and shows each group's values. Treat error messages as private
too, since they can name a kit or a file.

Mend the findings from the top and check again, since one cause often shows in several features.
When nothing tells, you get an **all-clear**. Read "Known misses" before you rely on one.

## What's proved, and what's only tested

**The proofs cover how features are judged, and not how they're found.** Reading the list and the
folders, matching files across kits and measuring them are only tested. So a leak can get an
all-clear if no feature measures it. The proofs are about checks that finish, and it's only tested
that good input is accepted. With `--so-far`, they're about the kits that have arrived.

**A perfect separation is reported.** It's proved that if a feature gets every kit right, the exit
code is 1, and the summary calls that kind of feature, or "which files are there", a perfect
separation. With several sites, the same goes for a feature that's perfect at each site where it
varies. It's proved that no other finding is called perfect, and that a report that you ask for is
saved, with every finding in its order. These proofs need each kit to have at most one value for a
feature, which is checked on every run. The advice, and the values and sites that the report shows,
are only tested.

**You're told when chance could explain a finding.** The program counts the shuffled assignments
that do as well as the real one. It's proved that a finding gets the note on chance just when its
count is over the 5% limit, that a feature within the limit is reported, and that a partial
separation over it isn't. It's proved that the summary shows each finding, or an earlier one of its
kind that's at least as bad, and that shuffles keep the groups' sizes. The count itself is only
tested, and so is the rate of one false alarm in 20. That includes the strengths, the fairness of
the shuffles and how sites are combined.

**The summary shows no assignment, value or site.** It's proved that a check prints the summary and
nothing else, unless it stops with an error. It's proved that the summary is written from just the
counts of kits and sites, the seed, the number of shuffles and the findings' kinds, in order, with
whether each is perfect, within sites or possibly chance. Findings that tie are proved to go by
kind, and not by a file's name.

**The same seed and tree give the same findings.** It's proved that files are matched and measured
without the list, and that measuring and shuffling use no clock, disk or outside randomness. It's
only tested that the order of the rows, a copy of the tree and the number of cores change nothing.

**There's no all-clear if a kit was left out, couldn't be read or is empty.** It's proved that the
exit code is 0 only if nothing was found, no kit is still to come, and something other than a folder
was read in every kit. It's proved that each listed kit that has arrived is read from its own folder
and keeps its group. It's proved that the check stops if the system reports a failure to read part
of a kit, or if it finds a name among the kits that's neither listed nor ignored. The wording of the
texts while kits are still to come is only tested.

**The kits are left alone, and the private files stay out of them.** It's proved that the report is
the only file that's written. It's proved that the list is read, and the report saved, only after
the system has said that it's outside the kits' folder, and that the report isn't a link, the list
or standard output. Refusing a path for how it's written, or for where a kit's link points, is only
tested. It's also only tested that the report is saved whole or not at all, and that only you can
read it.

The tests compare the strengths and the counts with brute force, and count false alarms on noise.
They plant every kind of leak on a simulated disk, and most kinds on a real one.

## Reference

### The command line

    folder-tell KITS LIST [--site COLUMN] [--so-far] [--report FILE] [--ignore NAME]
                          [--seed N] [--shuffles N]

- `KITS` holds one folder for each kit. Anything else in it has to be named with `--ignore`.
- `LIST` gives each folder's name in the column `kit`. There must be exactly two groups, with any
  names, so call several doses all `active`. To pipe it in, write `/dev/stdin`, and not `<(…)`.
- `--site` names the list's column that gives each kit's site. Use it if each site sees only its own
  kits.
- `--so-far` checks the kits that have arrived, though others are still to come.
- The seed is 1 and there are 10,000 shuffles, unless you choose others. There must be at least 19,
  or chance could never be ruled out.

| Exit code | Meaning |
|-|-|
| 0 | Nothing tells. |
| 1 | Something tells, even if chance could explain it. |
| 2 | The check couldn't be finished, or nothing tells so far but kits are still to come. |

A **document** is anything but a folder, even a link or an empty file. If the answer would be an
all-clear, but some kit's folder holds no document at any depth, the check stops and names that kit.
A check that stops for this, or before the kits are judged, prints no summary and leaves any earlier
report as it was.

On four cores, 10,000 kits with random sizes and times take about 2 seconds with 10 files each, and
about 4 with 20. Codes or hashes in the names can make that up to six times as long. With 200 sites,
`--site` usually takes up to about three times as long, which slow/site_speed.py measures. If the
names hold short codes that many kits share, it can take seven times as long, or about 40 seconds.

### Reading the findings

A **perfect separation** gets every kit right. Either one range of values picks out exactly one
group, or values repeat and none occurs in both groups. Values repeat if at least half of the kits
share theirs with another kit. A **partial separation** gets only some right, as one relabeled lot
of placebo kits does, and is reported if it beats chance.

A split's **strength** is its squared correlation with the groups, from 0 to 1. "Chance could
explain this" means that in more than 5% of the shuffles, some feature was as strong. So about one
harmless trial in 20 gets a finding with no such note, and very small trials often get one with it.

Perfect findings come first. Then the whole trial's come before those within sites, and pooled ones
come last. Among those, the stronger come first.

### Which files are compared

Files are matched across kits by their paths, then with any numbers masked (`label-#.pdf`), and then
by extension (`*.pdf`). If a kit has several that match, they're paired off in name order, which is
a guess. So there's one more rule: **files whose paths differ in just one word are the same
document,** provided that no kit has two that fit. `label-*.txt` or `*-2.txt` is then measured in
all the usual ways, including which kits have one.

That rule doesn't divide a match that took no guess and covers every kit. If each kit has just one
PDF, which is `customs-QXK.pdf` in some and `notice-BTM.pdf` in others, they're one document whose
name varies.

In names and link targets, **words** are parted by anything in ASCII but letters and digits, by the
full-width forms of ASCII's punctuation, such as `＿`, by the dashes U+2010 to U+2015, and by
Unicode's white space, such as a no-break space. Every other character stays in its word.

### Checking within sites

With `--site`, every kit needs a site, and some site must have both groups. The shuffles stay within
sites and keep each one's group sizes, so a language doesn't tell just because its site got more
placebo. Sites with only one group count only in the whole trial. If there are several sites, a
feature that isn't perfect in the whole trial is judged in two more ways.

**Within sites,** it's split at each site separately, so the placebo may be larger at one and
smaller at another. The separation is perfect if it gets every kit right at each site where the
feature varies. The private report says at how many sites it varies, names each where it's perfect,
and shows the three that are least likely to be chance. A small or lopsided site may be perfect just
by luck.

**Pooled,** one split is made at all the sites where it varies, and each kit is judged against its
own site's share of the groups. That catches one relabeled placebo kit at each of 15 small sites,
even beside a large site with mostly one group and a language of its own. It's reported as a partial
separation, and only if the other two ways can't tell it from chance.

### Checking a delivery at a time

With `--so-far`, a listed kit whose name isn't in `KITS` is still to come, and doesn't stop the
check. The others are judged as if the list had only their rows, so once every kit has arrived, the
option changes nothing. Both texts count just the arrived kits and their sites, and add a line such
as `Still to come: 8 kits.` The private report names those.

What tells is reported as usual. If nothing does, both texts say "Nothing tells so far". That isn't
an all-clear, since a later delivery may differ from the earlier ones.

The check stops unless both groups have arrived, and with `--site`, both at some one site. A bad row
stops it even if its kit is still to come. A folder that's only partly copied has arrived, so wait
for the copying to end. Each check has its own 5% allowance for chance, so checking after many
deliveries gives more false alarms in all.

### Keeping the private files out of the kits

The check stops if the list or the report is inside `KITS`, or at or below where a kit's link
points. Each path is judged where it really leads, and also as you wrote it, with `.` and `..`
worked out from the text. So `kits/01/common/report.txt` is refused wherever `common` leads, and
`kits/../report.txt` is allowed.

### Known misses

These aren't looked for at all:
- What the documents say, the files that links lead to, and links that lead nowhere.
- Extended attributes and ACLs, and which of one kit's files are hard links to each other.
- What doesn't survive a copy, since the sites get copies: access times, change times, inode
  numbers, the sizes of folders and their order on disk.

These leaks in names and sizes can get an all-clear:
- A mark in the middle of a random word. That includes one between characters that don't part words,
  such as `·`, `、`, `−` (the minus sign) and the zero-width space.
- A mark in the first letter of a random code, where several letters go with each group.
- A rule about last digits, other than odd and even in the name of a kit's own folder.
- The length of one word, and one file's size against another's.

So can these leaks in times:
- The time of day, and the gap between two documents' times.
- Times rounded to milliseconds. Whole seconds are noticed.
- The order of two documents' times, if even one kit lacks one of them. Such a document is in no
  pair, even with `--site`, and neither text says so.
- The order of two documents' times, **if the kits have more than 20 documents in common.** Some or
  all of the pairs are then skipped, and only the private report says so.

Files that are paired wrongly can hide a leak, as when a document is optional:
- The one-word rule doesn't match paths that differ in two words, as `label-QXK-LSC.txt` and
  `QXK/label-QXK.txt` do from kit to kit, or paths whose punctuation differs.
- One kit with two files that fit, such as `label-QXK.txt` and `label-old.txt`, turns that rule off
  for `label-*.txt` in all the kits.

With `--site`, small sites can hide one:
- **A leak at one small site can pass for chance.** Random sizes sort 12 kits perfectly about once
  in 77 tries, and each feature at each site is a try. If the feature varies at no other site,
  you're still told, perhaps with the note. If it varies harmlessly at others, you may not be.
- Pooling splits the values as they are, so a thin leak is missed if every small site's label has a
  size of its own.

With `--so-far`, a row whose kit can't be a folder's name, such as `a/b`, is still to come for ever.

The program reads the text of the kits' links, and follows none of them. These ways for a private
file to get out can go unnoticed:
- A way through a second link, if your path doesn't spell that way. If `data` is a link to
  `mnt/data`, and a kit links to `../../data/common`, then `data/common/report.txt` is refused, but
  `mnt/data/common/report.txt` isn't. Nor is a path that gets there through some other link.
- A link inside a folder that a kit links to, or a `..` that comes after a link in a link's target.
- A copy of the list or the report, a hard link to one, or a folder that's mounted in two places.
- Folders or links that are moved while the check runs.
- A summary that's piped into the report's file, as with `| tee`. That file may end up holding the
  report.
- A disk that ignores modes, such as FAT or many network shares, where others may be able to read
  the report.

### How the sites' strengths are worked out

You don't need this to use the program. It defines the numbers in a report made with `--site`.

The **combined strength** of a finding within sites takes three steps:
1. Each site's strength becomes a rough chance, `values / assignments ^ strength`, from the number
   of values that the feature has at the site and the number of ways to assign its kits. So a
   perfect split counts for much among 40 kits, and for nothing if it only has to single out one kit
   from others that all differ.
2. For each number k, take the k sites with the lowest chances. The chance that so many would all
   do so well is about the highest of theirs to the power of k, times the number of ways to choose
   k of the sites where the feature varies.
3. The combined strength is minus the natural logarithm of the lowest of those, or 0 if that's
   negative. So quiet sites don't drown out a strong leak at one, or a weaker one at several.

The **pooled strength** is `2 × lean² / spread − ln(values) / 2`. The lean is how many more of the
picked kits are in one group than their sites' shares would give. The spread is the sum over the
sites of `picked × left / (kits − 1)`. For a run of values that only one group has, it's added up
value by value.

These numbers only put things in order, and the shuffles decide what beats chance. Each assignment's
best feature is ranked among all the assignments three times, in the whole trial, within sites and
pooled, and keeps the best rank. A shuffle is "as strong" as a finding if that rank is as good as
the finding's. Equal ranks in different ways go by how far each is above its median. So all the
features, sites and ways share the one allowance for chance.
