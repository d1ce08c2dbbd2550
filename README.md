# Does the Folder Tell

In a blinded trial, the study sites mustn't be able to tell which kits are the placebo.
`folder-tell` checks whether the kits' document folders give that away. It surveys names and their
lengths, how many digits each number has, odd and even kit numbers, folders, sizes, modes, owners,
time order, link targets and hard links, tests simple splits of each against shuffled assignments,
and says what to make uniform. It runs on Linux.

## Running it

Build it with `stet release -o out/folder-tell`.

    folder-tell KITS LIST [--site COLUMN] [--so-far] [--report FILE] [--ignore NAME]
                          [--seed N] [--shuffles N]

- `KITS` holds one folder for each kit. Anything else in it has to be named with `--ignore`.
- `LIST` is the private list: CSV with the columns `kit`, which is the folder's name, and `group`.
  There must be exactly two groups, with any names, so call several doses all `active`. To pipe it
  in, write `/dev/stdin`, and not `<(…)`.
- `--site` names the list's column that gives each kit's site. Use it if each site sees only its own
  kits. See "Checking within sites".
- `--so-far` checks the kits that have arrived. See "Checking a delivery at a time".
- The **shareable summary** is printed. It names only kinds of feature, such as "file sizes". It's
  for a sponsor or a monitor. **Don't give it to a site that holds uncorrected folders,** since it
  says where to look.
- The **private report** is saved by `--report`, and only you can read it. It ranks the features,
  names the files and shows each group's values. Treat error messages as private too, since they
  can name a file. Don't pipe the summary into the report's file, as with `| tee`. The program can't
  see that, and the file may end up holding the report.
- The seed is 1 and there are 10,000 shuffles, unless you choose others.
- The exit code is 0 if nothing tells, 1 if something does, and 2 if the check couldn't be finished.
  It's also 2 if nothing tells so far, but kits are still to come.
- If the answer would be an all-clear, but some kit's folder holds no document at any depth, the
  check stops with exit code 2 and names one such kit. It prints no summary, and leaves any earlier
  report as it was.

In this trial, the placebo's labels are one byte longer:

    mkdir -p /tmp/trial && echo kit,group > /tmp/trial/list.csv
    for kit in $(seq -w 1 16); do
      case $kit in 02|03|05|08|09|12|14|15) group=placebo ;; *) group=active ;; esac
      echo "$kit,$group" >> /tmp/trial/list.csv
      mkdir -p /tmp/trial/kits/$kit && echo $group > /tmp/trial/kits/$kit/label-$kit.txt
    done
    out/folder-tell /tmp/trial/kits /tmp/trial/list.csv --report /tmp/trial/private.txt

It prints:

    Does the Folder Tell: shareable summary
    Checked 16 kits against 10,000 shuffled assignments (seed 1).

    What separates the groups, strongest first:

    1. file sizes: perfect separation
       Pad each document to one size in every kit.

    Not examined: what the documents say, and the files that links lead to.

## Reading the findings

A **perfect separation** gets every kit right: a range of values picks out one group, or values
repeat and none occurs in both groups. It's always reported. A **partial separation** is reported
if it beats chance, as one relabeled lot of placebo kits can.

A split's **strength** is its squared correlation with the groups, from 0 to 1. "Chance could
explain this" means that in more than 5% of the shuffles, some feature was as strong. So about one
harmless trial in 20 gets a finding with no such note, and very small trials often get one with it.

Mend the findings from the top and check again, since one cause often shows in several features.
On four cores, 10,000 kits with random sizes and times take about 2 seconds with 10 files each, and
about 4 with 20. Codes or hashes in the names can make that up to four times as long.

## Which files are compared

Files are matched across kits by their paths, then with any numbers masked, and then by extension.
If a kit has several that match, they're paired off in name order, which is a guess. So there's one
more rule: **files whose paths differ in just one word are the same document,** provided that no kit
has two that fit. `label-*.txt` or `*-2.txt` is then measured in all the usual ways, including which
kits have one. The groups play no part in any of this.

The rule has these limits:
- **Paths that differ in two words aren't matched by it,** as with `label-QXK-LSC.txt`, or with
  `QXK/label-QXK.txt`. Nor are those whose punctuation differs. An optional document can still hide
  a leak in files that are named like that.
- One kit with two that fit, such as `label-QXK.txt` and `label-old.txt`, turns it off for
  `label-*.txt` in all the kits.
- It doesn't divide a match that took no guess and covers every kit. If each kit has just one PDF,
  which is `customs-QXK.pdf` in some and `notice-BTM.pdf` in others, they're one document whose name
  varies.

In names and link targets, **words** are parted by anything in ASCII but letters and digits, by the
full-width forms of ASCII's punctuation, such as `＿`, by the dashes U+2010 to U+2015, and by
Unicode's white space, such as a no-break space. Every other character stays in its word. That goes
for letters of any alphabet, but also for `·`, `、`, `−` (the minus sign) and the zero-width space,
so a mark between two of those can be missed.

## Checking within sites

With `--site COLUMN`, every kit needs a site, and some site must have both groups. The shuffles stay
within sites and keep each one's group sizes, so a language doesn't tell just because its site got
more placebo. If there are several sites, each feature is also split at each site separately, so the
placebo may be larger at one and smaller at another. Sites with only one group count only in the
whole trial.

A **perfect separation within sites** gets every kit right at each site where the feature varies.
It's always reported, unless the feature is already perfect in the whole trial. A **partial
separation within sites** is reported if it beats chance. Among the perfect findings, and among the
partial, the whole trial's come before these. The summary names no site. The private report says at
how many sites the feature varies, names each where it's perfect, and shows the three with the
lowest rough chance, which is defined below.

**A leak at one small site can pass for chance.** Random sizes sort 12 kits perfectly about once in
77 tries, and each feature at each site is a try. If the feature varies at no other site, you're
still told, perhaps with the note. If it varies harmlessly at others, you may get an all-clear. For
the same reason, the report may name a small or lopsided site that's perfect just by luck.

The sites' strengths are combined like this:
1. Each becomes a rough chance, `values / assignments ^ strength`, from the number of values that
   the feature has at the site and the number of ways to assign its kits. So a perfect split counts
   for much among 40 kits, and for nothing if it only has to single out one kit from others that
   all differ.
2. For each number k, take the k sites with the lowest chances. The chance that so many would all
   do so well is about the highest of theirs to the power of k, times the number of ways to choose
   k of the sites where the feature varies.
3. The report's **combined strength** is minus the natural logarithm of the lowest of those, or 0 if
   that's negative. So quiet sites don't drown out a strong leak at one, or a weaker one at several.

**A site with mostly one group doesn't drown out a leak at the others.** Its language or its range
of kit numbers is strong in every shuffle of the whole trial. So the sites are also **pooled**: one
split is made at all the sites that have both groups and where the feature varies, and each kit is
judged against its own site's share of the groups. That catches one relabeled placebo kit at each of
15 small sites. It's reported last, as a **partial separation**, if the other two ways can't tell it
from chance. The split is on the values as they are, so such a thin leak can still be missed if
every site's label has a size of its own.

The report's **pooled strength** is `2 × lean² / spread − ln(values) / 2`. The lean is how many more
of the picked kits are in one group than their sites' shares would give. The spread is the sum over
the sites of `picked × left / (kits − 1)`. For a run of values that only one group has, it's added
up value by value.

These rough chances and strengths only put things in order. The shuffles decide what beats chance.
Each assignment's best feature is ranked among all the assignments three times, in the whole trial,
within sites and pooled, and keeps the best rank. A shuffle is "as strong" as a finding if that rank
is as good as the finding's. Equal ranks in different ways go by how far each is above its median.
So all features, all sites and all three ways share the one allowance: about one harmless trial in
20, at most, gets a finding with no note.

With 10,000 kits at 200 sites, the check usually takes up to about three times as long as without
`--site`. slow/site_speed.py measures that. If the names hold short codes that many kits share, it
can take five times as long, or about half a minute.

## Checking a delivery at a time

A listed kit with no folder usually stops the check. With `--so-far`, a listed kit whose name isn't
in `KITS` is still to come, and the others are judged as if the list had only their rows. Both texts
count just those kits and their sites, and the next line reads, say, `Still to come: 8 kits.` The
private report names them. If every kit has arrived, the option changes nothing.

**There's no all-clear until every kit has arrived,** since a later delivery may differ from the
earlier ones. What tells is reported as usual, with exit code 1. If nothing does, both texts say
"Nothing tells so far", and the exit code is 2.

The check stops unless both groups have arrived, and with `--site`, both at some one site. A bad row
stops it even if its kit is still to come, as does an unlisted folder, or a kit that's a link or a
file. A folder that's only partly copied has arrived, so wait for the copying to end. Each check has
its own 5% allowance for chance, so checking after many deliveries gives more false alarms in all.

## What an all-clear leaves out

These aren't looked for:
- What the documents say, and the files that links lead to.
- The order of two documents' times, **if the kits have more than 20 documents in common.** Then
  some or all of the pairs are skipped, and only the private report says so. Up to 20, every two
  that all the kits have are compared. A document is anything but a folder. Even with `--site`, a
  document that only some sites have is in no pair.
- Rules about last digits, other than odd and even in the name of a kit's own folder.
- Times rounded to milliseconds. Whole seconds are noticed.
- Which of one kit's files are hard links to each other.
- Links that lead nowhere.
- A mark in the middle of a random word.
- Extended attributes and ACLs.
- What doesn't survive a copy, since the sites get copies: access times, change times, inode
  numbers, the sizes of folders and their order on disk.

## Keeping the private files out of the kits

The check stops if the list or the report is inside `KITS`, or at or below where a kit's link
points. Each path is judged where it really leads, and also as you wrote it, with `.` and `..`
worked out from the text. So `kits/01/common/report.txt` is refused wherever `common` leads, and
`kits/../report.txt` is allowed.

The program reads the text of the kits' links, and follows none of them. So these can go unnoticed:
- A way through a second link, if your path doesn't spell that way. If `data` is a link to
  `mnt/data`, and a kit links to `../../data/common`, then `data/common/report.txt` is refused, but
  `mnt/data/common/report.txt` isn't. Nor is a path that gets there through some other link.
- A link inside a folder that a kit links to, or a `..` that comes after a link in a link's target.
- A copy of the list or the report, a hard link to one, or a folder that's mounted in two places.
- Folders or links that are moved while the check runs.

## What's proved, and what's tested

**The proofs cover how features are judged, and not how they're found.** A feature is one thing
that's measured in each kit, such as the label's size. These limits apply to every rule below:
- Matching files across kits and measuring them are only tested. **A leak can get an all-clear** if
  no feature measures it, or if the wrong files are matched. "Which files are compared", "What an
  all-clear leaves out" and REVIEWS.md list the known cases.
- Reading the list's CSV is only tested. So is reaching every file in a kit, and reading its size,
  mode, owner, time and target.
- The proofs are about checks that finish. That a good list and tree are accepted is only tested.
- With `--so-far`, only the kits that have arrived are judged.

**A perfect separation is reported.** NOTES.md defines "perfect".
- Proved: if a feature separates the groups perfectly, the exit code is 1 and the summary says
  "perfect separation". It names that kind of feature, or "which files are there".
- Proved: with several sites, the same goes for a feature that's perfect at each site where it
  varies. A site counts if it has both groups, and is judged on just the kits that the list puts
  there.
- Proved: no other finding is marked as perfect. Nothing is reported within sites if there's only
  one site, or if the feature is already perfect in the whole trial.
- Proved: if you ask for the report, it's saved, and it names each finding and says whether it's
  perfect.
- Checked on every run: no kit has two values for one feature. Otherwise the program panics.
- Only tested: which advice a finding gets, and the values, splits and sites that the report shows.
  So is the report's note that there were too many documents to compare their times.

**You're told when chance could explain a finding.**
- Proved: a finding is marked as possible chance just when the count of shuffles that did as well is
  over the 5% limit. A partial separation is reported just when its count is within that limit,
  except that a pooled one is left out if its feature has another finding with no note, or is
  perfect in the whole trial.
- Proved: the report gives the note on chance to just the marked findings. The summary shows the
  first finding of each kind, with the note if it's marked. It also shows a later one, unless an
  earlier one of that kind is at least as bad.
- Proved: the report numbers perfect findings first. Then it goes by the way of judging (the whole
  trial, within sites, pooled), and then by strength.
- Proved: a shuffle keeps the sizes of the groups. With `--site`, each site's shuffle does.
- Only tested: the count itself, and so the rate of one false alarm in 20. That includes the
  strengths, the fairness of the shuffles, and how the sites are combined and pooled. So it's only
  tested that a lopsided site doesn't drown out a leak.
- Only tested: the order of the summary's entries, and that it has no others.

**Which files are compared never depends on the groups.**
- Proved: files are matched and measured from the surveyed folders alone, without the list.
- Only tested: that the kits are taken in the order of their names, and not of the list's rows.

**The summary shows no assignment, value or site.**
- Proved: a check prints the summary once, and nothing else. It's written from these alone:
  - how many kits were checked, at how many sites, and how many are still to come
  - the seed and the number of shuffles
  - the findings' kinds, in order, and whether each is perfect, is within sites or could be chance
- Proved: findings that tie are ordered by kind, and not by a file's name.
- Error messages aren't covered, and can name a kit or a file.

**The same seed and tree give the same findings.**
- Proved: measuring and shuffling use no clock, disk or outside randomness. The shuffling is given
  the seed and the number that you asked for.
- Only tested: that it makes that many shuffles from that seed, and that the order of the rows, the
  order in which files were made, a copy of the tree and the number of cores make no difference.

**There's no all-clear if a kit was left out, couldn't be read or is empty.**
- Proved: the exit code is 0 only if the check finished, found nothing and has no kit still to come.
- Proved: it's 0 only if something other than a folder was read in every kit. If a kit has no such
  thing, and nothing tells or is still to come, no summary is printed and no report is saved. For
  any other answer, the folders aren't checked for that.
- Proved: a listed kit is still to come just if you gave `--so-far` and its name wasn't in `KITS`.
  Every other listed kit is read from its own folder, and keeps its group.
- Proved: the check stops if the system reports a failure to read any part of a kit, or if `KITS`
  holds a name that's neither listed nor given to `--ignore`.
- Only tested: that the two texts give no all-clear in words while kits are still to come, and that
  `--so-far` finds just what a list cut down by hand does.

**The kits are left alone, and the private files stay out of them.** See "Keeping the private files
out of the kits" for what can go unnoticed.
- Proved: the report is the only file that's written.
- Proved: before the list is read or the report is saved, the system has said that it's outside
  `KITS`. It has also said that the report isn't a link, the list or standard output.
- Only tested: that a path is refused if it runs into the kits as you wrote it, or if a kit's link
  points to it or to a folder above it.
- Only tested: that the report is saved whole or not at all, and that only you can read it. On a
  disk that ignores modes, such as FAT or many network shares, others may be able to.

The tests compare the splits and the pooled strengths with brute force and the count of shuffles
with a plain loop, count false alarms on noise, and check that two templates for a kit are told
apart just if their listings differ. They hide marks and leading zeros among codes in names, odd
numbers in kits' names and a leaking document among optional ones. They change the order of a kit's
times or of two documents among others, and spell the private files' paths in many ways. They plant
every kind of leak on a simulated disk, and most kinds on a real one. Among random sizes and times,
they catch a leak at five of ten sites of 12 kits, one of 30 sites of 40, and one of 200 sites of
50. They catch 15 relabeled kits at 25 sites of four, beside up to three sites of any balance that
have their own labels, language and numbers.
