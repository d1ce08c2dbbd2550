# Does the Folder Tell

In a blinded trial, the study sites mustn't be able to tell which kits are the placebo.
`folder-tell` checks whether the kits' document folders give that away. It surveys names and their
lengths, sizes, modes, owners, time order, link targets and hard links, tests simple splits of each
against shuffled assignments, and says what to make uniform. It runs on Linux.

## Running it

Build it with `stet release -o out/folder-tell`.

    folder-tell KITS LIST [--report FILE] [--ignore NAME] [--seed N] [--shuffles N]

- `KITS` holds one folder for each kit. Anything else in it has to be named with `--ignore`.
- `LIST` is the private list: CSV with the columns `kit`, which is the folder's name, and `group`.
  There must be two groups, with any names. To pipe it in, write `/dev/stdin`.
- The **shareable summary** is printed. It names only kinds of feature, such as "file sizes".
- The **private report** is saved by `--report`, and only you can read it. It ranks the features,
  names the files and shows each group's values. Treat error messages as private too, since they
  can name a file.
- The seed is 1 and there are 10,000 shuffles, unless you choose others.
- The exit code is 0 if nothing tells, 1 if something does, and 2 if the check couldn't be finished.

In this trial, the placebo's labels are one byte longer:

    mkdir -p /tmp/trial && echo kit,group > /tmp/trial/list.csv
    for kit in $(seq -w 1 16); do
      case $kit in 02|03|05|08|09|12|14|15) group=placebo ;; *) group=active ;; esac
      echo "$kit,$group" >> /tmp/trial/list.csv
      mkdir -p /tmp/trial/kits/$kit && echo $group > /tmp/trial/kits/$kit/label-$kit.txt
    done
    out/folder-tell /tmp/trial/kits /tmp/trial/list.csv --report /tmp/trial/private.txt

It prints:

    Does the Folder Tell: shareable summary
    Checked 16 kits against 10,000 shuffled assignments (seed 1).

    What separates the groups, strongest first:

    1. file sizes: perfect separation
       Pad each document to one size in every kit.

    Not examined: what the documents say, and the files that links lead to.

## Reading the findings

A **perfect separation** gets every kit right: a range of values picks out one group, or values
repeat and none occurs in both groups. It's always reported. A **partial separation** is reported
if it beats chance, as one relabeled batch of placebo kits can.

A split's **strength** is its squared correlation with the groups, from 0 to 1. "Chance could
explain this" means that in more than 5% of the shuffles, some feature was as strong. So about one
harmless trial in 20 gets a finding with no such note, and very small trials often get one with it.

Mend the findings from the top and check again, since one cause often shows in several features.
10,000 kits with 10 files each take about 10 seconds on four cores.

## What's proved, and what's tested

Proved:

- Of the features that were measured, every one that separates the groups perfectly is among the
  findings, and no other is called perfect. Matching the files across kits, measuring them, judging
  whether values repeat and wording the findings are only tested.
- A finding is marked as possible chance just when its count of shuffles is over the 5% limit.
  The shuffling, the strengths, that count and the ranking are only tested.
- The check prints nothing on standard output but the summary. That depends only on the number of
  kits, the seed, the number of shuffles and, for each finding in order, its kind, whether it's
  perfect and whether it could be chance.
- There's no all-clear unless the survey succeeded and nothing was found. That the survey fails
  if any part of a kit is unlisted or unreadable is tested.
- The report is the only file that it writes, and only after the system has said that its path is
  outside `KITS`. Refusing a link as that path is only tested.

The compiler checks that measuring and shuffling use no clock, disk or outside randomness. Tests
show that a copy of a tree gives the same report on one core, compare the splits with brute force,
count false alarms on noise, and plant each kind of leak on a real disk.
