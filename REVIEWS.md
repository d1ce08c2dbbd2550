# Reviews

## 2027-01-07, at 62bb8fd

### Bugs, worst first

Each input is built in an empty folder with this, and ends with `check`:

    echo kit,group > list.csv
    codes=(- QXK BTM ZRA HCW MPD EYN VJS KAF TLB CUG WEH GNR RDV AMZ PHT LSC)
    kit() {  # makes kit $1, and sets p to 1 if it's placebo
      case $((($1 - 1) % 16 + 1)) in 2|3|5|8|9|12|14|15) g=placebo p=1 ;; *) g=active p=0 ;; esac
      mkdir -p kits/$1; echo $1,$g >> list.csv
    }
    check() { touch -d @1700000000 kits/*/* kits/*; folder-tell kits list.csv --report report.txt; }

**1. An all-clear, though every placebo label is larger than every active one.** The files' names
hold a code of letters, and half of the kits, in both groups, have a customs form.

    for n in $(seq 16); do
      kit $n; c=${codes[n]}
      truncate -s $((5000 + 100 * p + n)) kits/$n/label-$c.pdf
      truncate -s $((700 * n)) kits/$n/manual-$c.pdf
      if [ $n -le 8 ]; then truncate -s 2000 kits/$n/customs-$c.pdf; fi
    done; check

- Right answer: "file sizes: perfect separation" and exit code 1, by SPEC.md and rule 1. A site can
  sort the kits by the size of `label-*.pdf`. NOTES.md warns of wrong pairing only for "wholly
  random names", and these follow one template.
- It printed "No feature separates the groups perfectly, or better than chance", and exited with 0.
  It gives the right answer without the customs forms, or with `c=$((100 + n))`. With random codes,
  sizes and customs forms, 17 of 20 such trials of 16 kits got an all-clear, and 9 of 20 with 24
  kits. With 60 kits, none did.

**2. An all-clear, though the first letter of a code gives the group.** There are four treatment
letters: A and C are placebo, and B and D are active.

    letters=(B A D C)
    for n in $(seq 16); do
      kit $n; touch kits/$n/label-${letters[p + 2 * (n > 8)]}${codes[n]}.pdf
    done; check

- Right answer: "names: perfect separation" and exit code 1. The letter repeats, and none occurs in
  both groups. Of marks in a word, README.md leaves out only one in the middle.
- It gave the all-clear and exited with 0, as in 17 of 20 trials with random codes. With the same
  letter at the end of the code, all 20 were reported.

**3. The top advice is to pad a file, when what tells is who has it.** Fourteen placebo kits and two
active ones have a note, whose size just follows the kit's number.

    for n in $(seq 32); do
      kit $n; truncate -s 1000 kits/$n/label.pdf
      if ((p && n <= 28 || n == 1 || n == 13)); then truncate -s $((700 + n)) kits/$n/note.pdf; fi
    done; check

- Right answer: "Give every kit the same set of files" for `size of "note.pdf"`. NOTES.md says so
  for a size that tells only because some kits lack the file. The 16 kits that have the note get an
  all-clear by themselves.
- Both texts put sizes first, with "Pad each document to one size in every kit". The missing file
  comes lower down, and the exit code is rightly 1. With random sizes, the note's size got that
  advice in 19 of 40 trials of 60 kits.

### Gaps for the owner to decide

README.md names the first four. I tried each one, and each could hurt.
- **More than 20 documents in common.** In 40 kits, the label was newer than the insert just in the
  active ones. That's reported with 20 documents. With 21, the summary gives a plain all-clear.
  Should it say that a test was skipped?
- **A leak at one small site.** At one of ten sites of 12 kits, labels were 1,000 bytes if active
  and 1,001 if placebo. Elsewhere, sizes were random. `--site` gave an all-clear in 20 of 20 trials,
  though that site can sort all of its kits.
- **A second link.** With `kits/1/common -> ../common`, `kits/common -> ../private` and
  `--ignore common`, `--report private/report.txt` is accepted. The report can then be read as
  `kits/1/common/report.txt`, though both links are inside `KITS`.
- **The list itself in the kits.** A copy of it in one kit gets an all-clear. So does a hard link to
  it in every kit.
- **Other patterns in times,** which "What an all-clear leaves out" doesn't list. With 60 kits made
  on random days, and the placebo always seven hours later in the day, 20 of 20 trials got an
  all-clear. So did 19 of 20 where the label came 10 minutes after the insert in placebo kits and
  one second after it in active ones, beside an older file.

### What else I tried, and found right

- `--so-far` against a list cut down by hand, in 60 random trials, half of them with `--site`. Also
  bad rows for kits to come, no kits at all, and kits that are empty, hidden, links or files.
- Perfect separations of sizes against a separate brute-force check, on 400 random trials of up to
  12 kits at up to three sites. On noise, 2 of 100 trials got a finding, and with `--site`, 5 of 200
  got one with no note.
- Lists with a BOM, CRLF, semicolons, other encodings, an open quote or a last row cut short, and
  lists that are piped in or reached by a link.
- Reports aimed at the list, a pipe, a folder, a hard link to a kit's file, and into the kits by
  links and `..`. A full or closed standard output.
- Names that aren't UTF-8, set-group-ID bits, times before 1970, and folders 300 deep.
- 10,000 kits of 10 files: 28 seconds, or 38 with 200 sites. With 32-digit hashes in the names, 67
  and 79 seconds. Memory stayed at about 250 MB or less.
