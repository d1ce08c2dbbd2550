# Reviews

Still open: bugs 2 and 3 of the first review, and the gaps in both, apart from empty folders. The
other bugs are fixed, and have tests.

## 2027-01-07, at 62bb8fd

### Bugs, worst first

Each input is built in an empty folder with this, and ends with `check`:

    echo kit,group > list.csv
    codes=(- QXK BTM ZRA HCW MPD EYN VJS KAF TLB CUG WEH GNR RDV AMZ PHT LSC)
    kit() {  # makes kit $1, and sets p to 1 if it's placebo
      case $((($1 - 1) % 16 + 1)) in 2|3|5|8|9|12|14|15) g=placebo p=1 ;; *) g=active p=0 ;; esac
      mkdir -p kits/$1; echo $1,$g >> list.csv
    }
    check() { touch -d @1700000000 kits/*/* kits/*; folder-tell kits list.csv --report report.txt; }

**1. An all-clear, though every placebo label is larger than every active one.** The files' names
hold a code of letters, and half of the kits, in both groups, have a customs form.

    for n in $(seq 16); do
      kit $n; c=${codes[n]}
      truncate -s $((5000 + 100 * p + n)) kits/$n/label-$c.pdf
      truncate -s $((700 * n)) kits/$n/manual-$c.pdf
      if [ $n -le 8 ]; then truncate -s 2000 kits/$n/customs-$c.pdf; fi
    done; check

- Right answer: "file sizes: perfect separation" and exit code 1, by SPEC.md and rule 1. A site can
  sort the kits by the size of `label-*.pdf`. NOTES.md warns of wrong pairing only for "wholly
  random names", and these follow one template.
- It printed "No feature separates the groups perfectly, or better than chance", and exited with 0.
  It gives the right answer without the customs forms, or with `c=$((100 + n))`. With random codes,
  sizes and customs forms, 17 of 20 such trials of 16 kits got an all-clear, and 9 of 20 with 24
  kits. With 60 kits, none did.

**2. An all-clear, though the first letter of a code gives the group.** There are four treatment
letters: A and C are placebo, and B and D are active.

    letters=(B A D C)
    for n in $(seq 16); do
      kit $n; touch kits/$n/label-${letters[p + 2 * (n > 8)]}${codes[n]}.pdf
    done; check

- Right answer: "names: perfect separation" and exit code 1. The letter repeats, and none occurs in
  both groups. Of marks in a word, README.md leaves out only one in the middle.
- It gave the all-clear and exited with 0, as in 17 of 20 trials with random codes. With the same
  letter at the end of the code, all 20 were reported.

**3. The top advice is to pad a file, when what tells is who has it.** Fourteen placebo kits and two
active ones have a note, whose size just follows the kit's number.

    for n in $(seq 32); do
      kit $n; truncate -s 1000 kits/$n/label.pdf
      if ((p && n <= 28 || n == 1 || n == 13)); then truncate -s $((700 + n)) kits/$n/note.pdf; fi
    done; check

- Right answer: "Give every kit the same set of files" for `size of "note.pdf"`. NOTES.md says so
  for a size that tells only because some kits lack the file. The 16 kits that have the note get an
  all-clear by themselves.
- Both texts put sizes first, with "Pad each document to one size in every kit". The missing file
  comes lower down, and the exit code is rightly 1. With random sizes, the note's size got that
  advice in 19 of 40 trials of 60 kits.

### Gaps for the owner to decide

README.md names the first four. I tried each one, and each could hurt.
- **More than 20 documents in common.** In 40 kits, the label was newer than the insert just in the
  active ones. That's reported with 20 documents. With 21, the summary gives a plain all-clear.
  Should it say that a test was skipped?
- **A leak at one small site.** At one of ten sites of 12 kits, labels were 1,000 bytes if active
  and 1,001 if placebo. Elsewhere, sizes were random. `--site` gave an all-clear in 20 of 20 trials,
  though that site can sort all of its kits.
- **A second link.** With `kits/1/common -> ../common`, `kits/common -> ../private` and
  `--ignore common`, `--report private/report.txt` is accepted. The report can then be read as
  `kits/1/common/report.txt`, though both links are inside `KITS`.
- **The list itself in the kits.** A copy of it in one kit gets an all-clear. So does a hard link to
  it in every kit.
- **Other patterns in times,** which "What an all-clear leaves out" doesn't list. With 60 kits made
  on random days, and the placebo always seven hours later in the day, 20 of 20 trials got an
  all-clear. So did 19 of 20 where the label came 10 minutes after the insert in placebo kits and
  one second after it in active ones, beside an older file.

### What else I tried, and found right

- `--so-far` against a list cut down by hand, in 60 random trials, half of them with `--site`. Also
  bad rows for kits to come, no kits at all, and kits that are empty, hidden, links or files.
- Perfect separations of sizes against a separate brute-force check, on 400 random trials of up to
  12 kits at up to three sites. On noise, 2 of 100 trials got a finding, and with `--site`, 5 of 200
  got one with no note.
- Lists with a BOM, CRLF, semicolons, other encodings, an open quote or a last row cut short, and
  lists that are piped in or reached by a link.
- Reports aimed at the list, a pipe, a folder, a hard link to a kit's file, and into the kits by
  links and `..`. A full or closed standard output.
- Names that aren't UTF-8, set-group-ID bits, times before 1970, and folders 300 deep.
- 10,000 kits of 10 files: 28 seconds, or 38 with 200 sites. With 32-digit hashes in the names, 67
  and 79 seconds. Memory stayed at about 250 MB or less.

## 2027-01-07, a second review, at 80ab02f

The code is the same as at 62bb8fd, so the bugs above are still open.

### Bugs, worst first

Each input is built in an empty folder, after the setup in the review above.

**1. With `--site`, one lopsided site hides a leak at the others.** There are 25 sites of four kits,
two in each group. Fifteen kits have a longer label, and all of them are placebo. A 26th site has 40
active kits, all with the usual label. Each site has its own range of kit numbers.

    echo kit,group,site > list.csv
    orders=(PPAA PAPA APPA PAAP APAP AAPP)
    for n in $(seq 0 139); do
      s=$((n / 4)) size=1000; g=${orders[s % 6]:n % 4:1}
      if ((n >= 100)); then s=25 g=A; fi
      if [[ $g = P && $s -lt 15 && $s != "$last" ]]; then size=1001 last=$s; fi
      mkdir -p kits/$n; echo $n,$g,$s >> list.csv; truncate -s $size kits/$n/label.pdf
    done
    touch -d @1700000000 kits/*/* kits/*; folder-tell kits list.csv --site site

- Right answer: "file sizes: partial separation" and exit code 1. It's README.md's "one relabeled
  batch of placebo kits". Shuffles within sites make all 15 placebo once in 32,768 tries. The answer
  does fit README.md's "some feature was as strong", but no owner would call this leak chance.
- It gave the all-clear and exited with 0. It gives the right answer without the 26th site
  (`seq 0 99`), and also without `--site`.
- A language does the same. With random kit numbers, and a 26th site of 5 placebo and 95 active
  kits, 18 of 20 trials got an all-clear if that site had `manual-fr.pdf` for `manual-en.pdf`. With
  the same manual everywhere, none did. A leak in 10 of 12 sites of eight kits was still caught.

**2. An all-clear when the documents are numbered, and one is optional.** Every kit has `N-2.pdf`,
where N is its number, and that file is larger in every placebo kit than in any active one.

    for n in $(seq 16); do
      kit $n
      truncate -s $((5000 + 100 * p + n)) kits/$n/$n-2.pdf
      truncate -s $((700 * n)) kits/$n/$n-3.pdf
      if [ $n -le 8 ]; then truncate -s 2000 kits/$n/$n-1.pdf; fi
    done; check

- Right answer: "file sizes: perfect separation" and exit code 1, by SPEC.md and rule 1. This is
  like the first bug above, but nothing in these names is random, and they hold no code of letters.
- It gave the all-clear and exited with 0. With `doc-2.pdf` and so on, it gives the right answer.
  With random sizes, 16 of 20 trials of 16 kits got an all-clear, and 10 of 20 with 24 kits.
- Who has a document is missed too. Only placebo kits had `N-form-5.pdf`, and each had forms 1 to 4
  and 6 to 9 at random. That got an all-clear in 16 of 20 trials of 24 kits, and 4 of 20 with 60.

**3. An all-clear when a name's words are joined by an en dash.** The third word is P or A.

    marks=(A P)
    for n in $(seq 16); do
      kit $n; touch kits/$n/label–${codes[n]}–${marks[p]}–${codes[17 - n]}.pdf
    done; check

- Right answer: "names: perfect separation" and exit code 1. NOTES.md says that such a name is
  measured by each word, and this mark is a word of its own.
- It gave the all-clear and exited with 0, as in 20 of 20 trials of 200 kits with random codes. A
  no-break space or a full-width `＿` does the same. With hyphens, all 20 were reported.

**4. An all-clear when every placebo label says `v01`, and every active one says `v1`.**

    versions=(v1 v01)
    for n in $(seq 16); do kit $n; touch kits/$n/label-$n-${versions[p]}.pdf; done; check

- Right answer: a perfect separation by names or their lengths, and exit code 1. A site can sort
  every kit at a glance, and README.md doesn't list this among what's left out.
- It gave the all-clear and exited with 0, as in 19 of 20 random trials of 16 kits, and 9 of 20 with
  24. With 60 or 200 kits, it was reported, but only as partial. With `v2` for `v01`, it's right.

### Gaps for the owner to decide

I tried each one, and each got a plain all-clear. README.md names all but the last two.
- **One missing file turns off a comparison of times.** In 60 kits, the label was newer than the
  insert just in the placebo ones, among eight other files. All 20 trials were reported. With the
  insert missing from one kit, 19 of 20 got an all-clear, and neither text says that it was skipped.
- **Empty folders.** With `--so-far`, 48 filled kits and 16 empty folders get exit code 0. So do 64
  empty folders. If the printer makes the folders first, the all-clear comes too early.
- **Where links lead.** Each label was `../../store/N.pdf`, and only the placebo's were missing, or
  were a byte longer. A copy that follows links would show either to the sites.
- **A last digit.** The labels had random serial numbers, ending in 1 if placebo and 0 if active.
- **Smaller marks:** an extended attribute that names the group, times rounded to milliseconds in
  one group, and which two of a kit's files are hard links to each other.
- **The length of one word.** A code had five letters if placebo and four if active, beside a word
  of 3 to 12 letters. All 20 trials of 60 kits got an all-clear, and 15 of 20 with 200.
- **One file's size against another's.** Two files had the same random size in active kits, and
  differed by a byte in placebo ones. With 200 kits, 19 of 20 trials got an all-clear.

### What else I tried, and found right

- A leak in sizes, beside a kit copied into another, a second copy of a label, or a stray label.
- Forty lots that each went to one group, with and without one stray kit.
- Options that are repeated, empty or at their limits, `-` for a file, and `--site` naming the kit's
  or the group's column. The summary piped back in as the list, and a list that's there twice.
- `KITS` as a link, `.` or `..`, a current folder that was removed, a report's name of 255 bytes,
  and a report aimed at a list that's read from standard input.
- 40 kits of 1,000 files took 3 seconds. 10,000 kits with 3,000 lots took 4, or 9 at 2,500 sites.
- I didn't try unreadable files, or a tree that changes during the check.
