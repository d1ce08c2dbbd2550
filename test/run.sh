#!/bin/sh
# Plants each kind of leak on a real disk, and runs the built program, $PROGRAM, on it.
set -eu

kits=$(seq -w 1 20)
placebo="02 03 05 08 09 12 13 17 18 20"

fail() {
  echo "$1"
  cat out err
  exit 1
}

# Checks the exit code, and leaves what was printed in the files out and err.
expect_exit() {
  expected=$1
  shift
  code=0
  "$PROGRAM" "$@" > out 2> err || code=$?
  [ "$code" = "$expected" ] || fail "$*: expected exit code $expected, but got $code"
}

level_times() { find kits -exec touch -h -d 2027-01-01T00:00:00Z {} +; }

make_uniform_kits() {
  rm -rf kits
  for kit in $kits; do
    mkdir -p "kits/$kit/docs"
    echo label > "kits/$kit/label-$kit.pdf"
    echo instructions > "kits/$kit/docs/use.txt"
    ln -s docs/use.txt "kits/$kit/readme"
  done
  level_times
}

# Runs a command in each placebo kit of a fresh tree. Then the summary must name this aspect, and
# the report this feature.
expect_leak() {
  aspect=$1 feature=$2 command=$3
  make_uniform_kits
  for kit in $placebo; do (cd "kits/$kit" && eval "$command"); done
  [ "$aspect" = "modification times" ] || level_times
  expect_exit 1 kits list.csv --report report.txt
  grep -qF ". $aspect: perfect separation" out || fail "the summary misses $aspect"
  grep -qF ". $feature: perfect separation" report.txt || fail "the report misses $feature"
  if grep -qE 'chance could|placebo|active|label|use\.txt|readme' out; then
    fail "the summary says too much"
  fi
}

echo kit,group > list.csv
for kit in $kits; do
  case " $placebo " in
    *" $kit "*) echo "$kit,placebo" ;;
    *) echo "$kit,active" ;;
  esac
done >> list.csv

make_uniform_kits
expect_exit 0 kits list.csv
expect_exit 0 kits /dev/stdin < list.csv

# Sizes count to the byte, even above 4 GiB. These files are sparse.
make_uniform_kits
truncate -s 5G kits/*/docs/use.txt
for kit in $placebo; do truncate -s +1 "kits/$kit/docs/use.txt"; done
level_times
expect_exit 1 kits list.csv --report report.txt
grep -qF 'placebo: 5368709121 in 10 kits' report.txt || fail "the report misses a large size"

# A list that's piped in, with tabs for its commas, gives the same summary.
mv out usual
tr , '\t' < list.csv | expect_exit 1 kits /dev/stdin
diff usual out

echo label > shared.pdf
expect_leak "name lengths" 'length of the name of "*.pdf"' 'mv label-$kit.pdf label-$kit-p.pdf'
expect_leak "file sizes" 'size of "label-#.pdf"' 'echo >> label-$kit.pdf'
expect_leak "modes" 'mode of "docs/use.txt"' 'chmod u+x docs/use.txt'
expect_leak "modes" "mode of the kit's folder" 'chmod +t .'
expect_leak "which files are there" 'presence of ".hidden"' 'touch .hidden'
expect_leak "link targets" 'target of "readme"' 'ln -sfn /nowhere/placebo/$kit readme'
expect_leak "hard links" 'number of hard links to "label-#.pdf"' \
  'ln -f ../../shared.pdf label-$kit.pdf'
expect_leak "which files are there" 'presence of "pipe"' 'mkfifo pipe'
expect_leak "which files are there" 'number of entries' 'touch "$(printf "bad\377\nname")"'
expect_leak "modification times" 'time of "docs/use.txt"' \
  'touch -d 2027-01-01T00:00:00.000000001Z docs/use.txt'

# The label is older than the instructions just in the placebo kits, and the link falls anywhere.
make_uniform_kits
for kit in $kits; do
  at=$((${kit#0} * 10))
  case " $placebo " in *" $kit "*) gap=-1 ;; *) gap=1 ;; esac
  touch -d "@$at" "kits/$kit/docs/use.txt"
  touch -d "@$((at + gap))" "kits/$kit/label-$kit.pdf"
  touch -h -d "@$((at - 5 + at % 20))" "kits/$kit/readme"
done
expect_exit 1 kits list.csv --report report.txt
grep -qF '1. modification times: perfect separation' out || fail "the summary misses an order"
if grep -qwE 'older|newer|label|use\.txt' out; then fail "the summary says too much"; fi
grep -A 2 -F '1. time of "docs/use.txt" compared with "label-#.pdf": perfect' report.txt |
  grep -qF 'placebo: newer in 10 kits' || fail "the report misses an order"

# Only its owner can read the report, even if an older one was open to all.
chmod 666 report.txt
list_tree() { find kits -printf '%p %s %m %T@ %C@ %l\n'; }
list_tree > before
expect_exit 1 kits list.csv --report report.txt
[ "$(stat -c %a report.txt)" = 600 ] || fail "others can read the report"

# The report can't get among the kits by a link, and nothing there has changed.
ln -s kits/01 linked-folder
ln -s kits/01/new.txt linked-file
expect_exit 2 kits list.csv --report linked-folder/new.txt
expect_exit 2 kits list.csv --report linked-file
list_tree | diff before -

# The report never takes the place of the summary, which expect_exit sends to the file out.
expect_exit 2 kits list.csv --report out
[ ! -s out ] || fail "the summary's file isn't empty"

# A copy of the tree gives the same report, even on one core.
cp -a kits copy
first_core=$(taskset -cp $$ | sed 's/.*: //; s/[-,].*//')
taskset -c "$first_core" "$PROGRAM" copy list.csv --report again.txt > out || [ $? = 1 ]
diff report.txt again.txt
