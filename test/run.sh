#!/bin/sh
# Runs the built program, $PROGRAM, on real files. It starts in an empty folder.
set -eu

mkdir in
seq 1 100000 > in/a
seq 1000 120000 > in/b
printf 'release,downloads\na,900\nb,100\n' > downloads.csv

"$PROGRAM" plan in --downloads downloads.csv --drives 4 --budget 40% -o plan > summary
grep -Eq '^downloads +1,000$' summary
grep -Eq '^ +1 +3\+1 ' summary

"$PROGRAM" survivors plan 2 | grep -q '^surviving releases: 2 of 2$'
"$PROGRAM" survivors plan 0 1 2 3 | grep -q '^surviving releases: 0 of 2$'

# A plan that comes through a pipe can't be read in sections, but gives the same report.
"$PROGRAM" survivors plan 0 1 > report
cat plan | "$PROGRAM" survivors /dev/stdin 0 1 | cmp - report

# So does one that comes straight from `plan`.
"$PROGRAM" plan in --downloads downloads.csv --drives 4 --budget 40% -o /dev/stdout 2> /dev/null \
  | "$PROGRAM" survivors /dev/stdin 0 1 | cmp - report

"$PROGRAM" chunks plan | sed -n 2p | grep -q ',2,1000,'

# Output that can't be written has its own exit code.
if [ -w /dev/full ]; then
  code=0
  "$PROGRAM" chunks plan > /dev/full 2> errors || code=$?
  [ "$code" = 3 ]
fi

"$PROGRAM" --help | grep -q usage
