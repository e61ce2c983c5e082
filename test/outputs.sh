#!/bin/sh
# Wherever --out and standard output lead, the plan arrives with nothing added, and the summary
# isn't lost. A simulated machine has no paths for its streams.
set -eu

mkdir in
seq 1 100000 > in/a
printf 'release,downloads\na,900\n' > downloads.csv

plan_to() {
  "$PROGRAM" plan in --downloads downloads.csv --drives 4 --budget 40% -o "$1" || touch failed
}

plan_to plan > summary

# check OUT WHERE_THE_PLAN_GOES WHERE_THE_SUMMARY_GOES
check() {
  echo "-o $1"
  plan_to "$1" 2> stderr > stdout
  cmp plan "$2"
  cmp summary "$3"

  plan_to "$1" 2> stderr | cat > stdout
  cmp plan "$2"
  cmp summary "$3"
  [ ! -e failed ]
}

check other other stdout
check /dev/stderr stderr stdout
for name in /dev/stdout /dev/fd/1; do check $name stdout stderr; done

# Saving replaces the file that standard output has open, so what's printed there would be lost.
plan_to same > same 2> stderr
cmp plan same
cmp summary stderr
[ ! -e failed ]
