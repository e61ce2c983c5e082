#!/bin/sh
# On 256 drives with some missing, `restore` takes about as long as `repair` and then `restore`.
set -eu

# Prints the hundredths of a second of processor time that a command takes. Unlike the time on the
# clock, that hardly depends on the scripts that run beside this one.
work_of() {
  sh -ec "$1; times" | awk -F '[ms ]' 'NR == 2 { printf "%d", 100 * (60 * ($1 + $4) + $2 + $5) }'
}

# compare RELEASE BUDGET MISSING
compare() {
  "$PROGRAM" plan in --downloads downloads.csv --drives 256 --budget "$2" -o plan > /dev/null
  "$PROGRAM" store plan in -o st > /dev/null
  for drive in $(seq 0 $(($3 - 1))); do rm -r "st/$drive"; done

  restore="\"\$PROGRAM\" restore st $1 | cmp - in/$1"
  alone=$(work_of "$restore")
  both=$(work_of "\"\$PROGRAM\" repair st > /dev/null; $restore")
  echo "With $3 missing, restoring $1 took $alone, against $both with a repair first."
  [ "$alone" -le $((3 * both)) ]
  rm -r st
}

mkdir in
head -c 300M /dev/urandom > in/random
printf 'release,downloads\nrandom,9\n' > downloads.csv
compare random 40% 64

truncate -s 1G in/blank
printf 'release,downloads\nblank,9\nrandom,9\n' > downloads.csv
compare blank 10% 1
