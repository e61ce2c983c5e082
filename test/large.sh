#!/bin/sh
# Plans and stores 1.3 GB of releases, and checks the rules from the program's output alone.
set -eu

# There are 2,000 releases with the same library at different offsets, and one very large one.
mkdir in
head -c 400000 /dev/urandom > library
echo release,downloads > downloads.csv
for n in $(seq 2000); do
  head -c $((100000 + n)) /dev/urandom | cat - library > "in/r$n"
  echo "r$n,$((2000000 / n))" >> downloads.csv
done

head -c 300000000 /dev/urandom > in/large
echo large,7 >> downloads.csv

# Each of these is a single chunk, so its digest can be checked.
for size in 1 55 56 64 2048; do
  head -c $size /dev/urandom > "in/small$size"
  echo "small$size,1" >> downloads.csv
done

budget=30000000
"$PROGRAM" plan in --downloads downloads.csv --drives 12 --budget $budget -o plan > summary
"$PROGRAM" chunks plan > chunks.csv

tail -n +2 chunks.csv | awk -F, -v budget=$budget -v total="$(cat in/* | wc -c)" '
  function stop(why) { print why; failed = 1; exit 1 }
  NR == 1 && $3 != 2000 { stop("the library was not found in every release") }
  NR > 1 && ($4 > weight || $5 > strength) { stop("out of order: " $0) }
  {
    weight = $4; strength = $5
    referenced += $2 * $3
    bytes[$5] += $2
    load[$5, $6] += $2
    if (load[$5, $6] > height[$5]) height[$5] = load[$5, $6]
  }
  END {
    if (failed) exit 1
    if (referenced != total) stop("the chunks have " referenced " of " total " bytes")
    for (s in bytes) if (s > 0) spent += 12 * height[s] - bytes[s]
    if (spent > budget || spent < budget - 12 * 65536) stop("spent " spent " of " budget)
  }'

for digest in $(sha256sum in/small* | cut -d ' ' -f 1); do grep -q "^$digest," chunks.csv; done

# The cores race to find shared chunks, and divide the large release, but the plan is the same.
STET_CORES=1 "$PROGRAM" plan in --downloads downloads.csv --drives 12 --budget $budget \
  -o alone > /dev/null
cmp plan alone

# The budget doesn't stretch to the large release, but it does to the most downloaded.
"$PROGRAM" survivors plan 5 > report
grep -Eq '^broken +7  large$' report
grep -Eq '^survives +2,000,000  r1$' report

# A store of them loses to a missing drive just what the plan said, and keeps the rest exactly.
"$PROGRAM" store plan in -o store > /dev/null
rm -r store/5
"$PROGRAM" check store | tail -n +14 | cmp - report
"$PROGRAM" repair store | tail -n +14 | cmp - report

# Its rebuilt classes are protected again.
rm -r store/0
"$PROGRAM" restore store r1 | cmp - in/r1
[ -z "$("$PROGRAM" restore store large 2> /dev/null | head -c 1)" ]
rm -r store

# Protecting the large release takes parity for nearly everything, and little more than that.
protect_large() {
  "$PROGRAM" plan in --downloads downloads.csv --drives 12 --budget "$1" --protect large -o plan
}

! protect_large $budget 2> refusal || exit 1
cmp plan alone
enough=$(grep -Eo '[0-9]+' refusal)
parity=$(tail -n +2 chunks.csv | awk -F, '$4 >= 7 { n += $2 } END { printf "%d", n / 11 }')
[ "$enough" -ge "$parity" ]
[ "$enough" -le $((parity + 12 * 65536)) ]

protect_large "$enough" > /dev/null
for drive in $(seq 0 11); do
  "$PROGRAM" survivors plan "$drive" > report
  grep -Eq '^survives +7  large$' report
done

"$PROGRAM" store plan in -o store > /dev/null
rm -r store/5
"$PROGRAM" restore store large | cmp - in/large
