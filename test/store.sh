#!/bin/sh
# Stores, damages and repairs real files, with the links, pipes and kills that a fake disk lacks.
set -eu
. "$(dirname "$0")/helpers.sh"

# scribble DRIVE OFFSET
scribble() { printf damage | dd of="st/$1/data" bs=1 seek="$2" conv=notrunc 2> /dev/null; }

is_as_stored() { diff -r whole st; }

mkdir in
head -c 60000000 /dev/urandom > in/large
seq 1 100000 > in/small
printf 'release,downloads\nlarge,5\nsmall,5\n' > downloads.csv

exits 0 plan in --downloads downloads.csv --drives 6 --budget 25% -o plan
grep -Eq '^ +1 +5\+1 ' out
! grep -Eq '^ +0 +6\+0 ' out || exit 1
planned=$(tr -d , < out | awk '/^bytes in distinct|^  parity|^  padding/ { n += $NF } END { print n }')

exits 0 store plan in -o st
[ "$(cat st/*/data | wc -c)" -eq "$planned" ]
cp -R st whole

echo "The store is the same on any number of cores."
STET_CORES=1 "$PROGRAM" store plan in -o alone > /dev/null
diff -r whole alone

echo "Every drive may be damaged, in different places."
for drive in 0 1 2 3 4 5; do scribble $drive $((5000000 + 300000 * drive)); done
exits 0 restore st large
cmp out in/large
exits 4 check st
[ "$(grep -c '^drive .: damaged$' out)" = 6 ]
exits 0 repair st
is_as_stored

echo "Repair makes a missing folder again, and doesn't write to the other drives."
rm -r st/2
touch -t 200001010000 st/*/data before
exits 0 repair st
[ "$(find st -name data -newer before)" = st/2/data ]
is_as_stored

echo "A killed repair loses nothing."
for delay in 0.01 0.02 0.04 0.08; do
  rm -r st/2
  "$PROGRAM" repair st > /dev/null &
  sleep $delay
  kill -9 $! 2> /dev/null || true
  wait
  exits 0 restore st large
  cmp out in/large
  exits 0 repair st
done
is_as_stored

echo "A pipe in a file's place isn't waited for."
rm st/1/data
mkfifo st/1/data
exits 4 repair st
grep -q '^drive 1: missing$' out
rm st/1/data

echo "Repair doesn't write one drive's bytes over another's, or over the index."
for link in 'ln st/0/data' 'ln -s ../0/data' 'ln st/index'; do
  $link st/1/data
  [ -L st/1/data ] || exits 2 repair st  # That link is never followed, so its drive is missing.
  exits 4 repair st --force
  grep -q "can't repair drive 1" errors
  rm st/1/data
  exits 0 repair st
  is_as_stored
  rm st/1/data
done

if [ -w /dev/full ]; then
  echo "Output that can't be written has its own exit code, and fails a store."
  for command in 'restore st small' 'check st' 'store plan in -o again'; do
    code=0
    "$PROGRAM" $command > /dev/full 2> errors || code=$?
    [ "$code" = 3 ]
  done
  [ -z "$(find again -type f)" ]
fi
