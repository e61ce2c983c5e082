#!/bin/sh
# Which links are followed depends on the limits in package.stet, so this tries the built program.
set -eu
. "$(dirname "$0")/helpers.sh"

# plan_exits CODE CSV OUT
plan_exits() { exits "$1" plan in --downloads "$2" --drives 3 --budget 200% -o "$3"; }

mkdir in in/1 in/2 outside
seq 1 10000 > in/a
printf 'release,downloads\na,900\n' > downloads.csv
plan_exits 0 downloads.csv plan
mv out summary

echo "The CSV file and --out may be links out of FOLDER, even with the names that a store has."
for link in in/link in/0 in/1/link in/2/data; do
  ln -s "$PWD/downloads.csv" $link
  plan_exits 0 $link again
  cmp plan again
  rm $link again

  # The first run makes the link's target, and the second replaces it.
  ln -s "$PWD/outside/plan" $link
  for run in first second; do
    plan_exits 0 downloads.csv $link
    cmp summary out
    cmp plan outside/plan
    [ -L $link ]
    [ ! -s errors ]
    echo "from the $run run" > outside/plan
  done
  rm $link outside/plan
done

echo "Such a link can't make the plan replace an input."
ln -s ../downloads.csv in/link
plan_exits 2 downloads.csv in/link
grep -q 'would replace one of the inputs' errors

echo "A release may not be such a link."
ln -s ../../downloads.csv in/2/data
for release in link 2/data; do
  printf 'release,downloads\n%s,1\n' $release > linked.csv
  plan_exits 2 linked.csv again
done

echo "Repair writes through no link out of STORE."
exits 0 store plan in -o st
echo untouched > outside/data
rm st/1/data
ln -s ../../outside/data st/1/data
rm -r st/2
ln -s ../outside st/2
exits 4 repair st
[ "$(grep -c '^drive [12]: missing$' out)" = 2 ]
[ "$(cat outside/data)" = untouched ]

echo "A drive's folder may be a link within STORE, and a failed store cleans up through it."
mkdir -p linked/disk
ln -s disk linked/1
exits 2 store plan outside -o linked
[ -z "$(find linked -type f)" ]
exits 0 store plan in -o linked
rm linked/disk/data
exits 0 repair linked

echo "Repair can write to every drive that a store may have."
echo small > in/a
exits 0 plan in --downloads downloads.csv --drives 256 --budget 1MB -o plan
exits 0 store plan in -o wide
for kept in 0 255; do
  for drive in $(seq 0 255); do [ "$drive" = $kept ] || rm -r "wide/$drive"; done
  exits 0 repair wide
done
