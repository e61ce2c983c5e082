#!/bin/bash
# Times PROGRAM on a load from make-load.py, and leaves all that it printed in OUTPUT, so that two
# builds can be compared with `diff -r -x plan`.
set -eu

program=${1:?usage: time-load.sh PROGRAM LOAD OUTPUT} load=$2 output=$3
mkdir -p "$output"

survivors() {
  for first in {0..11}; do
    "$program" survivors "$output/plan" $first > "$output/without-$first"
    for ((second = first + 1; second < 12; second++)); do
      "$program" survivors "$output/plan" $first $second > "$output/without-$first-$second"
    done
  done
}

TIMEFORMAT='plan       %R s, %U user, %S system'
time "$program" plan "$load/releases" --downloads "$load/downloads.csv" --drives 12 --budget 10% \
  -o "$output/plan" > "$output/summary"

TIMEFORMAT='survivors  %R s, %U user, %S system'
time survivors

TIMEFORMAT='chunks     %R s, %U user, %S system'
time "$program" chunks "$output/plan" > "$output/chunks.csv"
