#!/bin/sh
# Makes FOLDER/releases and FOLDER/downloads.csv for a made-up registry. It has 40 packages, each
# with 5 versions that grow, and each release bundles 2 of 8 libraries.
set -eu

folder=${1:?usage: make-sample.sh FOLDER}
mkdir -p "$folder/releases"

# Prints the first lines of a source file: source_file NAME LINES
source_file() { seq -f "$1: this is line %g" "$2"; }

echo release,downloads > "$folder/downloads.csv"
for package in $(seq 40); do
  for version in 1 2 3 4 5; do
    release=package$package-$version.0
    {
      echo "$release"
      source_file "library$((package % 3))" 8000
      source_file "package$package" $((10000 + 2000 * version))
      source_file "library$((3 + package % 5))" 5000
    } > "$folder/releases/$release"

    echo "$release,$((40000 * version * version / (package * package)))" >> "$folder/downloads.csv"
  done
done
