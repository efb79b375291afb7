#!/bin/sh
# Generates all 2,997 offices and checks each by brute force, which takes about ten minutes. Nothing
# proves that the generator's search ends, so run this from the project's top after changing it.
set -eu

for level in parish town ministry; do
  for first in $(seq 1 37 999); do
    numbers="List.filled_by(37, i => $first + i)"
    stet eval site/src/office.stet \
      "$numbers.all(number => is_fair(Address { level: :$level, number }))" 2>&1 | grep -q '=> true$' ||
      { echo "An office from $level-$first on is unfair, or wasn't generated." >&2; exit 1; }
  done
  echo "Every $level office is fair."
done
