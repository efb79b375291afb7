#!/bin/sh
# Generates all 2,997 offices, checks each by brute force, and compares them with the offices that
# were first published. It takes about nine minutes. Nothing proves that the generator's search ends,
# so run this from the project's top after changing the generator, or the version of Stet.
#
# Each line of fingerprints.txt has a level, a first and a last number, and those offices'
# fingerprint. Don't record new ones to get this to pass: links and saved games rely on the old.
set -eu

checked=0
while read -r level first last published; do
  count=$((last - first + 1))
  check="audit(:$level, List.filled_by($count, i => $first + i))"
  outcome=$(stet eval site/src/office.stet --for 5m "$check" 2>&1 < /dev/null) || true
  case $outcome in
    *"=> \"$published\""*) checked=$((checked + count)) ;;
    *) printf '%s\n' "$level-$first to $level-$last should give $published:" "$outcome" >&2; exit 1 ;;
  esac
done < slow/fingerprints.txt

[ "$checked" -eq 2997 ] || { echo "Only $checked offices have a fingerprint." >&2; exit 1; }
echo "All $checked offices are fair and unchanged."
