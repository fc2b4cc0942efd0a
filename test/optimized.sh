#!/bin/sh
# Builds each program in optimized/ as a user would, since a script in Stet isn't optimized. They
# run side by side, and one that fails says why.
folder=$(mktemp -d) || exit 1
trap 'rm -rf "$folder"' EXIT
jobs=
for source in optimized/*.stet; do
  program="$folder/$(basename "$source" .stet)"
  (stet build "$source" -o "$program" && "$program") &
  jobs="$jobs $!"
done

status=0
for job in $jobs; do
  wait "$job" || status=1
done

exit $status
