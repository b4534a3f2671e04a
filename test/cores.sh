#!/bin/sh
# Long sequences come back exactly, and a bank codes, grows and saves alike on any number of cores.
set -e
folder=$(mktemp -d)
trap 'rm -r "$folder"' EXIT
stet build stress/cores.stet -o "$folder/cores"
for count in 1 2 3 8; do
  STET_CORES=$count "$folder/cores" > "$folder/on-$count"
  diff "$folder/on-1" "$folder/on-$count"
done

grep 'all exact' "$folder/on-1"
grep -q '^added' "$folder/on-1"
