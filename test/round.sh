#!/bin/sh
# Runs a round of work on a chromosome of 50 million letters, on all cores, and checks every letter.
set -e
folder=$(mktemp -d)
trap 'rm -r "$folder"' EXIT
stet build bench/round.stet -o "$folder/round"
"$folder/round" > "$folder/report"
cat "$folder/report"

# Before the package was tuned, it gave the same sum, saved 82,243,869 bytes and added 2,855,742
# letters.
grep -q "all exact, and the regions' ends add up to 300732558" "$folder/report"
test "$(awk '$1 == "saved" { size = $2 } END { print size }' "$folder/report")" -lt 82300000
test "$(awk '$1 == "saved" { added = $5 } END { print added }' "$folder/report")" -gt 2850000
