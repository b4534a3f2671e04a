#!/bin/sh
# Stores 2,000 sequences of five million letters, saves and loads them, and checks every letter.
set -e
folder=$(mktemp -d)
trap 'rm -r "$folder"' EXIT
stet build bench/main.stet -o "$folder/bench"
"$folder/bench" 5000000 2000 > "$folder/report"
cat "$folder/report"
grep -q 'all exact' "$folder/report"

# Ten billion letters have to fit in 27 MB, and the reference has to have grown.
test "$(awk '$1 == "save" { gsub(",", ""); print $2 }' "$folder/report")" -lt 27000000
test "$(awk '$1 == "growth" { print $2 }' "$folder/report")" -gt 0

# Finding a gene in all of them has to take under a second, and nearly all have it whole.
test "$(awk '$1 == "places" { print $2 }' "$folder/report")" -lt 1000
test "$(awk '$1 == "places" { print $8 }' "$folder/report")" -gt 1900

# So does each correction, even the first after a load.
test "$(awk '$1 == "correct" { print $2 }' "$folder/report")" -lt 1000
