#!/bin/sh
# Asking 2,000 times for a gene takes under a second, though the sequence has millions of N.
set -e
folder=$(mktemp -d)
trap 'rm -r "$folder"' EXIT
stet build stress/gaps.stet -o "$folder/gaps"
timeout 120 "$folder/gaps"
