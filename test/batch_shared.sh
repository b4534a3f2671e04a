#!/bin/sh
# Correcting samples that have letters of their own takes at most ten times as long as adding them.
# Here other samples have some of those letters too.
set -e
folder=$(mktemp -d)
trap 'rm -r "$folder"' EXIT
stet build stress/batch.stet -o "$folder/batch"
timeout 300 "$folder/batch" shared
