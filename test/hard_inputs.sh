#!/bin/sh
# Large inputs that compress badly or repeat themselves still come back, and in a few seconds.
set -e
folder=$(mktemp -d)
trap 'rm -r "$folder"' EXIT
stet build stress/hard_inputs.stet -o "$folder/hard"
timeout 120 "$folder/hard"
