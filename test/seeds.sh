#!/bin/sh
# Times awkward seeds in an optimized build, as many_scores.sh does for rollbacks.
set -e
folder=$(mktemp -d)
trap 'rm -r "$folder"' EXIT
stet build bench/seeds.stet -o "$folder/seeds"
"$folder/seeds"
