#!/bin/sh
# Times rollbacks in an optimized build. As a script of its own, the program would be built for
# development, which is about six times slower.
set -e
folder=$(mktemp -d)
trap 'rm -r "$folder"' EXIT
stet build bench/many_scores.stet -o "$folder/many_scores"
"$folder/many_scores"
