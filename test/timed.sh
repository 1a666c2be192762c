#!/bin/sh
# Runs each program in timed/ as an optimized build. As scripts of their own, they would be
# built for development, which is about six times slower.
set -e
folder=$(mktemp -d)
trap 'rm -r "$folder"' EXIT
for source in timed/*.stet; do
  stet build "$source" -o "$folder/program"
  "$folder/program"
done
