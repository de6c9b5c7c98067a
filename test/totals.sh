#!/bin/sh
# Checks README.md's limit on how far a total moves, on more and longer runs than the tests make.
set -eu

folder=$(mktemp -d)
trap 'rm -r "$folder"' EXIT
stet build bench/totals/main.stet -o "$folder/totals"
"$folder/totals"
