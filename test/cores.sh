#!/bin/sh
# Gives awkward answers to the built package, on several cores and with each kind of vector code.
set -eu

folder=$(mktemp -d)
trap 'rm -r "$folder"' EXIT
stet build tests/cores/main.stet -o "$folder/wide"
stet build tests/cores/main.stet --no-avx512 -o "$folder/narrow"
STET_CORES=4 "$folder/wide"
STET_CORES=3 "$folder/narrow"
STET_CORES=1 "$folder/wide"
