#!/bin/sh
# Tests run on one core and without vector instructions. This runs the benchmark's loads with both,
# and expects the answers that the plain version gave.
set -eu

folder=$(mktemp -d)
trap 'rm -r "$folder"' EXIT
stet build bench/load/main.stet -o "$folder/load"
"$folder/load" > "$folder/answers"

diff - "$folder/answers" <<END
plate: 2 runs, 1940 rounds, 6 abandoned, 2d1b7b0ca8b67bcc
small: 100000 runs, 4226903 rounds, 4316 abandoned, c551fbe4e408ac90
tiny: 1000000 runs, 5781446 rounds, 0 abandoned, f70bfb1b6ef83a22
medium: 400 runs, 42455 rounds, 0 abandoned, 47cefa845d049f06
deep: 200 runs, 28053 rounds, 17 abandoned, 4abca8fc643d03ff
rejecting: 2000 runs, 141166 rounds, 24002 abandoned, b3b89b890f1ab390
END
