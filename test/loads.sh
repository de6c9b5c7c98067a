#!/bin/sh
# Tests run on one core and without vector instructions. This runs the benchmark's loads with both,
# and expects the answers that the plain version gave.
set -eu

folder=$(mktemp -d)
trap 'rm -r "$folder"' EXIT
stet build bench/load/main.stet -o "$folder/load"
"$folder/load" > "$folder/answers"

diff - "$folder/answers" <<END
plate: 2 runs, 2066 rounds, 6 abandoned, b0b229bcb21592f6
small: 100000 runs, 4226799 rounds, 4317 abandoned, f20c48743a324e36
tiny: 1000000 runs, 5781446 rounds, 0 abandoned, f70bfb1b6ef83a22
medium: 400 runs, 42455 rounds, 0 abandoned, 47cefa845d049f06
deep: 200 runs, 28107 rounds, 19 abandoned, 9b4c0ad323a9f94f
rejecting: 2000 runs, 138554 rounds, 24187 abandoned, 5fc6d1f28583aa64
END
