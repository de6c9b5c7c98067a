#!/bin/sh
# `stet add` proves the package's guards with fewer facts than `stet prove` has, so it can refuse a
# package that passes here. That takes over a minute, so the gate doesn't run this. Run it from the
# project's top before you finish a change.
set -eu

package=$(pwd)
folder=$(mktemp -d)
trap 'rm -rf "$folder"' EXIT
stet new "$folder/user" tool empty
cd "$folder/user"
stet add "$package" local/anderson 2>&1 | grep '^add: passed'
