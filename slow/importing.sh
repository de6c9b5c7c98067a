#!/bin/sh
# Another project proves the package's guards and claims with fewer facts than the package's own
# `stet prove` has, so it can refuse a package that passes here. This tries the package as a user
# would. It takes minutes, so the gate doesn't run it. Run it from the project's top before you
# finish a change.
set -eu

package=$(pwd)
folder=$(mktemp -d)
trap 'rm -rf "$folder"' EXIT
stet new "$folder/added" tool empty
cd "$folder/added"
stet add "$package" local/anderson 2>&1 | grep '^add: passed'

# Prints README.md's block of code with this number.
example() {
  awk -v wanted="$1" '/^```/ { inside = /stet/ && ++seen == wanted; next } inside' \
    "$package/README.md"
}

# Releases the program on standard input in a project of its own, and expects these first lines.
expect_release() {
  project=$(mktemp -d "$folder/XXXXXX")
  cp -R "$folder/added/." "$project"
  cd "$project"
  cat > src/main.stet
  stet check --fix
  stet release
  stet prove --thorough
  out/main > printed
  printf '%s\n' "$@" > expected
  head -n $# printed | diff expected -
}

example 1 | expect_release '9.0000 3.0000' '9 rounds, 7 shortcuts accepted and 0 abandoned'
example 2 | expect_release '0.7391'
example 3 | expect_release '97 rounds'

# A release only proves the claims that the program reaches, so this one makes every kind of call.
sed 's|^import anderson|import local/anderson|' "$package/slow/every_call/main.stet" |
  expect_release '2.0000 2.0000'
echo passed
