#!/bin/sh
# Runs the built demo at its full size, and checks every number that it prints. The plain machine
# vouches for what a given program costs, but a translation that got clumsier would still agree with
# it, and would flatter the streams. README.md quotes these, so change the two together.
set -eu

folder=$(mktemp -d)
trap 'rm -r "$folder"' EXIT
stet build demo/main.stet -o "$folder/demo"
"$folder/demo" > "$folder/printed"
diff test/demo.expected "$folder/printed"

# Bad arguments get the usage line, no table and the exit code 2.
expect_usage() {
  status=0
  "$folder/demo" "$@" > "$folder/printed" 2> "$folder/errors" || status=$?
  test "$status" -eq 2
  test ! -s "$folder/printed"
  echo 'usage: demo [KEY_COUNT]' | diff - "$folder/errors"
}

expect_usage x
expect_usage -1
expect_usage 4294967296
expect_usage 1 2
