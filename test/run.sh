#!/bin/sh
# Tests the output and exit codes of the built program, $PROGRAM. It runs in an empty folder.
set -eu
sample=$(dirname "$0")/../sample

# Runs the program on the sample's storms, with the given profiles and option, and checks its exit code.
expect_exit() {
  code=0
  "$PROGRAM" "$2" "$sample/erosion.csv" "$sample/storms.csv" ${3:-} 2> err || code=$?
  if [ "$code" != "$1" ]; then
    echo "expected exit code $1, but got $code: $(cat err)" >&2
    exit 1
  fi
}

# The vector code gives the same bulletin as the tests' build does.
expect_exit 1 "$sample/profiles.csv" > out
diff "$sample/bulletin.txt" out

# With its one missing elevation filled in, the sample is complete.
sed 's/,$/,7/' "$sample/profiles.csv" > mended.csv
expect_exit 0 mended.csv > out

expect_exit 2 missing.csv
grep -q 'no such file or folder' err

if [ -w /dev/full ]; then expect_exit 3 mended.csv > /dev/full; fi
if [ -w /dev/full ]; then expect_exit 3 mended.csv --runs > /dev/full; fi
