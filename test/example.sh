#!/bin/sh
# Runs the built program, $PROGRAM, on the README's example. It starts in an empty folder.
set -eu

cp "$(dirname "$0")"/../example/* .

expect_exit() {
  expected_code=$1
  shift
  code=0
  "$PROGRAM" "$@" > out 2> err || code=$?
  if [ "$code" != "$expected_code" ]; then
    echo "$*: expected exit code $expected_code, but got $code: $(cat err)"
    exit 1
  fi
}

expect_exit 1 draft1.txt draft2.txt saves.json --out updated.json
diff report.txt out

# The updated saves are whole paths in the new draft.
expect_exit 0 draft2.txt draft2.txt updated.json --out again.json
cmp updated.json again.json

# The recorded paths aren't overwritten under another name either.
ln -s saves.json link.json
expect_exit 2 draft1.txt draft2.txt saves.json --out link.json
grep -q 'would overwrite the input' err
