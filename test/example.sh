#!/bin/sh
# Runs the built program, $PROGRAM, on the README's examples. It starts in an empty folder.
set -eu

project=$(dirname "$0")/..
cp -R "$project/example" .
mkdir -p tmp
ln -s "$PROGRAM" tmp/main

expect_exit() {
  expected_code=$1
  shift
  code=0
  "$@" > out 2> err || code=$?
  if [ "$code" != "$expected_code" ]; then
    echo "$*: expected exit code $expected_code, but got $code: $(cat err)"
    exit 1
  fi
}

# The commands are taken from the README, so that each is run just as it's shown.
sed -e '/\\$/{N;s/\\\n//;}' "$project/README.md" | grep '^    tmp/main ' > commands
[ "$(wc -l < commands)" -eq 2 ]

expect_exit 1 sh -c "$(sed -n 1p commands)"
diff example/report.txt out

expect_exit 0 sh -c "$(sed -n 2p commands)"
grep -qx '  "Yard" is paired with "Yard" by hand' out
grep -qx '  "Yard 2" in the new draft is unpaired' out

# The updated saves are whole paths in the new draft.
expect_exit 0 "$PROGRAM" example/draft2.txt example/draft2.txt tmp/updated.json --out again.json
cmp tmp/updated.json again.json

# The recorded paths aren't overwritten under another name either.
ln -s example/saves.json link.json
expect_exit 2 "$PROGRAM" example/draft1.txt example/draft2.txt example/saves.json --out link.json
grep -q 'would overwrite the input' err
