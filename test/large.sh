#!/bin/sh
# Runs the built program, $PROGRAM, on large stories in which every passage takes a search.
set -eu

size=${SIZE:-3000}

# draft NAME STYLE prints a chain of passages that all link back to the first. Their names begin
# with NAME. STYLE is `prose`, `edited` for that prose with every fifth word changed, or `twins`.
draft() {
  awk -v name="$1" -v style="$2" -v size="$size" 'BEGIN {
    srand(1)
    for (place = 0; place < size; place++) {
      print ":: " name place
      if (style == "twins") print "You are in a maze of twisty little passages, all alike."
      else for (at = 0; at < 100; at++) {
        word = int(exp(rand() * 10))  # A few words are very common, as in real prose.
        printf "%s%d%s", (style == "edited" && at % 5 == 0 ? "x" : "w"), word, (at < 99 ? " " : "\n")
      }
      if (place + 1 < size) print "[[On -> " name (place + 1) "]] sets f" (place % 50)
      print "[[Back -> " name "0]]"
    }
  }'
}

# A hundred readers have each read to the end.
awk -v size="$size" 'BEGIN {
  printf "{\"saves\": ["
  for (reader = 0; reader < 100; reader++) {
    printf "%s{\"reader\": \"r%d\", \"path\": [\"Back\"", (reader ? "," : ""), reader
    for (step = 1; step < size; step++) printf ",\"On\""
    print "]}"
  }
  print "]}"
}' > saves.json

# expect_all_kept OLD_STYLE NEW_STYLE [OPTION...]
expect_all_kept() {
  draft a "$1" > old.txt
  draft b "$2" > new.txt
  shift 2
  "$PROGRAM" old.txt new.txt saves.json --out updated.json "$@" > report
  grep -qx "Passages: $size in the old draft, $size in the new, $size paired" report
  grep -qx "Paths: 100 whole, 0 broken" report
  [ "$(grep -c "\"passage\": \"b$((size - 1))\"" updated.json)" = 100 ]
}

expect_all_kept prose edited
expect_all_kept twins twins

# Every passage is named by hand, and each twin still has to be told apart.
pairs=$(awk -v size="$size" 'BEGIN { for (at = 0; at < size; at++) print "--pair a" at "=b" at }')
expect_all_kept twins twins $pairs
[ "$(grep -c "by hand$" report)" = "$size" ]
