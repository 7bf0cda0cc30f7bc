#!/bin/sh
# Runs the built program, $PROGRAM, on large stories of identical passages that are continued or
# named by hand. Each takes a few seconds, or minutes if every passage takes a search of its own.
set -eu

size=${SIZE:-3000}
echo '{"saves": []}' > saves.json
pairs=$(awk -v size="$size" 'BEGIN { for (at = 0; at < size; at++) print "--pair " at "=" at }')

# expect_paired COUNT [OPTION...]
expect_paired() {
  count=$1
  shift
  timeout 60 "$PROGRAM" old.txt new.txt saves.json "$@" > report
  grep -q "^Passages: .*, $count paired$" report
}

# endings IS_CONTINUED prints an opening that leads to every ending.
endings() {
  awk -v is_continued="$1" -v size="$size" 'BEGIN {
    print ":: Gate\nMany doors."
    for (place = 0; place < size; place++) print "[[Door " place " -> " place "]]"
    for (place = 0; place < size; place++) {
      print ":: " place
      if (is_continued) print "Chapter" place "\n[[On -> end" place "]]\n:: end" place
      print "To be continued."
    }
  }'
}

endings 0 > old.txt
endings 1 > new.txt
expect_paired $((size + 1))

# corridor TEXT LABEL prints a chain of identical rooms. With both changed, only the author pairs
# them, and each room is singled out only by the one before it.
corridor() {
  awk -v text="$1" -v label="$2" -v size="$size" 'BEGIN {
    print ":: Gate\nA door."
    for (place = 0; place < size; place++) print "[[" label " -> " place "]]\n:: " place "\n" text
  }'
}

corridor Hall On > old.txt
corridor Cave Walk > new.txt
expect_paired 1
expect_paired $((size + 1)) $pairs

# maze SHIFT prints identical rooms, and a stray passage that only the author pairs. In every tenth
# room, one choice leads SHIFT rooms further, so that its link speaks for the wrong twin.
maze() {
  awk -v shift="$1" -v size="$size" 'BEGIN {
    for (place = 0; place < size; place++) {
      print ":: " place "\nA maze.\n[[On -> " (place + 1) % size "]]"
      print "[[Up -> " (place * 7 + 3) % size "]]"
      print "[[Down -> " (place * 11 + 5 + (place % 10 == 9 ? shift : 0)) % size "]]"
    }
    print ":: Stray"
  }'
}

maze 0 > old.txt
maze 100 > new.txt
expect_paired $((size + 1)) $pairs --pair Stray=Stray
