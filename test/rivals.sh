#!/bin/sh
# Runs the built program, $PROGRAM, on large stories in which each room can only be paired once the
# dead ends beside it have been. Each takes a few seconds, or minutes if time grows with the cube of
# the size.
set -eu

size=${SIZE:-4800}

# draft SIGN LABEL prints a corridor whose rooms are joined by LABEL, and each have $dead_ends.
# Passages read alike within a room, or with $alike=all, throughout. With $hub=yes, all lead back to
# the first, so all have a paired neighbor from the start.
draft() {
  awk -v sign="$1" -v label="$2" -v size="$size" -v dead_ends="$dead_ends" -v alike="$alike" \
    -v hub="$hub" 'BEGIN {
    stride = dead_ends + 1
    for (place = 0; place < size; place++) {
      print ":: " place
      print "A dark corridor of stone, under the sign " sign place "."
      if (alike == "room") print "w" int((place + dead_ends) / stride)
      if (hub == "yes") print "[[Back -> 0]]"
      if (place % stride > 0) continue
      for (door = 1; door < stride; door++) print "[[Door " door " -> " (place + door) "]]"
      if (place + stride < size) print "[[" label " -> " (place + stride) "]]"
    }
  }'
}

echo '{"saves": []}' > saves.json
for shape in "1 all no" "2 all yes" "2 room yes"; do
  set -- $shape
  dead_ends=$1 alike=$2 hub=$3
  echo "$shape"
  draft a On > old.txt
  draft b Onward > new.txt
  timeout 60 "$PROGRAM" old.txt new.txt saves.json > report
  grep -qx "Passages: $size in the old draft, $size in the new, $size paired" report
done
