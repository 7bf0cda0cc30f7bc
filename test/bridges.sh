#!/bin/sh
# Runs the built program, $PROGRAM, on long paths that cross many bridges, and on one long bridge.
# Each takes a few seconds, or minutes if a bridge costs as much as the path before it.
set -eu

size=${SIZE:-10000}

# draft EVERY ADDED prints a chain of rooms, with ADDED passages after every EVERY-th room. Each
# choice sets a flag of its own.
draft() {
  awk -v every="$1" -v added="$2" -v size="$size" 'BEGIN {
    for (room = 0; room < size; room++) {
      count = room % every == 0 ? added : 0
      for (part = 0; part <= count; part++) {
        print ":: " room "." part
        print "text" room "x" part
        next_name = part < count ? room "." (part + 1) : (room + 1) ".0"
        print "[[On -> " next_name "]] sets f" room "." part
      }
    }
    print ":: " size ".0"
    print "The end."
  }'
}

# Twenty readers have each read to the end.
awk -v size="$size" 'BEGIN {
  printf "{\"saves\": ["
  for (reader = 0; reader < 20; reader++) {
    printf "%s{\"reader\": \"r%d\", \"path\": [\"On\"", (reader ? "," : ""), reader
    for (step = 1; step < size; step++) printf ",\"On\""
    print "]}"
  }
  print "]}"
}' > saves.json

draft 1 0 > short.txt
"$PROGRAM" short.txt short.txt saves.json --out expected.json > report

# Adding the passages and cutting them again gives everyone the save that they had.
for shape in "2 1" "$size $size"; do
  draft $shape > long.txt
  timeout 60 "$PROGRAM" short.txt long.txt saves.json --bridge --out added.json > report
  [ "$(grep -c '^    unread: "0.1", ' report)" = 20 ]
  timeout 60 "$PROGRAM" long.txt short.txt added.json --bridge --out back.json > report
  [ "$(grep -c '^    cut: "0.1", ' report)" = 20 ]
  cmp expected.json back.json
done
