# Bookmarks Across Story Drafts

Moves readers' saved places from one draft of a branching story to the next. It pairs the drafts'
passages by their wording and their links, replays each reader's path in the new draft, writes the
updated saves, and tells the author where each broken path leaves the story.

## Running it
Build it with `stet build`, which writes tmp/main. Then give it the old draft, the new draft and the
saves:

    tmp/main example/draft1.txt example/draft2.txt example/saves.json --out tmp/updated.json

It prints [a report](example/report.txt) of what was renamed, rewritten or left unpaired, and of
where each reader is now. A broken path looks like this:

    "Cy" stops at "Door", after 2 of 3 choices (was at "Lantern Room")
      the choice "Climb the outside ladder" now needs the flag "rope"

Without `--out` it only reports. It never overwrites an input, so you can mend the new draft and run
it again. It exits with 0 if every path is whole, 1 if one is broken (as in the example; the saves
are still written), 2 for bad input, when nothing is written, and 3 if it couldn't write.

## Drafts
    :: Door
    The lighthouse door is iron, and it is locked.
    [[Unlock it -> Top]] needs key; unless hurt; sets welcome, warm
    [[Jetty]]

    :: Top
    Nobody here.

    :: Jetty
    The ferry has gone.

`::` begins a passage, and the story starts at the first. Each choice has a line to itself, with a
label that's unique in its passage and the passage that it leads to. `[[Jetty]]` is short for
`[[Jetty -> Jetty]]`. A choice is legal if all the flags that it `needs` are set, and none of those
after `unless`. A flag is one word. Every other line is the passage's text.

## Saves
    {"saves": [{"reader": "Ann", "path": ["Climb to the cottage", "Take the key"]}]}

A path is the labels of the choices that the reader took. An updated save also has its `passage` and
`flags`, and can be the input for the next revision. If a recorded save has those, they must agree
with its path.

## What's proved
- Every updated save is reachable by legal choices in the new draft, and has exactly the flags that
  those choices set.
- When saves are updated, each recorded one gives one updated one, for the same reader.
- Given the pairing of passages and choices, a path is kept up to its last valid passage and no
  further. It's marked as broken exactly when it's cut short or the story opens elsewhere.
- No passage is paired with two others.
- A passage whose text recurs in its draft stays paired only if its links match its partner's better
  than those of every other passage with that text. Weighing the links is only tested.

## What's only tested
- That the pairing is the one that the author meant. It's a judgment, so read the report. Tests on
  random stories check that names and order have no say in it, and that renaming and reordering
  passages costs no reader a choice.
- Reading drafts, reading and writing JSON, which saves are refused, and the report's words.
- That no input is overwritten, and that a crash leaves the output file old or new, never a part.

Time grows with the square of the number of passages that changed. With every passage edited, 3,000
take about a second and 10,000 about five. A maze of 10,000 identical ones takes about ten.
