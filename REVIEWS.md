# Reviews
Each describes the commit that it names. What still holds is under [Limits](README.md#limits).

## 2027-01-07, of 6f485e8
Three bugs, none of which loses a save or writes an illegal one.

### What was tried
- 38,000 random revisions with many identical and empty texts, 6,000 of them only reordered. Each
  ran with and without named pairs, half with `--bridge`, and the updated saves were read back.
  Nothing panicked, no named pair was dropped, order had no say, and reordering broke no path.
- Splits and joins mended by hand, odd `--pair` arguments, and the gaps that the notes name.
- Saves that were cut short, repeated, piped or in other encodings, and `--out` as a link to an
  input, a folder or a device.
- Grids, chains, hubs, trees and random mazes of 3,000 identical passages, with up to 600 links
  changed. The slowest took about 2 s.

### Bugs, worst first
**1. `--pair` can pair identical passages against their links.** The old draft is this, and the new
one differs only in saying "Two old doors." Ann's path is `["Left", "On"]`.

    :: Gate
    Two doors.
    [[Left -> A]]
    [[Right -> B]]
    :: A
    A dark hall.
    [[On -> A2]]
    :: B
    A dark hall.
    [[On -> B2]]
    :: A2
    You die.
    :: B2
    You die.

- Right answer: `--pair A=B` is refused, with exit 2. SPEC.md tells identical texts apart by their
  links, and rule 4 of NOTES.md refuses a named pair that would break that. These links say that A
  is A, and so does the program without the option.
- What it did: accepted the pair, added `"A2" is now "B2"`, left the other halls and endings
  unpaired, and cut Ann back to "Gate" (exit 1).
- With the new draft's labels changed to "West" and "East", no link tells the halls apart, and
  without the option they're unpaired. Yet `--pair A=A` and `--pair A=B` are each accepted, with
  exit 0, and put Ann at "A2" and at "B2". Take away the endings, and `--pair A=A` is refused.
- NOTES.md judges a named pair "once all other pairs are made", but here the only pair in its favor
  follows from it. The answer to NOTES.md's first open question decides which way this should go.

**2. A right pair is refused, for a reason that's false.** The old draft is this, and in the new one
"Dig" leads to "Buried". Ann's path is `["Jump"]`.

    :: Cliff
    The path ends at a cliff.
    [[Jump -> Dead]]
    :: Dead
    You die.
    :: Cave
    An unfinished scene.
    [[Dig -> Dead]]
    :: Buried
    You die.

- Right answer: `--pair Cave=Cave` is accepted, and the saves are as they are without it. That text
  appears once in each draft, so the program makes this very pair anyway, and none of README.md's
  reasons for refusing applies.
- What it did: exit 2, and "passages were only renamed or reordered, and this pair would break a
  path". A link was changed, and Ann's path breaks just the same without the pair.

**3. A reader's name is changed without a word.** The save is `{"reader": "Zo\ud83d", "path": []}`,
as JavaScript writes a name that was cut in the middle of an emoji.

- Right answer: the same reader in the updated save, or exit 2, as for a name that isn't UTF-8.
- What it did: exit 0, and wrote the reader as "Zo" and U+FFFD. A save for `"Zo\ud83e"` gets that
  same name, so the two readers become one.

### Gaps that could hurt a reader, for the owner to decide
README.md or NOTES.md allows each of these, and each was seen. In the first four, the path counts as
whole and the exit is 0.

1. **Renumbering short links can give a reader the other ending.** `[[1]] sets good` and
   `[[2]] sets bad` both lead to "The end.", and the two passages swap names. The reader who took
   "1" now has `bad`, and only the report's lines on flags show it. `--pair 1=2 --pair 2=1` is
   refused, so the author can't put it right by hand.
2. **A minus sign counts as punctuation.** `[[Set it to -5 -> B]] sets cold` becomes
   `[[Set it to 5 -> B]] sets warm`, and its reader is given the new choice and `warm`. The report
   lists the label.
3. **A replaced choice passes for a reworded one.** "Spare the king" becomes "Kill the king", with
   no flags, and its reader has killed him. The report lists the label.
4. **A replaced passage passes for a rewritten one.** "Open" led to "You are crowned.", and now
   leads to a new "Spikes end it all." Its reader is moved there, and the report says "0% alike".
   `--pair` has no way to say that a passage has no partner.
5. **A scene that nobody can reach can stop readers.** In bug 2's drafts, without any option, Ann
   is cut back to "Cliff", though nothing that she could reach has changed. `--pair Dead=Dead` is
   refused. This bears on NOTES.md's first open question.
6. **A join stops the readers who were saved in its unpaired half,** whichever half is named, though
   all that they read is in the joined passage. If the second half is named, those saved in the
   first are sent back to the passage before it.
7. **A chapter file without a last line end hides the next heading.** If nothing links to that
   heading, there's no error, and its text and choices become part of the passage before it.

## 2027-01-07, a second review, of 4ac9e17
Four more bugs, mostly in pairing passages whose text recurs. None loses a save or writes an
illegal one. The code hasn't changed since the review above, so its three are still open.

### What was tried
- 80,000 small stories with one or two edits. Each pair that took a search was then named with
  `--pair`, and the report's reasons for unpaired passages were checked against a model.
- 285 revisions of mazes of 1,000 or 3,000 passages, most with a few rooms that have their own text.
  Those rooms were moved, or links were swapped, relabeled or led elsewhere, or rooms were inserted.
- Rewrapped Japanese, several "To be continued" endings, prose that begins with `::`, a Twee file,
  and a draft joined to itself.
- Saves with repeated keys, nulls, control characters or two documents. `-`, `/dev/stdin` and
  `/dev/stdout` as files, a full or closed standard output, and the mode of the `--out` file.
- 100,000 saves, a path of a million choices, a passage of a million words, and one with 10,000
  choices. Each took about 2 s at most.

### Bugs, worst first
**1. Moving one room's text in a maze takes seven minutes.** This prints the old draft with
`a1350` as its argument, and the new one with `b1350`. There are no saves, and no link changes.

    import sys
    n = 1500
    for i in range(n):
        for side in "ab":
            print(f":: {side}{i}")
            print("Treasure!" if f"{side}{i}" == sys.argv[1] else "A maze.")
            print(f"[[L -> a{min(i + 1, n - 1)}]]\n[[R -> b{min(i + 1, n - 1)}]]")
            print(f"[[Back -> {side}{max(i - 1, 0)}]]")

- Right answer: seconds. README.md gives about ten for a maze of 10,000, and "several times as long"
  if its links changed. With the treasure left where it was, these 3,000 passages take 0.6 s.
- What it did: took 426 s, on a machine that was also running other trials. With the treasure nine
  tenths of the way in, 500 passages took 2.7 s and 1,000 took 19 s, so time grows about with the
  cube of the size.

**2. Rewrapping can stop readers, if a line breaks where there's no space.** That's anywhere in
Japanese or Chinese. The old draft is this, and the new one has A's text on one line and B's on
two. Ann's path is `["Left"]`.

    :: Gate
    Two doors.
    [[Left -> A]]
    [[Right -> B]]
    :: A
    暗い廊下だ。
    何も見えない。
    :: B
    暗い廊下だ。何も見えない。

- Right answer: nothing changed, and Ann is at "A". NOTES.md says that texts are identical if they
  differ only in line breaks, and SPEC.md tells identical texts apart by their links.
- What it did: reported `"A" is now "B"` and `"B" is now "A"`, against the links, and cut Ann back
  to "Gate" (exit 1). `--pair A=A` is refused, "since their text appears exactly once in each
  draft".
- English does the same with "You fall—and die." broken after the dash. And a Japanese passage
  without a twin that's only rewrapped is reported as "rewritten (92% alike)".

**3. `--pair` refuses a pair of identical passages that the program makes by itself.** The old draft
is this, and the new one only adds `[[On -> D]]` to A. Ann's path is `["In", "Left", "On"]`.

    :: Gate
    A door.
    [[In -> A]]
    :: A
    A dark hall.
    [[Left -> B]]
    [[Right -> C]]
    :: B
    A dark hall.
    [[On -> D]]
    :: C
    A dark hall.
    :: D
    A dark hall.

- Right answer: `--pair D=D` is accepted. Without it, all five passages are paired with themselves
  and Ann is at "D", so by rule 4 the links do single D out.
- What it did: exit 2, and "the text of one of the two recurs, and its links don't single it out".
  Unlike bug 2 of the review above, every passage here can be reached.
- In other random stories such a pair was accepted, but other halls lost their partners, and paths
  that were whole without the option broke.

**4. The report says that links don't single a passage out, when they do.** The old draft is this.
In the new one, A says "A forest." and has `[[On -> A2]]`, and A2 says "To be continued." Ann's path
is `["Left"]`, and the run has `--bridge`.

    :: Gate
    Two doors.
    [[Left -> A]]
    [[Right -> B]]
    :: A
    To be continued.
    :: B
    To be continued.

- Right answer: if the old A is unpaired, the report doesn't blame its links. "Left" leads to it and
  to no other, and `--pair A=A` is accepted, and keeps Ann's path whole.
- What it did: `"A" in the old draft is unpaired: its text recurs, and its links don't single it
  out`. README.md gives that as a reason why `--pair` is refused, so the author is steered away from
  the remedy that works.

### More gaps that could hurt a reader, for the owner to decide
The rules for pairing allow each of these, and each was seen. All exit with 1.

1. **Moving a landmark stops readers who never came near it.** An entrance leads to a corridor of
   four rooms, joined by "On" and "Back". The third says "Treasure!" and the others "A dark hall."
   Move the treasure to the fourth, and a reader in the first is sent back to the entrance. In a
   grid of 10 by 10, moving it one room east reported 86 rooms as renamed, though no link changed,
   and `--pair` of the opening with itself was refused.
2. **With two "To be continued" endings, a reader doesn't get the new chapter.** In bug 4's drafts,
   Ann is cut back to "Gate", even with `--bridge`. README.md says that such readers get to read it,
   and she does if B has another text.
3. **A full stop added to a label can stop its readers.** "Left" and "Right" lead from one passage
   to two that say "You die." Change "Right" to "Right.", and its readers are cut back, though the
   report matches the two labels. `--pair` is refused. README.md's advice on revising without
   stopping readers doesn't warn of this.
4. **Adding a choice can stop readers.** "Left" and "Right" lead to two identical halls, and only
   the left one has `[[On -> End]]`. Give the right one that choice too, and its readers are cut
   back. `--pair` is refused.
5. **Merging two identical endings into one stops the readers of both,** if one choice led to each.
6. **A placeholder follows its text.** The only "TODO" passage is written at last, and a new branch
   gets a "TODO". The two are paired, so readers of the first are cut back, and the ticket has
   `--pair` refuse to put it right.
