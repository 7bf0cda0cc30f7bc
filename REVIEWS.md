# Reviews

## 2027-01-07, of 6f485e8
Three bugs, none of which loses a save or writes an illegal one.

### What was tried
- 38,000 random revisions with many identical and empty texts, 6,000 of them only reordered. Each
  ran with and without named pairs, half with `--bridge`, and the updated saves were read back.
  Nothing panicked, no named pair was dropped, order had no say, and reordering broke no path.
- Splits and joins mended by hand, odd `--pair` arguments, and the gaps that the notes name.
- Saves that were cut short, repeated, piped or in other encodings, and `--out` as a link to an
  input, a folder or a device.
- Grids, chains, hubs, trees and random mazes of 3,000 identical passages, with up to 600 links
  changed. The slowest took about 2 s.

### Bugs, worst first
**1. `--pair` can pair identical passages against their links.** The old draft is this, and the new
one differs only in saying "Two old doors." Ann's path is `["Left", "On"]`.

    :: Gate
    Two doors.
    [[Left -> A]]
    [[Right -> B]]
    :: A
    A dark hall.
    [[On -> A2]]
    :: B
    A dark hall.
    [[On -> B2]]
    :: A2
    You die.
    :: B2
    You die.

- Right answer: `--pair A=B` is refused, with exit 2. SPEC.md tells identical texts apart by their
  links, and rule 4 of NOTES.md refuses a named pair that would break that. These links say that A
  is A, and so does the program without the option.
- What it did: accepted the pair, added `"A2" is now "B2"`, left the other halls and endings
  unpaired, and cut Ann back to "Gate" (exit 1).
- With the new draft's labels changed to "West" and "East", no link tells the halls apart, and
  without the option they're unpaired. Yet `--pair A=A` and `--pair A=B` are each accepted, with
  exit 0, and put Ann at "A2" and at "B2". Take away the endings, and `--pair A=A` is refused.
- NOTES.md judges a named pair "once all other pairs are made", but here the only pair in its favor
  follows from it. The answer to NOTES.md's first open question decides which way this should go.

**2. A right pair is refused, for a reason that's false.** The old draft is this, and in the new one
"Dig" leads to "Buried". Ann's path is `["Jump"]`.

    :: Cliff
    The path ends at a cliff.
    [[Jump -> Dead]]
    :: Dead
    You die.
    :: Cave
    An unfinished scene.
    [[Dig -> Dead]]
    :: Buried
    You die.

- Right answer: `--pair Cave=Cave` is accepted, and the saves are as they are without it. That text
  appears once in each draft, so the program makes this very pair anyway, and none of README.md's
  reasons for refusing applies.
- What it did: exit 2, and "passages were only renamed or reordered, and this pair would break a
  path". A link was changed, and Ann's path breaks just the same without the pair.

**3. A reader's name is changed without a word.** The save is `{"reader": "Zo\ud83d", "path": []}`,
as JavaScript writes a name that was cut in the middle of an emoji.

- Right answer: the same reader in the updated save, or exit 2, as for a name that isn't UTF-8.
- What it did: exit 0, and wrote the reader as "Zo" and U+FFFD. A save for `"Zo\ud83e"` gets that
  same name, so the two readers become one.

### Gaps that could hurt a reader, for the owner to decide
README.md or NOTES.md allows each of these, and each was seen. In the first four, the path counts as
whole and the exit is 0.

1. **Renumbering short links can give a reader the other ending.** `[[1]] sets good` and
   `[[2]] sets bad` both lead to "The end.", and the two passages swap names. The reader who took
   "1" now has `bad`, and only the report's lines on flags show it. `--pair 1=2 --pair 2=1` is
   refused, so the author can't put it right by hand.
2. **A minus sign counts as punctuation.** `[[Set it to -5 -> B]] sets cold` becomes
   `[[Set it to 5 -> B]] sets warm`, and its reader is given the new choice and `warm`. The report
   lists the label.
3. **A replaced choice passes for a reworded one.** "Spare the king" becomes "Kill the king", with
   no flags, and its reader has killed him. The report lists the label.
4. **A replaced passage passes for a rewritten one.** "Open" led to "You are crowned.", and now
   leads to a new "Spikes end it all." Its reader is moved there, and the report says "0% alike".
   `--pair` has no way to say that a passage has no partner.
5. **A scene that nobody can reach can stop readers.** In bug 2's drafts, without any option, Ann
   is cut back to "Cliff", though nothing that she could reach has changed. `--pair Dead=Dead` is
   refused. This bears on NOTES.md's first open question.
6. **A join stops the readers who were saved in its unpaired half,** whichever half is named, though
   all that they read is in the joined passage. If the second half is named, those saved in the
   first are sent back to the passage before it.
7. **A chapter file without a last line end hides the next heading.** If nothing links to that
   heading, there's no error, and its text and choices become part of the passage before it.
