# Notes

## Open questions about the spec
There are none.

## Rules that must always hold
1. My updated save is a place that I could reach by legal choices in the new draft, and has exactly
   the flags that those choices set.
2. If my path is broken, I stop at its last valid passage, no sooner and no later, and the author
   is told where. With `--bridge`, a bridged step is valid.
3. Passages with identical text are told apart by their links, or left unpaired, whatever pairs are
   named. A pair that follows only from a named pair is no evidence for it, and named pairs of
   identical passages can't vouch for each other in a circle.
4. No passage is paired with two others.
5. My save is never lost, and keeps exactly the name that was recorded for me.
6. The drafts and the recorded paths are never overwritten.
7. If the author only renames or reorders passages, and keeps the labels, I keep my whole path.
8. No decision is made for me or taken from me. Every choice that a bridge adds to my path, or
   leaves out of it, is forced, and one that it adds stands for none of mine. No other choice in my
   updated save differs from the one that I took in both its words and the flags that it sets.
9. A draft reads the same whichever line ends it has, and whether or not its lines begin with a
   byte-order mark.
10. `--bridge` never costs me anything: my updated path begins with the one that I'd have without
    it, and is the same if that one is whole.
11. Every pair that the author names is used, or the run is refused, as it is if the pair would
    break rule 3 or 7. Naming only pairs that would be made anyway is always accepted, and changes
    no save.

## Other rules that a user would notice
These are the ones that neither SPEC.md nor README.md gives.

Reading drafts and saves:
- How an accent is encoded doesn't matter in a text, a name, a label or a flag, in a draft or a
  save. Updated saves have the composed form (NFC), whichever form the new draft uses.
- `[[` within prose is an error in either draft.
- Each LF, CR LF or CR alone counts as one line end in the line number of an error. A byte-order
  mark in mid-line doesn't begin a new line.

Pairing passages:
- Passages that changed or recur are paired when each is clearly the other's best match. That takes
  wording that's 50% alike, or 25% and a shared neighbor. Failing that, it takes the same choice
  leading to both, both opening the story, three links in common (a link whose label changed counts
  for half), or the same text without words and a shared neighbor.
- Last, a passage is paired with the one that the same choice leads to, or an opening with the
  opening, if all that kept them apart was copies that share no link with them. Any link counts,
  even one that every ending has. A copy is any passage whose text recurs in either draft. It's
  passed over if it, or the passage that it's like, has a twin: another with the same text in its
  own draft.
- Likeness ignores case, punctuation, symbols and word order, and counts rare words for more.
  Identical texts all have the same words, which are the old draft's if it has that text.
- When a passage is split, each half is weighed by its wording and links like any other passage. So
  a half that gets five of its choices can win over one that keeps nearly all of its text, and
  without `--bridge`, readers then stop before both.
- When the pair of a passage whose text recurs is withdrawn, so are any that rested on it. The
  passage may then be paired with another that its links single out.

Matching choices:
- The choices of paired passages are matched by label, then by label without case and punctuation
  (its words and symbols must be the same, one for one), then by leading to the same passage and
  setting the same flags. Last, the only choice between two passages matches the only one between
  their partners if it has the same words, though other labels there have them too.
- Punctuation separates words, so "Dont" and "Don't" are different words. A label that's only
  punctuation has no words to keep, so any change to it is a rewording.

Replaying paths:
- A choice that keeps its label but leads to another passage breaks the path. So without `--bridge`,
  an inserted passage stops readers just before it, even if it has only one way out.
- Nothing clears a flag.
- If a choice is closed by a condition that it always had, the report says that the path now sets
  that flag, or no longer does, so that the author mends the earlier choice.
- A broken path never resumes, even if its later passages are still there. So if the new draft opens
  with a different passage, every path that no bridge carries past it is broken at the start.

With `--bridge`:
- If several choices would do for a bridge that cuts, it takes the one whose label the reader took
  first. One that's closed doesn't count.
- A path that breaks just after a bridge that adds stops at the far end of that bridge.
- No bridge begins at a new opening that's paired. So if a later passage is moved to the front,
  every path is broken at the start, even if its only choice leads to the old opening.
- A reader may be left before their own last choice if it's now forced, even if it was one of
  several. Until they take it again, it and its flags aren't in their save. The choices that they're
  left before have to be legal all the same.

With `--pair`:
- A named pair of twins is made first, like any other. If that would turn links against it, or lose
  the pairs that speak for it, it waits until the others are made instead.
- Links have to single out such a pair both without its own help and once all pairs are made.
  Another named pair of twins helps only if it's singled out first. Passages with no text count as
  having the same text.
- Such a pair is refused if it stands only by pushing out the pairs that speak against it. That is,
  links don't single it out either in a run without `--pair`, or when it waits for the others.
- The drafts count as only renamed or reordered if they have the same texts, and the same labels
  lead from their openings through the same passages, with the same choices. A pair that would break
  any such path is refused, whether or not a saved reader took it, unless it breaks there anyway.
- If several pairs can't be made, the message is about one of them.
