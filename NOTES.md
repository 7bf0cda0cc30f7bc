# Notes

## Open questions about the spec
- **Should a reader be carried through a passage that the author has inserted into their path?**
  Today they aren't, even if it has only one way out. The path counts as broken just before it, so
  nobody is given a choice that they didn't make. A new opening passage therefore sends every reader
  back to the start.
- **Should a passage's name count as evidence?** The spec says "by text and links", so it doesn't.
- **What makes a choice legal?** The spec only says that choices set flags. Here a choice can also
  need a flag, or be closed by one. Nothing clears a flag.
- **What about a save that doesn't fit the old draft?** It most likely belongs to another draft, so
  the run is refused and nothing is written. Leaving it out would lose a reader.

## Rules that must always hold
1. My updated save is a place that I could reach by legal choices in the new draft.
2. My updated save has exactly the flags that those choices set.
3. If my path is broken, I stop at its last valid passage, no sooner and no later, and the author
   is told where.
4. Passages with identical text are told apart by their links, or left unpaired.
5. No passage is paired with two others.
6. Nobody's save is lost, and the drafts and the recorded paths are never overwritten.
7. If the author only renames or reorders passages, I keep my whole path.
