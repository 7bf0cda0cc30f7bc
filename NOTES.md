# Notes

## Open questions about the spec
- **Should a link that every ending has count as shared?** The ticket passes over only a copy that
  shares no link. If each "To be continued." also has `[[Start over]]`, the new one shares that with
  the old, so readers there are still cut back until the author names the pair.

## Rules that must always hold
1. My updated save is a place that I could reach by legal choices in the new draft.
2. My updated save has exactly the flags that those choices set.
3. If my path is broken, I stop at its last valid passage, no sooner and no later, and the author
   is told where. With `--bridge`, a bridged step is valid.
4. Passages with identical text are told apart by their links, or left unpaired, whatever pairs are
   named. A named pair that would break this refuses the run. A pair that follows only from a named
   pair is no evidence for it, and named pairs of identical passages can't vouch for each other in a
   circle.
5. No passage is paired with two others.
6. Nobody's save is lost, and the drafts and the recorded paths are never overwritten.
7. If the author only renames or reorders passages, and keeps the labels, I keep my whole path. A
   named pair that would break this refuses the run.
8. No choice in my updated save differs from the one that I took in both its words and the flags
   that it sets. A forced choice that a bridge adds stands for none of mine.
9. A draft reads the same whichever line ends it has, and whether or not its lines begin with a
   byte-order mark.
10. No decision is made for me or taken from me: every choice that a bridge adds to my path, or
    leaves out of it, is forced.
11. `--bridge` never costs me anything: my updated path begins with the one that I'd have without
    it, and is the same if that one is whole.
12. Every pair that the author names is used, or the run is refused. None is silently dropped.
13. Without `--pair`, every answer is what it would be if there were no such option.
14. My updated save has exactly the name that was recorded for me.
15. Naming only pairs that would be made anyway changes no save. Such a run is always accepted.

## Other rules that a user would notice
- Two texts are identical if they're the same with all spacing and line breaks taken out, however
  their accents are encoded. So "now here" becoming "nowhere" is no change. For likeness, identical
  texts all have the same words, which are the old draft's if it has that text.
- How an accent is encoded doesn't matter in a name, a label or a flag either, in a draft or a save.
  Updated saves have those in the composed form (NFC), whichever form the new draft uses.
- A text that appears exactly once in each draft is always paired, unless it's empty.
- A passage's name is never evidence for a pair. Only `--pair` goes by names.
- Other passages are paired when each is clearly the other's best match. That takes wording that's
  50% alike, or 25% and a shared neighbor. Failing that, it takes the same choice leading to both,
  both opening the story, three links in common (a link whose label changed counts for half), or
  the same text without words and a shared neighbor.
- Last, a passage is paired with the one that the same choice leads to, or an opening with the
  opening, if all that kept them apart was copies that share no link with them. A copy is any
  passage whose text recurs in either draft. It's passed over if it, or the passage that it's like,
  has a twin: another with the same text in its own draft.
- When a passage is split, each half is weighed by its wording and links like any other passage. So
  a half that gets five of its choices can win over one that keeps nearly all of its text, and
  without `--bridge`, readers then stop before both.
- If later links contradict the pair of a passage whose text recurs, that pair is withdrawn, along
  with any that rested on it. The passage may then be paired with another that its links single out.
  A named pair is never withdrawn.
- Likeness ignores case, punctuation, symbols and word order, and counts rare words for more.
- The choices of paired passages are matched by label, then by label without case and punctuation
  (its words and symbols must be the same, one for one), then by leading to the same passage and
  setting the same flags. Last, the only choice between two passages matches the only one between
  their partners if it has the same words, though other labels there have them too.
- A label that's only punctuation has no words to keep, so any change to it is a rewording.
- Punctuation separates words, so "Dont" and "Don't" are different words.
- A choice that keeps its label but leads to another passage breaks the path.
- A short link's name is its label, so renaming its target rewords the choice. That can cost readers
  in two ways:
  - A passage takes a name that another had, as when passages swap names or are renumbered. The
    label now leads to another text, so the reader stops there. If the two texts are identical, the
    reader is moved to the other one, with its flags, and the path counts as whole.
  - Passages with identical text lose the labels that alone told them apart, so rule 4 leaves them
    unpaired, and the reader stops there.
- Without `--bridge`, a passage that's inserted into a reader's path breaks it just before that
  passage, even if it has only one way out.
- Only its `needs` and `unless` can make a choice illegal, and nothing clears a flag.
- If a choice is closed by a condition that it always had, the report says that the path now sets
  that flag, or no longer does, so that the author mends the earlier choice.
- A broken path never resumes, even if its later passages are still there. So if the new draft opens
  with a different passage, every path that no bridge carries past it is broken at the start.
- A choice that leads to a missing passage is an error in either draft, and so is `[[` within prose.
- A byte-order mark in mid-line doesn't begin a new line, so a heading after it is part of that
  line.
- Each LF, CR LF or CR alone counts as one line end in the line number of an error.
- One save that doesn't fit the old draft refuses the whole run, and nothing is written.
- Half of an escaped pair, such as `\ud83d` alone, is bad input anywhere in the saves.
- A reader may have several saves. A field that a save doesn't define is refused, and not dropped.
  The message gives its name and where it is.

With `--bridge`, whose main rules are in README.md:
- If several choices would do for a bridge that cuts, it takes the one whose label the reader took
  first. One that's closed doesn't count.
- Every choice on a bridge must be legal in its turn, even those that the reader is left before.
- A path that breaks just after a bridge that adds stops at the far end of that bridge.
- No bridge begins at a new opening that's paired. So if a later passage is moved to the front,
  every path is broken at the start, even if its only choice leads to the old opening.
- A reader may be left before their own last choice if it's now forced, even if it was one of
  several. Until they take it again, it and its flags aren't in their save.

With `--pair`, whose main rules are in README.md:
- Links have to single out a named passage that has a twin, both without its pair's help and once
  all pairs are made. Another named pair of twins helps only if it's singled out first. Passages
  with no text count as having the same text.
- A named pair of twins is made first, like any other. If that would lose the pairs that speak for
  it, or turn links against it, it's made after the others instead.
- Such a pair is refused if it stands only by pushing out the pairs that speak against it. That is,
  links don't single it out either in a run without `--pair`, or when it waits for the others.
- The drafts count as only renamed or reordered if they have the same texts, and the same labels
  lead from their openings through the same passages, with the same choices. A pair that would break
  any such path is refused, whether or not a saved reader took it, unless it breaks there anyway.
- If several pairs can't be made, the message is about one of them.
