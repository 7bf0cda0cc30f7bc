# Bookmarks Across Story Drafts

This command is for authors who revise a branching story while people are still reading it. It moves
the readers' saved places from the old draft to the new one.

It first works out which old passage is which new one, by their wording and their links. Then it
replays each reader's path in the new draft, and writes the updated saves. A path that can no longer
be followed is *broken*. Its reader stops at its last valid passage, and a report tells you why.

## Running it
Run these from the project's top folder. The first builds the program as tmp/main, and the second
gives it an old draft, a new draft and the saves:

    stet build
    tmp/main example/draft1.txt example/draft2.txt example/saves.json --out tmp/updated.json

It prints [a report](example/report.txt) of what was renamed, rewritten or left unpaired, and of
where each reader is now. A broken path looks like this:

    "Cy" stops at "Door", after 2 of 3 choices (was at "Lantern Room")
      the choice "Climb the outside ladder" now needs the flag "rope"

Without `--out` it only reports. It never overwrites an input, so you can mend the new draft and run
it again. It exits with 0 if every path is whole, 1 if one is broken (as in the example; the saves
are still written), 2 for bad input, when nothing is written, and 3 if it couldn't write.

If you added, cut, split or joined passages, add [`--bridge`](#bridges). If the report leaves a
passage unpaired, or gives it the wrong partner, add [`--pair`](#pairing-by-hand).

## Drafts
A draft is a text file like this:

    :: Door
    The lighthouse door is iron, and it is locked.
    [[Unlock it -> Top]] needs key; unless hurt; sets welcome, warm
    [[Jetty]]

    :: Top
    Nobody here.

    :: Jetty
    The ferry has gone.

`::` begins a passage, and the story starts at the first. Each choice has a line to itself, with a
label that's unique in its passage and the passage that it leads to, which has to exist. `[[Jetty]]`
is short for `[[Jetty -> Jetty]]`. A choice is legal if all the flags that it `needs` are set, and
none of those after `unless`. A flag is one word. Every other line is the passage's text.

## Saves
The saves are one JSON file like this:

    {"saves": [{"reader": "Ann", "path": ["Climb to the cottage", "Take the key"]}]}

A path is the labels of the choices that the reader took. An updated save also has its `passage` and
`flags`, and can be the input for the next revision.

## How far you can trust it
It's proved that every updated save can be reached by legal choices in the new draft, with exactly
the flags that they set. It's also proved that no save is lost, that a broken path stops at its last
valid passage, and that a text that appears exactly once in each draft is always paired, unless it's
empty. That identical passages are told apart by their links or left unpaired is checked on every
run.

Reading the files and wording the report are only tested. So is whether a rewritten passage gets the
partner that you meant. That's a judgment, so read the report, and see the [limits](#limits). The
full lists of [what's proved](#whats-proved) and [what's only tested](#whats-only-tested) are at the
end.

That's all that a first run needs. The rest of this page has the fine points.

## How the files are read
Two texts are identical if they're the same with all spacing and line breaks taken out, so
rewrapping a passage is no change, in any script. Nor is "now here" becoming "nowhere".

Lines may end in LF, CR LF or CR, in any mix. A byte-order mark at the start of any line is ignored,
so a draft can be joined from chapter files, as long as each ends its last line.

A reader may have several saves. If a recorded save has a `passage` or `flags`, they must agree with
its path. One save that doesn't fit the old draft refuses the whole run, and nothing is written.

A field that the saves don't define is bad input. So is half of an escaped pair anywhere in them,
such as the `\ud83d` of a name that was cut in the middle of an emoji. The message says where the
mistake is, and names the field.

## Revising without stopping readers
You can rename and reorder passages freely if you keep the labels. A passage's name is never
evidence for a pair, and only `--pair` goes by names.

A choice that keeps its label, or changes only its case and punctuation, may set other flags. A
choice whose words have changed must lead to the same passage and set exactly the same flags, in any
order. Otherwise it has no match, and its readers stop before it. They also stop if two choices with
the same target and flags are reworded at once, since nothing tells those apart.

To change both a label and its flags, make two revisions, one after the other. Change the label, and
run the command with `--out`. Then change the flags, and run it from that draft, on those updated
saves.

A replaced choice that leads to the same passage and sets the same flags can't be told from a
reworded one, so it still matches. If "Spare the king" becomes "Kill the king" and neither sets a
flag, its readers have killed him, and their paths count as whole. The report lists every label that
changed, so read it. To stop those readers, have the new choice set a flag of its own.

If you renumber passages or swap their names, use the long form of links, and keep the labels:
`[[Row ashore -> 2]]` can become `[[Row ashore -> 3]]`. A short link's name is its label, so
renaming its target rewords the choice. That can cost readers in two ways:
- A passage takes a name that another had. The label now leads to another text, so the reader stops
  there. If the two texts are identical, the reader is moved to the other one, with its flags, and
  the path counts as whole.
- Identical passages lose the labels that alone told them apart. They're left unpaired, and the
  reader stops there.

If several endings say "To be continued.", you can write the next chapter in one of them, and end it
the same way. Keep the choice that leads there. Its readers are then at the new chapter, which is
reported as rewritten. That also works if one such ending grows into two.

## Bridges
With `--bridge`, passages are paired as usual, but wherever a path would break, a bridge is tried
first. It carries the reader on if they have nothing new to decide. A choice is *forced* if it's the
only one in its passage. One of two isn't, even if the other is closed.

**A split** takes a bridge that adds. Say that the passage on the left becomes the two on the right:

    :: Yard                                 :: Yard
    Geese wander between carts,             Geese wander between carts,
    over cobbles slick with rain.           over cobbles slick with rain.
    One hisses.                             [[Continue -> Yard 2]]
    [[Climb -> Stair]]
    [[Look down -> Well]]                   :: Yard 2
                                            One hisses.
                                            [[Climb -> Stair]]
                                            [[Look down -> Well]]

A path that took "Climb" now takes "Continue" and "Climb". Such a bridge stands for one choice
between paired passages, and goes through unpaired ones alone. One choice on it has the reader's
label, and the others are forced. An unpaired new opening's forced choices are taken likewise, if
they lead through unpaired passages to the old opening's partner.

**A join** takes a bridge that cuts. If the two on the right become the one on the left, a path that
took "Continue" and "Climb" now takes "Climb" alone. Such a bridge is one choice that stands for a
stretch through unpaired passages. It has the label of one choice on that stretch, and the reader's
others there were forced. An unpaired old opening's forced choices are dropped likewise, if they led
through unpaired passages to the new opening's partner.

Bridges have these limits:
- The label must be exactly the same, even in case and punctuation. To reword it too, make two
  revisions.
- No bridge both adds and cuts. To replace passages, cut them in one revision and add the new ones
  in the next.
- One half of a split or a join has to be paired with the whole. If the halves match it about
  equally well, by wording and links, the report lists all three as unpaired, and readers stop. To
  mend that, [pair one half by hand](#pairing-by-hand).
- Every choice on a bridge must be legal in its turn. Added choices set their flags and dropped ones
  don't, which may open or close later choices.
- Where there's no bridge, no part of one is taken, and the reader stops for the usual reason. That
  includes a reader who was saved inside a cut passage, such as "Yard 2" in the join.

A path may cross many bridges, and still counts as whole. If it ends with a bridge that adds, the
reader is left at the first of its unpaired passages from which the rest of it is forced, if there
is one. So readers waiting at "To be continued" get to read the new chapter, and an empty path stays
at a new prologue.

    "Ann" is at "Roof"
      unread: "Prologue", "Storm"
      cut: "Ferry"

`unread` lists the new draft's unpaired passages in which the updated path takes a choice, and `cut`
the old draft's passages that bridges left out. Each gives a name once, in the order first met.
"After 2 of 5 choices" counts recorded choices, with those that were dropped and without those that
were added. `--out` writes bridged paths like any others, fit for the next revision.

## Pairing by hand
`--pair OLD=NEW` pairs a passage of the old draft with one of the new, however unlike they are. Give
it as many times as you need, in any order, with or without `--bridge`. Say that this split leaves
all three passages unpaired, since one half has most of the text and the other has the choices:

    :: Yard                                 :: Yard
    Geese wander between carts.             Geese wander between carts.
    One hisses.                             [[Continue -> Yard 2]]
    [[Climb -> Stair]]
    [[Look down -> Well]]                   :: Yard 2
                                            One hisses.
                                            [[Climb -> Stair]]
                                            [[Look down -> Well]]

Those drafts are in example/split. Name one half as the partner of the whole, and a bridge carries
readers through the other:

    tmp/main example/split/old.txt example/split/new.txt example/split/saves.json \
      --bridge --pair Yard=Yard

The report then has these lines:

    "Yard" is paired with "Yard" by hand
    "Yard 2" in the new draft is unpaired

Named pairs are made first, and count for their neighbors like any others. Their choices are matched
as usual, so a pair doesn't carry a reader past a choice that's gone or closed. If every pair that
you name would be made anyway, the run is accepted, and only the "by hand" lines differ.

The first `=` divides the names, so an old name that contains `=` can't be given. Each is read as in
a heading, where case matters and the spaces around it don't. Quote a pair that has spaces, as in
`--pair "Yard = Yard 2"`. The same pair given twice counts once.

A pair is never dropped. If it can't be made, the run exits with 2, says why, and writes nothing.
That happens if:
- It has no `=`, or a name that isn't in its draft.
- It shares a passage with a different named pair.
- It gives another partner to a passage whose text appears exactly once in each draft, and isn't
  empty.
- The text of one of its passages recurs in that draft, and links don't single that passage out.
  Identical texts are only ever told apart by their links, so make the texts or the links differ. A
  pair that follows only from a named pair is no evidence for it, and named pairs of identical
  passages can't vouch for each other in a circle.
- You only renamed or reordered passages, and it would break a path.

## Limits
In these cases a reader can be moved wrongly, though their path counts as whole, so read the report:
- Renumbering short links can give a reader the other of two identical endings. Say that
  `[[1]] sets good` and `[[2]] sets bad` both lead to "The end.", and those passages swap names. A
  reader who took "1" now has `bad`, and `--pair` is refused.
- A minus sign counts as punctuation, so "Set it to -5" matches "Set it to 5", whatever it sets.
- A replaced choice passes for a reworded one, if it leads to the same passage with the same flags.
- A replaced passage passes for a rewritten one, "0% alike", if the same choice leads to it.
  `--pair` has no way to say that a passage has no partner.
- An inserted passage passes for a rewrite of the one after it, if that one's text recurs, and it
  has no other link or leads on only to other identical passages. The pairs can then slip by one.
  Say that two identical halls each lead to "You die.", and you insert a storm before one hall. The
  storm is taken for that hall, and the hall for its ending, so a reader who had died is now in the
  hall.

A small change around identical passages can stop readers, and `--pair` is often refused there:
- A link in a scene that nobody can reach still counts. If it led to one of two identical endings
  and now leads to the other, it can leave both unpaired.
- If you move a landmark, such as the one room of a maze that has its own text, the rooms around it
  are paired as if they had moved too. That stops readers who never came near it.
- A label that tells two identical passages apart can't change, even by a full stop. If "Left" and
  "Right" each lead to a "You die.", then changing "Right" to "Right." stops those who took it.
- If only one of two identical halls has the choice "On", and you give it to the other too, that
  can stop the other's readers.
- If you merge two identical endings into one, and one choice led to each, the readers of both stop.

Readers are also stopped in these cases:
- A placeholder follows its text. If the only "TODO" is written at last, and a new branch gets the
  only "TODO", those two are paired, and `--pair` can't part them.
- If you continue one of several identical endings, and end the new chapter the same way, the old
  ending stays unpaired if it shares a link with that new copy. Even a link that every ending has,
  such as "Start over", counts as shared. The remedy is to pair the old ending with the new chapter
  by `--pair`. The report says that the ending's links don't single it out, but it says that of
  every unpaired passage whose text recurs and is in both drafts, and it can be wrong.
- When two passages are joined, only one of them is paired with the result. Readers who were saved
  in the other stop, whichever one `--pair` names.

If a chapter file doesn't end its last line, it hides the heading that's joined on after it. If
nothing links to that heading, there's no error, and its text and choices go to the passage before.

Time mostly grows with the square of the number of passages that changed. With every passage edited,
3,000 take about a second and 10,000 about five. A maze of 10,000 identical or nearly identical ones
takes about ten. But the search starts over whenever later links contradict the pairs of identical
passages, so in a maze time can grow with the cube. Moving the only different text to another room
has taken 10 to 20 seconds in a maze of 1,000 rooms, and seven minutes in one of 3,000.

A named pair that wouldn't be made anyway takes a second search. Named pairs of identical passages
take one or two more, and another for each such pair that a link speaks against.

## What's proved
The proofs begin with the drafts and saves as they were read. They cover every run that finishes,
and don't rule out a panic. Two labels have the *same words* if they differ only in case and
punctuation, which includes a minus sign.

These hold of the saves:
- Every updated save is reachable by legal choices in the new draft, and has exactly the flags that
  those choices set.
- Each choice in an updated save has the same words as the one that the reader took, or sets the
  same flags, unless it's a forced choice that a bridge added. Its meaning may still have changed.
- The saves are refused if one of them doesn't fit the old draft, and accepted if they all do.
- With `--out`, a run that ends without an error writes one updated save for each recorded one,
  whole or broken. They're in order, for the same readers, and in JSON that reads back the same.
- Only the `--out` file is written, and only after the system says that it's none of the inputs.

These hold of the paths:
- Without `--bridge`, a path is kept up to its last valid passage and no further. A step is valid if
  its choice has a legal match, which leads to the partner of the passage that the reader went to.
  The path is marked as broken exactly when it's cut short, or the openings aren't partners.
- The reason that's found for a break is true, such as that the next passage is unpaired, or that a
  flag closes the choice. Putting the reason into words is only tested.
- A path is kept whole if its labels are still legal and still lead through the same texts, each of
  which appears once in each draft and isn't empty. Names, order and other passages don't matter.

These hold with `--bridge`:
- An updated path is made of valid steps and legal bridges as they're described above, and is broken
  only where there's neither. A reader whose path ends with a bridge is left where it says above.
- No decision is made for a reader or taken from them. Every choice that a bridge adds, drops or
  leaves for them to take again is forced.
- An updated path begins with the one that the reader would have without `--bridge`, and is the same
  if that one is whole.

These hold of the pairs:
- No passage is paired with two others.
- Every pair that `--pair` names is used, or the run is refused. Without `--pair`, the pairing never
  refuses a run. All the proofs cover named pairs.
- If every named pair is one that's made without `--pair`, the pairing accepts them, and makes just
  the same pairs. That the same pairs give the same saves and report is only tested.
- A text that appears exactly once in each draft is always paired, unless it's empty.
- A passage whose text recurs is paired only if its links match its partner's better than those of
  any other passage with that text. Opening the story counts as a link. This is checked on every
  run: a pair that fails is withdrawn, or refuses the run if it was named. The check counts links to
  every paired passage, even one that was paired because of this one. That links single out a named
  pair without such help is only tested.
- Between paired passages, two old choices never share a new one, and a choice that keeps its label
  is matched with itself. Any other match has the same words, or leads to the same passage and sets
  the same flags.

The claims share a few helpers with the code, which are only tested: looking up a partner or a
matched label, what each kind of link weighs, splitting a label into words, and reading a name that
`--pair` gives.

## What's checked on every run
Each draft has an opening, every choice leads to a passage, and no label is repeated in a passage.

## What's only tested
- No proof says that any other passages are paired, or that the pairing is the one that the author
  meant. On random stories, tests check that likeness and link weights agree with plain models, that
  names and order have no say, that every pair that wasn't named rests on the evidence that NOTES.md
  asks for, and that no clear match between texts that don't recur is missed.
- A named pair is refused only for the reasons above, and the order of the pairs has no say in the
  pairing. No accepted pair breaks a path of a story that was only renamed or reordered. These are
  tried on random drafts.
- Every pair of identical passages can be traced to links that don't follow from it, whatever pairs
  are named. This is tried on random stories that have two copies of each branch.
- Continuing an ending that recurs moves no passage, and spacing has no say in which texts are
  identical. Both are tried on random stories.
- A reworded choice is matched when it should be, and with the right one. This is compared with a
  plain model on random choices.
- Bridged paths are compared with a plain model on random drafts. No proof covers which choice a
  bridge that cuts takes if several would do, or the report's `unread` and `cut`.
- Renaming and reordering passages, with the labels kept, keeps a path through identical or empty
  texts. So does renaming the targets of `[[Jetty]]` links, but for the two cases
  [above](#revising-without-stopping-readers).
- A draft reads the same, with errors on the same lines, whichever line ends it has and whichever
  lines begin with a byte-order mark. This is tried on random drafts.
- A reader's name is read from the saves exactly as it was recorded, or refused.
- An input is recognized under another name, and a crash leaves the output file old or new, never a
  part.
- The rest of reading drafts and saves is only tested too, as are the report, the messages and the
  exit codes.

## Checking it yourself
The first of these proves the claims, and the second runs the tests:

    stet prove --thorough
    stet test --thorough --scripts

Each subject's tests are in a file of src that's named for it, such as twins.tests for identical
passages, by_hand.tests for `--pair` and bridges.tests for `--bridge`. What they share is in
helpers.tests, random_stories.tests and models.tests, and main.tests has the helpers that run the
command. The scripts in test run the built program on this page's examples and on large stories.
