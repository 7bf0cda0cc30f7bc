// Spacing has no say in which texts are identical.
import random { Rng }
import server/scenarios
import ./draft
import ./main { reported, run_on, with_tool }
import ./models { Walk }
import ./pairs { Both }
import ./random_stories { random_story, random_walk, revised, shuffled, written_with }
import ./report
import ./revision { Revision }
import ./saves { Save }
import ./story { Story }

test "rewrapping is no change, even where a line breaks without a space" with scenarios {
  gate = ":: Gate / Four doors. / [[Left -> A]] / [[Right -> B]] / [[Up -> C]] / [[Down -> D]]"
  earlier = """
    {gate}
    :: A / 暗い廊下だ。 / 何も見えない。
    :: B / 暗い廊下だ。何も見えない。
    :: C / You fall— / and die.
    :: D / You fall—and die.
    """

  later = """
    {gate}
    :: A / 暗い廊下だ。何も見えない。
    :: B / 暗い廊下だ。 / 何も見えない。
    :: C / You fall—and die.
    :: D / You fall— / and die.
    """

  recorded = [Save { reader: "Ann", path: ["Left"] }, Save { reader: "Bo", path: ["Down"] }]
  report_text = """
    Passages: 5 in the old draft, 5 in the new, 5 paired

    Paths: 2 whole, 0 broken
      "Ann" is at "A"
      "Bo" is at "D"
    """

  with_tool(() => {
    expect run_on(earlier, later, recorded) == reported(0, report_text)
  })
}

// The story as it's read once these texts have had their spacing taken out, and put in elsewhere.
fn respaced(edit rng: Rng, story: Story, chosen: [Text]) -> Story {
  gaps = ["", "", "", "", " ", "\n", "\n\n", "\t", "\u{3000}"]
  source = written_with(story, prose => {
    if not chosen.has(prose.key) { return prose.spaced }
    prose.key.char_list().map(letter => "{letter}{gaps[rng.below(gaps.size)]}").join("")
  })

  draft.parse(source)
}

test "respacing the texts that a revision kept changes nothing in its report" (seed: u64) {
  var rng = random.new(seed)
  story = random_story(edit rng)
  new_story = revised(edit rng, story)
  kept = story.passages.map(passage => passage.prose.key)
  expect report.text(Revision(Both { old: story, new: respaced(edit rng, new_story, kept) }), [])
    == report.text(Revision(Both { old: story, new: new_story }), [])
}

test "however each draft is spaced, renaming and reordering costs no reader a choice" (seed: u64) {
  var rng = random.new(seed)
  story = random_story(edit rng)
  shuffle = shuffled(edit rng, story)
  walk = random_walk(edit rng, story)
  all_texts = story.passages.map(passage => passage.prose.key)
  revision = Revision(Both {
    old: respaced(edit rng, story, all_texts),
    new: respaced(edit rng, shuffle.story, all_texts),
  })

  update = revision.replay("ann", walk.save(story).route(revision.drafts.old).steps)
  expect update.broken is none
  expect update.save == Walk { ..walk, place: shuffle.moved[walk.place] }.save(shuffle.story)
}
