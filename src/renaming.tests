// Renaming and reordering passages costs no reader a choice, whatever pairs are named.
import random
import ./by_hand { BadPair }
import ./helpers { drafts_of, paired, pairs_of, passage_of }
import ./models { Walk }
import ./random_stories { few_pairs, random_story, random_walk, shuffled }
import ./revision { Obstacle, Revision, Update }
import ./saves { Save, Step }

test "renaming and reordering passages costs no reader a choice" (seed: u64) {
  var rng = random.new(seed)
  story = random_story(edit rng)
  shuffle = shuffled(edit rng, story)
  walk = random_walk(edit rng, story)

  revision = Revision(Both { old: story, new: shuffle.story })
  update = revision.replay("ann", walk.save(story).route(story).steps)
  expect update.broken is none
  expect update.save == Walk { ..walk, place: shuffle.moved[walk.place] }.save(shuffle.story)
}

test "in a renamed story, no named pair costs a choice, and no right one is refused" (seed: u64) {
  var rng = random.new(seed)
  for _ in 0..20 {
    story = random_story(edit rng)
    shuffle = shuffled(edit rng, story)
    walk = random_walk(edit rng, story)
    steps = walk.save(story).route(story).steps
    drafts = Both { old: story, new: shuffle.story }

    right = pairs_of([(walk.place, shuffle.moved[walk.place])])
    expect Revision(drafts, right).replay("ann", steps).broken is none

    revision = Revision(drafts, few_pairs(edit rng, drafts)) catch _ { continue }
    update = revision.replay("ann", steps)
    expect update.broken is none
    expect update.save == Walk { ..walk, place: shuffle.moved[walk.place] }.save(shuffle.story)
  }
}

// The story as it would be written with `[[Jetty]]` links, where a rename rewords the choices too.
// Its texts all differ, and one of them is empty.
fn with_short_links(story: Story, prefix: Str, wordless: Int) -> Story {
  Story {
    passages: List.filled_by(story.passages.size, place => {
      var choices = story.passages[place].choices.map(choice => Choice {
        ..choice,
        label: "{prefix}{choice.target}",
      })

      choices.sort_by(choice => choice.target)
      choices.dedup_by(choice => choice.target)
      text = if place == wordless { "" } else { "Room {place}." }
      passage_of("{prefix}{place}", text, choices)
    }),
  }
}

test "renaming passages costs no reader a choice, though short links change with them" (seed: u64) {
  var rng = random.new(seed)
  shape = random_story(edit rng)
  wordless = rng.below(shape.passages.size)
  drafts = Both {
    old: with_short_links(shape, "p", wordless),
    new: with_short_links(shape, "q", wordless),
  }

  walk = random_walk(edit rng, drafts.old)

  update = Revision(drafts).replay("ann", walk.save(drafts.old).route(drafts.old).steps)
  expect update.broken is none
  expect update.save
    == Walk { ..walk, path: walk.path.map(label => label.replace("p", "q")) }.save(drafts.new)
}

// See what README.md says of renaming the targets of short links.
test "a rename isn't guessed at if it swaps short links, or rewords all that tells twins apart" {
  (old_ends, new_ends, obstacle) = each(
    (
      ":: B / Ice. / :: C / Sand.",
      "[[C]] / [[B]] / :: C / Ice. / :: B / Sand.",
      Obstacle.leads_elsewhere(2),
    ),
    (
      ":: B / Fog. / :: C / Fog.",
      "[[X]] / [[Y]] / :: X / Fog. / :: Y / Fog.",
      Obstacle.passage_gone,
    ),
  )

  revision =
    Revision(drafts_of(":: A / Gate. / [[B]] / [[C]] / {old_ends}", ":: A / Gate. / {new_ends}"))
  step = Step { from: 0, label: "B", to: 1 }
  expect revision.replay("ann", [step]).broken == :at_step(step, obstacle)
}

// See what README.md says of renaming the targets of short links.
test "renumbering passages under short links breaks paths, or can move a reader to a twin" {
  fork = ":: 1 / Gate. / [[2]] sets left / [[3]] sets right / :: 2 / Ice. / :: 3 / Sand."
  renumbered = fork.replace("3", "4").replace("2", "3")
  (left, right) = (Step { from: 0, label: "2", to: 1 }, Step { from: 0, label: "3", to: 2 })

  revision = Revision(drafts_of(fork, renumbered))
  expect revision.replay("ann", [left]).broken == :at_step(left, :choice_gone)
  expect revision.replay("ann", [right]).broken == :at_step(right, :leads_elsewhere(1))

  twinned = Revision(drafts_of(fork.replace("Ice", "Sand"), renumbered.replace("Ice", "Sand")))
  save = Save { reader: "ann", path: ["3"], passage: "3", flags: ["left"] }
  expect twinned.replay("ann", [right]) == Update { save, kept: 1, broken: none }
}

const two_endings = """
  :: A / Gate. / [[Jump -> B]] / [[Wait -> C]] / [[On -> D]] sets brave
  :: B / You die.
  :: C / The end.
  :: D / Hall. / [[Jump -> E]] / [[Wait -> F]]
  :: E / You die.
  :: F / The end.
  """

test "a named pair may not break a path of a story that was only renamed" {
  renamed = two_endings.replace("B", "X")
  expect paired(two_endings, renamed, [(1, 1)]) == "A=A B=X C=C D=D E=E F=F"
  expect paired(two_endings, renamed, [(0, 0), (1, 2)]) fails BadPair {
    pair: Both { old: 1, new: 2 },
    conflict: :only_renamed,
  }
}

test "the same pair is made once anything else has changed" {
  (from, to) = each(
    ("Hall.", "Cellar."),
    ("brave", "bold"),
    ("[[On", "[[Onward"),
    ("Hall.", "Hall. / [[Back -> A]]"),
    ("Wait -> F", "Wait -> A"),
    (":: F", ":: G / Rain. / :: F"),
  )

  expect paired(two_endings, two_endings.replace(from, to), [(1, 2)]).contains("B=C")
}

test "a named pair that no path leads to is refused only if it misleads the search" {
  strays = """
    :: A / Gate. / [[Jump -> B]] / [[Drink -> C]]
    :: B / You die.
    :: C / You die.
    :: D / Fog. / [[Fall -> B]] / [[Slip -> B]] / [[Out -> F]]
    :: E / Mist. / [[Fall -> C]] / [[Slip -> C]] / [[Out -> F]]
    :: F / Camp.
    :: G / Fog.
    :: H / Mist.
    """

  expect paired(strays, strays, [(3, 4)]) fails BadPair {
    pair: Both { old: 3, new: 4 },
    conflict: :only_renamed,
  }

  harmless = strays.replace("-> B]] / [[Slip -> B", "-> A").replace("-> C]] / [[Slip -> C", "-> A")
  expect paired(harmless, harmless, [(3, 4)]).starts_with("A=A B=B C=C D=E")
}
