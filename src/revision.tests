import random
import ./helpers { drafts_of }
import ./models { Walk }
import ./random_stories { random_story, random_walk, revised }

const original = """
  :: Gate / The gate stands open. / [[Enter -> Hall]] sets inside
  :: Hall / Portraits line the hall. / [[Take the key -> Stairs]] sets key / [[Leave -> Gate]]
  :: Stairs / The stairs creak. / [[Climb -> Tower]] needs key; sets dizzy
  :: Tower / You can see for miles.
  """

// Replays a walk to the tower in a revision of the original.
fn climb(new_source: Str) -> Update {
  revision = Revision(drafts_of(original, new_source))
  recorded = Save { reader: "ann", path: ["Enter", "Take the key", "Climb"] }
  revision.replay("ann", recorded.route(revision.drafts.old).steps)
}

fn on_stairs(flags: List<Text>) -> Save {
  Save { reader: "ann", path: ["Enter", "Take the key"], passage: "Stairs", flags }
}

fn at_climb(obstacle: Obstacle) -> Break {
  :at_step(Step { from: 2, label: "Climb", to: 3 }, obstacle)
}

test "a whole path gets the new draft's labels, passage and flags" {
  revised = original.replace("Tower", "Roof").replace("Climb", "Go up").replace("inside", "proud")
  save = Save {
    reader: "ann",
    path: ["Enter", "Take the key", "Go up"],
    passage: "Roof",
    flags: ["dizzy", "key", "proud"],
  }

  expect climb(revised) == Update { save, kept: 3, broken: none }
}

test "a path stops before a passage that's gone, without that choice's flags" {
  revised = original.replace("Climb", "Dig").replace("You can see for miles", "A damp cellar")
  expect climb(revised)
    == Update { save: on_stairs(["inside", "key"]), kept: 2, broken: at_climb(:passage_gone) }
}

test "a path stops at a choice that's gone, or leads elsewhere" {
  save = on_stairs(["inside", "key"])
  expect climb(original.replace("Climb -> Tower", "Descend -> Hall"))
    == Update { save, kept: 2, broken: at_climb(:choice_gone) }
  expect climb(original.replace("Climb -> Tower", "Climb -> Hall"))
    == Update { save, kept: 2, broken: at_climb(:leads_elsewhere(1)) }
}

test "a path stops at a choice that its new flags don't allow" {
  expect climb(original.replace("sets key", "sets coin")) == Update {
    save: on_stairs(["coin", "inside"]),
    kept: 2,
    broken: at_climb(:closed(:lacks_flag("key"))),
  }

  expect climb(original.replace("needs key", "unless inside")) == Update {
    save: on_stairs(["inside", "key"]),
    kept: 2,
    broken: at_climb(:closed(:has_flag("inside"))),
  }
}

test "a path doesn't resume after a break, though its later passages are still there" {
  revised = original.replace("Enter -> Hall", "Enter -> Porch") + " / :: Porch / Moss. / [[Hall]]"
  save = Save { reader: "ann", path: [], passage: "Gate", flags: [] }
  enter = Step { from: 0, label: "Enter", to: 1 }
  expect climb(revised) == Update { save, kept: 0, broken: :at_step(enter, :leads_elsewhere(4)) }
}

test "a new opening sends the reader to the start" {
  save = Save { reader: "ann", path: [], passage: "Prologue", flags: [] }
  expect climb(":: Prologue / Long ago. / [[Gate]] / {original}")
    == Update { save, kept: 0, broken: :other_opening }
}

// See what README.md says of renaming the targets of short links.
test "a rename isn't guessed at if it swaps short links, or rewords all that tells twins apart" {
  (old_ends, new_ends, obstacle) = each(
    (
      ":: B / Ice. / :: C / Sand.",
      "[[C]] / [[B]] / :: C / Ice. / :: B / Sand.",
      Obstacle.leads_elsewhere(2),
    ),
    (
      ":: B / Fog. / :: C / Fog.",
      "[[X]] / [[Y]] / :: X / Fog. / :: Y / Fog.",
      Obstacle.passage_gone,
    ),
  )

  revision =
    Revision(drafts_of(":: A / Gate. / [[B]] / [[C]] / {old_ends}", ":: A / Gate. / {new_ends}"))
  step = Step { from: 0, label: "B", to: 1 }
  expect revision.replay("ann", [step]).broken == :at_step(step, obstacle)
}

// See what README.md says of renaming the targets of short links.
test "renumbering passages under short links breaks paths, or can move a reader to a twin" {
  fork = ":: 1 / Gate. / [[2]] sets left / [[3]] sets right / :: 2 / Ice. / :: 3 / Sand."
  renumbered = fork.replace("3", "4").replace("2", "3")
  (left, right) = (Step { from: 0, label: "2", to: 1 }, Step { from: 0, label: "3", to: 2 })

  revision = Revision(drafts_of(fork, renumbered))
  expect revision.replay("ann", [left]).broken == :at_step(left, :choice_gone)
  expect revision.replay("ann", [right]).broken == :at_step(right, :leads_elsewhere(1))

  twinned = Revision(drafts_of(fork.replace("Ice", "Sand"), renumbered.replace("Ice", "Sand")))
  save = Save { reader: "ann", path: ["3"], passage: "3", flags: ["left"] }
  expect twinned.replay("ann", [right]) == Update { save, kept: 1, broken: none }
}

test "an updated save is what a reader gets by playing its path" (seed: u64) {
  var rng = random.new(seed)
  story = random_story(edit rng)
  new_story = revised(edit rng, story)
  recorded = random_walk(edit rng, story).save(story)
  update = Revision(Both { old: story, new: new_story }).replay("ann", recorded.route(story).steps)

  var walk = Walk {}
  for label in update.save.path {
    open = walk.open_choices(new_story)
    walk.advance(open.first_where(choice => choice.label == label) else panic("an illegal choice"))
  }

  expect update.save == walk.save(new_story)
  if update.broken is none { expect update.save.path.size == recorded.path.size }
}
