import random
import ./helpers { drafts_of }
import ./models { Walk }
import ./random_stories { random_story, random_walk, revised }

const original = """
  :: Gate / The gate stands open. / [[Enter -> Hall]] sets inside
  :: Hall / Portraits line the hall. / [[Take the key -> Stairs]] sets key / [[Leave -> Gate]]
  :: Stairs / The stairs creak. / [[Climb -> Tower]] needs key; sets dizzy
  :: Tower / You can see for miles.
  """

// Replays a walk to the tower in a revision of the original.
fn climb(new_source: Str) -> Update {
  revision = Revision(drafts_of(original, new_source))
  recorded = Save { reader: "ann", path: ["Enter", "Take the key", "Climb"] }
  revision.replay("ann", recorded.route(revision.drafts.old).steps)
}

fn on_stairs(flags: List<Text>) -> Save {
  Save { reader: "ann", path: ["Enter", "Take the key"], passage: "Stairs", flags }
}

fn at_climb(obstacle: Obstacle) -> Break {
  :at_step(Step { from: 2, label: "Climb", to: 3 }, obstacle)
}

test "a whole path gets the new draft's labels, passage and flags" {
  revised = original.replace("Tower", "Roof").replace("Climb", "Go up").replace("inside", "proud")
  save = Save {
    reader: "ann",
    path: ["Enter", "Take the key", "Go up"],
    passage: "Roof",
    flags: ["dizzy", "key", "proud"],
  }

  expect climb(revised) == Update { save, kept: 3, broken: none }
}

test "a path stops before a passage that's gone, without that choice's flags" {
  revised = original.replace("Climb", "Dig").replace("You can see for miles", "A damp cellar")
  expect climb(revised)
    == Update { save: on_stairs(["inside", "key"]), kept: 2, broken: at_climb(:passage_gone) }
}

test "a path stops at a choice that's gone, or leads elsewhere" {
  save = on_stairs(["inside", "key"])
  expect climb(original.replace("Climb -> Tower", "Descend -> Hall"))
    == Update { save, kept: 2, broken: at_climb(:choice_gone) }
  expect climb(original.replace("Climb -> Tower", "Climb -> Hall"))
    == Update { save, kept: 2, broken: at_climb(:leads_elsewhere(1)) }
}

test "a path stops at a choice that its new flags don't allow" {
  expect climb(original.replace("sets key", "sets coin")) == Update {
    save: on_stairs(["coin", "inside"]),
    kept: 2,
    broken: at_climb(:closed(:lacks_flag("key"))),
  }

  expect climb(original.replace("needs key", "unless inside")) == Update {
    save: on_stairs(["inside", "key"]),
    kept: 2,
    broken: at_climb(:closed(:has_flag("inside"))),
  }
}

test "a path doesn't resume after a break, though its later passages are still there" {
  revised = original.replace("Enter -> Hall", "Enter -> Porch") + " / :: Porch / Moss. / [[Hall]]"
  save = Save { reader: "ann", path: [], passage: "Gate", flags: [] }
  enter = Step { from: 0, label: "Enter", to: 1 }
  expect climb(revised) == Update { save, kept: 0, broken: :at_step(enter, :leads_elsewhere(4)) }
}

test "a new opening sends the reader to the start" {
  save = Save { reader: "ann", path: [], passage: "Prologue", flags: [] }
  expect climb(":: Prologue / Long ago. / [[Gate]] / {original}")
    == Update { save, kept: 0, broken: :other_opening }
}

test "an updated save is what a reader gets by playing its path" (seed: u64) {
  var rng = random.new(seed)
  story = random_story(edit rng)
  new_story = revised(edit rng, story)
  recorded = random_walk(edit rng, story).save(story)
  update = Revision(Both { old: story, new: new_story }).replay("ann", recorded.route(story).steps)

  var walk = Walk {}
  for label in update.save.path {
    open = walk.open_choices(new_story)
    walk.advance(open.first_where(choice => choice.label == label) else panic("an illegal choice"))
  }

  expect update.save == walk.save(new_story)
  if update.broken is none { expect update.save.path.size == recorded.path.size }
}
