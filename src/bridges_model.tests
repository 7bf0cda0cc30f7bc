// Bridges on random drafts, against a plain model.
import random { Rng }
import ./models { Walk, walk_along }
import ./pairs { Both, Side }
import ./random_stories {
  any_label, random_flags, random_passage, random_story, random_walk, revised, revision_of,
}
import ./readers
import ./report
import ./revision { Revision }
import ./saves { Step }
import ./story { Choice, Prose, Story }

fn random_forced_choice(edit rng: Rng, target: Int) -> Choice {
  Choice {
    label: any_label(edit rng),
    target,
    needs: random_flags(edit rng, 12),
    unless: random_flags(edit rng, 12),
    sets: random_flags(edit rng, 4),
  }
}

// Adds passages whose texts begin with `sign`: prologues, second halves, interludes and strays.
fn with_additions(edit rng: Rng, story: Story, sign: Str) -> Story {
  var passages = copy story.passages
  for _ in 0..rng.below(7) {
    (at, end) = (rng.below(passages.size), passages.size)
    var added = random_passage(edit rng, "{sign}{end}", end + 1)
    added.prose = Prose(added.name)
    match rng.below(6) {
      0 => {
        // The old opening moves to the end.
        added.choices = [random_forced_choice(edit rng, 0)]
        swap(edit added, edit passages[0])
        passages.push(added)
        for edit passage in passages {
          for edit choice in passage.choices {
            if choice.target == 0 { choice.target = end }
          }
        }

        continue
      }
      1 | 2 => {
        added.choices = replace(edit passages[at].choices, [random_forced_choice(edit rng, end)])
      }
      kind => if edit passages[at].choices.last() is some(choice) {
        if kind < 5 {
          added.choices = [random_forced_choice(edit rng, choice.target)]
        }

        choice.target = end
      }
    }

    passages.push(added)
  }

  Story { passages }
}

// Two drafts that each have passages which the other lacks, and in which many choices are forced.
fn drafts_to_bridge(edit rng: Rng) -> Both<Story> {
  var passages = random_story(edit rng).passages
  for edit passage in passages {
    passage.prose = Prose(passage.name)
    if rng.below(2) == 0 { passage.choices.truncate(1) }
  }

  story = Story { passages }
  new_story = if rng.below(4) == 0 { revised(edit rng, story) } else { story }
  Both { old: with_additions(edit rng, story, "x"), new: with_additions(edit rng, new_story, "y") }
}

// A plain model of bridges, which tries every way through the new draft against README.md's rules.
fn Revision.is_unpaired(self, side: Side, place: Int) -> Bool {
  @matching.pairs.partner(side, place) is none
}

fn Revision.are_forced(self, side: Side, steps: [Step]) -> Bool {
  steps.all(step => @drafts.on(side).passages[step.from].choices.size == 1)
}

fn Revision.are_others_forced(self, side: Side, steps: [Step], index: Int) -> Bool {
  @are_forced(side, steps[..index]) and @are_forced(side, steps[index + 1..])
}

// Every legal way to `goal` through unpaired passages alone, with at most `spare` choices that
// aren't forced and `limit` in all.
fn model_ways(
  revision: Revision,
  walk: Walk,
  goal: Int,
  spare: Int,
  limit: Int,
) -> List<List<Step>> {
  var ways = List<List<Step>>()
  left = spare - Int(revision.drafts.new.passages[walk.place].choices.size > 1)
  if left < 0 or limit == 0 { return ways }
  for choice in walk.open_choices(revision.drafts.new) {
    first: List<Step> = [Step { from: walk.place, label: choice.label, to: choice.target }]
    if choice.target == goal { ways.push(first) }
    if not revision.is_unpaired(:new, choice.target) { continue }
    var further = copy walk
    further.advance(choice)
    for rest in model_ways(revision, further, goal, left, limit - 1) { ways.push(first + rest) }
  }

  ways
}

// The way that stands for a stretch from one paired passage to the next.
fn model_way(revision: Revision, walk: Walk, stretch: [Step]) -> List<Step>? {
  goal = try revision.new_place(stretch[stretch.size - 1].to)
  ways = model_ways(revision, walk, goal, 1, 2 * revision.drafts.new.passages.size)
  for way in ways {
    if stretch is [step] and way is [only] and revision.new_label(step) == only.label { return way }
  }

  for index, step in stretch {
    if not revision.are_others_forced(:old, stretch, index) { continue }
    for way in ways {
      if stretch.size > 1 and way.size > 1 { continue }
      for at, taken in way {
        if taken.label == step.label and revision.are_others_forced(:new, way, at) { return way }
      }
    }
  }

  none
}

data Carried { taken: List<Step> = [], kept: Int = 0, is_whole: Bool = false }

fn model_opening(revision: Revision, steps: [Step]) -> Carried? {
  if revision.new_place(0) == 0 { return Carried {} }
  if revision.new_place(0) is some(goal) {
    if not revision.is_unpaired(:new, 0) { return none }
    ways = model_ways(revision, Walk {}, goal, 0, revision.drafts.new.passages.size)
    return Carried { taken: try ways.first() }
  }

  kept = 1 + try steps.find_where(step => not revision.is_unpaired(:old, step.to))
  if revision.new_place(steps[kept - 1].to) != 0 { return none }
  if revision.are_forced(:old, steps[..kept]) { Carried { kept } } else { none }
}

fn model_carried(revision: Revision, steps: [Step]) -> Carried {
  var carried = model_opening(revision, steps) else return Carried {}
  var last_way_at = 0
  for index, step in steps {
    if index < carried.kept or revision.is_unpaired(:old, step.to) { continue }
    walk = walk_along(revision.drafts.new, carried.taken)
    way = model_way(revision, walk, steps[carried.kept..index + 1]) else return carried
    last_way_at = carried.taken.size
    carried.taken.append(way)
    carried.kept = index + 1
  }

  carried.is_whole = carried.kept == steps.size
  if not carried.is_whole { return carried }
  for at in last_way_at..carried.taken.size {
    rest = carried.taken[at..]
    if revision.is_unpaired(:new, rest[0].from) and revision.are_forced(:new, rest) {
      return Carried { ..carried, taken: carried.taken[..at] }
    }
  }

  carried
}

// The report's line of the unpaired passages in which these steps are taken, if there are any.
fn model_line(revision: Revision, side: Side, title: Str, steps: [Step]) -> Text? {
  var names = List<Text>()
  for step in steps {
    name = revision.drafts.on(side).passages[step.from].name
    if revision.is_unpaired(side, step.from) { _ = names.push_unique("\"{name}\"") }
  }

  if names.is_empty() { none } else { "    {title}: {names.join(", ")}" }
}

// Few walks meet the rarer kinds of bridge, so each run tries several stories.
test "bridged paths, and what the report says of them, are what a plain model says" (seed: u64) {
  is_by_hand = each(false, true)
  var rng = random.new(seed)
  for _ in 0..20 {
    drafts = drafts_to_bridge(edit rng)
    revision = revision_of(edit rng, drafts, is_by_hand)
    recorded = random_walk(edit rng, revision.drafts.old).save(revision.drafts.old)
    outcomes = readers.update_all(revision, [recorded], may_bridge: true)
    (steps, update) = (outcomes[0].route.steps, outcomes[0].update)

    model = model_carried(revision, steps)
    expect update.save == walk_along(revision.drafts.new, model.taken).save(revision.drafts.new)
    expect update.kept == model.kept and (update.broken is none) == model.is_whole

    text = report.text(revision, outcomes)
    expect text.lines().first_where(line => line.contains("unread:"))
      == model_line(revision, :new, "unread", model.taken)
    expect text.lines().first_where(line => line.contains("cut:"))
      == model_line(revision, :old, "cut", steps[..model.kept])
    expect model.is_whole or text.contains("after {model.kept} of {steps.size} choice")

    unbridged = revision.replay("ann", steps)
    expect update.save.path.starts_with(unbridged.save.path)
    if unbridged.broken is none { expect update == unbridged }
  }
}
