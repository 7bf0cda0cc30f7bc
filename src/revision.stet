// Replays a recorded path in the new draft.
part bridged_path_claims, proofs/bridged_path_claims

import ./bridges {
  Bridge, are_all_forced, are_others_forced, can_bridge, can_bridge_opening, is_bridge,
  is_legal_way, is_only_choice, is_opening_bridge, labels_of, stops_early_at,
}
import ./choices { are_choices_paired, has_same_words, sets_same_flags }
import ./matching { Matching }
import ./pairs { Both, Pairs, keeps_pairs }
import ./play { Reading, Refusal, end_of, is_true_refusal }
import ./saves { Save, Step, is_connected, is_reachable, is_route_of }
import ./story { Choice, Passage, Place, Story, start }
import ./twins { are_twins_told_apart, is_unchanged, pairs_unchanged }

// Two drafts, and what corresponds to what.
pub type Revision {
  pub readonly drafts: Both<Story>,
  pub readonly matching: Matching,
  pub readonly new_labels: Map<Place, Map<Text, Text>>,  // for each paired passage of the old draft
}
  claim pairs_unchanged(@drafts.old, @drafts.new, @matching.pairs)
  claim are_twins_told_apart(@drafts.old, @drafts.new, @matching.pairs)
  claim keeps_pairs(@matching.named, @matching.pairs)
  claim every from: Place { has_labels(@drafts, @matching.pairs, @new_labels, from) }

// Whether a paired passage has its choices matched by the rules, and an unpaired one has none.
spec fn has_labels(
  drafts: Both<Story>,
  pairs: Pairs,
  new_labels: Map<Place, Map<Text, Text>>,
  from: Place,
) -> Bool {
  to = pairs.forward.get(from) else return not new_labels.has(from)
  drafts.old.passages.get(from) is some(earlier)
    and drafts.new.passages.get(to) is some(later)
    and new_labels.get(from) is some(labels)
    and are_choices_paired(earlier, later, pairs, labels)
}

pub fn Revision.new(take drafts: Both<Story>, named: Pairs = Pairs()) -> Revision {
  claim if succeeds {
    identical(result.drafts, old drafts) and identical(result.matching.named, named)
  }

  claim if named.forward.is_empty() { succeeds }

  matched = matching.pair_passages(drafts, named)
  var new_labels = Map<Place, Map<Text, Text>>()
  for from, to in matched.pairs.forward {
    invariant every place: Place {
      if _rest.has(place) {
        not new_labels.has(place)
      } else {
        has_labels(drafts, matched.pairs, new_labels, place)
      }
    }

    passages = Both<read Passage> { old: drafts.old.passages[from], new: drafts.new.passages[to] }
    new_labels[from] = choices.pair_choices(passages, matched.pairs)
  }

  Revision { drafts, matching: matched, new_labels }
}

// Where a passage of the old draft is in the new one.
pub fn Revision.new_place(self, place: Place) -> Place? { @matching.pairs.partner(:old, place) }

pub fn Revision.new_label(self, step: Step) -> read Text? {
  (try @new_labels.get(step.from)).get(step.label)
}

// Where a path leaves the story: at once, if the new draft begins somewhere else, or at a step.
pub type Break = other_opening | at_step(Step, Obstacle)

pub type Obstacle =
  | passage_gone  // The passage that came next has no partner.
  | choice_gone
  | leads_elsewhere(Place)
  | closed(Refusal)

pub data Update {
  save: Save,
  kept: Size,                // how many of the recorded choices the reader got past
  crossed: List<Step> = [],  // the choices that the updated path takes on bridges
  broken: Break?,
}

// Whether, after `path`, the step's counterpart is legal and leads to its passage's partner.
spec fn can_follow(revision: Revision, path: [Text], step: Step) -> Bool {
  revision.new_label(step) is some(label)
    and revision.new_place(step.to) is some(place)
    and end_of(revision.drafts.new, path + [label]) == place
}

// Whether `path` takes the counterparts of the first steps, through the partners of their passages.
spec fn retraces(revision: Revision, path: [Text], steps: [Step]) -> Bool {
  path.size <= steps.size and every index, label in path {
    revision.new_label(steps[index]) == label
      and revision.new_place(steps[index].to) is some(place)
      and end_of(revision.drafts.new, path[..index + 1]) == place
  }
}

// The spec's rule: the path is kept up to its last valid passage, and is broken if that isn't all.
pub spec fn stops_at_last_valid(revision: Revision, steps: [Step], update: Update) -> Bool {
  path = update.save.path
  if update.kept != path.size { return false }
  if revision.new_place(start) != start {
    return path.is_empty() and update.broken is some(:other_opening)
  }

  if not retraces(revision, path, steps) { return false }
  next = steps.get(path.size) else return update.broken is none
  not can_follow(revision, path, next) and update.broken is some(:at_step(step, _)) and step == next
}

// Whether this is what keeps a reader at the end of `path` from taking the step.
spec fn is_true_obstacle(revision: Revision, path: [Text], step: Step, obstacle: Obstacle) -> Bool {
  story = revision.drafts.new
  end = end_of(story, path) else return false
  here = story.passages[end]
  partner = revision.new_place(step.to) else return obstacle is :passage_gone
  label = revision.new_label(step)
    else return obstacle is :choice_gone and here.choice(step.label) is none
  choice = here.choice(label) else return false
  match obstacle {
    :passage_gone | :choice_gone => false
    :leads_elsewhere(place) => choice.target == place and place != partner
    :closed(refusal) => choice.target == partner and is_true_refusal(story, path, label, refusal)
  }
}

// The author mends the draft by the reason that's given for a break, so it has to be true.
pub spec fn has_true_reason(revision: Revision, update: Update) -> Bool {
  broken = update.broken else return true
  match broken {
    :other_opening => revision.new_place(start) != start
    :at_step(step, obstacle) => is_true_obstacle(revision, update.save.path, step, obstacle)
  }
}

pub fn Revision.replay(self, reader: Str, steps: [Step], may_bridge: Bool = false) -> Update {
  proved require is_connected(@drafts.old, steps)
  claim result.save.reader == reader
  claim is_reachable(@drafts.new, result.save)
  claim if not may_bridge { stops_at_last_valid(self, steps, result) }
  claim if may_bridge { stops_at_last_bridged(self, steps, result) }
  claim bridges_only_breaks(self, steps, result)
  claim has_true_reason(self, result)

  pairs = @matching.pairs
  var progress = Progress { reading: Reading(@drafts.new) }
  proof opening_is_carried(self, steps, 0, [])
  if @new_place(start) != start {
    if may_bridge and bridges.find_at_opening(@drafts, pairs, steps) is some(bridge) {
      proof opening_is_carried(self, steps, bridge.span, bridge.way)
      progress.cross(bridge, pairs, steps.size)
    } else {
      return progress.update(reader, :other_opening)
    }
  }

  while steps.get(progress.kept) is some(step) {
    invariant identical(progress.reading.story, @drafts.new)
    invariant is_carried(self, steps, progress.kept, progress.reading.path)
    invariant (may_bridge and reaches_break(self, steps, progress.reading.path))
      or (@new_place(start) == start
        and progress.reading.path.size == progress.kept
        and retraces(self, progress.reading.path, steps))

    proof step_is_carried(self, steps, progress.kept, progress.reading.path)
    obstacle = @follow(edit progress.reading, step) else {
      progress.kept += 1
      continue
    }

    rest = steps[progress.kept..]
    if may_bridge and bridges.find(@drafts, pairs, progress.reading, rest) is some(bridge) {
      proof leg_is_carried(
        self, steps, progress.kept, progress.reading.path, bridge.span, bridge.way,
      )
      progress.cross(bridge, pairs, steps.size)
    } else {
      return progress.update(reader, :at_step(step, obstacle))
    }
  }

  progress.update(reader, none)
}

// An update in the making.
type Progress { reading: Reading, kept: Size = 0, crossed: List<Step> = [] }

fn Progress.cross(edit self, bridge: Bridge, pairs: Pairs, step_count: Size) {
  claim identical(@reading.story, old @reading.story) and @kept == old @kept + bridge.span
  claim any size: Size {
    is_taken_to(@reading.story, pairs, @kept == step_count, bridge.way, size)
      and @reading.path == old @reading.path + labels_of(bridge.way[..size])
  }

  @kept += bridge.span
  way = if @kept == step_count {
    bridges.stopping_early(@reading.story, pairs, bridge.way)
  } else {
    bridge.way[..]
  }

  for index, step in way {
    invariant @reading.path == old @reading.path + labels_of(way[..index])

    if @reading.choose(step.label) is not none { panic("a bridge is legal") }
  }

  @crossed.extend(way)
}

fn Progress.update(self, reader: Str, broken: Break?) -> Update {
  Update { save: Save.of(reader, @reading), kept: @kept, crossed: @crossed, broken }
}

// Takes the step in the new draft, or says why it can't be taken.
fn Revision.follow(self, edit reading: Reading, step: Step) -> Obstacle? {
  proved require identical(reading.story, @drafts.new) and @new_place(step.from) == reading.place
  proved require @drafts.old.passages.get(step.from) is some(passage)
    and passage.choice(step.label) is not none
  claim identical(reading.story, @drafts.new)
  claim (result is none) == can_follow(self, old reading.path, step)
  claim if result is some(obstacle) { is_true_obstacle(self, old reading.path, step, obstacle) }
  claim if result is none {
    @new_label(step) is some(label) and reading.path == old reading.path + [label]
  } else {
    reading.path == old reading.path
  }

  place = @new_place(step.to) else return :passage_gone
  label = @new_label(step) else return :choice_gone
  choice = reading.story.passages[reading.place].choice(label) else panic("a matched choice exists")
  if choice.target != place { return :leads_elsewhere(choice.target) }
  reading.choose(label).map(refusal => Obstacle.closed(refusal))
}

// Whether the same choices are legal in both drafts, and show the same texts, each of which appears
// once in each draft. Names, order and the rest of the story may differ in any way.
pub spec fn reads_the_same(drafts: Both<Story>, path: [Text]) -> Bool {
  every taken in 0..=path.size {
    end_of(drafts.old, path[..taken]) is some(from)
      and end_of(drafts.new, path[..taken]) is some(to)
      and is_unchanged(drafts.old, drafts.new, from, to)
  }
}

// The harm, in terms that don't mention the pairing: a reader whose part of the story is as it was
// never loses a choice, or gets another in its place.
pub proof fn unchanged_path_is_kept(
  revision: Revision,
  path: [Text],
  steps: [Step],
  update: Update,
) {
  require is_route_of(revision.drafts.old, path, steps)
  require bridges_only_breaks(revision, steps, update)
  claim if reads_the_same(revision.drafts, path) {
    update.save.path == path and update.broken is none
  }

  if not reads_the_same(revision.drafts, path) { return }
  prove end_of(revision.drafts.old, path[..0]) == start
    and end_of(revision.drafts.new, path[..0]) == start
  prove every index, step in steps {
    revision.new_label(step) == path[index] and can_follow(revision, path[..index], step)
  } by {
    unchanged_step_is_followed(revision, path[..index], path[..index + 1], step)
  }
}

proof fn unchanged_step_is_followed(revision: Revision, before: [Text], after: [Text], step: Step) {
  require after == before + [step.label]
  require end_of(revision.drafts.old, before) == step.from
    and end_of(revision.drafts.old, after) == step.to
  require end_of(revision.drafts.new, before) is some(here)
    and is_unchanged(revision.drafts.old, revision.drafts.new, step.from, here)
  require end_of(revision.drafts.new, after) is some(there)
    and is_unchanged(revision.drafts.old, revision.drafts.new, step.to, there)
  claim revision.new_label(step) == step.label and can_follow(revision, before, step)
}

// The choice with this label, for a reader at the end of `path`.
spec fn choice_after(story: Story, path: [Text], label: Text) -> Choice? {
  story.passages[try end_of(story, path)].choice(label)
}

// Another harm, again without the pairing: no choice of the updated path differs from the one that
// the reader took in both its words and the flags that it sets.
pub spec fn has_no_replaced_choice(drafts: Both<Story>, recorded: [Text], updated: [Text]) -> Bool {
  updated.size <= recorded.size and every index, label in updated {
    choice_after(drafts.old, recorded[..index], recorded[index]) is some(taken)
      and choice_after(drafts.new, updated[..index], label) is some(given)
      and (has_same_words(taken, given) or sets_same_flags(taken, given))
  }
}

pub proof fn no_choice_is_replaced(
  revision: Revision,
  path: [Text],
  steps: [Step],
  update: Update,
) {
  require is_route_of(revision.drafts.old, path, steps)
  require stops_at_last_valid(revision, steps, update)
  claim has_no_replaced_choice(revision.drafts, path, update.save.path)

  updated = update.save.path
  prove every index in 0..updated.size {
    end_of(revision.drafts.new, updated[..index]) is some(here)
      and revision.new_place(steps[index].from) == here
  } by {
    cases index == 0
  }

  prove every index, label in updated {
    choice_after(revision.drafts.old, path[..index], path[index]) is some(taken)
      and choice_after(revision.drafts.new, updated[..index], label) is some(given)
      and (has_same_words(taken, given) or sets_same_flags(taken, given))
  } by {
    step_is_not_replaced(revision, path[..index], updated[..index], steps[index], label)
  }
}

proof fn step_is_not_replaced(
  revision: Revision,
  recorded: [Text],
  updated: [Text],
  step: Step,
  label: Text,
) {
  require end_of(revision.drafts.old, recorded) == step.from
  require end_of(revision.drafts.new, updated) is some(here)
    and revision.new_place(step.from) == here
  require revision.new_label(step) == label
  claim choice_after(revision.drafts.old, recorded, step.label) is some(taken)
    and choice_after(revision.drafts.new, updated, label) is some(given)
    and (has_same_words(taken, given) or sets_same_flags(taken, given))
}
