// What a single bridge is, and how one is found: a way across passages that were added or cut,
// where a path would otherwise break.
import ./pairs { Both, Pairs, Side }
import ./play { Reading, end_of }
import ./saves { Step }
import ./story { Place, Story, start }

// The way through the new draft that stands for the next `span` steps of a recorded path.
pub data Bridge { span: Size, way: List<Step> }

pub spec fn labels_of(steps: [Step]) -> [Text] { steps.map(step => step.label) }

pub spec fn is_only_choice(story: Story, step: Step) -> Bool {
  story.passages.get(step.from) is some(passage) and passage.choices.size == 1
}

pub spec fn are_all_forced(story: Story, steps: [Step]) -> Bool {
  every step in steps { is_only_choice(story, step) }
}

pub spec fn are_others_forced(story: Story, steps: [Step], index: Int) -> Bool {
  every other, step in steps { other == index or is_only_choice(story, step) }
}

// Whether the steps lead to a paired passage, through unpaired ones alone.
pub spec fn is_stretch(pairs: Pairs, side: Side, steps: [Step]) -> Bool {
  steps.size > 0 and every index, step in steps {
    (pairs.partner(side, step.to) is not none) == (index == steps.size - 1)
  }
}

// Whether the steps are choices of the story, one after another.
pub spec fn is_chain(story: Story, from: Place, steps: [Step]) -> Bool {
  every index, step in steps {
    step.from == (if index == 0 { from } else { steps[index - 1].to })
      and story.passages.get(step.from) is some(passage)
      and passage.choice(step.label)?.target == step.to
  }
}

// Whether a reader at the end of `path` can take each of these steps in its turn.
pub spec fn is_legal_way(story: Story, path: [Text], way: [Step]) -> Bool {
  end_of(story, path) is some(here)
    and is_chain(story, here, way)
    and end_of(story, path + labels_of(way)) is not none
}

// The rule for both kinds of bridge: the recorded stretch and the new way end at partners,
// one of them is a single choice, and they share a label, apart from which they're both forced.
pub spec fn is_bridge(drafts: Both<Story>, pairs: Pairs, stretch: [Step], way: [Step]) -> Bool {
  is_stretch(pairs, :old, stretch)
    and is_stretch(pairs, :new, way)
    and pairs.partner(:old, stretch[stretch.size - 1].to) == way[way.size - 1].to
    and (stretch.size == 1 or way.size == 1)
    and any taken in 0..stretch.size {
      any given in 0..way.size {
        stretch[taken].label == way[given].label
          and are_others_forced(drafts.old, stretch, taken)
          and are_others_forced(drafts.new, way, given)
      }
    }
}

// Whether one draft's opening is unpaired, and these forced steps lead from it to the partner of
// the other's.
pub spec fn is_prologue(story: Story, pairs: Pairs, side: Side, steps: [Step]) -> Bool {
  pairs.partner(side, start) is none
    and is_stretch(pairs, side, steps)
    and pairs.partner(side, steps[steps.size - 1].to) == start
    and are_all_forced(story, steps)
}

pub spec fn is_opening_bridge(
  drafts: Both<Story>,
  pairs: Pairs,
  stretch: [Step],
  way: [Step],
) -> Bool {
  (stretch.is_empty() and is_prologue(drafts.new, pairs, :new, way))
    or (way.is_empty() and is_prologue(drafts.old, pairs, :old, stretch))
}

// Whether a reader at the end of `path` has a bridge for the first of these steps.
pub spec fn can_bridge(drafts: Both<Story>, pairs: Pairs, path: [Text], steps: [Step]) -> Bool {
  opaque

  any span in 0..=steps.size {
    any way: List<Step> {
      is_bridge(drafts, pairs, steps[..span], way) and is_legal_way(drafts.new, path, way)
    }
  }
}

pub spec fn can_bridge_opening(drafts: Both<Story>, pairs: Pairs, steps: [Step]) -> Bool {
  opaque

  any span in 0..=steps.size {
    any way: List<Step> {
      is_opening_bridge(drafts, pairs, steps[..span], way) and is_legal_way(drafts.new, [], way)
    }
  }
}

// The bridge for these steps, of which the first would break the path.
pub fn find(drafts: Both<Story>, pairs: Pairs, reading: Reading, steps: [Step]) -> Bridge? {
  proved require identical(reading.story, drafts.new)
  claim if result is some(bridge) {
    bridge.span <= steps.size
      and is_bridge(drafts, pairs, steps[..bridge.span], bridge.way)
      and is_legal_way(drafts.new, reading.path, bridge.way)
  } else {
    not can_bridge(drafts, pairs, reading.path, steps)
  }

  stretch = try stretch_ahead(pairs, steps)
  goal = pairs.partner(:old, stretch[stretch.size - 1].to) else panic("a stretch ends at a pair")
  way = if stretch is [only] {
    try way_that_adds(drafts.new, pairs, reading, only.label, goal)
  } else {
    try way_that_cuts(deciding_steps(drafts.old, stretch), reading, goal)
  }

  Bridge { span: stretch.size, way }
}

// The bridge for a path whose openings aren't each other's partners. One of them has to be paired,
// or it would both add and cut, and the other mustn't be.
pub fn find_at_opening(drafts: Both<Story>, pairs: Pairs, steps: [Step]) -> Bridge? {
  claim if result is some(bridge) {
    bridge.span <= steps.size
      and is_opening_bridge(drafts, pairs, steps[..bridge.span], bridge.way)
      and is_legal_way(drafts.new, [], bridge.way)
  } else {
    not can_bridge_opening(drafts, pairs, steps)
  }

  match (pairs.partner(:old, start), pairs.partner(:new, start)) {
    (some(goal), none) => {
      way = try way_ahead(drafts.new, pairs, start, none)
      if not can_reach(Reading(drafts.new), way, goal) { return none }
      Bridge { span: 0, way }
    }
    (none, some(goal)) => {
      stretch = try stretch_ahead(pairs, steps)
      if stretch.last()?.to != goal { return none }
      if not stretch.all(step => is_forced(drafts.old, step)) { return none }
      Bridge { span: stretch.size, way: [] }
    }
    else => none
  }
}

// Whether this step is in an added passage, and nothing would be decided by taking it.
pub spec fn is_left_to_read(story: Story, pairs: Pairs, step: Step) -> Bool {
  pairs.partner(:new, step.from) is none and is_only_choice(story, step)
}

// Whether `size` steps lead to the first unpaired passage from which the rest of the way is forced,
// or to its end if there's none.
pub spec fn stops_early_at(story: Story, pairs: Pairs, way: [Step], size: Int) -> Bool {
  0 <= size <= way.size
    and (every index in size..way.size { is_left_to_read(story, pairs, way[index]) })
    and (size == 0 or not is_left_to_read(story, pairs, way[size - 1]))
}

// The part of a way that's taken if the path ends with it, so that the reader gets to read as many
// of the added passages as they can without deciding again.
pub fn stopping_early(story: Story, pairs: Pairs, way: [Step]) -> [Step] {
  claim stops_early_at(story, pairs, way, result.size) and result == way[..result.size]

  last = way.find_last_where(
    step => pairs.partner(:new, step.from) is not none or not is_forced(story, step)
  )

  if last is some(index) { way[..index + 1] } else { way[..0] }
}

fn way_that_adds(
  story: Story,
  pairs: Pairs,
  reading: Reading,
  label: Text,
  goal: Place,
) -> List<Step>? {
  way = try way_ahead(story, pairs, reading.place, label)
  has_label = deciding_steps(story, way).any(step => step.label == label)
  if has_label and can_reach(reading, way, goal) { way } else { none }
}

// Takes the first of these steps' labels that now leads straight to the goal.
fn way_that_cuts(deciding: [Step], reading: Reading, goal: Place) -> List<Step>? {
  here = reading.story.passages[reading.place]
  taken = try deciding.first_where(
    step => here.choice(step.label)?.target == goal and reading.allows([step.label])
  )

  [Step { from: reading.place, label: taken.label, to: goal }]
}

// The recorded steps as far as the next paired passage.
fn stretch_ahead(pairs: Pairs, steps: [Step]) -> [Step]? {
  claim if result is some(stretch) {
    stretch.size <= steps.size
      and stretch == steps[..stretch.size]
      and is_stretch(pairs, :old, stretch)
  }

  claim every span in 0..=steps.size {
    if is_stretch(pairs, :old, steps[..span]) { result is some(stretch) and stretch.size == span }
  }

  last = try steps.find_where(step => pairs.partner(:old, step.to) is not none)
  steps[..last + 1]
}

spec fn is_way_ahead(story: Story, pairs: Pairs, from: Place, label: Text?, way: [Step]) -> Bool {
  is_chain(story, from, way)
    and is_stretch(pairs, :new, way)
    and every step in way { is_only_choice(story, step) or label == step.label }
}

// Each passage decides the next, so a way that came back to one would never end.
proof fn way_ahead_has_no_circle(
  story: Story,
  pairs: Pairs,
  from: Place,
  label: Text?,
  way: [Step],
  first: Int,
  second: Int,
) {
  require is_way_ahead(story, pairs, from, label, way) and 0 <= first < second < way.size
  decreases way.size - second
  claim way[first].from != way[second].from

  if second + 1 < way.size {
    way_ahead_has_no_circle(story, pairs, from, label, way, first + 1, second + 1)
  }
}

// Goes on to the next paired passage by forced choices, and by `label` where there are several. A
// bridge can take no others, so there's only this way to try.
fn way_ahead(story: Story, pairs: Pairs, from: Place, label: Text?) -> List<Step>? {
  claim if result is some(way) { is_way_ahead(story, pairs, from, label, way) }
  claim every other: List<Step> {
    if is_way_ahead(story, pairs, from, label, other) { result == other }
  }

  prove every other: List<Step>, first: Size, second: Size {
    if is_way_ahead(story, pairs, from, label, other) and first < second < other.size {
      other[first].from != other[second].from
    }
  } by {
    way_ahead_has_no_circle(story, pairs, from, label, other, first, second)
  }

  var way = List<Step>(), place = from, seen = Set<Place>()
  while seen.add(place) {
    invariant is_chain(story, from, way) and place == (way.last()?.to else from)
    invariant every step in way {
      pairs.partner(:new, step.to) is none and (is_only_choice(story, step) or label == step.label)
    }

    invariant every passed in seen {
      any step in way { step.from == passed }
    }

    invariant every other: List<Step> {
      if is_way_ahead(story, pairs, from, label, other) {
        way.size < other.size and other[..way.size] == way
      }
    }

    passage = story.passages[place]
    choice = if passage.choices is [only] { only } else { try passage.choice(try label) }
    way.push(Step { from: place, label: choice.label, to: choice.target })
    place = choice.target
    if pairs.partner(:new, place) is not none { return way }
  }

  none
}

// The steps that can stand for all of these, because the others are forced.
fn deciding_steps(story: Story, steps: [Step]) -> [Step] {
  claim every step in result {
    any index in 0..steps.size {
      steps[index] == step and are_others_forced(story, steps, index)
    }
  }

  claim every index, step in steps {
    if are_others_forced(story, steps, index) { result.has(step) }
  }

  first = steps.find_where(step => not is_forced(story, step)) else return steps
  is_alone = steps[first + 1..].all(step => is_forced(story, step))
  if is_alone { steps[first..first + 1] } else { steps[..0] }
}

fn is_forced(story: Story, step: Step) -> Bool { story.passages[step.from].choices.size == 1 }

fn can_reach(reading: Reading, way: [Step], goal: Place) -> Bool {
  claim result
    == (way.last()?.to == goal and end_of(reading.story, reading.path + labels_of(way)) is not none)

  way.last()?.to == goal and reading.allows(way.map(step => step.label))
}
