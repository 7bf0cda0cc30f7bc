// Finds a way across passages that were added or cut, where a path would otherwise break.
import ./pairs { Both, Pairs }
import ./play { Reading }
import ./saves { Step }
import ./story { Place, Story, start }

// The way through the new draft that stands for the next `span` steps of a recorded path.
pub data Bridge { span: Size, way: List<Step> }

// The bridge for these steps, of which the first would break the path.
pub fn find(drafts: Both<Story>, pairs: Pairs, reading: Reading, steps: [Step]) -> Bridge? {
  stretch = try stretch_ahead(pairs, steps)
  goal = pairs.partner(:old, stretch[stretch.size - 1].to) else panic("a stretch ends at a pair")
  way = if stretch is [only] {
    try way_that_adds(drafts.new, pairs, reading, only.label, goal)
  } else {
    try way_that_cuts(deciding_steps(drafts.old, stretch), reading, goal)
  }

  Bridge { span: stretch.size, way }
}

// The bridge for a path whose openings aren't each other's partners. One of them has to be paired,
// or it would both add and cut, and the other mustn't be.
pub fn find_at_opening(drafts: Both<Story>, pairs: Pairs, steps: [Step]) -> Bridge? {
  match (pairs.partner(:old, start), pairs.partner(:new, start)) {
    (some(goal), none) => {
      way = try way_ahead(drafts.new, pairs, start, none)
      if not can_reach(Reading(drafts.new), way, goal) { return none }
      Bridge { span: 0, way }
    }
    (none, some(goal)) => {
      stretch = try stretch_ahead(pairs, steps)
      if stretch.last()?.to != goal { return none }
      if not stretch.all(step => is_forced(drafts.old, step)) { return none }
      Bridge { span: stretch.size, way: [] }
    }
    else => none
  }
}

// The part of a way that's taken if the path ends with it, so that the reader gets to read as many
// of the added passages as they can without deciding again.
pub fn stopping_early(story: Story, pairs: Pairs, way: [Step]) -> [Step] {
  last = way.find_last_where(
    step => pairs.partner(:new, step.from) is not none or not is_forced(story, step)
  )

  if last is some(index) { way[..index + 1] } else { way[..0] }
}

fn way_that_adds(
  story: Story,
  pairs: Pairs,
  reading: Reading,
  label: Text,
  goal: Place,
) -> List<Step>? {
  way = try way_ahead(story, pairs, reading.place, label)
  has_label = deciding_steps(story, way).any(step => step.label == label)
  if has_label and can_reach(reading, way, goal) { way } else { none }
}

// Takes the first of these steps' labels that now leads straight to the goal.
fn way_that_cuts(deciding: [Step], reading: Reading, goal: Place) -> List<Step>? {
  here = reading.story.passages[reading.place]
  taken = try deciding.first_where(
    step => here.choice(step.label)?.target == goal and reading.allows([step.label])
  )

  [Step { from: reading.place, label: taken.label, to: goal }]
}

// The recorded steps as far as the next paired passage.
fn stretch_ahead(pairs: Pairs, steps: [Step]) -> [Step]? {
  last = try steps.find_where(step => pairs.partner(:old, step.to) is not none)
  steps[..last + 1]
}

// Goes on to the next paired passage by forced choices, and by `label` where there are several. A
// bridge can take no others, so there's only this way to try.
fn way_ahead(story: Story, pairs: Pairs, from: Place, label: Text?) -> List<Step>? {
  var way = List<Step>(), place = from, seen = Set<Place>()
  while seen.add(place) {
    passage = story.passages[place]
    choice = if passage.choices is [only] { only } else { try passage.choice(try label) }
    way.push(Step { from: place, label: choice.label, to: choice.target })
    place = choice.target
    if pairs.partner(:new, place) is not none { return way }
  }

  none
}

// The steps that can stand for all of these, because the others are forced.
fn deciding_steps(story: Story, steps: [Step]) -> [Step] {
  first = steps.find_where(step => not is_forced(story, step)) else return steps
  is_alone = steps[first + 1..].all(step => is_forced(story, step))
  if is_alone { steps[first..first + 1] } else { steps[..0] }
}

fn is_forced(story: Story, step: Step) -> Bool { story.passages[step.from].choices.size == 1 }

fn can_reach(reading: Reading, way: [Step], goal: Place) -> Bool {
  way.last()?.to == goal and reading.allows(way.map(step => step.label))
}
