// Finds a way across passages that were added, where a path would otherwise break.
import ./pairs { Both, Pairs }
import ./play { Reading }
import ./saves { Step }
import ./story { Place, Story }

// The way through the new draft that stands for the next `span` steps of a recorded path.
pub data Bridge { span: Size, way: List<Step> }

// The bridge for these steps, of which the first would break the path.
pub fn find(drafts: Both<Story>, pairs: Pairs, reading: Reading, steps: [Step]) -> Bridge? {
  goal = try pairs.partner(:old, steps[0].to)
  Bridge { span: 1, way: try way_that_adds(drafts.new, pairs, reading, steps[0].label, goal) }
}

fn way_that_adds(
  story: Story,
  pairs: Pairs,
  reading: Reading,
  label: Text,
  goal: Place,
) -> List<Step>? {
  way = try way_ahead(story, pairs, reading.place, label)
  has_label = deciding_steps(story, way).any(step => step.label == label)
  if has_label and way.last()?.to == goal and reading.allows(labels_of(way)) { way } else { none }
}

// Goes on to the next paired passage by forced choices, and by `label` where there are several. A
// bridge can take no others, so there's only this way to try.
fn way_ahead(story: Story, pairs: Pairs, from: Place, label: Text) -> List<Step>? {
  var way = List<Step>(), place = from, seen = Set<Place>()
  while seen.add(place) {
    passage = story.passages[place]
    choice = if passage.choices is [only] { only } else { try passage.choice(label) }
    way.push(Step { from: place, label: choice.label, to: choice.target })
    place = choice.target
    if pairs.partner(:new, place) is not none { return way }
  }

  none
}

// The steps that can stand for all of these, because the others are forced.
fn deciding_steps(story: Story, steps: [Step]) -> [Step] {
  first = steps.find_where(step => not is_forced(story, step)) else return steps
  is_alone = steps[first + 1..].all(step => is_forced(story, step))
  if is_alone { steps[first..first + 1] } else { steps[..0] }
}

fn is_forced(story: Story, step: Step) -> Bool { story.passages[step.from].choices.size == 1 }

fn labels_of(steps: [Step]) -> List<Text> { steps.map(step => step.label) }
