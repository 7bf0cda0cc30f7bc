// Plain models that the tests of several subjects use. They share no logic with the program.
import ./pairs { Both, Pairs }
import ./saves { Save, Step }
import ./story { Choice, Passage, Story }

// A plain model of play.
pub data Walk { path: List<Text> = [], place: Int = 0, flags: List<Text> = [] }

pub fn Walk.open_choices(self, story: Story) -> List<Choice> {
  story.passages[@place].choices.filter(
    choice => choice.needs.all(flag => @flags.has(flag))
      and not choice.unless.any(flag => @flags.has(flag))
  )
}

pub fn Walk.advance(edit self, choice: Choice) {
  @path.push(choice.label)
  @place = choice.target
  for flag in choice.sets { _ = @flags.push_unique(flag) }
}

pub fn Walk.save(self, story: Story) -> Save {
  Save { reader: "ann", path: @path, passage: story.passages[@place].name, flags: @flags.sorted() }
}

pub fn walk_along(story: Story, steps: [Step]) -> Walk {
  var walk = Walk {}
  for step in steps {
    open = walk.open_choices(story)
    walk.advance(open.first_where(choice => choice.label == step.label) else panic("it's illegal"))
  }

  walk
}

// A plain model of the links that two passages share, which goes through the pairs one by one.
fn labels_between(story: Story, from: Int, to: Int) -> List<Text> {
  story.passages[from].choices
    .filter(choice => from != to and choice.target == to)
    .map(choice => choice.label)
}

fn overlap(old_labels: [Text], new_labels: [Text]) -> Int {
  if old_labels.is_empty() or new_labels.is_empty() { return 0 }
  1 + old_labels.count(label => new_labels.has(label))
}

pub fn model_weight(drafts: Both<Story>, pairs: Pairs, from: Int, to: Int) -> Int {
  var weight = if from == 0 and to == 0 { 2 } else { 0 }
  for neighbor, partner in pairs.forward {
    weight += overlap(
      labels_between(drafts.old, from, neighbor),
      labels_between(drafts.new, to, partner),
    )
    weight += overlap(
      labels_between(drafts.old, neighbor, from),
      labels_between(drafts.new, partner, to),
    )
  }

  weight
}

pub fn model_has_same_way_in(drafts: Both<Story>, pairs: Pairs, from: Int, to: Int) -> Bool {
  (from == 0 and to == 0)
    or pairs.forward.any(
      (neighbor, partner) => overlap(
        labels_between(drafts.old, neighbor, from),
        labels_between(drafts.new, partner, to),
      ) > 1
    )
}

// A plain model of likeness, for the plain texts of random stories.
fn words_of(passage: Passage) -> List<Text> {
  passage.prose.spaced.lower_ascii().trim_chars(ascii_set(".!")).words().map(word => Text(word))
}

fn model_rarity(drafts: Both<Story>, word: Text) -> Int {
  old_uses = drafts.old.passages.count(passage => words_of(passage).has(word))
  new_uses = drafts.new.passages.count(passage => words_of(passage).has(word))
  size = max(drafts.old.passages.size, drafts.new.passages.size)
  [1, 2, 4, 8, 16].count(factor => factor * max(old_uses, new_uses) <= size)
}

pub fn model_likeness(drafts: Both<Story>, from: Int, to: Int) -> Int {
  (ours, theirs) = (words_of(drafts.old.passages[from]), words_of(drafts.new.passages[to]))
  both = ours + theirs
  common = both.filter(word => ours.has(word) and theirs.has(word))
  if common.is_empty() { return 0 }
  100 * common.sum(word => model_rarity(drafts, word))
    / both.sum(word => model_rarity(drafts, word))
}

// A plain model of the evidence that NOTES.md asks of a pair, given the pairs that are known.
pub fn model_has_evidence(drafts: Both<Story>, known: Pairs, from: Int, to: Int) -> Bool {
  likeness = model_likeness(drafts, from, to)
  weight = model_weight(drafts, known, from, to)
  has_same_text = drafts.old.passages[from].prose.key == drafts.new.passages[to].prose.key
  likeness >= 50
    or (weight > 0 and (likeness >= 25 or has_same_text))
    or weight >= 6
    or model_has_same_way_in(drafts, known, from, to)
}

pub fn holder_count(story: Story, key: Str) -> Int {
  story.passages.count(passage => passage.prose.key == key)
}
