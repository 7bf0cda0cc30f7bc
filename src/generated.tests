// Tests on random stories, in which few texts, labels and flags make twins and ties common.
import random { Rng }
import ./pairs { Both }
import ./revision { Revision }
import ./saves { Save }
import ./story { Choice, Passage, Story }

const texts: List<Text> = [
  "",
  "You die.",
  "You die!",
  "The door is red.",
  "The door is blue.",
  "Rain drums on the roof.",
  "Rain falls on the sea.",
]

const labels: List<Text> = ["Go", "go!", "Wait", "Run"]

fn random_flags(edit rng: Rng, one_in: Int) -> List<Text> {
  var flags = List<Text>()
  for flag in ["key", "hurt"] {
    if rng.below(one_in) == 0 { flags.push(flag) }
  }

  flags
}

fn random_passage(edit rng: Rng, name: Str, story_size: Int) -> Passage {
  var passage = Passage { name, text: texts[rng.below(texts.size)] }
  for label in labels {
    if rng.below(2) == 0 { continue }
    passage.choices.push(Choice {
      label,
      target: rng.below(story_size),
      needs: random_flags(edit rng, 8),
      unless: random_flags(edit rng, 8),
      sets: random_flags(edit rng, 3),
    })
  }

  passage
}

fn random_story(edit rng: Rng) -> Story {
  size = 1 + rng.below(10)
  Story { passages: List.filled_by(size, place => random_passage(edit rng, "p{place}", size)) }
}

// Changes some texts, and the choices of some passages.
fn revised(edit rng: Rng, story: Story) -> Story {
  Story {
    passages: story.passages.map(passage => {
      other = random_passage(edit rng, passage.name, story.passages.size)
      match rng.below(6) {
        0 => Passage { ..passage, text: other.text }
        1 => Passage { ..passage, choices: other.choices }
        else => passage
      }
    }),
  }
}

// The same story with its choices in another order, and each passage but the first somewhere else.
// The passages swap names, and `moved` says where each one went.
data Shuffled { story: Story, moved: List<Int> }

fn shuffled(edit rng: Rng, story: Story) -> Shuffled {
  var moved = List.filled_by(story.passages.size, place => place), passages = copy story.passages
  rng.shuffle(edit moved[1..])
  for place, passage in story.passages {
    var choices = passage.choices.map(choice => Choice { ..choice, target: moved[choice.target] })
    rng.shuffle(edit choices)
    passages[moved[place]] = Passage { name: "p{moved[place]}", text: passage.text, choices }
  }

  Shuffled { story: Story { passages }, moved }
}

// A plain model of play, which shares no code with the program.
data Walk { path: List<Text> = [], place: Int = 0, flags: List<Text> = [] }

fn Walk.open_choices(self, story: Story) -> List<Choice> {
  story.passages[@place].choices.filter(
    choice => choice.needs.all(flag => @flags.has(flag))
      and not choice.unless.any(flag => @flags.has(flag))
  )
}

fn Walk.advance(edit self, choice: Choice) {
  @path.push(choice.label)
  @place = choice.target
  for flag in choice.sets { _ = @flags.push_unique(flag) }
}

fn Walk.save(self, story: Story) -> Save {
  Save { reader: "ann", path: @path, passage: story.passages[@place].name, flags: @flags.sorted() }
}

fn random_walk(edit rng: Rng, story: Story) -> Walk {
  var walk = Walk {}
  for _ in 0..rng.below(12) {
    open = walk.open_choices(story)
    walk.advance(rng.choice(open) else break)
  }

  walk
}

test "renaming and reordering passages costs no reader a choice" (seed: u64) {
  var rng = random.new(seed)
  story = random_story(edit rng)
  shuffle = shuffled(edit rng, story)
  walk = random_walk(edit rng, story)

  revision = Revision(Both { old: story, new: shuffle.story })
  update = revision.replay("ann", walk.save(story).route(story).steps)
  expect update.broken is none
  expect update.save == Walk { ..walk, place: shuffle.moved[walk.place] }.save(shuffle.story)
}

test "names and order have no say in the pairing" (seed: u64) {
  var rng = random.new(seed)
  story = random_story(edit rng)
  new_story = revised(edit rng, story)
  (old_shuffle, new_shuffle) = (shuffled(edit rng, story), shuffled(edit rng, new_story))

  plain = Revision(Both { old: story, new: new_story })
  mixed = Revision(Both { old: old_shuffle.story, new: new_shuffle.story })
  for place in 0..story.passages.size {
    expect mixed.new_place(old_shuffle.moved[place])
      == plain.new_place(place).map(partner => new_shuffle.moved[partner])
  }
}

test "an updated save is what a reader gets by playing its path" (seed: u64) {
  var rng = random.new(seed)
  story = random_story(edit rng)
  new_story = revised(edit rng, story)
  recorded = random_walk(edit rng, story).save(story)
  update = Revision(Both { old: story, new: new_story }).replay("ann", recorded.route(story).steps)

  var walk = Walk {}
  for label in update.save.path {
    open = walk.open_choices(new_story)
    walk.advance(open.first_where(choice => choice.label == label) else panic("an illegal choice"))
  }

  expect update.save == walk.save(new_story)
  if update.broken is none { expect update.save.path.size == recorded.path.size }
}
