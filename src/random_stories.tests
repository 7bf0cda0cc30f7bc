// Makes random stories, in which few texts, labels and flags make twins and ties common.
import random { Rng }
import ./helpers { passage_of }
import ./models { Walk }
import ./pairs { Both, Pairs }
import ./revision { Revision }
import ./story { Choice, Passage, Prose, Story }

const texts: List<Text> = [
  "",
  "You die.",
  "You die!",
  "The door is red.",
  "The door is blue.",
  "Rain drums on the roof.",
  "Rain falls on the sea.",
]

const labels: List<Text> = ["Go", "go!", "Wait", "Run"]

pub fn any_label(edit rng: Rng) -> Text { labels[rng.below(labels.size)] }

pub fn random_flags(edit rng: Rng, one_in: Int) -> List<Text> {
  var flags = List<Text>()
  for flag in ["key", "hurt"] {
    if rng.below(one_in) == 0 { flags.push(flag) }
  }

  flags
}

pub fn random_passage(edit rng: Rng, name: Str, story_size: Int) -> Passage {
  var passage = passage_of(name, texts[rng.below(texts.size)])
  for label in labels {
    if rng.below(2) == 0 { continue }
    passage.choices.push(Choice {
      label,
      target: rng.below(story_size),
      needs: random_flags(edit rng, 8),
      unless: random_flags(edit rng, 8),
      sets: random_flags(edit rng, 3),
    })
  }

  passage
}

pub fn random_story(edit rng: Rng) -> Story {
  size = 1 + rng.below(10)
  Story { passages: List.filled_by(size, place => random_passage(edit rng, "p{place}", size)) }
}

// Changes some texts and the choices of some passages, and may add a passage or two.
pub fn revised(edit rng: Rng, story: Story) -> Story {
  size = story.passages.size + rng.below(3)
  Story {
    passages: List.filled_by(size, place => {
      other = random_passage(edit rng, "p{place}", size)
      passage = story.passages.get(place) else return other
      match rng.below(6) {
        0 => Passage { ..other, choices: passage.choices }
        1 => Passage { ..passage, choices: other.choices }
        else => passage
      }
    }),
  }
}

// The same story with its choices in another order, and each passage but the first somewhere else.
// The passages swap names, and `moved` says where each one went.
pub data Shuffled { story: Story, moved: List<Int> }

pub fn shuffled(edit rng: Rng, story: Story) -> Shuffled {
  var moved = List.filled_by(story.passages.size, place => place), passages = copy story.passages
  rng.shuffle(edit moved[1..])
  for place, passage in story.passages {
    var choices = passage.choices.map(choice => Choice { ..choice, target: moved[choice.target] })
    rng.shuffle(edit choices)
    passages[moved[place]] = Passage { ..passage, name: "p{moved[place]}", choices }
  }

  Shuffled { story: Story { passages }, moved }
}

pub fn random_walk(edit rng: Rng, story: Story) -> Walk {
  var walk = Walk {}
  for _ in 0..rng.below(12) {
    open = walk.open_choices(story)
    walk.advance(rng.choice(open) else break)
  }

  walk
}

// Up to three pairs, as a careless author might name them.
pub fn few_pairs(edit rng: Rng, drafts: Both<Story>) -> Pairs {
  var pairs = Pairs()
  for _ in 0..=rng.below(3) {
    (from, to) = (rng.below(drafts.old.passages.size), rng.below(drafts.new.passages.size))
    if not pairs.forward.has(from) and not pairs.backward.has(to) {
      pairs.add(Both { old: from, new: to })
    }
  }

  pairs
}

// Pairs the drafts, with some random pairs by hand if that's wanted and any of them can be made.
pub fn revision_of(edit rng: Rng, drafts: Both<Story>, is_by_hand: Bool) -> Revision {
  if is_by_hand {
    for _ in 0..10 {
      return Revision(drafts, few_pairs(edit rng, drafts)) catch _ { continue }
    }
  }

  Revision(drafts)
}

pub fn written(story: Story) -> Text { written_with(story, prose => prose.spaced) }

pub fn written_with(story: Story, write_prose: fn(Prose) -> Text) -> Text {
  var source = ""
  for passage in story.passages {
    source.add(":: {passage.name}\n{write_prose(passage.prose)}\n")
    for choice in passage.choices {
      source.add("[[{choice.label} -> {story.passages[choice.target].name}]]")
      for (keyword, flags) in [
        ("needs", choice.needs),
        ("unless", choice.unless),
        ("sets", choice.sets),
      ] {
        if not flags.is_empty() { source.add(" {keyword} {flags.join(", ")};") }
      }

      source.add("\n")
    }
  }

  source
}
