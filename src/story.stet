// One draft of a branching story.
import unicode

// A passage's position in its draft.
pub type Place = Size

// A story begins at its first passage.
pub const start: Place = 0

pub data Choice {
  label: Text,
  target: Place,
  needs: List<Text> = [],   // The choice is open only once all of these flags are set,
  unless: List<Text> = [],  // and only while none of these is.
  sets: List<Text> = [],
}

// A passage's text, in the two forms that it's compared in. Only `new` makes one, so they agree.
pub type Prose {
  pub readonly spaced: Text,  // its words with one space between them, from which likeness is found
  // with no spacing at all: two texts are identical if their keys are equal
  pub readonly key: Text,
}

pub fn Prose.new(written: Str) -> Prose {
  words = unicode.words(written)
  key = unicode.nfc(words.join(""))  // A line may have broken before an accent.
  Prose { spaced: words.join(" "), key }
}

pub data Passage { name: Text, prose: Prose, choices: List<Choice> = [] }

pub data Story { passages: List<Passage> } where is_well_formed(passages)

// There's a passage to start at, every choice leads to a passage, and a label names one choice.
fn is_well_formed(passages: [Passage]) -> Bool {
  passages.size > 0
    and passages.all(passage => passage.choices.all(choice => choice.target < passages.size))
    and passages.all(passage => passage.has_distinct_labels())
}

pub fn Passage.has_distinct_labels(self) -> Bool {
  every first in 0..@choices.size {
    every second in 0..first { @choices[first].label != @choices[second].label }
  }
}

pub fn Passage.choice(self, label: Str) -> read Choice? {
  claim (result is none) == every choice in @choices { choice.label != label }
  claim if result is some(found) { found.label == label and @choices.has(found) }

  @choices.first_where(choice => choice.label == label)
}
