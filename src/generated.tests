// Tests on random stories, in which few texts, labels and flags make twins and ties common.
import random { Rng }
import ./draft
import ./links { Links, has_same_way_in, shared_weights }
import ./pairs { Both, Pairs, Side }
import ./report
import ./revision { Revision }
import ./saves { Save }
import ./story { Choice, Passage, Story }
import ./wording { Wording }

const texts: List<Text> = [
  "",
  "You die.",
  "You die!",
  "The door is red.",
  "The door is blue.",
  "Rain drums on the roof.",
  "Rain falls on the sea.",
]

const labels: List<Text> = ["Go", "go!", "Wait", "Run"]

fn random_flags(edit rng: Rng, one_in: Int) -> List<Text> {
  var flags = List<Text>()
  for flag in ["key", "hurt"] {
    if rng.below(one_in) == 0 { flags.push(flag) }
  }

  flags
}

fn random_passage(edit rng: Rng, name: Str, story_size: Int) -> Passage {
  var passage = Passage { name, text: texts[rng.below(texts.size)] }
  for label in labels {
    if rng.below(2) == 0 { continue }
    passage.choices.push(Choice {
      label,
      target: rng.below(story_size),
      needs: random_flags(edit rng, 8),
      unless: random_flags(edit rng, 8),
      sets: random_flags(edit rng, 3),
    })
  }

  passage
}

fn random_story(edit rng: Rng) -> Story {
  size = 1 + rng.below(10)
  Story { passages: List.filled_by(size, place => random_passage(edit rng, "p{place}", size)) }
}

// Changes some texts and the choices of some passages, and may add a passage or two.
fn revised(edit rng: Rng, story: Story) -> Story {
  size = story.passages.size + rng.below(3)
  Story {
    passages: List.filled_by(size, place => {
      other = random_passage(edit rng, "p{place}", size)
      passage = story.passages.get(place) else return other
      match rng.below(6) {
        0 => Passage { ..passage, text: other.text }
        1 => Passage { ..passage, choices: other.choices }
        else => passage
      }
    }),
  }
}

// The same story with its choices in another order, and each passage but the first somewhere else.
// The passages swap names, and `moved` says where each one went.
data Shuffled { story: Story, moved: List<Int> }

fn shuffled(edit rng: Rng, story: Story) -> Shuffled {
  var moved = List.filled_by(story.passages.size, place => place), passages = copy story.passages
  rng.shuffle(edit moved[1..])
  for place, passage in story.passages {
    var choices = passage.choices.map(choice => Choice { ..choice, target: moved[choice.target] })
    rng.shuffle(edit choices)
    passages[moved[place]] = Passage { name: "p{moved[place]}", text: passage.text, choices }
  }

  Shuffled { story: Story { passages }, moved }
}

// A plain model of play, which shares no code with the program.
data Walk { path: List<Text> = [], place: Int = 0, flags: List<Text> = [] }

fn Walk.open_choices(self, story: Story) -> List<Choice> {
  story.passages[@place].choices.filter(
    choice => choice.needs.all(flag => @flags.has(flag))
      and not choice.unless.any(flag => @flags.has(flag))
  )
}

fn Walk.advance(edit self, choice: Choice) {
  @path.push(choice.label)
  @place = choice.target
  for flag in choice.sets { _ = @flags.push_unique(flag) }
}

fn Walk.save(self, story: Story) -> Save {
  Save { reader: "ann", path: @path, passage: story.passages[@place].name, flags: @flags.sorted() }
}

fn random_walk(edit rng: Rng, story: Story) -> Walk {
  var walk = Walk {}
  for _ in 0..rng.below(12) {
    open = walk.open_choices(story)
    walk.advance(rng.choice(open) else break)
  }

  walk
}

test "renaming and reordering passages costs no reader a choice" (seed: u64) {
  var rng = random.new(seed)
  story = random_story(edit rng)
  shuffle = shuffled(edit rng, story)
  walk = random_walk(edit rng, story)

  revision = Revision(Both { old: story, new: shuffle.story })
  update = revision.replay("ann", walk.save(story).route(story).steps)
  expect update.broken is none
  expect update.save == Walk { ..walk, place: shuffle.moved[walk.place] }.save(shuffle.story)
}

// The story as it would be written with `[[Jetty]]` links, where a rename rewords the choices too.
// Its texts all differ, and one of them is empty.
fn with_short_links(story: Story, prefix: Str, wordless: Int) -> Story {
  Story {
    passages: List.filled_by(story.passages.size, place => {
      var choices = story.passages[place].choices.map(choice => Choice {
        ..choice,
        label: "{prefix}{choice.target}",
      })

      choices.sort_by(choice => choice.target)
      choices.dedup_by(choice => choice.target)
      text = if place == wordless { "" } else { "Room {place}." }
      Passage { name: "{prefix}{place}", text, choices }
    }),
  }
}

test "renaming passages costs no reader a choice, though short links change with them" (seed: u64) {
  var rng = random.new(seed)
  shape = random_story(edit rng)
  wordless = rng.below(shape.passages.size)
  drafts = Both {
    old: with_short_links(shape, "p", wordless),
    new: with_short_links(shape, "q", wordless),
  }

  walk = random_walk(edit rng, drafts.old)

  update = Revision(drafts).replay("ann", walk.save(drafts.old).route(drafts.old).steps)
  expect update.broken is none
  expect update.save
    == Walk { ..walk, path: walk.path.map(label => label.replace("p", "q")) }.save(drafts.new)
}

test "names and order have no say in the pairing" (seed: u64) {
  var rng = random.new(seed)
  story = random_story(edit rng)
  new_story = revised(edit rng, story)
  (old_shuffle, new_shuffle) = (shuffled(edit rng, story), shuffled(edit rng, new_story))

  plain = Revision(Both { old: story, new: new_story })
  mixed = Revision(Both { old: old_shuffle.story, new: new_shuffle.story })
  for place in 0..story.passages.size {
    expect mixed.new_place(old_shuffle.moved[place])
      == plain.new_place(place).map(partner => new_shuffle.moved[partner])
  }
}

test "an updated save is what a reader gets by playing its path" (seed: u64) {
  var rng = random.new(seed)
  story = random_story(edit rng)
  new_story = revised(edit rng, story)
  recorded = random_walk(edit rng, story).save(story)
  update = Revision(Both { old: story, new: new_story }).replay("ann", recorded.route(story).steps)

  var walk = Walk {}
  for label in update.save.path {
    open = walk.open_choices(new_story)
    walk.advance(open.first_where(choice => choice.label == label) else panic("an illegal choice"))
  }

  expect update.save == walk.save(new_story)
  if update.broken is none { expect update.save.path.size == recorded.path.size }
}

// Any pairs at all, however unlike their passages are.
fn random_pairs(edit rng: Rng, drafts: Both<Story>) -> Pairs {
  var pairs = Pairs()
  for from in 0..drafts.old.passages.size {
    to = if rng.below(2) == 0 { from } else { rng.below(drafts.new.passages.size) }
    if rng.below(4) > 0 and pairs.partner(:new, to) is none {
      pairs.add(Both { old: from, new: to })
    }
  }

  pairs
}

// A plain model of the links that two passages share, which goes through the pairs one by one.
fn labels_between(story: Story, from: Int, to: Int) -> List<Text> {
  story.passages[from].choices
    .filter(choice => from != to and choice.target == to)
    .map(choice => choice.label)
}

fn overlap(old_labels: [Text], new_labels: [Text]) -> Int {
  if old_labels.is_empty() or new_labels.is_empty() { return 0 }
  1 + old_labels.count(label => new_labels.has(label))
}

fn model_weight(drafts: Both<Story>, pairs: Pairs, from: Int, to: Int) -> Int {
  var weight = if from == 0 and to == 0 { 2 } else { 0 }
  for neighbor, partner in pairs.forward {
    weight += overlap(
      labels_between(drafts.old, from, neighbor),
      labels_between(drafts.new, to, partner),
    )
    weight += overlap(
      labels_between(drafts.old, neighbor, from),
      labels_between(drafts.new, partner, to),
    )
  }

  weight
}

fn model_has_same_way_in(drafts: Both<Story>, pairs: Pairs, from: Int, to: Int) -> Bool {
  (from == 0 and to == 0)
    or pairs.forward.any(
      (neighbor, partner) => overlap(
        labels_between(drafts.old, neighbor, from),
        labels_between(drafts.new, partner, to),
      ) > 1
    )
}

test "links weigh what a plain model says, from either side" (seed: u64) {
  var rng = random.new(seed)
  story = random_story(edit rng)
  drafts = Both { old: story, new: revised(edit rng, story) }
  pairs = random_pairs(edit rng, drafts)
  both = Both { old: Links(drafts.old), new: Links(drafts.new) }
  for from in 0..drafts.old.passages.size {
    for to in 0..drafts.new.passages.size {
      weight = model_weight(drafts, pairs, from, to)
      expect shared_weights(both, pairs, :old, from)[to] == weight
      expect shared_weights(both, pairs, :new, to)[from] == weight
      expect has_same_way_in(both, pairs, Both { old: from, new: to })
        == model_has_same_way_in(drafts, pairs, from, to)
    }
  }
}

fn written(story: Story) -> Text {
  var source = ""
  for passage in story.passages {
    source.add(":: {passage.name}\n{passage.text}\n")
    for choice in passage.choices {
      source.add("[[{choice.label} -> {story.passages[choice.target].name}]]")
      for (keyword, flags) in [
        ("needs", choice.needs),
        ("unless", choice.unless),
        ("sets", choice.sets),
      ] {
        if not flags.is_empty() { source.add(" {keyword} {flags.join(", ")};") }
      }

      source.add("\n")
    }
  }

  source
}

// Every proof starts from the story as it was read, so none would notice a choice or a flag that
// was lost.
test "a story that's written out reads back the same" (seed: u64) {
  var rng = random.new(seed)
  story = random_story(edit rng)
  mixed = shuffled(edit rng, story).story
  expect draft.parse(written(mixed)) == mixed
}

// These lines as editors might save them. A chapter that's empty leaves a second byte-order mark.
fn as_saved(edit rng: Rng, lines: [Text]) -> Text {
  var source = ""
  for line in lines {
    source.add("\u{feff}".repeat(rng.below(3)) + line)

    // Straight after a CR, an LF would be part of that line's end.
    ends = ["\r", "\r\n", "\n"]
    source.add(ends[rng.below(if source.ends_with("\r") { 2 } else { 3 })])
  }

  source
}

// The story's lines, with some indented, and blank ones among them.
fn random_lines(edit rng: Rng, story: Story) -> List<Text> {
  var lines = List<Text>()
  for line in written(story).lines() {
    lines.grow_by(rng.below(3), "")
    lines.push(" ".repeat(rng.below(2)) + line)
  }

  lines
}

test "a draft reads the same however its lines were saved, and so do its errors" (seed: u64) {
  var rng = random.new(seed)
  story = random_story(edit rng)
  var lines = random_lines(edit rng, story)
  expect draft.parse(as_saved(edit rng, lines)) == story

  at = rng.below(lines.size + 1)
  lines.insert(at, "::")
  expect draft.parse(as_saved(edit rng, lines)) fails draft.Error {
    line_number: at + 1,
    problem: :no_name,
  }
}

// A plain model of likeness, for the texts above.
fn words_of(passage: Passage) -> List<Text> {
  passage.text.lower_ascii().trim_chars(ascii_set(".!")).words().map(word => Text(word))
}

fn model_rarity(drafts: Both<Story>, word: Text) -> Int {
  old_uses = drafts.old.passages.count(passage => words_of(passage).has(word))
  new_uses = drafts.new.passages.count(passage => words_of(passage).has(word))
  size = max(drafts.old.passages.size, drafts.new.passages.size)
  [1, 2, 4, 8].count(factor => factor * max(old_uses, new_uses) <= size)
}

fn model_likeness(drafts: Both<Story>, from: Int, to: Int) -> Int {
  (ours, theirs) = (words_of(drafts.old.passages[from]), words_of(drafts.new.passages[to]))
  both = ours + theirs
  common = both.filter(word => ours.has(word) and theirs.has(word))
  if common.is_empty() { return 0 }
  100 * common.sum(word => model_rarity(drafts, word))
    / both.sum(word => model_rarity(drafts, word))
}

test "likeness is what a plain model says, from either side" (seed: u64) {
  var rng = random.new(seed)
  drafts = Both { old: random_story(edit rng), new: random_story(edit rng) }
  measured = Wording(drafts, Pairs())
  for from in 0..drafts.old.passages.size {
    for to in 0..drafts.new.passages.size {
      likeness = model_likeness(drafts, from, to)
      expect measured.likenesses(:old, from)[to] == likeness
      expect measured.likenesses(:new, to)[from] == likeness
    }
  }
}

// A plain model of the evidence that NOTES.md asks of a pair, given the pairs that are known.
fn model_has_evidence(drafts: Both<Story>, known: Pairs, from: Int, to: Int) -> Bool {
  likeness = model_likeness(drafts, from, to)
  weight = model_weight(drafts, known, from, to)
  has_same_text = drafts.old.passages[from].text == drafts.new.passages[to].text
  likeness >= 50
    or (weight > 0 and (likeness >= 25 or has_same_text))
    or weight >= 6
    or model_has_same_way_in(drafts, known, from, to)
}

// Two drafts with a misleading twin. One passage keeps its text and its ways in, while all but one
// of its ways out go to a copy of it. Each other text is kept, edited or replaced.
fn with_decoy(edit rng: Rng, shape: Story) -> Both<Story> {
  size = shape.passages.size
  decoy = rng.below(size)
  var earlier = copy shape.passages, later = copy shape.passages
  for place in 0..size {
    earlier[place].text = "room{place} old"
    later[place].text = match rng.below(4) {
      0 => earlier[place].text
      1 => "other{place}"
      else => "room{place} new"
    }
  }

  dig = Choice { label: "Dig", target: size }
  later[decoy] = Passage { ..earlier[decoy], choices: [dig] }
  later.push(Passage { name: "Pit", text: "Wolves." })
  later.push(Passage { ..earlier[decoy], name: "Copy" })
  earlier[decoy].choices.push(dig)
  earlier.push(Passage { name: "Pit", text: "Gold." })
  Both { old: Story { passages: earlier }, new: Story { passages: later } }
}

// A reader is moved by a pair, so none may rest on itself or on one that was withdrawn. Few stories
// have a pair withdrawn, so each run tries several.
test "every pair can be traced back to wording or to the opening" (seed: u64) {
  var rng = random.new(seed)
  for _ in 0..20 {
    story = random_story(edit rng)
    drafts = if rng.below(4) > 0 {
      with_decoy(edit rng, story)
    } else {
      Both { old: story, new: revised(edit rng, story) }
    }

    pairs = Revision(drafts).matching.pairs

    var traced = Pairs()
    for _ in 0..pairs.forward.size {
      for from, to in pairs.forward {
        if not traced.forward.has(from) and model_has_evidence(drafts, traced, from, to) {
          traced.add(Both { old: from, new: to })
        }
      }
    }

    expect traced.forward == pairs.forward
  }
}

fn model_score(drafts: Both<Story>, pairs: Pairs, from: Int, to: Int) -> Int {
  if pairs.forward.has(from) or pairs.backward.has(to) { return 0 }
  model_likeness(drafts, from, to) + 15 * model_weight(drafts, pairs, from, to)
}

// The story with texts that all differ, but fall into two groups that each read alike.
fn with_lookalikes(edit rng: Rng, story: Story, sign: Str) -> Story {
  Story {
    passages: story.passages.map(passage => {
      room = if rng.below(3) == 0 { "hall" } else { "cave" }
      Passage { ..passage, text: "a long dark {room} marked {sign}{passage.name}" }
    }),
  }
}

// The search skips a passage while it's blocked, and mustn't miss the moment that it no longer is.
test "no two passages are left unpaired that are clearly each other's best match" (seed: u64) {
  var rng = random.new(seed)
  for _ in 0..20 {
    story = random_story(edit rng)
    new_story = revised(edit rng, revised(edit rng, story))
    drafts = Both {
      old: with_lookalikes(edit rng, story, "x"),
      new: with_lookalikes(edit rng, new_story, "y"),
    }

    pairs = Revision(drafts).matching.pairs
    scores = List.filled_by(drafts.old.passages.size, from => {
      List.filled_by(drafts.new.passages.size, to => model_score(drafts, pairs, from, to))
    })

    for from, row in scores {
      for to, score in row {
        if score == 0 { continue }
        is_clear = row.count(other => other > score - 10) == 1
          and scores.count(other_row => other_row[to] > score - 10) == 1
        expect not (is_clear and model_has_evidence(drafts, pairs, from, to))
      }
    }
  }
}

test "all that the report says of unpaired passages is true" (seed: u64) {
  var rng = random.new(seed)
  story = random_story(edit rng)
  drafts = Both { old: story, new: revised(edit rng, story) }
  revision = Revision(drafts)
  text = report.text(revision, [])
  for side in Side.all {
    for place, passage in drafts.on(side).passages {
      line = "\"{passage.name}\" in the {side.name} draft is unpaired"
      expect text.contains(line) == (revision.matching.pairs.partner(side, place) is none)
      if text.contains("{line}: its text recurs") {
        expect Side.all.any(
          holder => drafts.on(holder).passages.count(other => other.text == passage.text) > 1
        )
      }
    }
  }
}
