// Tests on random stories, in which few texts, labels and flags make twins and ties common.
import random { Rng }
import ./draft
import ./helpers { pairs_of, passage_of }
import ./links { Links, has_same_way_in, shared_weights }
import ./models {
  Walk, holder_count, model_has_evidence, model_has_same_way_in, model_likeness, model_weight,
  walk_along,
}
import ./pairs { Both, Pairs, Side }
import ./random_stories {
  any_label, few_pairs, random_flags, random_passage, random_story, random_walk, revised,
  revision_of, shuffled, written, written_with,
}
import ./readers
import ./report
import ./revision { Revision }
import ./saves { Step }
import ./story { Choice, Passage, Prose, Story }
import ./wording { Wording }

test "renaming and reordering passages costs no reader a choice" (seed: u64) {
  var rng = random.new(seed)
  story = random_story(edit rng)
  shuffle = shuffled(edit rng, story)
  walk = random_walk(edit rng, story)

  revision = Revision(Both { old: story, new: shuffle.story })
  update = revision.replay("ann", walk.save(story).route(story).steps)
  expect update.broken is none
  expect update.save == Walk { ..walk, place: shuffle.moved[walk.place] }.save(shuffle.story)
}

test "in a renamed story, no named pair costs a choice, and no right one is refused" (seed: u64) {
  var rng = random.new(seed)
  for _ in 0..20 {
    story = random_story(edit rng)
    shuffle = shuffled(edit rng, story)
    walk = random_walk(edit rng, story)
    steps = walk.save(story).route(story).steps
    drafts = Both { old: story, new: shuffle.story }

    right = pairs_of([(walk.place, shuffle.moved[walk.place])])
    expect Revision(drafts, right).replay("ann", steps).broken is none

    revision = Revision(drafts, few_pairs(edit rng, drafts)) catch _ { continue }
    update = revision.replay("ann", steps)
    expect update.broken is none
    expect update.save == Walk { ..walk, place: shuffle.moved[walk.place] }.save(shuffle.story)
  }
}

// The story as it would be written with `[[Jetty]]` links, where a rename rewords the choices too.
// Its texts all differ, and one of them is empty.
fn with_short_links(story: Story, prefix: Str, wordless: Int) -> Story {
  Story {
    passages: List.filled_by(story.passages.size, place => {
      var choices = story.passages[place].choices.map(choice => Choice {
        ..choice,
        label: "{prefix}{choice.target}",
      })

      choices.sort_by(choice => choice.target)
      choices.dedup_by(choice => choice.target)
      text = if place == wordless { "" } else { "Room {place}." }
      passage_of("{prefix}{place}", text, choices)
    }),
  }
}

test "renaming passages costs no reader a choice, though short links change with them" (seed: u64) {
  var rng = random.new(seed)
  shape = random_story(edit rng)
  wordless = rng.below(shape.passages.size)
  drafts = Both {
    old: with_short_links(shape, "p", wordless),
    new: with_short_links(shape, "q", wordless),
  }

  walk = random_walk(edit rng, drafts.old)

  update = Revision(drafts).replay("ann", walk.save(drafts.old).route(drafts.old).steps)
  expect update.broken is none
  expect update.save
    == Walk { ..walk, path: walk.path.map(label => label.replace("p", "q")) }.save(drafts.new)
}

test "names and order have no say in the pairing" (seed: u64) {
  var rng = random.new(seed)
  story = random_story(edit rng)
  new_story = revised(edit rng, story)
  (old_shuffle, new_shuffle) = (shuffled(edit rng, story), shuffled(edit rng, new_story))

  plain = Revision(Both { old: story, new: new_story })
  mixed = Revision(Both { old: old_shuffle.story, new: new_shuffle.story })
  for place in 0..story.passages.size {
    expect mixed.new_place(old_shuffle.moved[place])
      == plain.new_place(place).map(partner => new_shuffle.moved[partner])
  }
}

test "an updated save is what a reader gets by playing its path" (seed: u64) {
  var rng = random.new(seed)
  story = random_story(edit rng)
  new_story = revised(edit rng, story)
  recorded = random_walk(edit rng, story).save(story)
  update = Revision(Both { old: story, new: new_story }).replay("ann", recorded.route(story).steps)

  var walk = Walk {}
  for label in update.save.path {
    open = walk.open_choices(new_story)
    walk.advance(open.first_where(choice => choice.label == label) else panic("an illegal choice"))
  }

  expect update.save == walk.save(new_story)
  if update.broken is none { expect update.save.path.size == recorded.path.size }
}

// Any pairs at all, however unlike their passages are.
fn random_pairs(edit rng: Rng, drafts: Both<Story>) -> Pairs {
  var pairs = Pairs()
  for from in 0..drafts.old.passages.size {
    to = if rng.below(2) == 0 { from } else { rng.below(drafts.new.passages.size) }
    if rng.below(4) > 0 and pairs.partner(:new, to) is none {
      pairs.add(Both { old: from, new: to })
    }
  }

  pairs
}

test "links weigh what a plain model says, from either side" (seed: u64) {
  var rng = random.new(seed)
  story = random_story(edit rng)
  drafts = Both { old: story, new: revised(edit rng, story) }
  pairs = random_pairs(edit rng, drafts)
  both = Both { old: Links(drafts.old), new: Links(drafts.new) }
  for from in 0..drafts.old.passages.size {
    for to in 0..drafts.new.passages.size {
      weight = model_weight(drafts, pairs, from, to)
      expect shared_weights(both, pairs, :old, from)[to] == weight
      expect shared_weights(both, pairs, :new, to)[from] == weight
      expect has_same_way_in(both, pairs, Both { old: from, new: to })
        == model_has_same_way_in(drafts, pairs, from, to)
    }
  }
}

// Every proof starts from the story as it was read, so none would notice a choice or a flag that
// was lost.
test "a story that's written out reads back the same" (seed: u64) {
  var rng = random.new(seed)
  story = random_story(edit rng)
  mixed = shuffled(edit rng, story).story
  expect draft.parse(written(mixed)) == mixed
}

// These lines as editors might save them. A chapter that's empty leaves a second byte-order mark.
fn as_saved(edit rng: Rng, lines: [Text]) -> Text {
  var source = ""
  for line in lines {
    source.add("\u{feff}".repeat(rng.below(3)) + line)

    // Straight after a CR, an LF would be part of that line's end.
    ends = ["\r", "\r\n", "\n"]
    source.add(ends[rng.below(if source.ends_with("\r") { 2 } else { 3 })])
  }

  source
}

// The story's lines, with some indented, and blank ones among them.
fn random_lines(edit rng: Rng, story: Story) -> List<Text> {
  var lines = List<Text>()
  for line in written(story).lines() {
    lines.grow_by(rng.below(3), "")
    lines.push(" ".repeat(rng.below(2)) + line)
  }

  lines
}

test "a draft reads the same however its lines were saved, and so do its errors" (seed: u64) {
  var rng = random.new(seed)
  story = random_story(edit rng)
  var lines = random_lines(edit rng, story)
  expect draft.parse(as_saved(edit rng, lines)) == story

  at = rng.below(lines.size + 1)
  lines.insert(at, "::")
  expect draft.parse(as_saved(edit rng, lines)) fails draft.Error {
    line_number: at + 1,
    problem: :no_name,
  }
}

// The story as it's read once these texts have had their spacing taken out, and put in elsewhere.
fn respaced(edit rng: Rng, story: Story, chosen: [Text]) -> Story {
  gaps = ["", "", "", "", " ", "\n", "\n\n", "\t", "\u{3000}"]
  source = written_with(story, prose => {
    if not chosen.has(prose.key) { return prose.spaced }
    prose.key.char_list().map(letter => "{letter}{gaps[rng.below(gaps.size)]}").join("")
  })

  draft.parse(source)
}

test "respacing the texts that a revision kept changes nothing in its report" (seed: u64) {
  var rng = random.new(seed)
  story = random_story(edit rng)
  new_story = revised(edit rng, story)
  kept = story.passages.map(passage => passage.prose.key)
  expect report.text(Revision(Both { old: story, new: respaced(edit rng, new_story, kept) }), [])
    == report.text(Revision(Both { old: story, new: new_story }), [])
}

test "however each draft is spaced, renaming and reordering costs no reader a choice" (seed: u64) {
  var rng = random.new(seed)
  story = random_story(edit rng)
  shuffle = shuffled(edit rng, story)
  walk = random_walk(edit rng, story)
  all_texts = story.passages.map(passage => passage.prose.key)
  revision = Revision(Both {
    old: respaced(edit rng, story, all_texts),
    new: respaced(edit rng, shuffle.story, all_texts),
  })

  update = revision.replay("ann", walk.save(story).route(revision.drafts.old).steps)
  expect update.broken is none
  expect update.save == Walk { ..walk, place: shuffle.moved[walk.place] }.save(shuffle.story)
}

test "likeness is what a plain model says, from either side" (seed: u64) {
  var rng = random.new(seed)
  drafts = Both { old: random_story(edit rng), new: random_story(edit rng) }
  measured = Wording(drafts, Pairs())
  for from in 0..drafts.old.passages.size {
    for to in 0..drafts.new.passages.size {
      likeness = model_likeness(drafts, from, to)
      expect measured.likenesses(:old, from)[to] == likeness
      expect measured.likenesses(:new, to)[from] == likeness
    }
  }
}

// Two drafts with a misleading twin. One passage keeps its text and its ways in, while all but one
// of its ways out go to a copy of it. Each other text is kept, edited or replaced.
fn with_decoy(edit rng: Rng, shape: Story) -> Both<Story> {
  size = shape.passages.size
  decoy = rng.below(size)
  var earlier = copy shape.passages, later = copy shape.passages
  for place in 0..size {
    earlier[place].prose = Prose("room{place} old")
    later[place].prose = Prose(match rng.below(4) {
      0 => earlier[place].prose.spaced
      1 => "other{place}"
      else => "room{place} new"
    })
  }

  dig = Choice { label: "Dig", target: size }
  later[decoy] = Passage { ..earlier[decoy], choices: [dig] }
  later.push(passage_of("Pit", "Wolves."))
  later.push(Passage { ..earlier[decoy], name: "Copy" })
  earlier[decoy].choices.push(dig)
  earlier.push(passage_of("Pit", "Gold."))
  Both { old: Story { passages: earlier }, new: Story { passages: later } }
}

// A reader is moved by a pair, so none may rest on itself or on one that was withdrawn. Few stories
// have a pair withdrawn, so each run tries several.
test "every pair can be traced back to wording, the opening or a named pair" (seed: u64) {
  is_by_hand = each(false, true)
  var rng = random.new(seed)
  for _ in 0..20 {
    story = random_story(edit rng)
    drafts = if rng.below(4) > 0 {
      with_decoy(edit rng, story)
    } else {
      Both { old: story, new: revised(edit rng, story) }
    }

    matching = revision_of(edit rng, drafts, is_by_hand).matching
    pairs = matching.pairs

    var traced = copy matching.named
    for _ in 0..pairs.forward.size {
      for from, to in pairs.forward {
        if not traced.forward.has(from) and model_has_evidence(drafts, traced, from, to) {
          traced.add(Both { old: from, new: to })
        }
      }
    }

    expect traced.forward == pairs.forward
  }
}

// Whether the opening, or one of the known pairs, favors this pair over each that has a twin in it.
fn model_is_singled_out(drafts: Both<Story>, known: Pairs, from: Int, to: Int) -> Bool {
  rivals = twins_of(drafts.old, from).map(twin => (twin, to))
    + twins_of(drafts.new, to).map(twin => (from, twin))
  witnesses = known.forward.map((neighbor, partner) => pairs_of([(neighbor, partner)])) + [Pairs()]
  rivals.all(
    ((rival_from, rival_to)) => witnesses.any(
      witness => model_weight(drafts, witness, from, to)
        > model_weight(drafts, witness, rival_from, rival_to)
    )
  )
}

fn twins_of(story: Story, place: Int) -> List<Int> {
  List
    .filled_by(story.passages.size, other => other)
    .filter(
      other => other != place and story.passages[other].prose.key == story.passages[place].prose.key
    )
}

// An opening that leads into two copies of the story, so that every other passage has a twin.
fn doubled(story: Story) -> Story {
  var passages: List<Passage> = [passage_of("p0", "Two doors.")]
  for label in ["Left", "Right"] {
    first = passages.size
    passages[0].choices.push(Choice { label, target: first })
    for passage in story.passages {
      choices = passage.choices.map(choice => Choice { ..choice, target: first + choice.target })
      passages.push(Passage { ..passage, name: "p{passages.size}", choices })
    }
  }

  Story { passages }
}

// Pairs are traced one by one, so none is evidence for itself, or for one that it follows from.
test "whatever pairs are named, links single out each twin without its own help" (seed: u64) {
  var rng = random.new(seed)
  for _ in 0..10 {
    story = doubled(random_story(edit rng))
    drafts = Both { old: story, new: revised(edit rng, story) }
    matching = revision_of(edit rng, drafts, is_by_hand: true).matching

    var traced = Pairs(), left = matching.pairs.forward.map((from, to) => (from, to))
    while left.find_where(
      ((from, to)) => model_is_singled_out(drafts, traced, from, to)
        and (matching.named.forward.has(from) or model_has_evidence(drafts, traced, from, to))
    ) is some(index) {
      (from, to) = left.remove(index)
      traced.add(Both { old: from, new: to })
    }

    expect left == []
  }
}

fn model_score(drafts: Both<Story>, pairs: Pairs, from: Int, to: Int) -> Int {
  if pairs.forward.has(from) or pairs.backward.has(to) { return 0 }
  model_likeness(drafts, from, to) + 15 * model_weight(drafts, pairs, from, to)
}

// The story with texts that all differ, but fall into two groups that each read alike.
fn with_lookalikes(edit rng: Rng, story: Story, sign: Str) -> Story {
  Story {
    passages: story.passages.map(passage => {
      room = if rng.below(3) == 0 { "hall" } else { "cave" }
      passage_of(passage.name, "a long dark {room} marked {sign}{passage.name}", passage.choices)
    }),
  }
}

// The search skips a passage while it's blocked, and mustn't miss the moment that it no longer is.
test "no two passages are left unpaired that are clearly each other's best match" (seed: u64) {
  is_by_hand = each(false, true)
  var rng = random.new(seed)
  for _ in 0..20 {
    story = random_story(edit rng)
    new_story = revised(edit rng, revised(edit rng, story))
    drafts = Both {
      old: with_lookalikes(edit rng, story, "x"),
      new: with_lookalikes(edit rng, new_story, "y"),
    }

    pairs = revision_of(edit rng, drafts, is_by_hand).matching.pairs
    scores = List.filled_by(drafts.old.passages.size, from => {
      List.filled_by(drafts.new.passages.size, to => model_score(drafts, pairs, from, to))
    })

    for from, row in scores {
      for to, score in row {
        if score == 0 { continue }
        is_clear = row.count(other => other > score - 10) == 1
          and scores.count(other_row => other_row[to] > score - 10) == 1
        expect not (is_clear and model_has_evidence(drafts, pairs, from, to))
      }
    }
  }
}

// Two of these share a word, so each is something like the other.
const endings: List<Text> = ["To be continued.", "More to come.", "* * *"]

// The story with texts that all differ, and with some new choices that lead to one ending each.
fn with_endings(edit rng: Rng, story: Story) -> Story {
  var passages =
    story.passages.map(passage => passage_of(passage.name, passage.name, passage.choices))

  for _ in 0..=rng.below(5) {
    add_ending(edit passages, rng.below(story.passages.size), endings[rng.below(endings.size)])
  }

  Story { passages }
}

fn add_ending(edit passages: List<Passage>, from: Int, prose: Str) {
  name = "p{passages.size}"
  passages[from].choices.push(Choice { label: "To {name}", target: passages.size })
  passages.push(passage_of(name, prose))
}

// Writes a chapter in place of some endings, and ends it the same way, so that its text recurs.
fn continued(edit rng: Rng, story: Story) -> Story {
  var passages = copy story.passages
  for place, passage in story.passages {
    if not endings.has(passage.prose.spaced) or rng.below(3) == 0 { continue }
    passages[place].prose = Prose("chapter{place}")
    fewest = if holder_count(story, passage.prose.key) > 1 { 1 } else { 2 }
    for _ in 0..fewest + rng.below(2) { add_ending(edit passages, place, passage.prose.spaced) }
  }

  Story { passages }
}

test "continuing endings that recur, or taking that back, moves no passage" (seed: u64) {
  var rng = random.new(seed)
  for _ in 0..20 {
    story = with_endings(edit rng, random_story(edit rng))
    shuffle = shuffled(edit rng, continued(edit rng, story))
    onward = Revision(Both { old: story, new: shuffle.story })
    back = Revision(Both { old: shuffle.story, new: story })
    for place in 0..story.passages.size {
      expect onward.new_place(place) == shuffle.moved[place]
      expect back.new_place(shuffle.moved[place]) == place
    }
  }
}

// Whether the ticket forbids the pair, since it takes an unchanged passage from its partner.
fn parts_unchanged(drafts: Both<Story>, from: Int, to: Int) -> Bool {
  both = [drafts.old.passages[from].prose.key, drafts.new.passages[to].prose.key]
  both[0] != both[1]
    and both.any(
      text => text != ""
        and holder_count(drafts.old, text) == 1
        and holder_count(drafts.new, text) == 1
    )
}

test "named pairs are all used and reported in any order, or refused for a true reason" (
  seed: u64,
) {
  var rng = random.new(seed)
  for _ in 0..20 {
    story = random_story(edit rng)
    drafts = Both { old: story, new: revised(edit rng, story) }
    by_hand = few_pairs(edit rng, drafts)
    reversed = pairs_of(by_hand.forward.map((from, to) => (from, to)).reversed())

    revision = Revision(drafts, by_hand) catch bad {
      expect by_hand.has(bad.pair)
      expect Revision(drafts, reversed) fails _
      (from, to) = (bad.pair.old, bad.pair.new)
      expect match bad.conflict {
        :unchanged(_) => parts_unchanged(drafts, from, to)
        :not_told_apart => holder_count(drafts.old, drafts.old.passages[from].prose.key) > 1
          or holder_count(drafts.new, drafts.new.passages[to].prose.key) > 1
        :only_renamed => drafts.old.passages.map(passage => passage.prose.key).sorted()
          == drafts.new.passages.map(passage => passage.prose.key).sorted()
      }

      continue
    }

    text = report.text(revision, [])
    expect text == report.text(Revision(drafts, reversed), [])
    expect text.count("by hand") == by_hand.forward.size
    old_lines = text.lines().filter(line => not line.contains("in the new draft is unpaired"))
    for from, to in by_hand.forward {
      expect revision.new_place(from) == to and not parts_unchanged(drafts, from, to)
      expect old_lines.filter(line => line.starts_with("  \"p{from}\" "))
        == ["  \"p{from}\" is paired with \"p{to}\" by hand"]
    }
  }
}

test "naming pairs that are made anyway changes nothing but their lines in the report" (seed: u64) {
  var rng = random.new(seed)
  for _ in 0..20 {
    story = random_story(edit rng)
    drafts = Both { old: story, new: revised(edit rng, story) }
    unaided = Revision(drafts)
    var by_hand = Pairs()
    for from, to in unaided.matching.pairs.forward {
      if rng.below(3) == 0 { by_hand.add(Both { old: from, new: to }) }
    }

    aided = Revision(drafts, by_hand)
    recorded = [random_walk(edit rng, story).save(story)]
    may_bridge = rng.below(2) == 0
    expect readers.update_all(aided, recorded, may_bridge)
      == readers.update_all(unaided, recorded, may_bridge)
    expect other_lines(aided, by_hand) == other_lines(unaided, by_hand)
  }
}

// The report's lines, without those that say what became of the named passages.
fn other_lines(revision: Revision, by_hand: Pairs) -> List<Text> {
  text = report.text(revision, [])
  text.lines()
    .filter(
      line => line.contains("unpaired")
        or not by_hand.forward.any((from, _) => line.starts_with("  \"p{from}\" "))
    )
    .map(line => Text(line))
}

test "all that the report says of unpaired passages is true" (seed: u64) {
  var rng = random.new(seed)
  story = random_story(edit rng)
  drafts = Both { old: story, new: revised(edit rng, story) }
  revision = Revision(drafts)
  text = report.text(revision, [])
  for side in Side.all {
    for place, passage in drafts.on(side).passages {
      line = "\"{passage.name}\" in the {side.name} draft is unpaired"
      expect text.contains(line) == (revision.matching.pairs.partner(side, place) is none)
      if text.contains("{line}: its text recurs") {
        expect Side.all.any(
          holder => drafts.on(holder).passages.count(other => other.prose.key == passage.prose.key)
            > 1
        )
      }
    }
  }
}

fn random_forced_choice(edit rng: Rng, target: Int) -> Choice {
  Choice {
    label: any_label(edit rng),
    target,
    needs: random_flags(edit rng, 12),
    unless: random_flags(edit rng, 12),
    sets: random_flags(edit rng, 4),
  }
}

// Adds passages whose texts begin with `sign`: prologues, second halves, interludes and strays.
fn with_additions(edit rng: Rng, story: Story, sign: Str) -> Story {
  var passages = copy story.passages
  for _ in 0..rng.below(7) {
    (at, end) = (rng.below(passages.size), passages.size)
    var added = random_passage(edit rng, "{sign}{end}", end + 1)
    added.prose = Prose(added.name)
    match rng.below(6) {
      0 => {
        // The old opening moves to the end.
        added.choices = [random_forced_choice(edit rng, 0)]
        swap(edit added, edit passages[0])
        passages.push(added)
        for edit passage in passages {
          for edit choice in passage.choices {
            if choice.target == 0 { choice.target = end }
          }
        }

        continue
      }
      1 | 2 => {
        added.choices = replace(edit passages[at].choices, [random_forced_choice(edit rng, end)])
      }
      kind => if edit passages[at].choices.last() is some(choice) {
        if kind < 5 {
          added.choices = [random_forced_choice(edit rng, choice.target)]
        }

        choice.target = end
      }
    }

    passages.push(added)
  }

  Story { passages }
}

// Two drafts that each have passages which the other lacks, and in which many choices are forced.
fn drafts_to_bridge(edit rng: Rng) -> Both<Story> {
  var passages = random_story(edit rng).passages
  for edit passage in passages {
    passage.prose = Prose(passage.name)
    if rng.below(2) == 0 { passage.choices.truncate(1) }
  }

  story = Story { passages }
  new_story = if rng.below(4) == 0 { revised(edit rng, story) } else { story }
  Both { old: with_additions(edit rng, story, "x"), new: with_additions(edit rng, new_story, "y") }
}

// A plain model of bridges, which tries every way through the new draft against the ticket's words.
fn Revision.is_unpaired(self, side: Side, place: Int) -> Bool {
  @matching.pairs.partner(side, place) is none
}

fn Revision.are_forced(self, side: Side, steps: [Step]) -> Bool {
  steps.all(step => @drafts.on(side).passages[step.from].choices.size == 1)
}

fn Revision.are_others_forced(self, side: Side, steps: [Step], index: Int) -> Bool {
  @are_forced(side, steps[..index]) and @are_forced(side, steps[index + 1..])
}

// Every legal way to `goal` through unpaired passages alone, with at most `spare` choices that
// aren't forced and `limit` in all.
fn model_ways(
  revision: Revision,
  walk: Walk,
  goal: Int,
  spare: Int,
  limit: Int,
) -> List<List<Step>> {
  var ways = List<List<Step>>()
  left = spare - Int(revision.drafts.new.passages[walk.place].choices.size > 1)
  if left < 0 or limit == 0 { return ways }
  for choice in walk.open_choices(revision.drafts.new) {
    first: List<Step> = [Step { from: walk.place, label: choice.label, to: choice.target }]
    if choice.target == goal { ways.push(first) }
    if not revision.is_unpaired(:new, choice.target) { continue }
    var further = copy walk
    further.advance(choice)
    for rest in model_ways(revision, further, goal, left, limit - 1) { ways.push(first + rest) }
  }

  ways
}

// The way that stands for a stretch from one paired passage to the next.
fn model_way(revision: Revision, walk: Walk, stretch: [Step]) -> List<Step>? {
  goal = try revision.new_place(stretch[stretch.size - 1].to)
  ways = model_ways(revision, walk, goal, 1, 2 * revision.drafts.new.passages.size)
  for way in ways {
    if stretch is [step] and way is [only] and revision.new_label(step) == only.label { return way }
  }

  for index, step in stretch {
    if not revision.are_others_forced(:old, stretch, index) { continue }
    for way in ways {
      if stretch.size > 1 and way.size > 1 { continue }
      for at, taken in way {
        if taken.label == step.label and revision.are_others_forced(:new, way, at) { return way }
      }
    }
  }

  none
}

data Carried { taken: List<Step> = [], kept: Int = 0, is_whole: Bool = false }

fn model_opening(revision: Revision, steps: [Step]) -> Carried? {
  if revision.new_place(0) == 0 { return Carried {} }
  if revision.new_place(0) is some(goal) {
    if not revision.is_unpaired(:new, 0) { return none }
    ways = model_ways(revision, Walk {}, goal, 0, revision.drafts.new.passages.size)
    return Carried { taken: try ways.first() }
  }

  kept = 1 + try steps.find_where(step => not revision.is_unpaired(:old, step.to))
  if revision.new_place(steps[kept - 1].to) != 0 { return none }
  if revision.are_forced(:old, steps[..kept]) { Carried { kept } } else { none }
}

fn model_carried(revision: Revision, steps: [Step]) -> Carried {
  var carried = model_opening(revision, steps) else return Carried {}
  var last_way_at = 0
  for index, step in steps {
    if index < carried.kept or revision.is_unpaired(:old, step.to) { continue }
    walk = walk_along(revision.drafts.new, carried.taken)
    way = model_way(revision, walk, steps[carried.kept..index + 1]) else return carried
    last_way_at = carried.taken.size
    carried.taken.append(way)
    carried.kept = index + 1
  }

  carried.is_whole = carried.kept == steps.size
  if not carried.is_whole { return carried }
  for at in last_way_at..carried.taken.size {
    rest = carried.taken[at..]
    if revision.is_unpaired(:new, rest[0].from) and revision.are_forced(:new, rest) {
      return Carried { ..carried, taken: carried.taken[..at] }
    }
  }

  carried
}

// The report's line of the unpaired passages in which these steps are taken, if there are any.
fn model_line(revision: Revision, side: Side, title: Str, steps: [Step]) -> Text? {
  var names = List<Text>()
  for step in steps {
    name = revision.drafts.on(side).passages[step.from].name
    if revision.is_unpaired(side, step.from) { _ = names.push_unique("\"{name}\"") }
  }

  if names.is_empty() { none } else { "    {title}: {names.join(", ")}" }
}

// Few walks meet the rarer kinds of bridge, so each run tries several stories.
test "bridged paths, and what the report says of them, are what a plain model says" (seed: u64) {
  is_by_hand = each(false, true)
  var rng = random.new(seed)
  for _ in 0..20 {
    drafts = drafts_to_bridge(edit rng)
    revision = revision_of(edit rng, drafts, is_by_hand)
    recorded = random_walk(edit rng, revision.drafts.old).save(revision.drafts.old)
    outcomes = readers.update_all(revision, [recorded], may_bridge: true)
    (steps, update) = (outcomes[0].route.steps, outcomes[0].update)

    model = model_carried(revision, steps)
    expect update.save == walk_along(revision.drafts.new, model.taken).save(revision.drafts.new)
    expect update.kept == model.kept and (update.broken is none) == model.is_whole

    text = report.text(revision, outcomes)
    expect text.lines().first_where(line => line.contains("unread:"))
      == model_line(revision, :new, "unread", model.taken)
    expect text.lines().first_where(line => line.contains("cut:"))
      == model_line(revision, :old, "cut", steps[..model.kept])
    expect model.is_whole or text.contains("after {model.kept} of {steps.size} choice")

    unbridged = revision.replay("ann", steps)
    expect update.save.path.starts_with(unbridged.save.path)
    if unbridged.broken is none { expect update == unbridged }
  }
}
