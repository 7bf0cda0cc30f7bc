// Tests on random stories, in which few texts, labels and flags make twins and ties common.
import random { Rng }
import ./helpers { pairs_of, passage_of }
import ./models { holder_count, model_has_evidence, model_likeness, model_weight }
import ./pairs { Both, Pairs }
import ./random_stories { few_pairs, random_story, random_walk, revised, revision_of, shuffled }
import ./readers
import ./report
import ./revision { Revision }
import ./story { Choice, Passage, Prose, Story }

test "names and order have no say in the pairing" (seed: u64) {
  var rng = random.new(seed)
  story = random_story(edit rng)
  new_story = revised(edit rng, story)
  (old_shuffle, new_shuffle) = (shuffled(edit rng, story), shuffled(edit rng, new_story))

  plain = Revision(Both { old: story, new: new_story })
  mixed = Revision(Both { old: old_shuffle.story, new: new_shuffle.story })
  for place in 0..story.passages.size {
    expect mixed.new_place(old_shuffle.moved[place])
      == plain.new_place(place).map(partner => new_shuffle.moved[partner])
  }
}

// Two drafts with a misleading twin. One passage keeps its text and its ways in, while all but one
// of its ways out go to a copy of it. Each other text is kept, edited or replaced.
fn with_decoy(edit rng: Rng, shape: Story) -> Both<Story> {
  size = shape.passages.size
  decoy = rng.below(size)
  var earlier = copy shape.passages, later = copy shape.passages
  for place in 0..size {
    earlier[place].prose = Prose("room{place} old")
    later[place].prose = Prose(match rng.below(4) {
      0 => earlier[place].prose.spaced
      1 => "other{place}"
      else => "room{place} new"
    })
  }

  dig = Choice { label: "Dig", target: size }
  later[decoy] = Passage { ..earlier[decoy], choices: [dig] }
  later.push(passage_of("Pit", "Wolves."))
  later.push(Passage { ..earlier[decoy], name: "Copy" })
  earlier[decoy].choices.push(dig)
  earlier.push(passage_of("Pit", "Gold."))
  Both { old: Story { passages: earlier }, new: Story { passages: later } }
}

// A reader is moved by a pair, so none may rest on itself or on one that was withdrawn. Few stories
// have a pair withdrawn, so each run tries several.
test "every pair can be traced back to wording, the opening or a named pair" (seed: u64) {
  is_by_hand = each(false, true)
  var rng = random.new(seed)
  for _ in 0..20 {
    story = random_story(edit rng)
    drafts = if rng.below(4) > 0 {
      with_decoy(edit rng, story)
    } else {
      Both { old: story, new: revised(edit rng, story) }
    }

    matching = revision_of(edit rng, drafts, is_by_hand).matching
    pairs = matching.pairs

    var traced = copy matching.named
    for _ in 0..pairs.forward.size {
      for from, to in pairs.forward {
        if not traced.forward.has(from) and model_has_evidence(drafts, traced, from, to) {
          traced.add(Both { old: from, new: to })
        }
      }
    }

    expect traced.forward == pairs.forward
  }
}

// Whether the opening, or one of the known pairs, favors this pair over each that has a twin in it.
fn model_is_singled_out(drafts: Both<Story>, known: Pairs, from: Int, to: Int) -> Bool {
  rivals = twins_of(drafts.old, from).map(twin => (twin, to))
    + twins_of(drafts.new, to).map(twin => (from, twin))
  witnesses = known.forward.map((neighbor, partner) => pairs_of([(neighbor, partner)])) + [Pairs()]
  rivals.all(
    ((rival_from, rival_to)) => witnesses.any(
      witness => model_weight(drafts, witness, from, to)
        > model_weight(drafts, witness, rival_from, rival_to)
    )
  )
}

fn twins_of(story: Story, place: Int) -> List<Int> {
  List
    .filled_by(story.passages.size, other => other)
    .filter(
      other => other != place and story.passages[other].prose.key == story.passages[place].prose.key
    )
}

// An opening that leads into two copies of the story, so that every other passage has a twin.
fn doubled(story: Story) -> Story {
  var passages: List<Passage> = [passage_of("p0", "Two doors.")]
  for label in ["Left", "Right"] {
    first = passages.size
    passages[0].choices.push(Choice { label, target: first })
    for passage in story.passages {
      choices = passage.choices.map(choice => Choice { ..choice, target: first + choice.target })
      passages.push(Passage { ..passage, name: "p{passages.size}", choices })
    }
  }

  Story { passages }
}

// Pairs are traced one by one, so none is evidence for itself, or for one that it follows from.
test "whatever pairs are named, links single out each twin without its own help" (seed: u64) {
  var rng = random.new(seed)
  for _ in 0..10 {
    story = doubled(random_story(edit rng))
    drafts = Both { old: story, new: revised(edit rng, story) }
    matching = revision_of(edit rng, drafts, is_by_hand: true).matching

    var traced = Pairs(), left = matching.pairs.forward.map((from, to) => (from, to))
    while left.find_where(
      ((from, to)) => model_is_singled_out(drafts, traced, from, to)
        and (matching.named.forward.has(from) or model_has_evidence(drafts, traced, from, to))
    ) is some(index) {
      (from, to) = left.remove(index)
      traced.add(Both { old: from, new: to })
    }

    expect left == []
  }
}

fn model_score(drafts: Both<Story>, pairs: Pairs, from: Int, to: Int) -> Int {
  if pairs.forward.has(from) or pairs.backward.has(to) { return 0 }
  model_likeness(drafts, from, to) + 15 * model_weight(drafts, pairs, from, to)
}

// The story with texts that all differ, but fall into two groups that each read alike.
fn with_lookalikes(edit rng: Rng, story: Story, sign: Str) -> Story {
  Story {
    passages: story.passages.map(passage => {
      room = if rng.below(3) == 0 { "hall" } else { "cave" }
      passage_of(passage.name, "a long dark {room} marked {sign}{passage.name}", passage.choices)
    }),
  }
}

// The search skips a passage while it's blocked, and mustn't miss the moment that it no longer is.
test "no two passages are left unpaired that are clearly each other's best match" (seed: u64) {
  is_by_hand = each(false, true)
  var rng = random.new(seed)
  for _ in 0..20 {
    story = random_story(edit rng)
    new_story = revised(edit rng, revised(edit rng, story))
    drafts = Both {
      old: with_lookalikes(edit rng, story, "x"),
      new: with_lookalikes(edit rng, new_story, "y"),
    }

    pairs = revision_of(edit rng, drafts, is_by_hand).matching.pairs
    scores = List.filled_by(drafts.old.passages.size, from => {
      List.filled_by(drafts.new.passages.size, to => model_score(drafts, pairs, from, to))
    })

    for from, row in scores {
      for to, score in row {
        if score == 0 { continue }
        is_clear = row.count(other => other > score - 10) == 1
          and scores.count(other_row => other_row[to] > score - 10) == 1
        expect not (is_clear and model_has_evidence(drafts, pairs, from, to))
      }
    }
  }
}

// Whether the ticket forbids the pair, since it takes an unchanged passage from its partner.
fn parts_unchanged(drafts: Both<Story>, from: Int, to: Int) -> Bool {
  both = [drafts.old.passages[from].prose.key, drafts.new.passages[to].prose.key]
  both[0] != both[1]
    and both.any(
      text => text != ""
        and holder_count(drafts.old, text) == 1
        and holder_count(drafts.new, text) == 1
    )
}

test "named pairs are all used and reported in any order, or refused for a true reason" (
  seed: u64,
) {
  var rng = random.new(seed)
  for _ in 0..20 {
    story = random_story(edit rng)
    drafts = Both { old: story, new: revised(edit rng, story) }
    by_hand = few_pairs(edit rng, drafts)
    reversed = pairs_of(by_hand.forward.map((from, to) => (from, to)).reversed())

    revision = Revision(drafts, by_hand) catch bad {
      expect by_hand.has(bad.pair)
      expect Revision(drafts, reversed) fails _
      (from, to) = (bad.pair.old, bad.pair.new)
      expect match bad.conflict {
        :unchanged(_) => parts_unchanged(drafts, from, to)
        :not_told_apart => holder_count(drafts.old, drafts.old.passages[from].prose.key) > 1
          or holder_count(drafts.new, drafts.new.passages[to].prose.key) > 1
        :only_renamed => drafts.old.passages.map(passage => passage.prose.key).sorted()
          == drafts.new.passages.map(passage => passage.prose.key).sorted()
      }

      continue
    }

    text = report.text(revision, [])
    expect text == report.text(Revision(drafts, reversed), [])
    expect text.count("by hand") == by_hand.forward.size
    old_lines = text.lines().filter(line => not line.contains("in the new draft is unpaired"))
    for from, to in by_hand.forward {
      expect revision.new_place(from) == to and not parts_unchanged(drafts, from, to)
      expect old_lines.filter(line => line.starts_with("  \"p{from}\" "))
        == ["  \"p{from}\" is paired with \"p{to}\" by hand"]
    }
  }
}

test "naming pairs that are made anyway changes nothing but their lines in the report" (seed: u64) {
  var rng = random.new(seed)
  for _ in 0..20 {
    story = random_story(edit rng)
    drafts = Both { old: story, new: revised(edit rng, story) }
    unaided = Revision(drafts)
    var by_hand = Pairs()
    for from, to in unaided.matching.pairs.forward {
      if rng.below(3) == 0 { by_hand.add(Both { old: from, new: to }) }
    }

    aided = Revision(drafts, by_hand)
    recorded = [random_walk(edit rng, story).save(story)]
    may_bridge = rng.below(2) == 0
    expect readers.update_all(aided, recorded, may_bridge)
      == readers.update_all(unaided, recorded, may_bridge)
    expect other_lines(aided, by_hand) == other_lines(unaided, by_hand)
  }
}

// The report's lines, without those that say what became of the named passages.
fn other_lines(revision: Revision, by_hand: Pairs) -> List<Text> {
  text = report.text(revision, [])
  text.lines()
    .filter(
      line => line.contains("unpaired")
        or not by_hand.forward.any((from, _) => line.starts_with("  \"p{from}\" "))
    )
    .map(line => Text(line))
}
