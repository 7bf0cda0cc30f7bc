// Which named pairs are made, and which are refused. renaming.tests has those that would break a
// path of a renamed story, and by_hand_command.tests has the messages.
import random
import ./helpers { paired, pairs_of, passage_of }
import ./models { holder_count, model_has_evidence, model_weight }
import ./random_stories { few_pairs, random_story, random_walk, revised, revision_of }
import ./readers
import ./report
import ./revision { Revision }
import ./story { Choice, Passage, Story }

test "a named pair needs no likeness, and counts for its neighbors" {
  old_draft = ":: A / Gate. / [[Swim -> B]] / :: B / Cold water. / [[On -> C]] / :: C / Camp."
  new_draft = ":: A / Gate. / [[Climb -> X]] / :: X / Sheer rock. / [[On -> Y]] / :: Y / Hut."
  expect paired(old_draft, new_draft) == "A=A"
  expect paired(old_draft, new_draft, [(1, 1)]) == "A=A B=X C=Y"
}

test "a named pair comes before a better match" {
  old_draft = ":: A / Gate. / :: B / A walrus is pouring the tea."
  new_draft = ":: A / Gate. / :: X / A walrus is spilling the tea. / :: Y / Rain."
  expect paired(old_draft, new_draft) == "A=A B=X"
  expect paired(old_draft, new_draft, [(1, 2)]) == "A=A B=Y"
}

test "an unchanged passage may be named with its partner, and with no other" {
  old_draft = ":: A / Gate. / :: B / Hall."
  new_draft = ":: X / Gate. / :: Y / Roof."
  expect paired(old_draft, new_draft, [(0, 0)]) == "A=X"

  (from, to) = each((0, 1), (1, 0))
  expect paired(old_draft, new_draft, [(from, to)]) fails BadPair {
    pair: Both { old: from, new: to },
    conflict: :unchanged(Both { old: 0, new: 0 }),
  }
}

test "the only passage without text may be given another partner" {
  expect paired(":: A / Gate. / :: B", ":: A / Gate. / :: B / :: C / Hall.", [(1, 2)]) == "A=A B=C"
}

test "a named twin is refused unless its links single it out" {
  text = each("You die.", "")
  twins = ":: B / {text} / :: C / {text}"
  old_draft = ":: A / Gate. / [[Jump -> B]] / [[Drink -> C]] / {twins}"
  expect paired(old_draft, old_draft, [(1, 1)]) == "A=A B=B C=C"
  expect paired(old_draft, old_draft, [(1, 2)]) fails BadPair { conflict: :not_told_apart, .. }

  reworded = ":: A / Gate. / [[Leap -> B]] / [[Sip -> C]] / {twins}"
  expect paired(old_draft, reworded, [(1, 1)]) fails BadPair {
    pair: Both { old: 1, new: 1 },
    conflict: :not_told_apart,
  }
}

test "a named twin may be singled out by pairs that are found later" {
  rest = ":: C / Fog. / :: End / The ship sails at"
  old_draft = ":: A / Gate. / :: B / Fog. / [[Out -> End]] / {rest} dawn."
  expect paired(old_draft, old_draft.replace("dawn", "noon"), [(1, 1)]) == "A=A B=B End=End"
}

test "a named twin isn't refused for a pair that's then withdrawn" {
  // The way in pairs B with B, whose ways out are against D=D. Then E and F pair B with C.
  old_draft = """
    :: A / Gate. / [[In -> B]] / [[Jump -> D]]
    :: D / You die.
    :: B / Fog. / [[Out -> E]] / [[Rail -> F]] / [[Dig -> D]]
    :: E / The ship sails at dawn.
    :: F / The old train leaves at dawn.
    """
  new_draft = """
    :: A / Gate. / [[In -> B]] / [[Jump -> D]]
    :: D / You die.
    :: B / Fog. / [[Dig -> G]]
    :: G / You die.
    :: C / Fog. / [[Out -> E]] / [[Rail -> F]]
    :: E / The ship sails at noon.
    :: F / The old train leaves at noon.
    """

  expect paired(old_draft, new_draft, [(1, 1)]) == "A=A D=D B=C E=E F=F"
}

test "a named twin may be singled out by another named pair that stands by itself" {
  old_draft = """
    :: A / Gate. / [[In -> B]]
    :: B / Fog. / [[On -> C]]
    :: C / Fog. / [[Out -> D]]
    :: D / Fog.
    """
  new_draft = """
    :: A / Gate. / [[Enter -> B]]
    :: B / Mist. / [[Walk -> C]]
    :: C / Mist. / [[Leave -> D]]
    :: D / Mist.
    """

  expect paired(old_draft, new_draft, [(3, 3), (2, 2), (1, 1)]) == "A=A B=B C=C D=D"
  expect paired(old_draft, new_draft, [(3, 3), (2, 2)]) fails BadPair {
    conflict: :not_told_apart,
    ..,
  }
}

test "what follows from a named twin doesn't outweigh the links against it" {
  // The gate's half link is for B=C. Once D is paired, its whole link is for B=B.
  rooms = """
    :: B / Hall. / [[On -> F]]
    :: C / Hall. / [[On -> G]]
    :: D / Fog. / [[Left -> B]]
    :: E / Fog.
    :: F / You die.
    :: G / You die.
    """

  old_draft = ":: A / Gate. / [[Up -> B]] / [[In -> D]] / {rooms}"
  new_draft = ":: A / Gate. / [[Climb -> C]] / [[Enter -> D]] / {rooms}"
    .replace("Hall", "Cave")
    .replace("Fog", "Mist")
  expect paired(old_draft, new_draft, [(1, 2)]) == "A=A B=C F=G"
  expect paired(old_draft, new_draft, [(1, 2), (3, 3)]) fails BadPair {
    pair: Both { old: 1, new: 2 },
    conflict: :not_told_apart,
  }
}

test "a named twin counts for its neighbors before wording pairs them" {
  old_draft = """
    :: A / The gate. / [[In -> B]]
    :: B / Fog. / [[On -> D]]
    :: C / Fog.
    :: D / A walrus is pouring the tea.
    """
  new_draft = """
    :: A / The old gate. / [[Enter -> B]]
    :: B / Mist. / [[On -> X]]
    :: X / A walrus is spilling the tea.
    :: Y / A walrus is pouring the tea again.
    """

  expect paired(old_draft, new_draft) == "A=A D=Y"
  expect paired(old_draft, new_draft, [(1, 1)]) == "A=A B=B D=X"
}

test "a named twin waits its turn if making it first would turn links against it" {
  old_draft = """
    :: Gate / A door. / [[In -> A]]
    :: A / Hall. / [[Left -> B]] / [[Right -> C]]
    :: B / Hall. / [[On -> D]]
    :: C / Hall.
    :: D / Hall.
    :: E / Rain.
    """

  new_draft = old_draft.replace("C]]", "C]] / [[On -> D]]").replace("Rain", "Snow")
  expect paired(old_draft, new_draft, [(4, 4), (5, 5)]) == "Gate=Gate A=A B=B C=C D=D E=E"
}

test "a named twin may settle a tie between the links on each side of a moved landmark" {
  corridor = """
    :: A / Gate. / [[On -> B]]
    :: B / Hall. / [[On -> C]] / [[Back -> A]]
    :: C / Hall. / [[On -> D]] / [[Back -> B]]
    :: D / 1 / [[On -> E]] / [[Back -> C]]
    :: E / 2 / [[Back -> D]]
    """

  old_draft = corridor.replace("1", "Treasure!").replace("2", "Hall.")
  new_draft = corridor.replace("1", "Hall.").replace("2", "Treasure!")
  expect paired(old_draft, new_draft) == "A=A D=E"
  expect paired(old_draft, new_draft, [(1, 1)]) == "A=A B=B D=E"
}

test "a named twin can't push out the pair that speaks against it" {
  // The gate's half link is for B=C. Wording pairs D with X, whose whole link is for B=B.
  halls = ":: B / Hall. / :: C / Hall."
  old_draft = ":: A / Gate. / [[Up -> B]] / {halls} / :: D / A walrus is pouring tea. / [[In -> B]]"
  new_draft = """
    :: A / Gate. / [[Climb -> C]] / {halls.replace("Hall", "Cave")}
    :: X / A walrus is pouring tea again. / [[In -> B]]
    :: Y / A walrus is spilling tea. / [[In -> C]]
    """

  expect paired(old_draft, new_draft).contains("D=X")
  expect paired(old_draft, new_draft, [(1, 2)]) fails BadPair { conflict: :not_told_apart, .. }
}

// Whether the opening, or one of the known pairs, favors this pair over each that has a twin in it.
fn model_is_singled_out(drafts: Both<Story>, known: Pairs, from: Int, to: Int) -> Bool {
  rivals = twins_of(drafts.old, from).map(twin => (twin, to))
    + twins_of(drafts.new, to).map(twin => (from, twin))
  witnesses = known.forward.map((neighbor, partner) => pairs_of([(neighbor, partner)])) + [Pairs()]
  rivals.all(
    ((rival_from, rival_to)) => witnesses.any(
      witness => model_weight(drafts, witness, from, to)
        > model_weight(drafts, witness, rival_from, rival_to)
    )
  )
}

fn twins_of(story: Story, place: Int) -> List<Int> {
  List
    .filled_by(story.passages.size, other => other)
    .filter(
      other => other != place and story.passages[other].prose.key == story.passages[place].prose.key
    )
}

// An opening that leads into two copies of the story, so that every other passage has a twin.
fn doubled(story: Story) -> Story {
  var passages: List<Passage> = [passage_of("p0", "Two doors.")]
  for label in ["Left", "Right"] {
    first = passages.size
    passages[0].choices.push(Choice { label, target: first })
    for passage in story.passages {
      choices = passage.choices.map(choice => Choice { ..choice, target: first + choice.target })
      passages.push(Passage { ..passage, name: "p{passages.size}", choices })
    }
  }

  Story { passages }
}

// Pairs are traced one by one, so none is evidence for itself, or for one that it follows from.
test "whatever pairs are named, links single out each twin without its own help" (seed: u64) {
  var rng = random.new(seed)
  for _ in 0..10 {
    story = doubled(random_story(edit rng))
    drafts = Both { old: story, new: revised(edit rng, story) }
    matching = revision_of(edit rng, drafts, is_by_hand: true).matching

    var traced = Pairs(), left = matching.pairs.forward.map((from, to) => (from, to))
    while left.find_where(
      ((from, to)) => model_is_singled_out(drafts, traced, from, to)
        and (matching.named.forward.has(from) or model_has_evidence(drafts, traced, from, to))
    ) is some(index) {
      (from, to) = left.remove(index)
      traced.add(Both { old: from, new: to })
    }

    expect left == []
  }
}

// Whether the pair takes an unchanged passage from its partner.
fn parts_unchanged(drafts: Both<Story>, from: Int, to: Int) -> Bool {
  both = [drafts.old.passages[from].prose.key, drafts.new.passages[to].prose.key]
  both[0] != both[1]
    and both.any(
      text => text != ""
        and holder_count(drafts.old, text) == 1
        and holder_count(drafts.new, text) == 1
    )
}

test "named pairs are all used and reported in any order, or refused for a true reason" (
  seed: u64,
) {
  var rng = random.new(seed)
  for _ in 0..20 {
    story = random_story(edit rng)
    drafts = Both { old: story, new: revised(edit rng, story) }
    by_hand = few_pairs(edit rng, drafts)
    reversed = pairs_of(by_hand.forward.map((from, to) => (from, to)).reversed())

    revision = Revision(drafts, by_hand) catch bad {
      expect by_hand.has(bad.pair)
      expect Revision(drafts, reversed) fails _
      (from, to) = (bad.pair.old, bad.pair.new)
      expect match bad.conflict {
        :unchanged(_) => parts_unchanged(drafts, from, to)
        :not_told_apart => holder_count(drafts.old, drafts.old.passages[from].prose.key) > 1
          or holder_count(drafts.new, drafts.new.passages[to].prose.key) > 1
        :only_renamed => drafts.old.passages.map(passage => passage.prose.key).sorted()
          == drafts.new.passages.map(passage => passage.prose.key).sorted()
      }

      continue
    }

    text = report.text(revision, [])
    expect text == report.text(Revision(drafts, reversed), [])
    expect text.count("by hand") == by_hand.forward.size
    old_lines = text.lines().filter(line => not line.contains("in the new draft is unpaired"))
    for from, to in by_hand.forward {
      expect revision.new_place(from) == to and not parts_unchanged(drafts, from, to)
      expect old_lines.filter(line => line.starts_with("  \"p{from}\" "))
        == ["  \"p{from}\" is paired with \"p{to}\" by hand"]
    }
  }
}

test "naming pairs that are made anyway changes nothing but their lines in the report" (seed: u64) {
  var rng = random.new(seed)
  for _ in 0..20 {
    story = random_story(edit rng)
    drafts = Both { old: story, new: revised(edit rng, story) }
    unaided = Revision(drafts)
    var by_hand = Pairs()
    for from, to in unaided.matching.pairs.forward {
      if rng.below(3) == 0 { by_hand.add(Both { old: from, new: to }) }
    }

    aided = Revision(drafts, by_hand)
    recorded = [random_walk(edit rng, story).save(story)]
    may_bridge = rng.below(2) == 0
    expect readers.update_all(aided, recorded, may_bridge)
      == readers.update_all(unaided, recorded, may_bridge)
    expect other_lines(aided, by_hand) == other_lines(unaided, by_hand)
  }
}

// The report's lines, without those that say what became of the named passages.
fn other_lines(revision: Revision, by_hand: Pairs) -> List<Text> {
  text = report.text(revision, [])
  text.lines()
    .filter(
      line => line.contains("unpaired")
        or not by_hand.forward.any((from, _) => line.starts_with("  \"p{from}\" "))
    )
    .map(line => Text(line))
}
