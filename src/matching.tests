import random { Rng }
import ./helpers { paired, passage_of }
import ./models { model_has_evidence, model_likeness, model_weight }
import ./random_stories { random_story, revised, revision_of, shuffled }
import ./revision { Revision }
import ./story { Choice, Passage, Prose }

test "renamed and reordered passages are paired by their text" {
  old_draft = """
    :: A / The gate.
    :: B / The hall.
    :: C / The tower.
    """
  new_draft = """
    :: X / The gate.
    :: B / The tower.
    :: C / The / hall.
    """

  expect paired(old_draft, new_draft) == "A=X B=C C=B"
}

test "an edited passage is paired by its wording, with no help from links" {
  old_draft = """
    :: A / The gate.
    :: B / A walrus in a waistcoat is pouring the tea.
    :: C / Rain drums on the tin roof.
    """
  new_draft = """
    :: A / The gate.
    :: Y / Cold rain hammers on the tin roof.
    :: X / A walrus in a red waistcoat pours the tea.
    """

  expect paired(old_draft, new_draft) == "A=A B=X C=Y"
}

test "a faint likeness counts only with a shared neighbor" {
  old_draft = ":: A / Gate. / [[Enter -> B]] / :: B / Dust covers every portrait here."
  rewritten = ":: X / Each portrait wears thick dust."
  expect paired(old_draft, ":: A / Gate. / [[Go in -> X]] / {rewritten}") == "A=A B=X"
  expect paired(old_draft, ":: A / Gate. / {rewritten}") == "A=A"
}

test "passages that share no words are paired along the choices that lead to them" {
  old_draft = """
    :: A / One. / [[Left -> B]] / [[Right -> C]]
    :: B / Two. / [[On -> D]]
    :: C / Three.
    :: D / Four.
    """
  new_draft = """
    :: W / Un. / [[Right -> Y]] / [[Left -> X]]
    :: Z / Quatre.
    :: Y / Trois.
    :: X / Deux. / [[On -> Z]]
    """

  expect paired(old_draft, new_draft) == "A=W B=X C=Y D=Z"
}

test "a passage without words is known by a neighbor, even if its choice was reworded" {
  text = each("", "* * *")
  old_draft = ":: A / Gate. / [[B]] / :: B / {text} / :: C / Hall. / [[D]] / :: D / {text}"
  new_draft = ":: A / Gate. / [[X]] / :: X / {text} / :: C / Hall. / [[Y]] / :: Y / {text}"
  expect paired(old_draft, new_draft) == "A=A B=X C=C D=Y"
}

test "having no text isn't enough to be paired" {
  expect paired(":: A / Gate. / :: B", ":: A / Gate. / :: B") == "A=A"
  expect paired(":: A / Gate. / [[B]] / :: B", ":: A / Gate. / [[X]] / :: X / A well.") == "A=A"
}

test "a rewritten crossroads is known by its ways out" {
  roads = ":: N / Ice. / :: S / Sand. / :: E / Sea."
  old_draft = ":: A / Gate. / [[Walk -> B]] / :: B / Crossroads. / [[N]] / [[S]] / [[E]] / {roads}"
  new_draft = ":: A / Gate. / [[Ride -> X]] / :: X / A signpost. / [[N]] / [[S]] / [[E]] / {roads}"
  expect paired(old_draft, new_draft) == "A=A B=X N=N S=S E=E"
}

test "a new branch isn't paired with the one that it replaced" {
  old_draft = ":: A / Fork. / [[Swim -> B]] / :: B / Cold water. / [[On -> C]] / :: C / Camp."
  new_draft = ":: A / Fork. / [[Climb -> B]] / :: B / Sheer rock. / [[On -> C]] / :: C / Camp."
  expect paired(old_draft, new_draft) == "A=A C=C"
}

test "an inserted passage doesn't take the place of the edited one after it" {
  old_draft = ":: A / Gate. / [[On -> B]] / :: B / A walrus is pouring the tea."
  new_draft = """
    :: A / Gate. / [[On -> B]]
    :: B / Stairs creak. / [[Up -> X]]
    :: X / A walrus is spilling the tea.
    """

  expect paired(old_draft, new_draft) == "A=A B=X"
}

test "two equally good matches are both refused" {
  old_draft = ":: A / Gate. / :: B / The door is shut."
  new_draft = ":: A / Gate. / :: B / The door is red. / :: C / The door is blue."
  expect paired(old_draft, new_draft) == "A=A"
  expect paired(new_draft, old_draft) == "A=A"
}

test "a tie is settled once its other side is taken, however often that happens along a path" {
  corridor = """
    :: A / Gate. / [[Left -> B]] / [[Right -> C]]
    :: B / A long dark stone hall marked #1.
    :: C / A long dark stone hall marked #2. / [[Left -> D]] / [[Right -> E]]
    :: D / A long dark stone hall marked #3.
    :: E / A long dark stone hall marked #4. / [[Left -> F]] / [[Right -> G]]
    :: F / A long dark stone hall marked #5.
    :: G / A long dark stone hall marked #6.
    """

  revised = corridor.replace("#", "x").replace("Right", "Onward")
  expect paired(corridor, revised) == "A=A B=B C=C D=D E=E F=F G=G"
}

test "names and order have no say in the pairing" (seed: u64) {
  var rng = random.new(seed)
  story = random_story(edit rng)
  new_story = revised(edit rng, story)
  (old_shuffle, new_shuffle) = (shuffled(edit rng, story), shuffled(edit rng, new_story))

  plain = Revision(Both { old: story, new: new_story })
  mixed = Revision(Both { old: old_shuffle.story, new: new_shuffle.story })
  for place in 0..story.passages.size {
    expect mixed.new_place(old_shuffle.moved[place])
      == plain.new_place(place).map(partner => new_shuffle.moved[partner])
  }
}

// Two drafts with a misleading twin. One passage keeps its text and its ways in, while all but one
// of its ways out go to a copy of it. Each other text is kept, edited or replaced.
fn with_decoy(edit rng: Rng, shape: Story) -> Both<Story> {
  size = shape.passages.size
  decoy = rng.below(size)
  var earlier = copy shape.passages, later = copy shape.passages
  for place in 0..size {
    earlier[place].prose = Prose("room{place} old")
    later[place].prose = Prose(match rng.below(4) {
      0 => earlier[place].prose.spaced
      1 => "other{place}"
      else => "room{place} new"
    })
  }

  dig = Choice { label: "Dig", target: size }
  later[decoy] = Passage { ..earlier[decoy], choices: [dig] }
  later.push(passage_of("Pit", "Wolves."))
  later.push(Passage { ..earlier[decoy], name: "Copy" })
  earlier[decoy].choices.push(dig)
  earlier.push(passage_of("Pit", "Gold."))
  Both { old: Story { passages: earlier }, new: Story { passages: later } }
}

// A reader is moved by a pair, so none may rest on itself or on one that was withdrawn. Few stories
// have a pair withdrawn, so each run tries several.
test "every pair can be traced back to wording, the opening or a named pair" (seed: u64) {
  is_by_hand = each(false, true)
  var rng = random.new(seed)
  for _ in 0..20 {
    story = random_story(edit rng)
    drafts = if rng.below(4) > 0 {
      with_decoy(edit rng, story)
    } else {
      Both { old: story, new: revised(edit rng, story) }
    }

    matching = revision_of(edit rng, drafts, is_by_hand).matching
    pairs = matching.pairs

    var traced = copy matching.named
    for _ in 0..pairs.forward.size {
      for from, to in pairs.forward {
        if not traced.forward.has(from) and model_has_evidence(drafts, traced, from, to) {
          traced.add(Both { old: from, new: to })
        }
      }
    }

    expect traced.forward == pairs.forward
  }
}

fn model_score(drafts: Both<Story>, pairs: Pairs, from: Int, to: Int) -> Int {
  if pairs.forward.has(from) or pairs.backward.has(to) { return 0 }
  model_likeness(drafts, from, to) + 15 * model_weight(drafts, pairs, from, to)
}

// The story with texts that all differ, but fall into two groups that each read alike.
fn with_lookalikes(edit rng: Rng, story: Story, sign: Str) -> Story {
  Story {
    passages: story.passages.map(passage => {
      room = if rng.below(3) == 0 { "hall" } else { "cave" }
      passage_of(passage.name, "a long dark {room} marked {sign}{passage.name}", passage.choices)
    }),
  }
}

// The search skips a passage while it's blocked, and mustn't miss the moment that it no longer is.
test "no two passages are left unpaired that are clearly each other's best match" (seed: u64) {
  is_by_hand = each(false, true)
  var rng = random.new(seed)
  for _ in 0..20 {
    story = random_story(edit rng)
    new_story = revised(edit rng, revised(edit rng, story))
    drafts = Both {
      old: with_lookalikes(edit rng, story, "x"),
      new: with_lookalikes(edit rng, new_story, "y"),
    }

    pairs = revision_of(edit rng, drafts, is_by_hand).matching.pairs
    scores = List.filled_by(drafts.old.passages.size, from => {
      List.filled_by(drafts.new.passages.size, to => model_score(drafts, pairs, from, to))
    })

    for from, row in scores {
      for to, score in row {
        if score == 0 { continue }
        is_clear = row.count(other => other > score - 10) == 1
          and scores.count(other_row => other_row[to] > score - 10) == 1
        expect not (is_clear and model_has_evidence(drafts, pairs, from, to))
      }
    }
  }
}
