// How passages with identical text are paired.
import random { Rng }
import server/scenarios
import ./helpers { paired, passage_of }
import ./main { reported, run_on, with_tool }
import ./models { holder_count }
import ./random_stories { random_story, shuffled }
import ./revision { Revision }
import ./saves { Save }
import ./story { Choice, Passage, Prose }

test "twins with no links are left unpaired, even if their names are unchanged" {
  one = ":: A / The gate. / :: B / You die."
  two = "{one} / :: C / You die."
  expect paired(two, two) == "A=A"
  expect paired(one, two) == "A=A"
  expect paired(two, one) == "A=A"
}

test "twins are told apart by the choices that lead to them, and not by their names" {
  twins = ":: B / You die. / :: C / You die."
  old_draft = ":: A / Gate. / [[Jump -> B]] / [[Drink -> C]] / {twins}"
  new_draft = ":: A / Gate. / [[Jump -> C]] / [[Drink -> B]] / {twins}"
  expect paired(old_draft, new_draft) == "A=A B=C C=B"
}

test "twins are told apart by where they lead" {
  rest = ":: N / Ice. / :: S / Sand."
  old_draft = ":: A / Gate. / [[a -> B]] / [[b -> C]] / :: B / Fog. / [[N]] / :: C / Fog. / [[S]]"
  new_draft = ":: A / Gate. / [[c -> B]] / [[d -> C]] / :: B / Fog. / [[S]] / :: C / Fog. / [[N]]"
  expect paired("{old_draft} / {rest}", "{new_draft} / {rest}") == "A=A B=C C=B N=N S=S"
}

test "twins whose links are equally alike are left unpaired" {
  twins = ":: B / You die. / :: C / You die."
  old_draft = ":: A / Gate. / [[Jump -> B]] / [[Drink -> C]] / {twins}"
  new_draft = ":: A / Gate. / [[Leap -> B]] / [[Sip -> C]] / {twins}"
  expect paired(old_draft, new_draft) == "A=A"
}

test "the last twin isn't paired just because the others are taken" {
  twins = ":: B / You die. / :: C / You die."
  old_draft = ":: A / Gate. / [[Jump -> B]] / [[Drink -> C]] / {twins}"
  new_draft = ":: A / Gate. / [[Jump -> B]] / [[Sing -> C]] / {twins}"
  expect paired(old_draft, new_draft) == "A=A B=B"
}

test "a twin that was rewritten follows its links, and leaves the old text to the other" {
  gate = ":: A / Gate. / [[Jump -> B]] / [[Drink -> C]]"
  old_draft = "{gate} / :: B / You die. / :: C / You die."
  new_draft = "{gate} / :: B / A haystack! / :: C / You die."
  expect paired(old_draft, new_draft) == "A=A B=B C=C"
  expect paired(new_draft, old_draft) == "A=A B=B C=C"
}

const two_waiting = """
  :: A / Gate. / [[Left -> B]] / [[Right -> C]]
  :: C / To be continued.
  :: B / To be continued.
  """

const new_chapter = ":: B / Forest. / [[On -> D]] / :: D"

test "a copy that shares no link gives way only to the passage that the same choice leads to" {
  later = two_waiting.replace(":: B", new_chapter)
  expect paired(two_waiting, later) == "A=A C=C B=B"
  expect paired(two_waiting, later.replace("Left", "West")) == "A=A C=C"
}

test "a continued twin still has to be singled out by its links" {
  merged = ":: A / Gate. / [[Left -> B]] / [[Right -> B]] / {new_chapter} / To be continued."
  expect paired(two_waiting, merged) == "A=A"
}

test "a copy isn't passed over if it shares a link, even one that's found by links alone" {
  gate = ":: A / Gate. / [[Left -> B]] / [[Right -> C]] / [[Up -> E]] / :: C / Fog."
  old_draft = "{gate} / :: B / Fog. / [[Out -> E]] / :: E / Ice."
  new_draft = "{gate} / {new_chapter} / Fog. / [[Out -> E]] / :: E / Sand."
  expect paired(old_draft, new_draft) == "A=A C=C B=D E=E"
}

test "neither a text that appears once in each draft nor a mere likeness is passed over" {
  one = ":: A / Gate. / [[Left -> B]] / :: B / To be continued."
  expect paired(one, one.replace(":: B", new_chapter)) == "A=A B=D"
  expect paired(two_waiting, two_waiting.replace(":: B", "{new_chapter} / Still")) == "A=A C=C"
}

test "a twin is unpaired again if later pairs contradict its links" {
  // At first only the way in is known, and it favors B. The rewritten End then favors C as much.
  old_draft = """
    :: A / Gate. / [[In -> B]]
    :: B / Fog. / [[Out -> End]]
    :: End / The ship sails at dawn.
    """
  new_draft = """
    :: A / Gate. / [[In -> B]]
    :: B / Fog.
    :: C / Fog. / [[Out -> End]]
    :: End / The ship sails at noon.
    """

  expect paired(old_draft, new_draft) == "A=A End=End"
}

test "a pair that rested on a twin goes when the twin does, even if it has links of its own" {
  // Only the way in from B pairs Gold with Wolves, and then Vault with Den. E and F then favor C.
  old_draft = """
    :: A / Gate. / [[In -> B]]
    :: B / Fog. / [[Out -> E]] / [[Rail -> F]] / [[Dig -> Gold]]
    :: Gold / Gold! / [[On -> Vault]]
    :: Vault / Coins. / [[Back -> Gold]]
    :: E / The ship sails at dawn.
    :: F / The old train leaves at dawn.
    """
  new_draft = """
    :: A / Gate. / [[In -> B]]
    :: B / Fog. / [[Dig -> Wolves]]
    :: Wolves / Wolves! / [[On -> Den]]
    :: Den / Bones. / [[Back -> Wolves]]
    :: C / Fog. / [[Out -> E]] / [[Rail -> F]]
    :: E / The ship sails at noon.
    :: F / The old train leaves at noon.
    """

  expect paired(old_draft, new_draft) == "A=A B=C E=E F=F"
}

test "a maze of identical rooms is paired from its entrance" {
  maze = """
    :: A / Twisty. / [[N -> B]] / [[S -> C]]
    :: B / Twisty. / [[N -> D]] / [[S -> A]]
    :: C / Twisty. / [[N -> A]] / [[S -> D]]
    :: D / Twisty. / [[N -> D]]
    """

  expect paired(maze, maze) == "A=A B=B C=C D=D"
}

test "readers keep their place at endings that recur, when those are continued" with scenarios {
  gate = ":: Gate / Three doors. / [[Left -> A]] / [[Right -> B]] / [[Up -> C]]"
  earlier = "{gate} / :: A / To be continued. / :: B / To be continued. / :: C / More soon."
  later = """
    {gate}
    :: A / A forest. / [[On -> A2]]
    :: A2 / To be continued.
    :: B / To be continued.
    :: C / A tower. / [[Climb -> C1]] / [[Knock -> C2]]
    :: C1 / More soon.
    :: C2 / More soon.
    """

  recorded = [
    Save { reader: "Ann", path: ["Left"] },
    Save { reader: "Bo", path: ["Right"] },
    Save { reader: "Cy", path: ["Up"] },
  ]

  report_text = """
    Passages: 4 in the old draft, 7 in the new, 4 paired
      "A" was rewritten (0% alike)
      "C" was rewritten (0% alike)
      "A2" in the new draft is unpaired: its text recurs, and its links don't single it out
      "C1" in the new draft is unpaired: its text recurs, and its links don't single it out
      "C2" in the new draft is unpaired: its text recurs, and its links don't single it out

    Paths: 3 whole, 0 broken
      "Ann" is at "A"
      "Bo" is at "B"
      "Cy" is at "C"
    """

  options = each("", "--bridge")
  with_tool(() => {
    expect run_on(earlier, later, recorded, options) == reported(0, report_text)
  })
}

// README.md gives this as a limit.
test "a passage inserted before a twin passes for its rewrite, and the pairs slip by one"
    with scenarios {
  earlier = """
    :: Gate / Two doors. / [[Left -> A]] / [[Right -> B]]
    :: A / A dark hall. / [[On -> A2]]
    :: B / A dark hall. / [[On -> B2]]
    :: A2 / You die.
    :: B2 / You die.
    """

  later =
    earlier.replace("Left -> A", "Left -> Storm") + " / :: Storm / Wind roars past. / [[On -> A]]"
  recorded = [Save { reader: "Ann", path: ["Left", "On"] }]
  report_text = """
    Passages: 5 in the old draft, 6 in the new, 5 paired
      "A" is now "Storm" and was rewritten (0% alike)
      "A2" is now "A" and was rewritten (0% alike)
      "A2" in the new draft is unpaired: its text recurs, and its links don't single it out

    Paths: 1 whole, 0 broken
      "Ann" is at "A"
    """

  with_tool(() => {
    expect run_on(earlier, later, recorded) == reported(0, report_text)
  })
}

// Two of these share a word, so each is something like the other.
const endings: List<Text> = ["To be continued.", "More to come.", "* * *"]

// The story with texts that all differ, and with some new choices that lead to one ending each.
fn with_endings(edit rng: Rng, story: Story) -> Story {
  var passages =
    story.passages.map(passage => passage_of(passage.name, passage.name, passage.choices))

  for _ in 0..=rng.below(5) {
    add_ending(edit passages, rng.below(story.passages.size), endings[rng.below(endings.size)])
  }

  Story { passages }
}

fn add_ending(edit passages: List<Passage>, from: Int, prose: Str) {
  name = "p{passages.size}"
  passages[from].choices.push(Choice { label: "To {name}", target: passages.size })
  passages.push(passage_of(name, prose))
}

// Writes a chapter in place of some endings, and ends it the same way, so that its text recurs.
fn continued(edit rng: Rng, story: Story) -> Story {
  var passages = copy story.passages
  for place, passage in story.passages {
    if not endings.has(passage.prose.spaced) or rng.below(3) == 0 { continue }
    passages[place].prose = Prose("chapter{place}")
    fewest = if holder_count(story, passage.prose.key) > 1 { 1 } else { 2 }
    for _ in 0..fewest + rng.below(2) { add_ending(edit passages, place, passage.prose.spaced) }
  }

  Story { passages }
}

test "continuing endings that recur, or taking that back, moves no passage" (seed: u64) {
  var rng = random.new(seed)
  for _ in 0..20 {
    story = with_endings(edit rng, random_story(edit rng))
    shuffle = shuffled(edit rng, continued(edit rng, story))
    onward = Revision(Both { old: story, new: shuffle.story })
    back = Revision(Both { old: shuffle.story, new: story })
    for place in 0..story.passages.size {
      expect onward.new_place(place) == shuffle.moved[place]
      expect back.new_place(shuffle.moved[place]) == place
    }
  }
}
