import random { Rng }
import server/scenarios { read_file, run_command, write_file }
import ./helpers {
  ann_climbed, ann_spared, drafts_of, farm_draft, king_draft, pairs_of, passage_of,
}
import ./main { reported, run_on, with_tool }
import ./saves { Save, SaveFile }

// Pairs two lists of choices. B and C are in both drafts, and Other is a different passage in each.
fn matched(old_choices: Str, new_choices: Str) -> Text {
  rest = ":: B / :: C / :: Other"
  drafts = drafts_of(":: A / {old_choices} / {rest}", ":: A / {new_choices} / {rest}")
  pairs = pairs_of([(0, 0), (1, 1), (2, 2)])
  labels = pair_choices(Both { old: drafts.old.passages[0], new: drafts.new.passages[0] }, pairs)
  labels.map((from, to) => "{from}={to}").sorted().join(" ")
}

test "a choice keeps its label, wherever it now leads and whatever it sets" {
  expect matched("[[Spare -> B]] / [[Kill -> C]]", "[[Kill -> B]] / [[Spare -> C]] sets mercy")
    == "Kill=Kill Spare=Spare"
}

test "a label's case and punctuation may change" {
  expect matched("[[yes -> B]] / [[no -> B]]", "[[No! -> B]] / [[Yes. -> B]]") == "no=No! yes=Yes."
  expect matched("[[spare -> B]]", "[[Kill -> B]] / [[Spare -> C]]") == "spare=Spare"
}

test "even the only choice between two passages must keep its target and flags to be reworded" {
  lamp = "[[Lamp -> B]] sets lamp, warm"
  expect matched(lamp, "[[Lantern -> B]] sets warm, lamp, warm") == "Lamp=Lantern"
  expect matched(lamp, "[[Lantern -> B]] sets lantern") == ""
  expect matched(lamp, "[[Lantern -> B]] sets lamp") == ""
  expect matched(lamp, "[[Lantern -> B]] sets lamp, warm, lit") == ""
  expect matched(lamp, "[[Lantern -> B]]") == ""
  expect matched("[[Lamp -> B]]", "[[Lantern -> C]]") == ""
  expect matched("[[Lamp -> Other]]", "[[Lantern -> Other]]") == ""
}

test "labels with the same words are told apart by their targets, and may set other flags" {
  expect matched(
    "[[Yes. -> B]] sets sure / [[Yes? -> C]]",
    "[[YES?? -> C]] sets unsure / [[YES! -> B]]",
  ) == "Yes.=YES! Yes?=YES??"
}

test "reworded choices to the same passage are told apart by the flags that they set" {
  expect matched(
    "[[Sword -> B]] sets armed, bold / [[Shield -> B]] sets safe",
    "[[Buckler -> B]] sets safe / [[Blade -> B]] sets bold, armed",
  ) == "Shield=Buckler Sword=Blade"

  expect matched("[[Nod -> B]] / [[Frown -> B]]", "[[Agree -> B]] / [[Object -> B]]") == ""
}

test "a removed choice doesn't become another that leads to the same passage" {
  both = "[[Sword -> B]] sets sword / [[Shield -> B]] sets shield"
  expect matched(both, "[[Shield -> B]] sets shield") == "Shield=Shield"
  expect matched(both, "[[Shield -> B]] sets shield / [[Bow -> B]] sets bow") == "Shield=Shield"
}

test "two labels aren't the same just because neither has words" {
  expect matched("[[← -> B]]", "[[Left -> B]] / [[★ -> C]]") == "←=Left"
}

test "two labels aren't the same if they differ in a symbol, or in a word that's repeated" {
  (label, other) =
    each(("Give 👍", "Give 👎"), ("Dial 1-1-2", "Dial 1-2-2"), ("⬅\u{fe0f}", "➡\u{fe0f}"))

  expect matched("[[{label} -> B]] sets kind", "[[{other} -> B]] / [[Help -> B]] sets kind")
    == "{label}=Help"
}

test "a reader who spared the king isn't recorded as killing him" with scenarios {
  revised = king_draft.replace("Spare", "Kill").replace("merciful", "regicide")
  report_text = """
    Passages: 2 in the old draft, 2 in the new, 2 paired

    Paths: 1 whole, 1 broken
      "Ann" stops at "Hall", after 0 of 1 choice (was at "Dawn")
        the choice "Spare the king", which led to "Dawn", has no match in the new draft
        flags lost: "merciful"
      "Bo" is at "Hall"
    """

  with_tool(() => {
    expect run_on(king_draft, revised, [ann_spared(), Save { reader: "Bo", path: [] }])
      == reported(1, report_text)
  })
}

test "a choice that set no flags isn't replaced by one that does" with scenarios {
  revised = farm_draft.replace("[[Walk on -> Stair]]", "[[Steal a goose -> Stair]] sets thief")
  bo = Save { reader: "Bo", path: ["Take the lamp"] }
  report_text = """
    Passages: 4 in the old draft, 4 in the new, 4 paired

    Paths: 1 whole, 1 broken
      "Ann" stops at "Yard", after 1 of 3 choices (was at "Roof")
        the choice "Walk on", which led to "Stair", has no match in the new draft
        flags lost: "tired"
      "Bo" is at "Yard"
    """

  with_tool(() => {
    expect run_on(farm_draft, revised, [ann_climbed(), bo]) == reported(1, report_text)
  })
}

test "a choice may change either its words or its flags" with scenarios {
  revised = farm_draft
    .replace(
      "Take the lamp -> Yard]] sets lamp, warm",
      "Pick up the lantern -> Yard]] sets warm, lamp",
    )
    .replace("Walk on -> Stair]]", "Walk on -> Stair]] sets muddy")
    .replace("Climb -> Roof]] sets tired", "CLIMB! -> Roof]] sets brave")
  report_text = """
    Passages: 4 in the old draft, 4 in the new, 4 paired
      in "Gate", the choice "Take the lamp" is now "Pick up the lantern"
      in "Stair", the choice "Climb" is now "CLIMB!"

    Paths: 1 whole, 0 broken
      "Ann" is at "Roof"
        flags lost: "tired"
        flags gained: "brave", "muddy"
    """

  with_tool(() => {
    expect run_on(farm_draft, revised, [ann_climbed()]) == reported(0, report_text)
  })
}

test "a label and its flags can both be changed in two revisions, in either order" with scenarios {
  (label, flag) = each(("Pardon", "merciful"), ("Spare", "kind"))
  with_tool(() => {
    write_file("first", king_draft)
    write_file("second", king_draft.replace("Spare", label).replace("merciful", flag))
    write_file("third", king_draft.replace("Spare", "Pardon").replace("merciful", "kind"))
    write_file("saves", saves.encode(SaveFile { saves: [ann_spared()] }))
    expect run_command("first third saves").exit_code == 1

    expect run_command("first second saves --out halfway").exit_code == 0
    expect run_command("second third halfway --out out").exit_code == 0
    expect saves.decode(read_file("out") else "").saves
      == [Save { reader: "Ann", path: ["Pardon the king"], passage: "Dawn", flags: ["kind"] }]
  })
}

// Each label that a random choice may have, and what it says without case and punctuation.
const sayings: List<(Text, Text)> = [
  ("Go on", "go on"),
  ("go on!", "go on"),
  ("GO, ON", "go on"),
  ("Wait", "wait"),
  ("wait…", "wait"),
  ("Run", "run"),
  ("←", "←"),
  ("★", "★"),
]

fn random_choices(edit rng: Rng) -> List<Choice> {
  flag_lists: List<List<Text>> = [[], ["a"], ["a", "a"], ["a", "b"], ["b", "a"]]
  var choices = List<Choice>()
  for (label, _) in sayings {
    if rng.below(3) > 0 { continue }
    choices.push(Choice { label, target: rng.below(3), sets: flag_lists[rng.below(5)] })
  }

  rng.shuffle(edit choices)
  choices
}

// A plain model of the four rules in NOTES.md, which shares no code with the program. Passages 0
// and 1 have swapped places, and passage 2 has no partner.
type Rule = same_label | same_words | same_effect | only_way

fn Rule.fits(self, choices: Both<List<Choice>>, from: Choice, to: Choice) -> Bool {
  saying = Map.of_pairs(sayings)
  has_same_target = from.target < 2 and to.target == 1 - from.target
  match self {
    :same_label => from.label == to.label
    :same_words => saying.get(from.label) == saying.get(to.label)
    :same_effect => has_same_target and Set.of(from.sets) == Set.of(to.sets)
    :only_way => has_same_target
      and saying.get(from.label) == saying.get(to.label)
      and choices.old.count(other => other.target == from.target) == 1
      and choices.new.count(other => other.target == to.target) == 1
  }
}

fn model_labels(choices: Both<List<Choice>>) -> Map<Text, Text> {
  var labels = Map<Text, Text>()
  for rule in Rule.all {
    olds = choices.old.filter(choice => not labels.has(choice.label))
    news = choices.new.filter(choice => not labels.values().has(choice.label))
    for from in olds {
      [to] = news.filter(to => rule.fits(choices, from, to)) else continue
      if olds.count(rival => rule.fits(choices, rival, to)) == 1 { labels[from.label] = to.label }
    }
  }

  labels
}

test "random choices are matched as a plain model matches them" (seed: u64) {
  var rng = random.new(seed)
  pairs = pairs_of([(0, 1), (1, 0)])
  choices = Both { old: random_choices(edit rng), new: random_choices(edit rng) }
  earlier = passage_of("A", "", choices.old)
  later = passage_of("A", "", choices.new)
  expect pair_choices(Both { old: earlier, new: later }, pairs) == model_labels(choices)
}

// The things that a label may say. No two are the same, and the last three are single emoji.
const parts: List<Text> = ["go", "left", "1", "東", "←", "$", "⬅\u{fe0f}", "‼\u{fe0f}", "⁉\u{fe0f}"]

// A label that says these parts, in any case and with any punctuation.
fn random_label(edit rng: Rng, said: [Text]) -> Text {
  gaps = [" ", ", ", "-", "… ", "! ", "。"]
  said
    .map(part => (if rng.below(2) == 0 { part.upper_ascii() } else { part }) + gaps[rng.below(6)])
    .join("")
}

test "a label is matched by its wording exactly when it says the same" (seed: u64) {
  var rng = random.new(seed)
  said = List.filled_by(1 + rng.below(4), _ => parts[rng.below(parts.size)])
  var now_said = copy said
  at = rng.below(said.size)
  match rng.below(4) {
    0 => now_said[at] = parts[rng.below(parts.size)]
    1 => now_said.insert(at, said[at])
    2 => rng.shuffle(edit now_said)
    else => {}
  }

  // No passages are paired, so only the labels can match.
  passages = [said, now_said].map(label_parts => {
    passage_of("A", "", [Choice { label: random_label(edit rng, label_parts), target: 0 }])
  })

  labels = pair_choices(Both { old: passages[0], new: passages[1] }, Pairs())
  expect labels.is_empty() == (said != now_said)
}
