import random { Rng }
import server/scenarios
import ./helpers { ann_spared, king_draft, with_line_breaks }
import ./main { refused, reported, run_on, with_tool }
import ./random_stories { random_story, shuffled, written }

const sample = """
  :: Gate
  The gate
    stands   open.

  [[Take the lamp -> Great Hall]] needs key; unless hurt; sets lamp, warm
  Nobody is here.
  [[Gate]]

  :: Great Hall
  """

test "a draft has passages, choices and flags" {
  lamp = Choice {
    label: "Take the lamp",
    target: 1,
    needs: ["key"],
    unless: ["hurt"],
    sets: ["lamp", "warm"],
  }

  passages = parse(sample).passages
  expect passages.map(passage => passage.name) == ["Gate", "Great Hall"]
  expect passages.map(passage => passage.prose.key) == ["Thegatestandsopen.Nobodyishere.", ""]
  expect passages.map(passage => passage.prose.spaced)
    == ["The gate stands open. Nobody is here.", ""]
  expect passages[0].choices == [lamp, Choice { label: "Gate", target: 0 }]
  expect passages[1].choices.is_empty()
}

test "an editor's line endings, byte-order mark and way of writing accents don't matter" {
  expect parse("\u{feff}" + sample.replace("\n", "\r\n")) == parse(sample)
  expect parse(":: A\ncafe\u{301}") == parse(":: A\ncaf\u{e9}")
  expect parse(":: A\ncafe\n\u{301}").passages[0].prose.key == "caf\u{e9}"
}

test "a name, a label or a flag is the same however its accents are encoded" {
  template = with_line_breaks(":: 1 / [[2 -> 1]] needs 3; unless 4; sets 5 / [[1]] sets 4")
  digit = each("1", "2", "3", "4", "5")
  (before, some(after)) = template.cut_text(digit) else panic("the template has each digit")
  mixed = "{before}e\u{301}{after.replace(digit, "\u{e9}")}"
  expect parse(mixed) == parse(template.replace(digit, "\u{e9}"))
}

test "a mistake is reported with its line" {
  expect parse("\n") fails Error { line_number: 1, problem: :no_passages }
  expect parse("\nOnce\n:: A") fails Error { line_number: 2, problem: :outside_passage }
  expect parse(":: A\n::") fails Error { line_number: 2, problem: :no_name }
  expect parse(":: A\n:: B\n:: A") fails Error { line_number: 3, problem: :repeated_name }
  expect parse(":: A\n[[B]]") fails Error { line_number: 2, problem: :unknown_target }
  expect parse(":: A\n[[A]]\n[[A -> A]]") fails Error { line_number: 3, problem: :repeated_label }
}

test "a misplaced choice is never taken for prose" {
  line = each("Go [[A]]", "[[A", "[[ -> A]]", "[[A]] [[Stay -> A]]")
  expect parse(":: A\n{line}") fails Error { line_number: 2, problem: :bad_choice }
}

test "mistyped flags are refused" {
  flags = each("set a", "sets", "sets a,", "sets a b", "needs a sets b", "and then")
  expect parse(":: A\n[[A]] {flags}") fails Error { line_number: 2, problem: :bad_flags }
}

test "a damaged draft is read, or refused at one of its lines" (position: u16, insert: Text) {
  at = Int(position) % sample.size
  damaged = "{sample.first_bytes(at)}{insert}{sample.last_bytes(sample.size - at - 1)}"
  _ = parse(damaged) catch e {
    lone_crs = damaged.count("\r") - damaged.count("\r\n")
    expect 1 <= e.line_number <= damaged.lines().size + lone_crs
    return
  }
}

const ann_at_dawn = "Paths: 1 whole, 0 broken\n  \"Ann\" is at \"Dawn\""

test "a choice can lead to the first passage of a joined chapter" with scenarios {
  joined = king_draft.replace("\n", "\r\n").replace("::", "\u{feff}::")
  with_tool(() => {
    expect run_on(king_draft, joined, [ann_spared()])
      == reported(0, "Passages: 2 in the old draft, 2 in the new, 2 paired\n\n{ann_at_dawn}")
  })
}

test "a joined chapter isn't added to the passage before it" with scenarios {
  joined = "{king_draft}\u{feff}:: Appendix\nA list of kings.\n\u{feff}[[Back -> Hall]]\n"
  passages = """
    Passages: 2 in the old draft, 3 in the new, 2 paired
      "Appendix" in the new draft is unpaired
    """

  with_tool(() => {
    expect run_on(king_draft, joined, [ann_spared()]) == reported(0, "{passages}\n\n{ann_at_dawn}")
  })
}

test "a draft whose lines end in CR alone keeps its readers" with scenarios {
  with_tool(() => {
    expect run_on(king_draft, king_draft.replace("\n", "\r"), [ann_spared()])
      == reported(0, "Passages: 2 in the old draft, 2 in the new, 2 paired\n\n{ann_at_dawn}")
  })
}

test "each kind of line end counts as one in the line number of an error" with scenarios {
  mixed = ":: Hall\r\nThe king kneels\rbefore you.\n\r[[Spare the king -> Dusk]] sets merciful\r"
    + ":: Dawn\rThe sun comes up over the city.\r"
  with_tool(() => {
    expect run_on(king_draft, mixed, [ann_spared()])
      == refused("new:5: this choice leads to a passage that doesn't exist")
  })
}

// Every proof starts from the story as it was read, so none would notice a choice or a flag that
// was lost.
test "a story that's written out reads back the same" (seed: u64) {
  var rng = random.new(seed)
  story = random_story(edit rng)
  mixed = shuffled(edit rng, story).story
  expect parse(written(mixed)) == mixed
}

// These lines as editors might save them. A chapter that's empty leaves a second byte-order mark.
fn as_saved(edit rng: Rng, lines: [Text]) -> Text {
  var source = ""
  for line in lines {
    source.add("\u{feff}".repeat(rng.below(3)) + line)

    // Straight after a CR, an LF would be part of that line's end.
    ends = ["\r", "\r\n", "\n"]
    source.add(ends[rng.below(if source.ends_with("\r") { 2 } else { 3 })])
  }

  source
}

// The story's lines, with some indented, and blank ones among them.
fn random_lines(edit rng: Rng, story: Story) -> List<Text> {
  var lines = List<Text>()
  for line in written(story).lines() {
    lines.grow_by(rng.below(3), "")
    lines.push(" ".repeat(rng.below(2)) + line)
  }

  lines
}

test "a draft reads the same however its lines were saved, and so do its errors" (seed: u64) {
  var rng = random.new(seed)
  story = random_story(edit rng)
  var lines = random_lines(edit rng, story)
  expect parse(as_saved(edit rng, lines)) == story

  at = rng.below(lines.size + 1)
  lines.insert(at, "::")
  expect parse(as_saved(edit rng, lines)) fails draft.Error {
    line_number: at + 1,
    problem: :no_name,
  }
}
