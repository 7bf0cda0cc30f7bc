import random
import server/scenarios
import ./helpers { drafts_of }
import ./main { reported, run_on, with_tool }
import ./models { holder_count }
import ./random_stories { random_story, revised }

// The report's lines, for one reader with this path.
fn report_on(old_source: Str, new_source: Str, path: List<Text>) -> List<Text> {
  revision = Revision(drafts_of(old_source, new_source))
  report = text(revision, readers.update_all(revision, [Save { reader: "ann", path }]))
  report.lines().map(line => Text(line))
}

const gate = ":: A / Gate. / [[Go -> B]] sets in / :: B / The hall is dark."

test "renames, rewrites, reworded choices and changed flags are listed" {
  revised = ":: A / Gate. / [[GO! -> X]] sets warm / :: X / The hall is lit."
  expect report_on(gate, revised, ["Go"]) == [
    "Passages: 2 in the old draft, 2 in the new, 2 paired",
    `  in "A", the choice "Go" is now "GO!"`,
    `  "B" is now "X" and was rewritten (75% alike)`,
    "",
    "Paths: 1 whole, 0 broken",
    `  "ann" is at "X"`,
    `    flags lost: "in"`,
    `    flags gained: "warm"`,
  ]
}

test "the author is told where a path stops, and which twins were left unpaired" {
  copied = ":: A / Gate. / [[B]] / [[C]] / :: B / The hall is dark. / :: C / The hall is dark."
  expect report_on(gate, copied, ["Go"]) == [
    "Passages: 2 in the old draft, 3 in the new, 1 paired",
    `  "B" in the old draft is unpaired: its text recurs, and its links don't single it out`,
    `  "B" in the new draft is unpaired: its text recurs, and its links don't single it out`,
    `  "C" in the new draft is unpaired: its text recurs, and its links don't single it out`,
    "",
    "Paths: 0 whole, 1 broken",
    `  "ann" stops at "A", after 0 of 1 choice (was at "B")`,
    `    the choice "Go" led to "B", which is unpaired`,
    `    flags lost: "in"`,
  ]
}

test "a passage without text isn't said to recur if each draft has only one" {
  story = ":: A / Gate. / :: B"
  expect report_on(story, story, []).filter(line => line.contains("unpaired"))
    == [`  "B" in the old draft is unpaired`, `  "B" in the new draft is unpaired`]
}

test "a text is said to recur only if both drafts have it, and one has it twice" with scenarios {
  opening = ":: Gate / The gate stands open."
  earlier = "{opening} / :: Fog 1 / Fog. / :: Fog 2 / Fog. / :: Blank / :: Rain / Rain."
  later = "{opening} / :: Blank / :: Rain 1 / Rain. / :: Rain 2 / Rain."
  report_text = """
    Passages: 5 in the old draft, 4 in the new, 1 paired
      "Fog 1" in the old draft is unpaired
      "Fog 2" in the old draft is unpaired
      "Blank" in the old draft is unpaired
      "Rain" in the old draft is unpaired: its text recurs, and its links don't single it out
      "Blank" in the new draft is unpaired
      "Rain 1" in the new draft is unpaired: its text recurs, and its links don't single it out
      "Rain 2" in the new draft is unpaired: its text recurs, and its links don't single it out

    Paths: 1 whole, 0 broken
      "Ann" is at "Gate"
    """

  with_tool(() => {
    expect run_on(earlier, later, [Save { reader: "Ann", path: [] }]) == reported(0, report_text)
  })
}

test "each kind of break is explained" {
  (from, to, reason) = each(
    ("[[Go -> B]] sets in", "", `the choice "Go", which led to "B", has no match in the new draft`),
    ("-> B", "-> A", `the choice "Go" led to "B", and now leads to another passage, "A"`),
    ("sets in", "needs key", `the choice "Go" now needs the flag "key"`),
    (":: A", ":: P / Once. / [[A]] / :: A", `the story no longer opens with the old draft's "A"`),
  )

  expect report_on(gate, gate.replace(from, to), ["Go"]).has("    {reason}")
}

test "a choice isn't blamed for a flag that changed earlier on the path" {
  locked = "{gate} / [[Up -> C]] needs in; unless hurt / :: C / The roof."
  (from, to, reason) = each(
    ("sets in", "", `still needs the flag "in", which this path no longer sets`),
    ("sets in", "sets in, hurt", `is closed by the flag "hurt", which this path now sets`),
    ("needs in", "needs in, rope", `now needs the flag "rope"`),
    ("needs in; unless hurt", "unless in", `now is closed by the flag "in"`),
  )

  expect report_on(locked, locked.replace(from, to), ["Go", "Up"])
    .has(`    the choice "Up" ` + reason)
}

test "a name can't drive the terminal" {
  expect quoted("a\u{1b}[2J\n") == "\"a\u{fffd}[2J\u{fffd}\""
}

test "all that the report says of unpaired passages is true" (seed: u64) {
  var rng = random.new(seed)
  story = random_story(edit rng)
  drafts = Both { old: story, new: revised(edit rng, story) }
  revision = Revision(drafts)
  text = text(revision, [])
  for side in Side.all {
    for place, passage in drafts.on(side).passages {
      line = "\"{passage.name}\" in the {side.name} draft is unpaired"
      expect text.contains(line) == (revision.matching.pairs.partner(side, place) is none)
      if text.contains("{line}: its text recurs") {
        expect Side.all.any(holder => holder_count(drafts.on(holder), passage.prose.key) > 1)
      }
    }
  }
}
