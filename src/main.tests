// These tests run the real main on a simulated machine.
import unicode
import server/scenarios {
  CommandResult, check_all_or_nothing, check_concurrent, read_file, run_command, write_file,
}
import ./helpers { ann_climbed, ann_spared, farm_draft, king_draft, with_line_breaks }
import ./saves { Save }

const first_draft = ":: Gate\nThe gate.\n[[Enter -> Hall]] sets inside\n:: Hall\nThe hall.\n"
const renamed_draft = ":: Gate\nThe gate.\n[[Enter -> Foyer]] sets warm\n:: Foyer\nThe hall.\n"
const recorded_saves = `{"saves": [{"reader": "ann", "path": ["Enter"]}]}`

pub fn with_tool(scene: fn()) {
  scenarios.run(
    main,
    autostart: false,
    files: [
      ("old", first_draft),
      ("new", renamed_draft),
      ("cut", ":: Gate\nThe gate.\n"),
      ("saves", recorded_saves),
    ],
    scene,
  )
}

pub fn refused(message: Str) -> CommandResult {
  CommandResult { exit_code: 2, stderr: "bookmarks: {message}\n" }
}

test "it writes the updated saves, and prints the report" with scenarios {
  report_text = """
    Passages: 2 in the old draft, 2 in the new, 2 paired
      "Hall" is now "Foyer"

    Paths: 1 whole, 0 broken
      "ann" is at "Foyer"
        flags lost: "inside"
        flags gained: "warm"

    """

  with_tool(() => {
    expect run_command("old new saves --out out") == CommandResult { stdout: report_text }
    expect (read_file("out") else "").words().list().join("")
      == `{"saves":[{"reader":"ann","path":["Enter"],"passage":"Foyer","flags":["warm"]}]}`
    expect run_command("old new saves") == CommandResult {
      stdout: report_text + "\nNo saves were written. To write them, add --out FILE.\n",
    }
  })
}

test "a broken path is saved at its last valid passage, and the exit code is 1" with scenarios {
  with_tool(() => {
    expect run_command("old cut saves --out out").exit_code == 1
    expect (read_file("out") else "").words().list().join("")
      == `{"saves":[{"reader":"ann","path":[],"passage":"Gate","flags":[]}]}`
  })
}

test "every save is written and reported, in order, whether or not it's broken" with scenarios {
  with_tool(() => {
    bo = Save { reader: "bo", path: [] }
    recorded = SaveFile { saves: [bo, Save { reader: "ann", path: ["Enter"] }, bo] }
    write_file("several", saves.encode(recorded))

    ran = run_command("old cut several --out out")
    expect ran.exit_code == 1
    expect ran.stdout.lines().filter(line => line.contains(` at "Gate"`)) == [
      `  "bo" is at "Gate"`,
      `  "ann" stops at "Gate", after 0 of 1 choice (was at "Hall")`,
      `  "bo" is at "Gate"`,
    ]

    at_gate = Save { reader: "bo", path: [], passage: "Gate", flags: [] }
    expect saves.decode(read_file("out") else "").saves
      == [at_gate, Save { ..at_gate, reader: "ann" }, at_gate]
  })
}

test "updated saves go on to the next draft, but not through the same revision twice"
    with scenarios {
  with_tool(() => {
    expect run_command("old new saves --out out").exit_code == 0
    expect run_command("new old out --out back").exit_code == 0
    expect run_command("old new out --out again") == refused(
      `save 1 ("ann") doesn't fit the old draft: its path ends at "Hall", not at its passage`
    )
    expect read_file("again") is none
  })
}

test "a save is carried through two revisions, and the recorded one is kept" with scenarios {
  first = """
    :: Gate / The gate stands open. / [[Enter -> Hall]] sets inside
    :: Hall / Portraits line the walls.
    """

  second = first.replace("Enter", "Go in").replace("Hall", "Foyer")
  third = second.replace("Foyer", "Lobby").replace("inside", "warm")
  recorded = [Save { reader: "Ann", path: ["Enter"] }]
  first_report = """
    Passages: 2 in the old draft, 2 in the new, 2 paired
      in "Gate", the choice "Enter" is now "Go in"
      "Hall" is now "Foyer"

    Paths: 1 whole, 0 broken
      "Ann" is at "Foyer"

    """

  second_report = """
    Passages: 2 in the old draft, 2 in the new, 2 paired
      "Foyer" is now "Lobby"

    Paths: 1 whole, 0 broken
      "Ann" is at "Lobby"
        flags lost: "inside"
        flags gained: "warm"
    """

  with_tool(() => {
    expect run_on(first, second, recorded, "--out updated")
      == CommandResult { stdout: first_report }
    expect saves.decode(read_file("updated") else "").saves
      == [Save { reader: "Ann", path: ["Go in"], passage: "Foyer", flags: ["inside"] }]

    write_file("third", with_line_breaks(third))
    expect run_command("new third updated") == reported(0, second_report)

    expect run_command("old new saves --out ./saves")
      == refused("--out would overwrite the input saves")
    expect saves.decode(read_file("saves") else "").saves == recorded
  })
}

test "it doesn't matter how each file encodes its accents" with scenarios {
  story = ":: Rue\n[[Thé -> Café]] sets réveillé\n[[Apéro -> Café]]\n:: Café\nUne table.\n"
  recorded = SaveFile {
    saves: [Save { reader: "ann", path: ["Thé"], passage: "Café", flags: ["réveillé"] }],
  }

  decomposed = each("old", "new", "saves")
  with_tool(() => {
    for (name, text) in [("old", Text(story)), ("new", story), ("saves", saves.encode(recorded))] {
      write_file(name, if name == decomposed { unicode.nfd(text) } else { text })
    }

    ran = run_command("old new saves --out out")
    expect ran.stdout.lines() == [
      "Passages: 2 in the old draft, 2 in the new, 2 paired",
      "",
      "Paths: 1 whole, 0 broken",
      `  "ann" is at "Café"`,
    ]

    expect saves.decode(read_file("out") else "") == recorded
  })
}

test "an input is never overwritten" with scenarios {
  input = each("old", "new", "saves")
  with_tool(() => {
    contents = read_file(input)
    expect run_command("old new saves --out ./{input}")
      == refused("--out would overwrite the input {input}")
    expect read_file(input) == contents
  })
}

test "bad input is explained, and nothing is written" with scenarios {
  with_tool(() => {
    write_file("typo", ":: Gate\n[[Hal]]\n")
    write_file("pathless", `{"saves": [{"reader": "ann"}]}`)
    write_file("flagless", `{"saves": [{"reader": "ann", "path": ["Enter"], "flags": []}]}`)
    expect run_command("old new --out out").exit_code == 2
    expect run_command("old new flagless --out out") == refused(
      `save 1 ("ann") doesn't fit the old draft: its flags aren't the ones that its path sets`
    )
    expect run_command("old nope saves --out out") == refused("nope: no such file or folder")
    expect run_command("old typo saves --out out")
      == refused("typo:2: this choice leads to a passage that doesn't exist")
    expect run_command("old new pathless --out out")
      == refused(`pathless: "saves[0].path": is needed`)
    expect run_command("cut new saves --out out") == refused(
      `save 1 ("ann") doesn't fit the old draft: choice 1, "Enter", isn't offered at "Gate"`
    )
    expect read_file("out") is none
  })
}

test "a name that was cut in the middle of an emoji is refused, and not changed" with scenarios {
  cut = `{"saves": [{"reader": "Zo\ud83d", "path": []}, {"reader": "Zo\ud83e", "path": ["Enter"]}]}`
  with_tool(() => {
    write_file("saves", cut)
    expect run_command("old new saves --out out")
      == refused(`saves: "saves[0].reader": has half of a surrogate pair`)
    expect read_file("out") is none

    write_file("saves", cut.replace(`", "path`, `\ude00", "path`))
    expect run_command("old new saves --out out").exit_code == 0
    expect saves.decode(read_file("out") else "").saves.map(save => save.reader)
      == ["Zo\u{1f600}", "Zo\u{1fa00}"]
  })
}

test "a field that the saves don't define is named, with where it is" with scenarios {
  (from, to, place) = each(
    (`]}]`, `], "note": "x"}]`, "saves[0].note"),
    (`}]`, `}, {"メモ": null, "reader": "bo", "path": []}]`, "saves[1].メモ"),
    (`}]`, `}], "version": 2`, "version"),
  )

  with_tool(() => {
    write_file("saves", recorded_saves.replace(from, to))
    ran = run_command("old new saves --out out")
    expect ran.exit_code == 2 and ran.stderr.starts_with("bookmarks: saves: \"{place}\": ")
    expect ran.stderr.ends_with("isn't allowed here\n") and read_file("out") is none
  })
}

test "saves that can't be written are an error" with scenarios {
  with_tool(() => {
    expect run_command("old new saves --out nowhere/out")
      == CommandResult { exit_code: 3, stderr: "bookmarks: nowhere/out: no such file or folder\n" }
  })
}

test "whatever fails, the output is the old one or the new one" with scenarios {
  with_tool(() => {
    write_file("out", `{"saves": []}`)
    check_all_or_nothing("old new saves --out out")
  })
}

test "two runs with one output act as if one ran after the other" with scenarios {
  with_tool(() => check_concurrent("old new saves --out out", "old old saves --out out"))
}

// Writes these inputs to the files old, new and saves, and runs the command on them.
pub fn run_on(
  old_source: Str,
  new_source: Str,
  recorded: List<Save>,
  options: Str = "",
) -> CommandResult {
  write_file("old", with_line_breaks(old_source))
  write_file("new", with_line_breaks(new_source))
  write_file("saves", saves.encode(SaveFile { saves: recorded }))
  run_command("old new saves {options}")
}

pub fn reported(exit_code: u8, report_text: Str) -> CommandResult {
  CommandResult {
    exit_code,
    stdout: "{report_text}\n\nNo saves were written. To write them, add --out FILE.\n",
  }
}

test "a reader who spared the king isn't recorded as killing him" with scenarios {
  revised = king_draft.replace("Spare", "Kill").replace("merciful", "regicide")
  report_text = """
    Passages: 2 in the old draft, 2 in the new, 2 paired

    Paths: 1 whole, 1 broken
      "Ann" stops at "Hall", after 0 of 1 choice (was at "Dawn")
        the choice "Spare the king", which led to "Dawn", has no match in the new draft
        flags lost: "merciful"
      "Bo" is at "Hall"
    """

  with_tool(() => {
    expect run_on(king_draft, revised, [ann_spared(), Save { reader: "Bo", path: [] }])
      == reported(1, report_text)
  })
}

test "a choice that set no flags isn't replaced by one that does" with scenarios {
  revised = farm_draft.replace("[[Walk on -> Stair]]", "[[Steal a goose -> Stair]] sets thief")
  bo = Save { reader: "Bo", path: ["Take the lamp"] }
  report_text = """
    Passages: 4 in the old draft, 4 in the new, 4 paired

    Paths: 1 whole, 1 broken
      "Ann" stops at "Yard", after 1 of 3 choices (was at "Roof")
        the choice "Walk on", which led to "Stair", has no match in the new draft
        flags lost: "tired"
      "Bo" is at "Yard"
    """

  with_tool(() => {
    expect run_on(farm_draft, revised, [ann_climbed(), bo]) == reported(1, report_text)
  })
}

test "a choice may change either its words or its flags" with scenarios {
  revised = farm_draft
    .replace(
      "Take the lamp -> Yard]] sets lamp, warm",
      "Pick up the lantern -> Yard]] sets warm, lamp",
    )
    .replace("Walk on -> Stair]]", "Walk on -> Stair]] sets muddy")
    .replace("Climb -> Roof]] sets tired", "CLIMB! -> Roof]] sets brave")
  report_text = """
    Passages: 4 in the old draft, 4 in the new, 4 paired
      in "Gate", the choice "Take the lamp" is now "Pick up the lantern"
      in "Stair", the choice "Climb" is now "CLIMB!"

    Paths: 1 whole, 0 broken
      "Ann" is at "Roof"
        flags lost: "tired"
        flags gained: "brave", "muddy"
    """

  with_tool(() => {
    expect run_on(farm_draft, revised, [ann_climbed()]) == reported(0, report_text)
  })
}

test "a label and its flags can both be changed in two revisions, in either order" with scenarios {
  (label, flag) = each(("Pardon", "merciful"), ("Spare", "kind"))
  with_tool(() => {
    write_file("first", king_draft)
    write_file("second", king_draft.replace("Spare", label).replace("merciful", flag))
    write_file("third", king_draft.replace("Spare", "Pardon").replace("merciful", "kind"))
    write_file("saves", saves.encode(SaveFile { saves: [ann_spared()] }))
    expect run_command("first third saves").exit_code == 1

    expect run_command("first second saves --out halfway").exit_code == 0
    expect run_command("second third halfway --out out").exit_code == 0
    expect saves.decode(read_file("out") else "").saves
      == [Save { reader: "Ann", path: ["Pardon the king"], passage: "Dawn", flags: ["kind"] }]
  })
}

const ann_at_dawn = "Paths: 1 whole, 0 broken\n  \"Ann\" is at \"Dawn\""

test "a choice can lead to the first passage of a joined chapter" with scenarios {
  joined = king_draft.replace("\n", "\r\n").replace("::", "\u{feff}::")
  with_tool(() => {
    expect run_on(king_draft, joined, [ann_spared()])
      == reported(0, "Passages: 2 in the old draft, 2 in the new, 2 paired\n\n{ann_at_dawn}")
  })
}

test "a joined chapter isn't added to the passage before it" with scenarios {
  joined = "{king_draft}\u{feff}:: Appendix\nA list of kings.\n\u{feff}[[Back -> Hall]]\n"
  passages = """
    Passages: 2 in the old draft, 3 in the new, 2 paired
      "Appendix" in the new draft is unpaired
    """

  with_tool(() => {
    expect run_on(king_draft, joined, [ann_spared()]) == reported(0, "{passages}\n\n{ann_at_dawn}")
  })
}

test "a draft whose lines end in CR alone keeps its readers" with scenarios {
  with_tool(() => {
    expect run_on(king_draft, king_draft.replace("\n", "\r"), [ann_spared()])
      == reported(0, "Passages: 2 in the old draft, 2 in the new, 2 paired\n\n{ann_at_dawn}")
  })
}

test "each kind of line end counts as one in the line number of an error" with scenarios {
  mixed = ":: Hall\r\nThe king kneels\rbefore you.\n\r[[Spare the king -> Dusk]] sets merciful\r"
    + ":: Dawn\rThe sun comes up over the city.\r"
  with_tool(() => {
    expect run_on(king_draft, mixed, [ann_spared()])
      == refused("new:5: this choice leads to a passage that doesn't exist")
  })
}

test "rewrapping is no change, even where a line breaks without a space" with scenarios {
  gate = ":: Gate / Four doors. / [[Left -> A]] / [[Right -> B]] / [[Up -> C]] / [[Down -> D]]"
  earlier = """
    {gate}
    :: A / 暗い廊下だ。 / 何も見えない。
    :: B / 暗い廊下だ。何も見えない。
    :: C / You fall— / and die.
    :: D / You fall—and die.
    """

  later = """
    {gate}
    :: A / 暗い廊下だ。何も見えない。
    :: B / 暗い廊下だ。 / 何も見えない。
    :: C / You fall—and die.
    :: D / You fall— / and die.
    """

  recorded = [Save { reader: "Ann", path: ["Left"] }, Save { reader: "Bo", path: ["Down"] }]
  report_text = """
    Passages: 5 in the old draft, 5 in the new, 5 paired

    Paths: 2 whole, 0 broken
      "Ann" is at "A"
      "Bo" is at "D"
    """

  with_tool(() => {
    expect run_on(earlier, later, recorded) == reported(0, report_text)
  })
}

test "readers keep their place at endings that recur, when those are continued" with scenarios {
  gate = ":: Gate / Three doors. / [[Left -> A]] / [[Right -> B]] / [[Up -> C]]"
  earlier = "{gate} / :: A / To be continued. / :: B / To be continued. / :: C / More soon."
  later = """
    {gate}
    :: A / A forest. / [[On -> A2]]
    :: A2 / To be continued.
    :: B / To be continued.
    :: C / A tower. / [[Climb -> C1]] / [[Knock -> C2]]
    :: C1 / More soon.
    :: C2 / More soon.
    """

  recorded = [
    Save { reader: "Ann", path: ["Left"] },
    Save { reader: "Bo", path: ["Right"] },
    Save { reader: "Cy", path: ["Up"] },
  ]

  report_text = """
    Passages: 4 in the old draft, 7 in the new, 4 paired
      "A" was rewritten (0% alike)
      "C" was rewritten (0% alike)
      "A2" in the new draft is unpaired: its text recurs, and its links don't single it out
      "C1" in the new draft is unpaired: its text recurs, and its links don't single it out
      "C2" in the new draft is unpaired: its text recurs, and its links don't single it out

    Paths: 3 whole, 0 broken
      "Ann" is at "A"
      "Bo" is at "B"
      "Cy" is at "C"
    """

  options = each("", "--bridge")
  with_tool(() => {
    expect run_on(earlier, later, recorded, options) == reported(0, report_text)
  })
}
