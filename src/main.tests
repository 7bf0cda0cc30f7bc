// The command's files and exit codes, tested by running the real main on a simulated machine. The
// tests of each other subject are in that subject's file, and run the command by these helpers.
import unicode
import server/scenarios {
  CommandResult, check_all_or_nothing, check_concurrent, read_file, run_command, write_file,
}
import ./helpers { with_line_breaks }
import ./saves { Save }

const first_draft = ":: Gate\nThe gate.\n[[Enter -> Hall]] sets inside\n:: Hall\nThe hall.\n"
const renamed_draft = ":: Gate\nThe gate.\n[[Enter -> Foyer]] sets warm\n:: Foyer\nThe hall.\n"
pub const recorded_saves = `{"saves": [{"reader": "ann", "path": ["Enter"]}]}`

pub fn with_tool(scene: fn()) {
  scenarios.run(
    main,
    autostart: false,
    files: [
      ("old", first_draft),
      ("new", renamed_draft),
      ("cut", ":: Gate\nThe gate.\n"),
      ("saves", recorded_saves),
    ],
    scene,
  )
}

// Writes these inputs to the files old, new and saves, and runs the command on them.
pub fn run_on(
  old_source: Str,
  new_source: Str,
  recorded: List<Save>,
  options: Str = "",
) -> CommandResult {
  write_file("old", with_line_breaks(old_source))
  write_file("new", with_line_breaks(new_source))
  write_file("saves", saves.encode(SaveFile { saves: recorded }))
  run_command("old new saves {options}")
}

pub fn reported(exit_code: u8, report_text: Str) -> CommandResult {
  CommandResult {
    exit_code,
    stdout: "{report_text}\n\nNo saves were written. To write them, add --out FILE.\n",
  }
}

pub fn refused(message: Str) -> CommandResult {
  CommandResult { exit_code: 2, stderr: "bookmarks: {message}\n" }
}

test "it writes the updated saves, and prints the report" with scenarios {
  report_text = """
    Passages: 2 in the old draft, 2 in the new, 2 paired
      "Hall" is now "Foyer"

    Paths: 1 whole, 0 broken
      "ann" is at "Foyer"
        flags lost: "inside"
        flags gained: "warm"

    """

  with_tool(() => {
    expect run_command("old new saves --out out") == CommandResult { stdout: report_text }
    expect (read_file("out") else "").words().list().join("")
      == `{"saves":[{"reader":"ann","path":["Enter"],"passage":"Foyer","flags":["warm"]}]}`
    expect run_command("old new saves") == CommandResult {
      stdout: report_text + "\nNo saves were written. To write them, add --out FILE.\n",
    }
  })
}

test "a broken path is saved at its last valid passage, and the exit code is 1" with scenarios {
  with_tool(() => {
    expect run_command("old cut saves --out out").exit_code == 1
    expect (read_file("out") else "").words().list().join("")
      == `{"saves":[{"reader":"ann","path":[],"passage":"Gate","flags":[]}]}`
  })
}

test "every save is written and reported, in order, whether or not it's broken" with scenarios {
  with_tool(() => {
    bo = Save { reader: "bo", path: [] }
    recorded = SaveFile { saves: [bo, Save { reader: "ann", path: ["Enter"] }, bo] }
    write_file("several", saves.encode(recorded))

    ran = run_command("old cut several --out out")
    expect ran.exit_code == 1
    expect ran.stdout.lines().filter(line => line.contains(` at "Gate"`)) == [
      `  "bo" is at "Gate"`,
      `  "ann" stops at "Gate", after 0 of 1 choice (was at "Hall")`,
      `  "bo" is at "Gate"`,
    ]

    at_gate = Save { reader: "bo", path: [], passage: "Gate", flags: [] }
    expect saves.decode(read_file("out") else "").saves
      == [at_gate, Save { ..at_gate, reader: "ann" }, at_gate]
  })
}

test "updated saves go on to the next draft, but not through the same revision twice"
    with scenarios {
  with_tool(() => {
    expect run_command("old new saves --out out").exit_code == 0
    expect run_command("new old out --out back").exit_code == 0
    expect run_command("old new out --out again") == refused(
      `save 1 ("ann") doesn't fit the old draft: its path ends at "Hall", not at its passage`
    )
    expect read_file("again") is none
  })
}

test "a save is carried through two revisions, and the recorded one is kept" with scenarios {
  first = """
    :: Gate / The gate stands open. / [[Enter -> Hall]] sets inside
    :: Hall / Portraits line the walls.
    """

  second = first.replace("Enter", "Go in").replace("Hall", "Foyer")
  third = second.replace("Foyer", "Lobby").replace("inside", "warm")
  recorded = [Save { reader: "Ann", path: ["Enter"] }]
  first_report = """
    Passages: 2 in the old draft, 2 in the new, 2 paired
      in "Gate", the choice "Enter" is now "Go in"
      "Hall" is now "Foyer"

    Paths: 1 whole, 0 broken
      "Ann" is at "Foyer"

    """

  second_report = """
    Passages: 2 in the old draft, 2 in the new, 2 paired
      "Foyer" is now "Lobby"

    Paths: 1 whole, 0 broken
      "Ann" is at "Lobby"
        flags lost: "inside"
        flags gained: "warm"
    """

  with_tool(() => {
    expect run_on(first, second, recorded, "--out updated")
      == CommandResult { stdout: first_report }
    expect saves.decode(read_file("updated") else "").saves
      == [Save { reader: "Ann", path: ["Go in"], passage: "Foyer", flags: ["inside"] }]

    write_file("third", with_line_breaks(third))
    expect run_command("new third updated") == reported(0, second_report)

    expect run_command("old new saves --out ./saves")
      == refused("--out would overwrite the input saves")
    expect saves.decode(read_file("saves") else "").saves == recorded
  })
}

test "it doesn't matter how each file encodes its accents" with scenarios {
  story = ":: Rue\n[[Thé -> Café]] sets réveillé\n[[Apéro -> Café]]\n:: Café\nUne table.\n"
  recorded = SaveFile {
    saves: [Save { reader: "ann", path: ["Thé"], passage: "Café", flags: ["réveillé"] }],
  }

  decomposed = each("old", "new", "saves")
  with_tool(() => {
    for (name, text) in [("old", Text(story)), ("new", story), ("saves", saves.encode(recorded))] {
      write_file(name, if name == decomposed { unicode.nfd(text) } else { text })
    }

    ran = run_command("old new saves --out out")
    expect ran.stdout.lines() == [
      "Passages: 2 in the old draft, 2 in the new, 2 paired",
      "",
      "Paths: 1 whole, 0 broken",
      `  "ann" is at "Café"`,
    ]

    expect saves.decode(read_file("out") else "") == recorded
  })
}

test "an input is never overwritten" with scenarios {
  input = each("old", "new", "saves")
  with_tool(() => {
    contents = read_file(input)
    expect run_command("old new saves --out ./{input}")
      == refused("--out would overwrite the input {input}")
    expect read_file(input) == contents
  })
}

test "bad input is explained, and nothing is written" with scenarios {
  with_tool(() => {
    write_file("typo", ":: Gate\n[[Hal]]\n")
    write_file("pathless", `{"saves": [{"reader": "ann"}]}`)
    write_file("flagless", `{"saves": [{"reader": "ann", "path": ["Enter"], "flags": []}]}`)
    expect run_command("old new --out out").exit_code == 2
    expect run_command("old new flagless --out out") == refused(
      `save 1 ("ann") doesn't fit the old draft: its flags aren't the ones that its path sets`
    )
    expect run_command("old nope saves --out out") == refused("nope: no such file or folder")
    expect run_command("old typo saves --out out")
      == refused("typo:2: this choice leads to a passage that doesn't exist")
    expect run_command("old new pathless --out out")
      == refused(`pathless: "saves[0].path": is needed`)
    expect run_command("cut new saves --out out") == refused(
      `save 1 ("ann") doesn't fit the old draft: choice 1, "Enter", isn't offered at "Gate"`
    )
    expect read_file("out") is none
  })
}

test "saves that can't be written are an error" with scenarios {
  with_tool(() => {
    expect run_command("old new saves --out nowhere/out")
      == CommandResult { exit_code: 3, stderr: "bookmarks: nowhere/out: no such file or folder\n" }
  })
}

test "whatever fails, the output is the old one or the new one" with scenarios {
  with_tool(() => {
    write_file("out", `{"saves": []}`)
    check_all_or_nothing("old new saves --out out")
  })
}

test "two runs with one output act as if one ran after the other" with scenarios {
  with_tool(() => check_concurrent("old new saves --out out", "old old saves --out out"))
}
