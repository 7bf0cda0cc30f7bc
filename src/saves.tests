import server/scenarios { read_file, run_command, write_file }
import ./draft
import ./main { recorded_saves, refused, with_tool }

const house = """
  :: Hall
  [[Search -> Hall]] sets noise, key
  [[Unlock -> Study]] needs key
  :: Study
  """

test "a recorded path is traced through its draft" {
  route = Save { reader: "ann", path: ["Search", "Unlock"] }.route(draft.parse(house))
  expect route.steps
    == [Step { from: 0, label: "Search", to: 0 }, Step { from: 0, label: "Unlock", to: 1 }]
  expect route.end == 1 and route.flags == Set.of(["key", "noise"])
}

test "a save that can't have come from the draft is refused" {
  story = draft.parse(house)
  searched = Save { reader: "ann", path: ["Search"], passage: "Hall", flags: ["noise", "key"] }
  expect searched.route(story).end == 0
  expect Save { ..searched, path: ["Search", "Sing"] }.route(story) fails :illegal_choice(
    1,
    0,
    :no_such_choice,
  )
  expect Save { ..searched, path: ["Unlock"] }.route(story) fails :illegal_choice(
    0,
    0,
    :lacks_flag("key"),
  )
  expect Save { ..searched, passage: "Study" }.route(story) fails :ends_elsewhere(0)
  expect Save { ..searched, flags: ["key"] }.route(story) fails :other_flags
}

test "a reading is saved with its passage and its flags in order" {
  story = draft.parse(house)
  var reading = Reading(story)
  expect reading.choose("Search") is none
  expect Save.of("ann", reading)
    == Save { reader: "ann", path: ["Search"], passage: "Hall", flags: ["key", "noise"] }
}

test "a save needs a path, and a field that would be lost is refused" {
  expect decode(`{"saves": [{"reader": "ann", "path": ["Go"]}]}`).saves
    == [Save { reader: "ann", path: ["Go"] }]
  expect decode(`{"saves": [{"reader": "ann"}]}`) fails json.Error { .. }
  expect decode(`{"saves": [{"reader": "ann", "path": [], "gold": 3}]}`) fails json.Error { .. }
}

test "a reader's name is kept as it was written" {
  expect Save { reader: "Zoe\u{308}", path: ["The\u{301}"] }.composed()
    == Save { reader: "Zoe\u{308}", path: ["Th\u{e9}"] }
}

test "half of an escaped pair is refused wherever it is" {
  template = `{"saves": [{"reader": "1", "path": ["2"], "passage": "3", "flags": ["4"]}]}`
  digit = each("1", "2", "3", "4")
  half = each(`\ud83d`, `\uDE00`, `\ud83dx`, `\ude00\ud83d`, `\ud83d\ud83d\ude00`, `\\\ud83d`)
  expect decode(template.replace(digit, half)) fails json.Error { .. }
}

test "a whole escaped pair is read, and so is what only looks like half of one" {
  expect decode(`{"saves": [{"reader": "\ud83d\ude00 \\ud83d \ufffd", "path": []}]}`).saves
    == [Save { reader: "\u{1f600} \\ud83d \u{fffd}", path: [] }]
}

test "what's written reads back" (file: SaveFile) { expect decode(encode(file)) == file }

test "a name that was cut in the middle of an emoji is refused, and not changed" with scenarios {
  cut = `{"saves": [{"reader": "Zo\ud83d", "path": []}, {"reader": "Zo\ud83e", "path": ["Enter"]}]}`
  with_tool(() => {
    write_file("saves", cut)
    expect run_command("old new saves --out out")
      == refused(`saves: "saves[0].reader": has half of a surrogate pair`)
    expect read_file("out") is none

    write_file("saves", cut.replace(`", "path`, `\ude00", "path`))
    expect run_command("old new saves --out out").exit_code == 0
    expect decode(read_file("out") else "").saves.map(save => save.reader)
      == ["Zo\u{1f600}", "Zo\u{1fa00}"]
  })
}

test "a field that the saves don't define is named, with where it is" with scenarios {
  (from, to, place) = each(
    (`]}]`, `], "note": "x"}]`, "saves[0].note"),
    (`}]`, `}, {"メモ": null, "reader": "bo", "path": []}]`, "saves[1].メモ"),
    (`}]`, `}], "version": 2`, "version"),
  )

  with_tool(() => {
    write_file("saves", recorded_saves.replace(from, to))
    ran = run_command("old new saves --out out")
    expect ran.exit_code == 2 and ran.stderr.starts_with("bookmarks: saves: \"{place}\": ")
    expect ran.stderr.ends_with("isn't allowed here\n") and read_file("out") is none
  })
}
