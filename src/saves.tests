import ./draft

const house = """
  :: Hall
  [[Search -> Hall]] sets noise, key
  [[Unlock -> Study]] needs key
  :: Study
  """

test "a recorded path is traced through its draft" {
  route = Save { reader: "ann", path: ["Search", "Unlock"] }.route(draft.parse(house))
  expect route.steps
    == [Step { from: 0, label: "Search", to: 0 }, Step { from: 0, label: "Unlock", to: 1 }]
  expect route.end == 1 and route.flags == Set.of(["key", "noise"])
}

test "a save that can't have come from the draft is refused" {
  story = draft.parse(house)
  searched = Save { reader: "ann", path: ["Search"], passage: "Hall", flags: ["noise", "key"] }
  expect searched.route(story).end == 0
  expect Save { ..searched, path: ["Search", "Sing"] }.route(story) fails :illegal_choice(
    1,
    0,
    :no_such_choice,
  )
  expect Save { ..searched, path: ["Unlock"] }.route(story) fails :illegal_choice(
    0,
    0,
    :lacks_flag("key"),
  )
  expect Save { ..searched, passage: "Study" }.route(story) fails :ends_elsewhere(0)
  expect Save { ..searched, flags: ["key"] }.route(story) fails :other_flags
}

test "a reading is saved with its passage and its flags in order" {
  story = draft.parse(house)
  var reading = Reading(story)
  expect reading.choose("Search") is none
  expect Save.of("ann", reading)
    == Save { reader: "ann", path: ["Search"], passage: "Hall", flags: ["key", "noise"] }
}

test "a save needs a path, and a field that would be lost is refused" {
  expect decode(`{"saves": [{"reader": "ann", "path": ["Go"]}]}`).saves
    == [Save { reader: "ann", path: ["Go"] }]
  expect decode(`{"saves": [{"reader": "ann"}]}`) fails json.Error { .. }
  expect decode(`{"saves": [{"reader": "ann", "path": [], "gold": 3}]}`) fails json.Error { .. }
}

test "a reader's name is kept as it was written" {
  expect Save { reader: "Zoe\u{308}", path: ["The\u{301}"] }.composed()
    == Save { reader: "Zoe\u{308}", path: ["Th\u{e9}"] }
}

test "half of an escaped pair is refused wherever it is" {
  template = `{"saves": [{"reader": "1", "path": ["2"], "passage": "3", "flags": ["4"]}]}`
  digit = each("1", "2", "3", "4")
  half = each(`\ud83d`, `\uDE00`, `\ud83dx`, `\ude00\ud83d`, `\ud83d\ud83d\ude00`, `\\\ud83d`)
  expect decode(template.replace(digit, half)) fails json.Error { .. }
}

test "a whole escaped pair is read, and so is what only looks like half of one" {
  expect decode(`{"saves": [{"reader": "\ud83d\ude00 \\ud83d \ufffd", "path": []}]}`).saves
    == [Save { reader: "\u{1f600} \\ud83d \u{fffd}", path: [] }]
}

test "what's written reads back" (file: SaveFile) { expect decode(encode(file)) == file }
