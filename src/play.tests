import ./draft

const house = """
  :: Hall
  [[Take the key -> Hall]] unless key; sets key, noise
  [[Unlock the door -> Study]] needs key; sets open
  :: Study
  """

test "choices move the reader and set flags" {
  story = draft.parse(house)
  var reading = Reading(story)
  expect reading.choose("Take the key") is none
  expect reading.choose("Unlock the door") is none
  expect reading.place == 1 and reading.path == ["Take the key", "Unlock the door"]
  expect reading.flags.keys().sorted() == ["key", "noise", "open"]
}

test "an illegal choice is refused, and changes nothing" {
  story = draft.parse(house)
  var reading = Reading(story)
  expect reading.choose("Sing") == :no_such_choice
  expect reading.choose("Unlock the door") == :lacks_flag("key")
  expect reading.place == start and reading.path.is_empty() and reading.flags.is_empty()

  expect reading.choose("Take the key") is none
  expect reading.choose("Take the key") == :has_flag("key")
}

test "looking ahead counts the flags that are set so far, and those set on the way" {
  story = draft.parse(house)
  var reading = Reading(story)
  expect reading.allows([]) and reading.allows(["Take the key", "Unlock the door"])
  expect not reading.allows(["Take the key", "Take the key"])
  expect not reading.allows(["Unlock the door"]) and not reading.allows(["Sing"])

  expect reading.choose("Take the key") is none
  expect reading.allows(["Unlock the door"]) and not reading.allows(["Take the key"])
}
