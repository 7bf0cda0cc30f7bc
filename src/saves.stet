// Readers' saves, and their JSON form.
import json { Json }
import unicode
import ./play { Reading, Refusal, end_of, has_set, illegal_path_stays_illegal }
import ./story { Place, Story, start }

// The path is the labels of the choices that the reader took. It decides the passage and the flags,
// so a recorded save may leave those out. An updated save always has them.
pub data Save { reader: Text, path: List<Text>, passage: Text? = none, flags: List<Text>? = none }

pub data SaveFile { saves: List<Save> }

pub SaveFile is Json { is_saved = true }

// A lenient reading would take half of an escaped pair for U+FFFD, and so change a reader's name.
pub fn decode(source: [u8]) -> SaveFile { json.decode_strict<SaveFile>(source) }

pub fn encode(file: SaveFile) -> Text {
  claim json.means_as_saved(result, file)

  json.pretty(json.encode(file)) + "\n"
}

// The same save with its accents encoded as a draft's are, so that the two can be compared.
pub fn Save.composed(self) -> Save {
  Save {
    reader: @reader,
    path: @path.map(label => unicode.nfc(label)),
    passage: @passage.map(name => unicode.nfc(name)),
    flags: @flags.map(flags => flags.map(flag => unicode.nfc(flag))),
  }
}

// The spec's rule: the save is reached by legal choices, with exactly the flags that they set.
pub spec fn is_reachable(story: Story, save: Save) -> Bool {
  end_of(story, save.path) is some(place)
    and save.passage == story.passages[place].name
    and save.flags is some(flags)
    and every flag: Text { flags.has(flag) == has_set(story, save.path, flag) }
}

pub fn Save.of(reader: Str, reading: Reading) -> Save {
  claim is_reachable(reading.story, result)
  claim result.reader == reader and result.path == reading.path

  Save {
    reader,
    path: reading.path,
    passage: reading.story.passages[reading.place].name,
    flags: reading.flags.keys().sorted(),
  }
}

// One choice of a recorded path.
pub data Step { from: Place, label: Text, to: Place }

// A recorded path, as it runs through the draft that it was recorded in.
pub data Route { steps: List<Step>, end: Place, flags: Set<Text> }

// Why a save can't have come from a draft.
pub type Misfit = illegal_choice(index: Size, Place, Refusal) | ends_elsewhere(Place) | other_flags

// Whether the path is legal in this draft, and any passage and flags that the save has agree with
// it.
pub spec fn fits(story: Story, save: Save) -> Bool {
  end_of(story, save.path) is some(place)
    and (save.passage is none or save.passage == story.passages[place].name)
    and if save.flags is some(flags) {
      every flag: Text { flags.has(flag) == has_set(story, save.path, flag) }
    }
}

pub fn Save.route(self, story: Story) -> Route {
  claim succeeds == fits(story, self)
  claim if succeeds { is_route_of(story, @path, result.steps) }
  claim if succeeds { is_connected(story, result.steps) }

  var reading = Reading(story), steps = List<Step>()
  for index, label in @path {
    invariant identical(reading.story, story) and reading.path == @path[..index]
    invariant is_connected(story, steps) and reading.place == (steps.last()?.to else start)

    from = reading.place
    if reading.choose(label) is some(refusal) {
      proof illegal_path_stays_illegal(story, @path, index + 1)
      fail Misfit.illegal_choice(index, from, refusal)
    }

    steps.push(Step { from, label, to: reading.place })
  }

  if @passage is some(name) and name != story.passages[reading.place].name {
    fail Misfit.ends_elsewhere(reading.place)
  }

  if @flags is some(flags) and Set.of(flags) != reading.flags { fail Misfit.other_flags }
  Route { steps, end: reading.place, flags: reading.flags }
}

pub spec fn is_route_of(story: Story, path: [Text], steps: [Step]) -> Bool {
  steps.size == path.size and every index, step in steps {
    step.label == path[index]
      and end_of(story, path[..index]) == step.from
      and end_of(story, path[..index + 1]) == step.to
  }
}

// Whether each step takes a choice of the passage that the step before it led to.
pub spec fn is_connected(story: Story, steps: [Step]) -> Bool {
  every index, step in steps {
    step.from == (if index == 0 { start } else { steps[index - 1].to })
      and story.passages.get(step.from) is some(passage)
      and passage.choice(step.label) is not none
  }
}
