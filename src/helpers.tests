// Short ways to write down drafts and pairs and to pair them, and two stories that several tests
// revise.
import ./draft
import ./matching { pair_passages }
import ./pairs { Both, Pairs }
import ./saves { Save }
import ./story { Choice, Passage, Place, Prose, Story }

// So that a passage fits on one line of a test, " / " also breaks a line.
pub fn with_line_breaks(source: Str) -> Text { source.replace(" / ", "\n") }

pub fn drafts_of(old_source: Str, new_source: Str) -> Both<Story> {
  Both {
    old: draft.parse(with_line_breaks(old_source)),
    new: draft.parse(with_line_breaks(new_source)),
  }
}

pub fn passage_of(name: Str, written: Str, take choices: List<Choice> = []) -> Passage {
  Passage { name, prose: Prose(written), choices }
}

pub fn pairs_of(places: [(Place, Place)]) -> Pairs {
  var pairs = Pairs()
  for (from, to) in places { pairs.add(Both { old: from, new: to }) }
  pairs
}

// Lists the pairs by name, in the old draft's order. `by_hand` has the places of the named ones.
pub fn paired(old_source: Str, new_source: Str, by_hand: List<(Place, Place)> = []) -> Text {
  drafts = drafts_of(old_source, new_source)
  pairs = pair_passages(drafts, pairs_of(by_hand)).pairs
  var names = List<Text>()
  for place, passage in drafts.old.passages {
    partner = pairs.partner(:old, place) else continue
    names.push("{passage.name}={drafts.new.passages[partner].name}")
  }

  names.join(" ")
}

pub const king_draft = """
  :: Hall
  The king kneels before you.
  [[Spare the king -> Dawn]] sets merciful

  :: Dawn
  The sun comes up over the city.

  """

pub const farm_draft = """
  :: Gate
  The gate stands open.
  [[Take the lamp -> Yard]] sets lamp, warm

  :: Yard
  Geese wander between the carts.
  [[Walk on -> Stair]]

  :: Stair
  The stair winds up into darkness.
  [[Climb -> Roof]] sets tired

  :: Roof
  You can see the whole valley.

  """

pub fn ann_spared() -> Save { Save { reader: "Ann", path: ["Spare the king"] } }

pub fn ann_climbed() -> Save {
  Save { reader: "Ann", path: ["Take the lamp", "Walk on", "Climb"] }
}
