// Short ways to write down drafts, passages and pairs, and two stories that several tests revise.
import ./draft
import ./pairs { Both, Pairs }
import ./saves { Save }
import ./story { Choice, Passage, Place, Prose, Story }

// So that a passage fits on one line of a test, " / " also breaks a line.
pub fn with_line_breaks(source: Str) -> Text { source.replace(" / ", "\n") }

pub fn drafts_of(old_source: Str, new_source: Str) -> Both<Story> {
  Both {
    old: draft.parse(with_line_breaks(old_source)),
    new: draft.parse(with_line_breaks(new_source)),
  }
}

pub fn passage_of(name: Str, written: Str, take choices: List<Choice> = []) -> Passage {
  Passage { name, prose: Prose(written), choices }
}

pub fn pairs_of(places: [(Place, Place)]) -> Pairs {
  var pairs = Pairs()
  for (from, to) in places { pairs.add(Both { old: from, new: to }) }
  pairs
}

pub const king_draft = """
  :: Hall
  The king kneels before you.
  [[Spare the king -> Dawn]] sets merciful

  :: Dawn
  The sun comes up over the city.

  """

pub const farm_draft = """
  :: Gate
  The gate stands open.
  [[Take the lamp -> Yard]] sets lamp, warm

  :: Yard
  Geese wander between the carts.
  [[Walk on -> Stair]]

  :: Stair
  The stair winds up into darkness.
  [[Climb -> Roof]] sets tired

  :: Roof
  You can see the whole valley.

  """

pub fn ann_spared() -> Save { Save { reader: "Ann", path: ["Spare the king"] } }

pub fn ann_climbed() -> Save {
  Save { reader: "Ann", path: ["Take the lamp", "Walk on", "Climb"] }
}
