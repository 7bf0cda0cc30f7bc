// Short ways to write down drafts, passages and pairs, for the tests of every module.
import ./draft
import ./pairs { Both, Pairs }
import ./story { Choice, Passage, Place, Prose, Story }

// So that a passage fits on one line of a test, " / " also breaks a line.
pub fn with_line_breaks(source: Str) -> Text { source.replace(" / ", "\n") }

pub fn drafts_of(old_source: Str, new_source: Str) -> Both<Story> {
  Both {
    old: draft.parse(with_line_breaks(old_source)),
    new: draft.parse(with_line_breaks(new_source)),
  }
}

pub fn passage_of(name: Str, written: Str, take choices: List<Choice> = []) -> Passage {
  Passage { name, prose: Prose(written), choices }
}

pub fn pairs_of(places: [(Place, Place)]) -> Pairs {
  var pairs = Pairs()
  for (from, to) in places { pairs.add(Both { old: from, new: to }) }
  pairs
}
