// Twins are passages of one draft that have identical text.
import ./story { Place, Story }

pub type Twins { by_text: Map<Text, List<Place>> }

pub fn Twins.new(story: Story) -> Twins {
  var by_text = Map<Text, List<Place>>()
  for place, passage in story.passages { by_text.get_or_insert(passage.text, []).push(place) }
  Twins { by_text }
}

// The passage with this text, if there's exactly one.
pub fn Twins.only_holder(self, text: Str) -> Place? {
  [place] = try @by_text.get(text) else return none
  place
}
