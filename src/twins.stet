// Twins are passages of one draft that have identical text.
import ./links { Links, has_telling_link, shared_weights, shares_more }
import ./pairs { Both, Pairs, Side }
import ./story { Place, Story }

pub type Twins { pub readonly story: read Story, by_text: Map<Text, List<Place>> }
  claim every place, passage in @story.passages {
    @by_text.get(passage.text) is some(holders) and holders.has(place)
  }

pub fn Twins.new(story: Story) -> Twins {
  claim identical(result.story, story)

  places = List.filled_by(story.passages.size, place => Place(place))
  Twins { story, by_text: places.group_by(place => story.passages[place].text) }
}

pub fn Twins.has_text(self, text: Str) -> Bool { @by_text.has(text) }

// The passage with this text, if there's exactly one.
pub fn Twins.only_holder(self, text: Str) -> Place? {
  [place] = try @by_text.get(text) else return none
  place
}

// The spec's rule: passages with identical text are told apart by their links or left unpaired.
pub spec fn are_twins_told_apart(old_draft: Story, new_draft: Story, pairs: Pairs) -> Bool {
  opaque

  every from, to in pairs.forward {
    outlinks_its_twins(old_draft, new_draft, pairs, :old, from, to)
      and outlinks_its_twins(new_draft, old_draft, pairs, :new, to, from)
  }
}

// Whether `place` shares more links with `partner`, in the other draft, than any of its twins does.
// The telling link is the harm's side of it: however links are weighed, a reader is never put in
// one of two passages that no link tells apart.
spec fn outlinks_its_twins(
  story: Story,
  other_draft: Story,
  pairs: Pairs,
  side: Side,
  place: Place,
  partner: Place,
) -> Bool {
  text = story.passages.get(place)?.text else return false
  every twin, passage in story.passages {
    if twin != place and passage.text == text {
      shares_more(other_draft, story, pairs, side.other(), partner, place, twin)
        and has_telling_link(other_draft, story, pairs, side.other(), partner, place, twin)
    }
  }
}

// Whether the twins and the links are those of the same two drafts.
pub spec fn are_of_same_drafts(twins: Both<Twins>, links: Both<Links>) -> Bool {
  identical(twins.old.story, links.old.story) and identical(twins.new.story, links.new.story)
}

// Whether links single this pair out from every pair that has a twin in place of one of the two.
pub fn is_told_apart(
  twins: Both<Twins>,
  links: Both<Links>,
  pairs: Pairs,
  pair: Both<Place>,
) -> Bool {
  claim if result and are_of_same_drafts(twins, links) {
    outlinks_its_twins(twins.old.story, twins.new.story, pairs, :old, pair.old, pair.new)
      and outlinks_its_twins(twins.new.story, twins.old.story, pairs, :new, pair.new, pair.old)
  }

  twins.old.stands_out(links, pairs, :old, pair.old, pair.new)
    and twins.new.stands_out(links, pairs, :new, pair.new, pair.old)
}

fn Twins.stands_out(
  self,
  links: Both<Links>,
  pairs: Pairs,
  side: Side,
  place: Place,
  partner: Place,
) -> Bool {
  claim if result and identical(@story, links.on(side).story) {
    outlinks_its_twins(@story, links.on(side.other()).story, pairs, side, place, partner)
  }

  holders = @by_text.get(@story.passages[place].text) else panic("every text is listed")
  if holders.size == 1 { return true }
  weights = shared_weights(links, pairs, side.other(), partner)
  holders.all(twin => twin == place or weights[twin] < weights[place])
}
