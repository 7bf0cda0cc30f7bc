// Twins are passages of one draft that have identical text. A text is known here by its
// `Prose.key`.
import ./links { Links, favored_instead, has_telling_link, shared_weights, shares_more }
import ./pairs { Both, Pairs, Side }
import ./story { Place, Story }

pub type Twins { pub readonly story: read Story, by_key: Map<Text, List<Place>> }
  claim every place, passage in @story.passages {
    @by_key.get(passage.prose.key) is some(holders) and holders.has(place)
  }
  claim every key, holders in @by_key { lists_each_once(@story, key, holders) }

spec fn lists_each_once(story: Story, key: Str, holders: [Place]) -> Bool {
  every index, place in holders {
    story.passages.get(place)?.prose.key == key and (index == 0 or holders[index - 1] < place)
  }
}

pub fn Twins.new(story: Story) -> Twins {
  claim identical(result.story, story)

  var by_key = Map<Text, List<Place>>()
  for place, passage in story.passages {
    invariant every done in 0..place {
      by_key.get(story.passages[done].prose.key) is some(holders) and holders.has(done)
    }

    invariant every key, holders in by_key {
      lists_each_once(story, key, holders) and every holder in holders { holder < place }
    }

    by_key.get_or_insert(passage.prose.key, []).push(place)
  }

  Twins { story, by_key }
}

fn Twins.holder_count(self, key: Str) -> Int { @by_key.get(key)?.size else 0 }

// How many passages have a passage's text in its own draft, itself included, and in the other.
pub data Recurrence { here: Int, there: Int }

pub fn Recurrence.has_twin(self) -> Bool { @here > 1 }

// Whether either draft has the text more than once, even if the other doesn't have it at all.
pub fn Recurrence.recurs(self) -> Bool { @here > 1 or @there > 1 }

pub fn Recurrence.is_in_both_drafts(self) -> Bool { @there > 0 }

pub fn Twins.recurrences(self, others: Twins) -> List<Recurrence> {
  @story.passages.map(passage => Recurrence {
    here: @holder_count(passage.prose.key),
    there: others.holder_count(passage.prose.key),
  })
}

// Whether this passage has the text, and no other in its draft does.
pub spec fn is_only_holder(story: Story, key: Str, place: Place) -> Bool {
  place < story.passages.size
    and every other, passage in story.passages { (passage.prose.key == key) == (other == place) }
}

// Whether the two passages have the same text, which isn't empty and is nowhere else in either
// draft.
pub spec fn is_unchanged(old_draft: Story, new_draft: Story, from: Place, to: Place) -> Bool {
  key = old_draft.passages.get(from)?.prose.key else return false
  key.size > 0 and is_only_holder(old_draft, key, from) and is_only_holder(new_draft, key, to)
}

// The passage with this text, if there's exactly one.
pub fn Twins.only_holder(self, key: Str) -> Place? {
  claim every place: Place { (result == place) == is_only_holder(@story, key, place) }

  [place] = try @by_key.get(key) else return none
  place
}

// A text that appears exactly once in each draft is always paired, unless it's empty.
pub spec fn pairs_unchanged(old_draft: Story, new_draft: Story, pairs: Pairs) -> Bool {
  every from: Place, to: Place {
    if is_unchanged(old_draft, new_draft, from, to) { pairs.forward.get(from) == to }
  }
}

// Pairs each text that appears exactly once in each draft.
pub fn pair_unchanged(twins: Both<Twins>) -> Pairs {
  claim pairs_unchanged(twins.old.story, twins.new.story, result)

  var pairs = Pairs()
  for done, passage in twins.old.story.passages {
    invariant every from: Place, to: Place {
      if from < done and is_unchanged(twins.old.story, twins.new.story, from, to) {
        pairs.forward.get(from) == to
      }
    }

    if passage.prose.key.is_empty() { continue }  // Having no words is no evidence.
    from = twins.old.only_holder(passage.prose.key) else continue
    to = twins.new.only_holder(passage.prose.key) else continue
    pairs.add(Both { old: from, new: to })
  }

  pairs
}

// The spec's rule: passages with identical text are told apart by their links or left unpaired.
pub spec fn are_twins_told_apart(old_draft: Story, new_draft: Story, pairs: Pairs) -> Bool {
  opaque

  every from, to in pairs.forward {
    outlinks_its_twins(old_draft, new_draft, pairs, :old, from, to)
      and outlinks_its_twins(new_draft, old_draft, pairs, :new, to, from)
  }
}

// Whether `place` shares more links with `partner`, in the other draft, than any of its twins does.
// The telling link is the harm's side of it: however links are weighed, a reader is never put in
// one of two passages that no link tells apart.
spec fn outlinks_its_twins(
  story: Story,
  other_draft: Story,
  pairs: Pairs,
  side: Side,
  place: Place,
  partner: Place,
) -> Bool {
  key = story.passages.get(place)?.prose.key else return false
  every twin, passage in story.passages {
    if twin != place and passage.prose.key == key {
      shares_more(other_draft, story, pairs, side.other(), partner, place, twin)
        and has_telling_link(other_draft, story, pairs, side.other(), partner, place, twin)
    }
  }
}

// Whether the twins and the links are those of the same two drafts.
pub spec fn are_of_same_drafts(twins: Both<Twins>, links: Both<Links>) -> Bool {
  identical(twins.old.story, links.old.story) and identical(twins.new.story, links.new.story)
}

// Whether links single this pair out from every pair that has a twin in place of one of the two.
pub fn is_told_apart(
  twins: Both<Twins>,
  links: Both<Links>,
  pairs: Pairs,
  pair: Both<Place>,
) -> Bool {
  claim if result and are_of_same_drafts(twins, links) {
    outlinks_its_twins(twins.old.story, twins.new.story, pairs, :old, pair.old, pair.new)
      and outlinks_its_twins(twins.new.story, twins.old.story, pairs, :new, pair.new, pair.old)
  }

  claim if is_unchanged(twins.old.story, twins.new.story, pair.old, pair.new) { result }

  twins.old.stands_out(links, pairs, :old, pair.old, pair.new)
    and twins.new.stands_out(links, pairs, :new, pair.new, pair.old)
}

// Whether one of the two has a link that its partner doesn't share, and a twin of its partner does.
pub fn is_contested(
  twins: Both<Twins>,
  links: Both<Links>,
  pairs: Pairs,
  pair: Both<Place>,
) -> Bool {
  Side.all.any(side => {
    passages = twins.on(side.other()).story.passages
    key = passages[pair.on(side.other())].prose.key
    favored_instead(links, pairs, side, pair).any(other => passages[other].prose.key == key)
  })
}

fn Twins.stands_out(
  self,
  links: Both<Links>,
  pairs: Pairs,
  side: Side,
  place: Place,
  partner: Place,
) -> Bool {
  claim if result and identical(@story, links.on(side).story) {
    outlinks_its_twins(@story, links.on(side.other()).story, pairs, side, place, partner)
  }

  claim if place < @story.passages.size
      and is_only_holder(@story, @story.passages[place].prose.key, place) {
    result
  }

  holders = @by_key.get(@story.passages[place].prose.key) else panic("every text is listed")
  if holders.size == 1 { return true }
  weights = shared_weights(links, pairs, side.other(), partner)
  holders.all(twin => twin == place or weights[twin] < weights[place])
}
