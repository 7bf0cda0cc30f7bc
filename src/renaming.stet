// Keeps a named pair from costing readers their paths when passages were only renamed or reordered.
import ./pairs { Both, Pairs }
import ./story { Choice, Place, Story, start }

// The named pair to blame, if passages were only renamed or reordered, and `pairs` parts a passage
// on some path from the partner that it has in `unaided`.
pub fn misleading_pair(
  drafts: Both<Story>,
  named: Pairs,
  unaided: Pairs,
  pairs: Pairs,
) -> Both<Place>? {
  renames = try find_renames(drafts)
  is_harmless = renames.forward.all(
    (from, to) => pairs.forward.get(from) == to or unaided.forward.get(from) != to
  )

  if is_harmless { return none }

  // Even a pair that no path leads to can mislead the search about its neighbors.
  suspects = named.list().filter(pair => not renames.has(pair))
  suspects.first_where(pair => renames.rival(pair) is not none) else suspects.first()
}

// Walks both drafts from their openings, and pairs the passages that the same labels lead to.
// Returns none if any of those differs in more than its name and order, or the drafts' texts do.
fn find_renames(drafts: Both<Story>) -> Pairs? {
  if sorted_texts(drafts.old) != sorted_texts(drafts.new) { return none }

  var renames = Pairs(), waiting: List<Both<Place>> = [Both { old: start, new: start }]
  while waiting.pop() is some(pair) {
    if renames.has(pair) { continue }
    if renames.rival(pair) is not none { return none }
    renames.add(pair)

    earlier = drafts.old.passages[pair.old]
    later = drafts.new.passages[pair.new]
    if earlier.prose.key != later.prose.key or earlier.choices.size != later.choices.size {
      return none
    }

    for choice in earlier.choices {
      counterpart = try later.choice(choice.label)
      if not has_same_flags(choice, counterpart) { return none }
      waiting.push(Both { old: choice.target, new: counterpart.target })
    }
  }

  renames
}

fn has_same_flags(first: Choice, second: Choice) -> Bool {
  Set.of(first.needs) == Set.of(second.needs)
    and Set.of(first.unless) == Set.of(second.unless)
    and Set.of(first.sets) == Set.of(second.sets)
}

fn sorted_texts(story: Story) -> List<Str> {
  story.passages.map(passage => passage.prose.key[..]).sorted()
}
