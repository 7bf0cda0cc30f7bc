// Reads the pairs that the author names with `--pair OLD=NEW`.
import ./draft
import ./pairs { Both, Pairs, Side }
import ./story { Place, Story }

pub data Error { argument: Text, problem: Problem }

pub type Problem =
  | no_equals_sign
  | unknown_name(Side, Text)
  | shares_passage(Both<Place>)  // with this other named pair

// Whether the argument gives the names of these two passages, on each side of its first `=`.
spec fn names(drafts: Both<Story>, argument: Str, from: Place, to: Place) -> Bool {
  (before, some(after)) = argument.cut('=') else return false
  drafts.old.passages.get(from)?.name == draft.read_name(before)
    and drafts.new.passages.get(to)?.name == draft.read_name(after)
}

// None of the pairs that the author names is dropped.
pub spec fn has_every_named(drafts: Both<Story>, arguments: [Text], pairs: Pairs) -> Bool {
  every argument in arguments {
    any from, to in pairs.forward { names(drafts, argument, from, to) }
  }
}

pub fn read_pairs(drafts: Both<Story>, arguments: [Text]) -> Pairs {
  claim if succeeds { has_every_named(drafts, arguments, result) }
  claim if succeeds {
    every from, to in result.forward {
      any argument in arguments { names(drafts, argument, from, to) }
    }
  }

  claim if arguments.is_empty() { succeeds }

  places = Both { old: places_by_name(drafts.old), new: places_by_name(drafts.new) }
  var named = Pairs()
  for done, argument in arguments {
    invariant has_every_named(drafts, arguments[..done], named)

    pair = read_pair(places, argument) catch problem { fail Error { argument, problem } }
    if named.rival(pair) is some(rival) { fail Error { argument, problem: :shares_passage(rival) } }
    if not named.has(pair) { named.add(pair) }
  }

  named
}

fn places_by_name(story: Story) -> Map<Text, Place> {
  claim every name, place in result { story.passages.get(place)?.name == name }

  var places = Map<Text, Place>()
  for place, passage in story.passages { places[passage.name] = place }
  places
}

fn read_pair(places: Both<Map<Text, Place>>, argument: Str) -> Both<Place> {
  (before, some(after)) = argument.cut('=') else fail Problem.no_equals_sign
  (old_name, new_name) = (draft.read_name(before), draft.read_name(after))
  from = places.old.get(old_name) else fail Problem.unknown_name(:old, old_name)
  to = places.new.get(new_name) else fail Problem.unknown_name(:new, new_name)
  Both { old: from, new: to }
}
