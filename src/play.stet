// The rules of play: which choices are legal, where they lead and which flags they set.
import ./story { Choice, Place, Story, start }

// Where a path of choice labels ends, or none if one of its choices isn't legal.
pub spec fn end_of(story: Story, path: [Text]) -> Place? {
  claim if result is some(place) { place < story.passages.size }

  label = path.last() else return start
  earlier = path[..path.size - 1]
  choice = try story.passages[try end_of(story, earlier)].choice(label)
  is_open = (every flag in choice.needs { has_set(story, earlier, flag) })
    and (every flag in choice.unless { not has_set(story, earlier, flag) })
  if is_open { choice.target } else { none }
}

// Whether one of the choices on a legal path sets this flag.
pub spec fn has_set(story: Story, path: [Text], flag: Text) -> Bool {
  label = path.last() else return false
  earlier = path[..path.size - 1]
  place = end_of(story, earlier) else return false
  choice = story.passages[place].choice(label) else return false
  choice.sets.has(flag) or has_set(story, earlier, flag)
}

pub proof fn illegal_path_stays_illegal(story: Story, path: [Text], taken: Int) {
  require 0 <= taken <= path.size and end_of(story, path[..taken]) is none
  claim end_of(story, path) is none

  if taken < path.size {
    illegal_path_stays_illegal(story, path[..path.size - 1], taken)
  }
}

pub type Refusal = no_such_choice | lacks_flag(Text) | has_flag(Text)

// Whether this is true of the choice with this label, for a reader at the end of `path`.
pub spec fn is_true_refusal(story: Story, path: [Text], label: Text, refusal: Refusal) -> Bool {
  place = end_of(story, path) else return false
  choice = story.passages[place].choice(label) else return refusal is :no_such_choice
  match refusal {
    :no_such_choice => false
    :lacks_flag(flag) => choice.needs.has(flag) and not has_set(story, path, flag)
    :has_flag(flag) => choice.unless.has(flag) and has_set(story, path, flag)
  }
}

// A reading in progress. It can only move on by `choose`.
pub type Reading {
  pub readonly story: read Story,
  pub readonly path: List<Text>,
  pub readonly place: Place,
  pub readonly flags: Set<Text>,
}
  claim end_of(@story, @path) == @place
  claim every flag: Text { @flags.has(flag) == has_set(@story, @path, flag) }

pub fn Reading.new(story: Story) -> Reading {
  claim identical(result.story, story) and result.path.is_empty()

  Reading { story, path: [], place: start, flags: Set() }
}

// Takes the choice with this label, or says why it isn't legal.
pub fn Reading.choose(edit self, label: Text) -> Refusal? {
  claim identical(@story, old @story)
  claim (result is none) == (end_of(@story, old @path + [label]) is not none)
  claim @path == if result is none { old @path + [label] } else { old @path }
  claim if result is some(reason) { is_true_refusal(@story, @path, label, reason) }

  choice = @story.passages[@place].choice(label) else return :no_such_choice
  if refusal(choice, flag => @flags.has(flag)) is some(reason) { return reason }
  @path.push(label)
  @place = choice.target
  @flags.extend(choice.sets)
  none
}

// Whether each of these choices would be legal in its turn. Trying them on a copy of the reading
// would take as long as its whole path.
pub fn Reading.allows(self, labels: [Text]) -> Bool {
  claim result == (end_of(@story, @path + labels) is not none)

  var place = @place, gained = Set<Text>()
  for index, label in labels {
    invariant end_of(@story, @path + labels[..index]) == place
    invariant every flag: Text {
      (@flags.has(flag) or gained.has(flag)) == has_set(@story, @path + labels[..index], flag)
    }

    spec next = @path + labels[..index + 1]
    prove next[..next.size - 1] == @path + labels[..index] and next.last() == label
    prove if end_of(@story, next) is none { end_of(@story, @path + labels) is none } by {
      prove (@path + labels)[..next.size] == next
      illegal_path_stays_illegal(@story, @path + labels, next.size)
    }

    choice = @story.passages[place].choice(label) else return false
    if refusal(choice, flag => @flags.has(flag) or gained.has(flag)) is not none { return false }
    place = choice.target
    gained.extend(choice.sets)
  }

  true
}

fn refusal(choice: Choice, is_set: fn(Text) -> Bool) -> Refusal? {
  if choice.needs.first_where(flag => not is_set(flag)) is some(flag) { return :lacks_flag(flag) }
  if choice.unless.first_where(flag => is_set(flag)) is some(flag) { return :has_flag(flag) }
  none
}
