// How much of their links two passages share, given the pairs that are known so far.
import ./pairs { Both, Pairs, Side }
import ./story { Choice, Place, Story, start }

type Direction = incoming | outgoing

// One fact about a passage's links. A link gives it two: who the neighbor is, and by which choice.
// So a link whose label was reworded still counts, for half as much.
type Mark = opening | neighbor(Direction, Place) | choice(Direction, Place, label: Text)

// The weight of a link that has kept both its neighbor and its label.
pub const whole_link = 2

fn Mark.weight(self) -> Int {
  if self is :opening { whole_link } else { 1 }
}

// The same fact in the other draft's terms, or none if the neighbor isn't paired.
fn Mark.translated(self, pairs: Pairs, side: Side) -> Mark? {
  match self {
    :opening => :opening
    :neighbor(direction, place) => :neighbor(direction, try pairs.partner(side, place))
    :choice(direction, place, label) => :choice(direction, try pairs.partner(side, place), label)
  }
}

// Whether a choice with this label leads from one passage to another.
spec fn has_link(story: Story, from: Place, label: Text, to: Place) -> Bool {
  from != to
    and from < story.passages.size
    and any choice in story.passages[from].choices { choice.label == label and choice.target == to }
}

spec fn leads_to(story: Story, from: Place, to: Place) -> Bool {
  from != to
    and from < story.passages.size
    and any choice in story.passages[from].choices { choice.target == to }
}

// Whether the fact is true of this passage.
spec fn has_mark(story: Story, place: Place, mark: Mark) -> Bool {
  match mark {
    :opening => place == start
    :neighbor(:outgoing, other) => leads_to(story, place, other)
    :neighbor(:incoming, other) => leads_to(story, other, place)
    :choice(:outgoing, other, label) => has_link(story, place, label, other)
    :choice(:incoming, other, label) => has_link(story, other, label, place)
  }
}

// Each passage's marks, and each mark's passages.
pub type Links {
  pub readonly story: read Story,
  marks: List<Set<Mark>>,
  holders: Map<Mark, List<Place>>,
}
  claim are_marks_of(@story, @marks)
  claim are_holders_of(@marks, @holders)

spec fn are_marks_of(story: Story, marks: [Set<Mark>]) -> Bool {
  marks.size == story.passages.size and every place, held in marks {
    every mark: Mark { held.has(mark) == has_mark(story, place, mark) }
  }
}

spec fn are_holders_of(marks: [Set<Mark>], holders: Map<Mark, List<Place>>) -> Bool {
  every place, held in marks {
    every mark: Mark {
      times_listed(holders, mark, place) == if held.has(mark) { 1 } else { 0 }
    }
  }
}

spec fn times_listed(holders: Map<Mark, List<Place>>, mark: Mark, place: Int) -> Int {
  if holders.get(mark) is some(places) { places.count(each => each == place) } else { 0 }
}

pub fn Links.new(story: Story) -> Links {
  claim identical(result.story, story)

  marks = marks_of(story)
  Links { story, holders: holders_of(marks), marks }
}

fn marks_of(story: Story) -> List<Set<Mark>> {
  claim are_marks_of(story, result)

  var marks = story.passages.map(_ => Set<Mark>())
  marks[start].add(:opening)
  for place, passage in story.passages {
    invariant marks.size == story.passages.size
    invariant every at, held in marks {
      every mark: Mark { held.has(mark) == is_marked(story, place, at, mark) }
    }

    for index, choice in passage.choices {
      invariant marks.size == story.passages.size
      invariant every at, held in marks {
        every mark: Mark {
          held.has(mark)
            == (is_marked(story, place, at, mark)
              or any k in 0..index { gives_mark(place, passage.choices[k], at, mark) })
        }
      }

      // A link to itself would let a pair be its own evidence.
      if choice.target == place { continue }
      marks[place].add(:neighbor(:outgoing, choice.target))
      marks[place].add(:choice(:outgoing, choice.target, choice.label))
      marks[choice.target].add(:neighbor(:incoming, place))
      marks[choice.target].add(:choice(:incoming, place, choice.label))
    }
  }

  marks
}

// Whether the passage has the mark through the choices of the first `done` passages.
spec fn is_marked(story: Story, done: Int, place: Place, mark: Mark) -> Bool {
  has_mark(story, place, mark) and match mark {
    :opening => true
    :neighbor(:outgoing, _) | :choice(:outgoing, _, _) => place < done
    :neighbor(:incoming, from) | :choice(:incoming, from, _) => from < done
  }
}

// Whether this one choice of the passage `from` gives the mark to the passage `place`.
spec fn gives_mark(from: Place, choice: Choice, place: Place, mark: Mark) -> Bool {
  choice.target != from and match mark {
    :opening => false
    :neighbor(:outgoing, other) => place == from and other == choice.target
    :neighbor(:incoming, other) => place == choice.target and other == from
    :choice(:outgoing, other, label) =>
      place == from and other == choice.target and label == choice.label
    :choice(:incoming, other, label) =>
      place == choice.target and other == from and label == choice.label
  }
}

fn holders_of(marks: [Set<Mark>]) -> Map<Mark, List<Place>> {
  claim are_holders_of(marks, result)

  var holders = Map<Mark, List<Place>>()
  for place, held in marks {
    invariant every at, others in marks {
      every mark: Mark {
        times_listed(holders, mark, at) == if at < place and others.has(mark) { 1 } else { 0 }
      }
    }

    for mark in held {
      invariant every at, others in marks {
        every each: Mark {
          times_listed(holders, each, at)
            == if others.has(each) and (at < place or (at == place and not _rest.has(each))) {
              1
            } else {
              0
            }
        }
      }

      holders.get_or_insert(mark, []).push(place)
    }
  }

  holders
}

pub fn Links.neighbors(self, place: Place) -> List<Place> {
  @marks[place].filter_map(mark => if mark is :neighbor(_, neighbor) { neighbor } else { none })
}

// Whether `other`, in the other draft, has the counterpart of this mark.
spec fn shares(other_draft: Story, pairs: Pairs, side: Side, other: Place, mark: Mark) -> Bool {
  match mark {
    :opening => other == start
    :neighbor(direction, place) => pairs.partner(side, place) is some(partner)
      and has_mark(other_draft, other, :neighbor(direction, partner))
    :choice(direction, place, label) => pairs.partner(side, place) is some(partner)
      and has_mark(other_draft, other, :choice(direction, partner, label))
  }
}

spec fn weight_of(
  marks: [Mark],
  other_draft: Story,
  pairs: Pairs,
  side: Side,
  other: Place,
) -> Int {
  marks.sum(mark => if shares(other_draft, pairs, side, other, mark) { mark.weight() } else { 0 })
}

// Whether `place` shares more of its links, by weight, with `first` than with `second`. Those two
// are in the other draft.
pub spec fn shares_more(
  story: Story,
  other_draft: Story,
  pairs: Pairs,
  side: Side,
  place: Place,
  first: Place,
  second: Place,
) -> Bool {
  opaque

  any marks: Set<Mark> {
    (every mark: Mark { marks.has(mark) == has_mark(story, place, mark) })
      and weight_of(marks.keys(), other_draft, pairs, side, first)
        > weight_of(marks.keys(), other_draft, pairs, side, second)
  }
}

// Whether `place` has a link that `first` shares and `second` doesn't.
pub spec fn has_telling_link(
  story: Story,
  other_draft: Story,
  pairs: Pairs,
  side: Side,
  place: Place,
  first: Place,
  second: Place,
) -> Bool {
  opaque

  any mark: Mark {
    has_mark(story, place, mark)
      and shares(other_draft, pairs, side, first, mark)
      and not shares(other_draft, pairs, side, second, mark)
  }
}

// For each passage of the other draft, the weight of the links that it shares with this one.
pub fn shared_weights(links: Both<Links>, pairs: Pairs, side: Side, place: Place) -> List<Int> {
  claim result.size == links.on(side.other()).story.passages.size
  claim every other, weight in result {
    weight == weight_of(
      links.on(side).marks[place].keys(),
      links.on(side.other()).story,
      pairs,
      side,
      other,
    )
  }

  claim every first in 0..result.size {
    every second in 0..result.size {
      if result[first] > result[second] {
        story = links.on(side).story
        other_draft = links.on(side.other()).story
        shares_more(story, other_draft, pairs, side, place, first, second)
          and has_telling_link(story, other_draft, pairs, side, place, first, second)
      }
    }
  }

  others = links.on(side.other())
  var weights = List.filled(others.marks.size, 0)
  marks = links.on(side).marks[place]
  for done, mark in marks {
    invariant weights.size == others.marks.size
    invariant every other, weight in weights {
      weight == weight_of(marks.keys()[..done], others.story, pairs, side, other)
    }

    prove mark == marks.keys()[done]
    translated = mark.translated(pairs, side) else continue
    holders = others.holders.get(translated) else continue
    spec before = weights
    for index, holder in holders {
      invariant weights.size == before.size
      invariant every other, weight in weights {
        weight == before[other] + mark.weight() * holders[..index].count(each => each == other)
      }

      weights[holder] += mark.weight()
    }
  }

  weights
}

// The other draft's passages that share a link with this side of the pair, where its partner
// doesn't.
pub fn favored_instead(
  links: Both<Links>,
  pairs: Pairs,
  side: Side,
  pair: Both<Place>,
) -> List<Place> {
  others = links.on(side.other())
  links.on(side).marks[pair.on(side)]
    .filter_map(mark => mark.translated(pairs, side))
    .filter(mark => not others.marks[pair.on(side.other())].has(mark))
    .flat_map(mark => others.holders.get(mark) else [])
}

fn Mark.is_way_in(self) -> Bool { self is :opening | :choice(:incoming, _, _) }

// Whether a choice in a paired passage leads to this old one, or it opens the story.
pub fn has_paired_way_in(links: Both<Links>, pairs: Pairs, place: Place) -> Bool {
  links.old.marks[place].any(mark => mark.is_way_in() and mark.translated(pairs, :old) is not none)
}

// Whether the same choice in paired passages leads to both, or both open their stories.
pub fn has_same_way_in(links: Both<Links>, pairs: Pairs, pair: Both<Place>) -> Bool {
  links.old.marks[pair.old].any(
    mark => mark.is_way_in()
      and mark.translated(pairs, :old) is some(translated)
      and links.new.marks[pair.new].has(translated)
  )
}
