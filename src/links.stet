// How much of their links two passages share, given the pairs that are known so far.
import ./pairs { Both, Pairs, Side }
import ./story { Place, Story, start }

type Direction = incoming | outgoing

// One fact about a passage's links. A link gives it two: who the neighbor is, and by which choice.
// So a link whose label was reworded still counts, for half as much.
type Mark = opening | neighbor(Direction, Place) | choice(Direction, Place, label: Text)

// The weight of a link that has kept both its neighbor and its label.
pub const whole_link = 2

fn Mark.weight(self) -> Int {
  if self is :opening { whole_link } else { 1 }
}

// The same fact in the other draft's terms, or none if the neighbor isn't paired.
fn Mark.translated(self, pairs: Pairs, side: Side) -> Mark? {
  match self {
    :opening => :opening
    :neighbor(direction, place) => :neighbor(direction, try pairs.partner(side, place))
    :choice(direction, place, label) => :choice(direction, try pairs.partner(side, place), label)
  }
}

pub type Links { marks: List<Set<Mark>>, holders: Map<Mark, List<Place>> }

pub fn Links.new(story: Story) -> Links {
  var links = Links { marks: story.passages.map(_ => Set<Mark>()), holders: Map() }
  links.add(start, :opening)
  for place, passage in story.passages {
    for choice in passage.choices {
      // A link to itself would let a pair be its own evidence.
      if choice.target == place { continue }
      links.add(place, :neighbor(:outgoing, choice.target))
      links.add(place, :choice(:outgoing, choice.target, choice.label))
      links.add(choice.target, :neighbor(:incoming, place))
      links.add(choice.target, :choice(:incoming, place, choice.label))
    }
  }

  links
}

fn Links.add(edit self, place: Place, mark: Mark) {
  if @marks[place].add(mark) { @holders.get_or_insert(mark, []).push(place) }
}

pub fn Links.neighbors(self, place: Place) -> List<Place> {
  @marks[place].filter_map(mark => if mark is :neighbor(_, neighbor) { neighbor } else { none })
}

// For each passage of the other draft, the weight of the links that it shares with this one.
pub fn shared_weights(links: Both<Links>, pairs: Pairs, side: Side, place: Place) -> List<Int> {
  others = links.on(side.other())
  var weights = List.filled(others.marks.size, 0)
  for mark in links.on(side).marks[place] {
    translated = mark.translated(pairs, side) else continue
    holders = others.holders.get(translated) else continue
    for holder in holders { weights[holder] += mark.weight() }
  }

  weights
}

// Whether the same choice in paired passages leads to both, or both open their stories.
pub fn has_same_way_in(links: Both<Links>, pairs: Pairs, pair: Both<Place>) -> Bool {
  links.old.marks[pair.old].any(
    mark => mark is :opening | :choice(:incoming, _, _)
      and mark.translated(pairs, :old) is some(translated)
      and links.new.marks[pair.new].has(translated)
  )
}
