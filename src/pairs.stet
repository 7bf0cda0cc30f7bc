// Which passage of the old draft is which passage of the new one.
import ./story { Place }

pub type Side = old | new

pub fn Side.other(self) -> Side {
  if self is :old { :new } else { :old }
}

// One value for each draft.
pub data Both<T> { old: T, new: T }

pub fn Both.on(self, side: Side) -> read T {
  if side is :old { @old } else { @new }
}

pub type Pairs {
  pub readonly forward: Map<Place, Place> = Map(),
  pub readonly backward: Map<Place, Place> = Map(),
}
  claim every from: Place, to: Place { (@forward.get(from) == to) == (@backward.get(to) == from) }

pub fn Pairs.new() -> Pairs { Pairs {} }

// The passage in the other draft that this one is paired with.
pub fn Pairs.partner(self, side: Side, place: Place) -> Place? {
  if side is :old { @forward.get(place) } else { @backward.get(place) }
}

pub fn Pairs.has(self, pair: Both<Place>) -> Bool { @forward.get(pair.old) == pair.new }

pub fn Pairs.has_all(self, others: Pairs) -> Bool {
  others.forward.all((from, to) => @forward.get(from) == to)
}

// The pairs in the order that they were added.
pub fn Pairs.list(self) -> List<Both<Place>> {
  @forward.map((from, to) => Both { old: from, new: to })
}

// One of these pairs that gives a passage of `pair` another partner.
pub fn Pairs.rival(self, pair: Both<Place>) -> Both<Place>? {
  if @has(pair) { return none }
  if @forward.get(pair.old) is some(to) { return Both { old: pair.old, new: to } }
  Both { old: try @backward.get(pair.new), new: pair.new }
}

pub fn Pairs.add(edit self, pair: Both<Place>) {
  require not @forward.has(pair.old) and not @backward.has(pair.new)

  @forward[pair.old] = pair.new
  @backward[pair.new] = pair.old
}

pub spec fn keeps_pairs(before: Pairs, after: Pairs) -> Bool {
  every from: Place {
    if before.forward.has(from) { after.forward.get(from) == before.forward.get(from) }
  }
}

pub proof fn no_passage_has_two_partners(pairs: Pairs, side: Side, first: Place, second: Place) {
  require first != second and pairs.partner(side, first) is not none
  claim pairs.partner(side, first) != pairs.partner(side, second)
}
