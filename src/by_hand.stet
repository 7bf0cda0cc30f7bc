// Makes the pairs that the author names, unless they go against the drafts.
part of matching

fn pair_by_hand(search: Search, named: Pairs, unaided: Pairs) -> Matching {
  claim if succeeds {
    pairs_unchanged(search.twins.old.story, search.twins.new.story, result.pairs)
  }

  claim if succeeds {
    are_twins_told_apart(search.twins.old.story, search.twins.new.story, result.pairs)
  }

  claim if succeeds {
    identical(result.named, named) and keeps_pairs(named, result.pairs)
  }

  named_first = search.run(with_named(search.unchanged, named), named)

  var plain = Pairs()
  for from, to in named.forward {
    pair = Both { old: from, new: to }
    if not search.has_twin(pair) { plain.add(pair) }
  }

  if plain.has_all(named) { return search.checked(named_first) }

  // In a search that begins without them, named twins wait until links single them out, so nothing
  // that follows from them can speak for them. Making them first is better for their neighbors, but
  // only if such a search can still reach them through the pairs that this gives.
  settled = with_named(search.unchanged, plain)
  twins_last = search.run(settled, named)
  keeps_evidence = search.doubtful_twins(named_first.pairs).is_empty()
    and (named_first.pairs.forward == twins_last.pairs.forward
      or search.run(settled, named, :within(named_first.pairs)).pairs.has_all(named))
  matching = if keeps_evidence { named_first } else { twins_last }

  for from, to in named.forward {
    invariant every done, partner in named.forward {
      _rest.has(done) or matching.pairs.forward.get(done) == partner
    }

    // Made first, a pair may have pushed out the pairs that speak against it.
    pair = Both { old: from, new: to }
    stands = matching.pairs.has(pair)
      and (twins_last.pairs.has(pair) or is_told_apart(search.twins, search.links, unaided, pair))
      and (unaided.has(pair) or search.stands_by_itself(pair, settled, named, matching.pairs))
    if not stands { fail BadPair { pair, conflict: :not_told_apart } }
  }

  search.checked(matching)
}

fn with_named(unchanged: Pairs, named: Pairs) -> Pairs {
  claim if succeeds {
    keeps_pairs(unchanged, result) and keeps_pairs(named, result)
  }

  claim if named.forward.is_empty() { succeeds and identical(result, unchanged) }

  var pairs = copy unchanged
  for from, to in named.forward {
    invariant every done: Place {
      if named.forward.has(done) and not _rest.has(done) {
        pairs.forward.get(done) == named.forward.get(done)
      }
    }

    pair = Both { old: from, new: to }
    if unchanged.rival(pair) is some(rival) { fail BadPair { pair, conflict: :unchanged(rival) } }
    if not pairs.has(pair) { pairs.add(pair) }
  }

  pairs
}

fn Search.has_twin(self, pair: Both<Place>) -> Bool {
  Side.all.any(side => @recurrences.on(side)[pair.on(side)] is :has_twin)
}

// Whether links single out a named pair, of those that were `found`, without its own help. They did
// when it was made. But another named pair may since have brought links against it, which only its
// own followers outweigh, and it takes a search without it to tell.
fn Search.stands_by_itself(
  self,
  pair: Both<Place>,
  settled: Pairs,
  named: Pairs,
  found: Pairs,
) -> Bool {
  if not is_contested(@twins, @links, found, pair) { return true }
  others = @run(settled, named, :without(pair))
  is_told_apart(@twins, @links, others.pairs, pair)
}

// Refuses a named pair that links don't single out, now that all the pairs are made.
fn Search.checked(self, take matching: Matching) -> Matching {
  claim if succeeds {
    identical(result, old matching)
      and are_twins_told_apart(@twins.old.story, @twins.new.story, result.pairs)
  }

  doubtful = @doubtful_twins(matching.pairs)
  entry = doubtful.entry_list().first() else return matching
  fail BadPair { pair: Both { old: entry.key, new: entry.value }, conflict: :not_told_apart }
}

// Only a new pair among its neighbors can help a named pair, so it has no blockers to wait for.
fn Run.judge_named(self, pairs: Pairs, place: Place) -> Verdict {
  partner = @named.partner(:old, place) else return :blocked(Blockers {})
  if not @may_pair(pairs, Both { old: place, new: partner }) { return :blocked(Blockers {}) }

  :matched(Match {
    place: partner,
    likeness: @search.wording.likenesses(:old, place)[partner],
    link_weight: shared_weights(@search.links, pairs, :old, place)[partner],
  })
}
