// Makes the pairs that the author names, unless they go against the drafts.
import ./pairs { Both, Pairs, keeps_pairs }
import ./renaming
import ./search { Found, Search }
import ./story { Place }
import ./twins { are_twins_told_apart, pairs_unchanged }

// A pair that the author named, and why it can't be made.
pub data BadPair { pair: Both<Place>, conflict: Conflict }

pub type Conflict =
  | unchanged(Both<Place>)  // One of its passages belongs to this pair, which has the same text.
  | not_told_apart          // One of its passages has a twin, and links don't single it out.
  | only_renamed            // Passages were only renamed or reordered, and it would break a path.

// Every refusal of a pair that goes against the drafts is here. Their order decides which pair the
// author hears about. `unaided` is what's paired when none is named.
pub fn pair_by_hand(search: Search, named: Pairs, unaided: Pairs) -> Found {
  claim if succeeds {
    pairs_unchanged(search.drafts.old, search.drafts.new, result.pairs)
  }

  claim if succeeds {
    are_twins_told_apart(search.drafts.old, search.drafts.new, result.pairs)
  }

  claim if succeeds { keeps_pairs(named, result.pairs) }

  // A text that appears exactly once in each draft is always paired.
  for pair in named.list() {
    if search.unchanged.rival(pair) is some(rival) {
      fail BadPair { pair, conflict: :unchanged(rival) }
    }
  }

  trial = Trial(search, named, unaided)
  found = trial.preferred_run()

  // Links have to single out a named twin without its own help. If they never did, it wasn't made.
  for pair in named.list() {
    is_refused = not found.pairs.has(pair)
      or trial.pushes_out_pairs_against(pair)
      or trial.needs_own_help(pair, found.pairs)
    if is_refused { fail BadPair { pair, conflict: :not_told_apart } }
  }

  // They still have to once all pairs are made.
  if search.doubtful_twins(found.pairs).first() is some(pair) {
    fail BadPair { pair, conflict: :not_told_apart }
  }

  // Renaming and reordering passages never costs a reader their path.
  if renaming.misleading_pair(search.drafts, named, unaided, found.pairs) is some(pair) {
    fail BadPair { pair, conflict: :only_renamed }
  }

  found
}

// What the named pairs are judged by. A named twin is a named pair with a passage that has a twin.
type Trial {
  search: read Search,
  named: read Pairs,
  unaided: read Pairs,
  settled: Pairs,  // the unchanged pairs, and the named ones that aren't twins

  // The run in which named twins wait until links single them out, so that nothing that follows
  // from them can speak for them.
  twins_last: Found,
}

fn Trial.new(search: Search, named: Pairs, unaided: Pairs) -> Trial {
  settled = with_pairs(search.unchanged, named.list().filter(pair => not search.has_twin(pair)))
  Trial { search, named, unaided, twins_last: search.run(settled, named), settled }
}

// Making named twins first is better for their neighbors, so they only wait if they have to.
fn Trial.preferred_run(self) -> Found {
  if @settled.has_all(@named) { return @twins_last }  // None of them is a twin.

  twins_first = @search.run(with_pairs(@search.unchanged, @named.list()), @named)
  must_wait = @turns_links_against(twins_first.pairs) or @loses_pairs_in_favor(twins_first.pairs)
  if must_wait { @twins_last } else { twins_first }
}

// Whether making the named twins first leaves one that links don't single out.
fn Trial.turns_links_against(self, twins_first: Pairs) -> Bool {
  not @search.doubtful_twins(twins_first).is_empty()
}

// Whether making the named twins first loses pairs that speak for them. It does if a run in which
// they wait can't reach them through the pairs that are left.
fn Trial.loses_pairs_in_favor(self, twins_first: Pairs) -> Bool {
  twins_first.forward != @twins_last.pairs.forward
    and not @search.run(@settled, @named, :within(twins_first)).pairs.has_all(@named)
}

// Whether the pair can stand only by pushing out those that speak against it. Links then single it
// out neither when it waits for the others, nor when no pair is named.
fn Trial.pushes_out_pairs_against(self, pair: Both<Place>) -> Bool {
  not @twins_last.pairs.has(pair) and not @search.singles_out(@unaided, pair)
}

// Whether links single out the pair, among those that were `found`, only with its own help. They
// needed none when it was made. But another named pair may since have brought links against it,
// which only its own followers outweigh, and it takes a run without it to tell.
fn Trial.needs_own_help(self, pair: Both<Place>, found: Pairs) -> Bool {
  if not @search.has_twin(pair) or @unaided.has(pair) { return false }
  if not @search.has_link_against(found, pair) { return false }

  others = @search.run(@settled, @named, :without(pair))
  not @search.singles_out(others.pairs, pair)
}

// None of `added` may give a passage of `pairs` another partner.
fn with_pairs(pairs: Pairs, added: [Both<Place>]) -> Pairs {
  claim keeps_pairs(pairs, result) and every pair in added { result.has(pair) }
  claim if added.is_empty() { identical(result, pairs) }

  var all = copy pairs
  for pair in added {
    if not all.has(pair) { all.add(pair) }
  }

  all
}
