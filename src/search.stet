// Searches for the pairs of two drafts by their wording and links.
//
// Unchanged passages are paired first. Then two passages are paired when each is clearly the
// other's best match. Each new pair is evidence about its neighbors, so the pairing spreads along
// the links.
import random
import ./links { Links, has_paired_way_in, has_same_way_in, shared_weights, whole_link }
import ./pairs { Both, Pairs, Side, keeps_pairs }
import ./story { Place, Story }
import ./twins {
  Recurrence, Twins, are_of_same_drafts, are_twins_told_apart, is_contested, is_told_apart,
  pair_unchanged, pairs_unchanged,
}
import ./wording { Percent, Wording }

// A match scores its likeness in percent, and this much for each unit of shared link weight.
const link_points = 15

// A best match has to beat the next best by this much. It's less than `link_points`, so that one
// link can settle a tie in wording.
const clear_lead = 10

data Evidence { likeness: Percent, link_weight: Int, has_same_way_in: Bool, has_same_text: Bool }

fn by_wording(evidence: Evidence) -> Bool {
  evidence.likeness >= 50 or (evidence.likeness >= 25 and evidence.link_weight > 0)
}

fn by_way_in(evidence: Evidence) -> Bool { evidence.has_same_way_in }

// A neighbor on each side isn't enough, or a new branch would be paired with the one it replaced.
// One will do for the same text, which has no likeness even to itself if it has no words.
fn by_wording_or_links(evidence: Evidence) -> Bool {
  by_wording(evidence)
    or by_way_in(evidence)
    or evidence.link_weight >= 3 * whole_link
    or (evidence.has_same_text and evidence.link_weight > 0)
}

// What it takes to pair two passages that are each other's best match, and whether copies that
// share no link with them are left out of that contest.
table Standard   | is_met: fn(Evidence) -> Bool | passes_over_copies: Bool {
  some_wording   | by_wording                   | false
  links_alone    | by_wording_or_links          | false
  despite_copies | by_way_in                    | true
}

// What a stage of a run may pair. `Run.pair_in_stages` has their order.
table Stage   | standards: [Standard]           | makes_named_pairs: Bool {
  wording     | [:some_wording]                 | false
  links       | [:links_alone]                  | false
  copies      | [:links_alone, :despite_copies] | false
  named_twins | [:links_alone, :despite_copies] | true
}

// The pairs that a run may make.
pub type Scope = all | without(Both<Place>) | within(Pairs)

fn Scope.has(self, pair: Both<Place>) -> Bool {
  match self {
    :all => true
    :without(other) => pair != other
    :within(pairs) => pairs.has(pair)
  }
}

// What's known of two drafts before any passage is judged. It's worked out once, for every run.
pub type Search {
  pub readonly drafts: read Both<Story>,
  twins: Both<Twins>,
  pub readonly recurrences: Both<List<Recurrence>>,
  links: Both<Links>,
  wording: Wording,
  pub readonly unchanged: Pairs,
}
  claim identical(@twins.old.story, @drafts.old) and identical(@twins.new.story, @drafts.new)
  claim are_of_same_drafts(@twins, @links)
  claim pairs_unchanged(@drafts.old, @drafts.new, @unchanged)

pub fn Search.new(drafts: Both<Story>) -> Search {
  claim identical(result.drafts, drafts)

  twins = Both { old: Twins(drafts.old), new: Twins(drafts.new) }
  unchanged = pair_unchanged(twins)
  Search {
    drafts,
    recurrences: Both {
      old: twins.old.recurrences(twins.new),
      new: twins.new.recurrences(twins.old),
    },
    links: Both { old: Links(drafts.old), new: Links(drafts.new) },
    wording: Wording(drafts, unchanged),
    twins,
    unchanged,
  }
}

pub fn Search.has_twin(self, pair: Both<Place>) -> Bool {
  Side.all.any(side => @recurrences.on(side)[pair.on(side)].has_twin())
}

// Whether the links to these pairs tell the passages of `pair` from any twins that they have.
pub fn Search.singles_out(self, pairs: Pairs, pair: Both<Place>) -> Bool {
  is_told_apart(@twins, @links, pairs, pair)
}

// Whether any link to these pairs favors a twin of one of the passages of `pair`.
pub fn Search.has_link_against(self, pairs: Pairs, pair: Both<Place>) -> Bool {
  is_contested(@twins, @links, pairs, pair)
}

// Those of the pairs that links don't single out.
pub fn Search.doubtful_twins(self, pairs: Pairs) -> List<Both<Place>> {
  claim if result.is_empty() { are_twins_told_apart(@drafts.old, @drafts.new, pairs) }

  pairs.list().filter(pair => not @singles_out(pairs, pair))
}

// The pairs that a run made, and how alike the wording is in each that took a search, by its old
// passage.
pub data Found { pairs: Pairs, likenesses: Map<Place, Percent> = Map() }

// One run of a search, and the pairs that it mustn't make.
type Run {
  search: read Search,
  named: read Pairs,  // Their passages get no other partners.
  scope: Scope,
  withdrawn: Set<Both<Place>> = Set(),  // pairs that later links contradicted
}

// Adds all the pairs that it can to `settled`. A named pair that isn't settled waits until the
// others are made, and links single it out.
pub fn Search.run(self, settled: Pairs, named: Pairs, take scope: Scope = :all) -> Found {
  claim keeps_pairs(settled, result.pairs)
  claim if named.forward.is_empty() { are_twins_told_apart(@drafts.old, @drafts.new, result.pairs) }

  // A twin that stood out when it was paired may no longer, once more of its neighbors are known.
  // Other pairs may rest on it, and then on each other, so the search starts over without it.
  var run = Run { search: self, named, scope }
  loop {
    var found = Found { pairs: settled }
    doubtful = run.pair_in_stages(edit found)

    // A named pair can't be withdrawn, and the links that count against it may go with the others.
    withdrawn = doubtful.filter(pair => not named.forward.has(pair.old))
    if withdrawn.is_empty() { return found }
    run.withdrawn.extend(withdrawn)
  }
}

data Match { place: Place, likeness: Percent, link_weight: Int }

// Unpaired passages of each draft that keep an old passage from being paired. Scores only rise, and
// its own only when a neighbor is paired. So until then, it has to wait for one of these to be.
data Blockers { old: List<Place> = [], new: List<Place> = [] }

fn Blockers.still_block(self, pairs: Pairs) -> Bool {
  @old.all(place => pairs.partner(:old, place) is none)
    and @new.all(place => pairs.partner(:new, place) is none)
}

type Verdict = matched(Match) | blocked(Blockers)

// The old passages that are skipped for as long as they're blocked.
type Waiting = Map<Place, Blockers>

// Each stage takes weaker evidence, so it waits until those before it have paired all they can.
// Blockers only hold for the stage that found them, so a stage first frees any passage that it
// might judge differently. Returns the pairs that are doubtful in the end.
fn Run.pair_in_stages(self, edit found: Found) -> List<Both<Place>> {
  claim keeps_pairs(old found.pairs, found.pairs)
  claim if result.is_empty() {
    are_twins_told_apart(@search.drafts.old, @search.drafts.new, found.pairs)
  }

  var waiting = Waiting()
  @pair_all(edit found, edit waiting, :wording)

  // Any passage may have been blocked just because its wording was too little.
  waiting.clear()
  @pair_all(edit found, edit waiting, :links)

  // Passing over copies takes the same way in, so a passage with no paired way in is still blocked.
  waiting.retain((place, _) => not has_paired_way_in(@search.links, found.pairs, place))
  @pair_all(edit found, edit waiting, :copies)

  // A named twin mustn't rest on a pair that's about to be withdrawn.
  doubtful = @search.doubtful_twins(found.pairs)
  if not doubtful.is_empty() or found.pairs.has_all(@named) { return doubtful }

  // The named passages have no blockers that could free them, so all are tried afresh.
  waiting.clear()
  @pair_all(edit found, edit waiting, :named_twins)
  @search.doubtful_twins(found.pairs)
}

// A new pair mostly helps its neighbors, so they're tried next. It also takes a rival away from
// other passages, so when the spreading stops, those that have lost a blocker are tried again.
fn Run.pair_all(self, edit found: Found, edit waiting: Waiting, stage: Stage) {
  claim keeps_pairs(old found.pairs, found.pairs)

  everything = List.filled_by(@search.drafts.old.passages.size, place => Place(place))
  loop {
    ready = everything.filter(place => waiting.get(place)?.still_block(found.pairs) != true)
    var added = @pair_round(edit found, edit waiting, ready, stage)
    if added.is_empty() { return }
    while not added.is_empty() {
      neighbors = Set.of(added.flat_map(place => @search.links.old.neighbors(place)))
      added = @pair_round(edit found, edit waiting, neighbors.keys(), stage)
    }
  }
}

// Tries these old passages, and returns those that it paired. They're all judged before any is
// paired, so that their order can't matter.
fn Run.pair_round(
  self,
  edit found: Found,
  edit waiting: Waiting,
  places: [Place],
  stage: Stage,
) -> List<Place> {
  claim keeps_pairs(old found.pairs, found.pairs)

  var matches = List<(Place, Match)>()
  for place in places {
    if found.pairs.partner(:old, place) is not none { continue }
    match @judge(found.pairs, place, stage) {
      :matched(best) => matches.push((place, best))
      :blocked(blockers) => waiting[place] = blockers
    }
  }

  for (place, best) in matches {
    found.pairs.add(Both { old: place, new: best.place })
    found.likenesses[place] = best.likeness
  }

  matches.map(((place, _)) => place)
}

fn Run.judge(self, pairs: Pairs, place: Place, stage: Stage) -> Verdict {
  if @named.partner(:old, place) is some(partner) {
    return @judge_named(pairs, Both { old: place, new: partner }, stage)
  }

  var all = Blockers {}
  for standard in stage.standards {
    match @judge_by(pairs, place, standard) {
      :matched(best) => return :matched(best)
      :blocked(blockers) => all = Blockers {
        old: all.old + blockers.old,
        new: all.new + blockers.new,
      }
    }
  }

  :blocked(all)
}

// A named pair has no standard to meet. Only a new pair among its neighbors can help links to
// single it out, so it has no blockers to wait for.
fn Run.judge_named(self, pairs: Pairs, pair: Both<Place>, stage: Stage) -> Verdict {
  if not stage.makes_named_pairs or not @may_pair(pairs, pair) { return :blocked(Blockers {}) }

  :matched(Match {
    place: pair.new,
    likeness: @search.wording.likenesses(:old, pair.old)[pair.new],
    link_weight: shared_weights(@search.links, pairs, :old, pair.old)[pair.new],
  })
}

// Whether this unpaired old passage and its best match are clearly each other's.
fn Run.judge_by(self, pairs: Pairs, place: Place, standard: Standard) -> Verdict {
  // Any two in a tie will do as blockers, so this has no say in the pairing. Always taking the
  // first would have thousands wait for the same ones, and all be tried again each time.
  var rng = random.stream(place, pairs.forward.size)

  candidates = @search.best_matches(pairs, :old, place, standard)
  [best] = candidates
    else return :blocked(Blockers { new: rng.sample(candidates, 2).map(tied => tied.place) })

  pair = Both { old: place, new: best.place }
  evidence = Evidence {
    likeness: best.likeness,
    link_weight: best.link_weight,
    has_same_way_in: has_same_way_in(@search.links, pairs, pair),
    has_same_text: @search.drafts.old.passages[pair.old].prose.key
      == @search.drafts.new.passages[pair.new].prose.key,
  }

  if not standard.is_met(evidence) or not @may_pair(pairs, pair) {
    return :blocked(Blockers { new: [pair.new] })
  }

  rivals =
    @search.best_matches(pairs, :new, pair.new, standard).filter(rival => rival.place != place)
  rival = rng.choice(rivals) else return :matched(best)
  :blocked(Blockers { old: [rival.place], new: [pair.new] })
}

fn Run.may_pair(self, pairs: Pairs, pair: Both<Place>) -> Bool {
  @scope.has(pair)
    and @named.rival(pair) is none
    and not @withdrawn.has(pair)
    and @search.singles_out(pairs, pair)
}

// The unpaired passage of the other draft that's the most like this one, with any that come close.
fn Search.best_matches(
  self,
  pairs: Pairs,
  side: Side,
  place: Place,
  standard: Standard,
) -> List<Match> {
  likenesses = @wording.likenesses(side, place)
  weights = shared_weights(@links, pairs, side, place)
  var scores = List.filled_by(weights.size, other => {
    score = likenesses[other] + link_points * weights[other]
    if score > 0 and pairs.partner(side.other(), other) is none { score } else { 0 }
  })

  if standard.passes_over_copies {
    ours = @recurrences.on(side)[place]
    for other, theirs in @recurrences.on(side.other()) {
      if weights[other] == 0 and is_passed_over(ours, theirs) { scores[other] = 0 }
    }
  }

  leaders(scores)
    .map(other => Match { place: other, likeness: likenesses[other], link_weight: weights[other] })
}

// Whether a passage passes over a copy that shares no link with it. One of the two has to have a
// twin. Then no standard can pair them, so two standards never give a passage different partners.
fn is_passed_over(passage: Recurrence, other: Recurrence) -> Bool {
  other.recurs() and (passage.has_twin() or other.has_twin())
}

// The places that score something, and that the best doesn't have a clear lead over.
fn leaders(scores: [Int]) -> List<Place> {
  best = scores.max() else 0
  var places = List<Place>()
  for place, score in scores {
    if score > 0 and score > best - clear_lead { places.push(place) }
  }

  places
}
