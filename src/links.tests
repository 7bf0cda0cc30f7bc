import random { Rng }
import ./helpers { drafts_of, pairs_of }
import ./models { model_has_same_way_in, model_weight }
import ./random_stories { random_story, revised }

// The new draft lists Left and Right the other way round, and rewords the choice of Right.
fn fork_drafts() -> Both<Story> {
  old_draft = """
    :: Fork / [[Go left -> Left]] / [[Go right -> Right]]
    :: Left / [[Back -> Fork]] / [[Wait -> Left]]
    :: Right
    """
  new_draft = """
    :: Fork / [[Go left -> Left]] / [[Turn right -> Right]]
    :: Right
    :: Left / [[Back -> Fork]] / [[Wait -> Left]]
    """

  drafts_of(old_draft, new_draft)
}

const fork = fork_drafts()

fn fork_links() -> Both<Links> { Both { old: Links(fork.old), new: Links(fork.new) } }

fn paired_forks() -> Pairs { pairs_of([(0, 0)]) }

test "until a neighbor is paired, only the openings share anything" {
  expect shared_weights(fork_links(), Pairs(), :old, 0) == [2, 0, 0]
  expect shared_weights(fork_links(), Pairs(), :old, 1) == [0, 0, 0]
}

test "a link counts for half if its label differs" {
  expect shared_weights(fork_links(), paired_forks(), :old, 1) == [0, 1, 4]
  expect shared_weights(fork_links(), paired_forks(), :old, 2) == [0, 1, 1]
  expect shared_weights(fork_links(), paired_forks(), :new, 2) == [0, 4, 1]
}

test "a pair isn't evidence for itself" {
  pairs = pairs_of([(0, 0), (1, 2)])
  expect shared_weights(fork_links(), pairs, :old, 1) == [0, 1, 4]
  expect fork_links().old.neighbors(1) == [0, 0]
}

test "the way in is the same only if its label is" {
  expect has_same_way_in(fork_links(), Pairs(), Both { old: 0, new: 0 })
  expect has_same_way_in(fork_links(), paired_forks(), Both { old: 1, new: 2 })
  expect not has_same_way_in(fork_links(), paired_forks(), Both { old: 2, new: 1 })
}

// Any pairs at all, however unlike their passages are.
fn random_pairs(edit rng: Rng, drafts: Both<Story>) -> Pairs {
  var pairs = Pairs()
  for from in 0..drafts.old.passages.size {
    to = if rng.below(2) == 0 { from } else { rng.below(drafts.new.passages.size) }
    if rng.below(4) > 0 and pairs.partner(:new, to) is none {
      pairs.add(Both { old: from, new: to })
    }
  }

  pairs
}

test "links weigh what a plain model says, from either side" (seed: u64) {
  var rng = random.new(seed)
  story = random_story(edit rng)
  drafts = Both { old: story, new: revised(edit rng, story) }
  pairs = random_pairs(edit rng, drafts)
  both = Both { old: Links(drafts.old), new: Links(drafts.new) }
  for from in 0..drafts.old.passages.size {
    for to in 0..drafts.new.passages.size {
      weight = model_weight(drafts, pairs, from, to)
      expect shared_weights(both, pairs, :old, from)[to] == weight
      expect shared_weights(both, pairs, :new, to)[from] == weight
      expect has_same_way_in(both, pairs, Both { old: from, new: to })
        == model_has_same_way_in(drafts, pairs, from, to)
    }
  }
}
