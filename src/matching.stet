// Pairs the passages of two drafts. Their names and their order are never used as evidence.
//
// search.stet pairs them by wording and links. If the author named a pair that it doesn't make,
// by_hand.stet does the job again with the named pairs.
import ./by_hand { pair_by_hand }
import ./pairs { Both, Pairs, keeps_pairs }
import ./search { Found, Search }
import ./story { Place, Story }
import ./twins { Recurrence, are_twins_told_apart, pairs_unchanged }
import ./wording { Percent }

// How two drafts were paired, with what the report needs to explain it.
pub data Matching {
  pairs: Pairs,
  named: Pairs,  // those of the pairs that the author made by hand
  likenesses: Map<Place, Percent>,
  recurrences: Both<List<Recurrence>>,
}

pub fn pair_passages(drafts: Both<Story>, named: Pairs = Pairs()) -> Matching {
  claim if succeeds { pairs_unchanged(drafts.old, drafts.new, result.pairs) }
  claim if succeeds { are_twins_told_apart(drafts.old, drafts.new, result.pairs) }
  claim if succeeds {
    identical(result.named, named) and keeps_pairs(named, result.pairs)
  }

  claim if named.forward.is_empty() { succeeds }

  // Naming only pairs that would be made anyway changes no pair.
  claim if keeps_pairs(named, pair_unaided(Search(drafts)).pairs) {
    succeeds and identical(result.pairs, pair_unaided(Search(drafts)).pairs)
  }

  search = Search(drafts)
  unaided = pair_unaided(search)
  found = if unaided.pairs.has_all(named) {
    unaided
  } else {
    pair_by_hand(search, named, unaided.pairs)
  }

  Matching {
    pairs: found.pairs,
    named,
    likenesses: found.likenesses,
    recurrences: search.recurrences,
  }
}

// The pairs that are made when the author names none.
fn pair_unaided(search: Search) -> Found {
  claim pairs_unchanged(search.drafts.old, search.drafts.new, result.pairs)
  claim are_twins_told_apart(search.drafts.old, search.drafts.new, result.pairs)

  search.run(search.unchanged, Pairs())
}
