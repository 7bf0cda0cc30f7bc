// Pairs the passages of two drafts. Their names and their order are never used as evidence.
import ./pairs { Both, Pairs }
import ./story { Story }
import ./twins { Twins }

pub fn pair_passages(drafts: Both<Story>) -> Pairs {
  twins = Both { old: Twins(drafts.old), new: Twins(drafts.new) }
  pair_unchanged(drafts.old, twins)
}

// Pairs each text that appears exactly once in each draft.
fn pair_unchanged(old_draft: Story, twins: Both<Twins>) -> Pairs {
  var pairs = Pairs()
  for passage in old_draft.passages {
    if passage.text.is_empty() { continue }  // Having no words is no evidence.
    from = twins.old.only_holder(passage.text) else continue
    to = twins.new.only_holder(passage.text) else continue
    pairs.add(Both { old: from, new: to })
  }

  pairs
}
