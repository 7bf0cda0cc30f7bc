// Works out which choice of a passage is which choice of its partner in the new draft.
import unicode
import ./pairs { Both, Pairs }
import ./story { Choice, Passage, Place }

// The rules for a map from an old passage's labels to its partner's.
pub spec fn are_choices_paired(
  earlier: Passage,
  later: Passage,
  pairs: Pairs,
  labels: Map<Text, Text>,
) -> Bool {
  opaque

  is_one_to_one(labels)
    and keeps_labels(earlier, later, labels)
    and every from, to in labels { may_match(earlier, later, pairs, from, to) }
}

// Two old choices never share a new one.
spec fn is_one_to_one(labels: Map<Text, Text>) -> Bool {
  every first, first_match in labels {
    every second, second_match in labels { first == second or first_match != second_match }
  }
}

// A choice that keeps its label is matched with itself.
spec fn keeps_labels(earlier: Passage, later: Passage, labels: Map<Text, Text>) -> Bool {
  every choice in earlier.choices {
    if later.choice(choice.label) is not none { labels.get(choice.label) == choice.label }
  }
}

// Whether the two say the same, but for case and punctuation.
pub spec fn has_same_words(first: Choice, second: Choice) -> Bool {
  first.label == second.label or label_words(first.label) == label_words(second.label)
}

pub spec fn sets_same_flags(first: Choice, second: Choice) -> Bool {
  opaque

  every flag: Text { first.sets.has(flag) == second.sets.has(flag) }
}

// Both choices exist, and they either say the same, or lead to the same passage and set the same
// flags.
spec fn may_match(earlier: Passage, later: Passage, pairs: Pairs, from: Text, to: Text) -> Bool {
  opaque

  any old_choice in earlier.choices {
    any new_choice in later.choices {
      old_choice.label == from
        and new_choice.label == to
        and (has_same_words(old_choice, new_choice)
          or (pairs.partner(:old, old_choice.target) == new_choice.target
            and sets_same_flags(old_choice, new_choice)))
    }
  }
}

// Maps the old passage's labels to the new one's. A choice that's gone is left out.
//
// Labels come first, wherever they now lead: a reader who spared the king mustn't be recorded as
// killing him because that choice now leads where they went.
pub fn pair_choices(passages: Both<read Passage>, pairs: Pairs) -> Map<Text, Text> {
  proved require passages.new.has_distinct_labels()
  claim are_choices_paired(passages.old, passages.new, pairs, result)

  // With their targets in the new draft's terms, the two lists can be compared directly.
  choices = Both {
    old: passages.old.choices.map(choice => Link(choice, pairs.partner(:old, choice.target))),
    new: passages.new.choices.map(choice => Link(choice, choice.target)),
  }

  prove every from in choices.old {
    every to in choices.new {
      if from.words == to.words or (from.target == to.target and from.sets == to.sets) {
        may_match(passages.old, passages.new, pairs, from.label, to.label)
      }
    }
  }

  var labels = kept_labels(passages.old, passages.new)
  pair_by(edit labels, choices, link => link.words)
  pair_by(edit labels, choices, link => (link.target, link.sets))
  prove every from, to in labels { may_match(passages.old, passages.new, pairs, from, to) }

  // Labels that differ only in case and punctuation may still be told apart by where they lead.
  pair_by(
    edit labels,
    Both { old: sole_links(choices.old), new: sole_links(choices.new) },
    link => (link.target, link.words),
  )
  labels
}

fn kept_labels(earlier: Passage, later: Passage) -> Map<Text, Text> {
  claim keeps_labels(earlier, later, result)
  claim every from, to in result {
    from == to and earlier.choice(from) is not none and later.choice(to) is not none
  }

  offered = Set.of(later.choices.map(choice => choice.label))
  var labels = Map<Text, Text>()
  for choice in earlier.choices {
    if offered.has(choice.label) { labels[choice.label] = choice.label }
  }

  labels
}

// A choice, whose target is none if that passage has no partner in the new draft.
data Link { label: Text, words: List<Text>, target: Place?, sets: List<Text> }

fn Link.new(choice: Choice, target: Place?) -> Link {
  claim result.label == choice.label and result.words == label_words(choice.label)
  claim result.target == target
  claim every flag: Text { result.sets.has(flag) == choice.sets.has(flag) }

  sets = Set.of(choice.sets).keys().sorted()
  Link { label: choice.label, words: label_words(choice.label), target, sets }
}

spec fn is_named_by_labels(links: [Link]) -> Bool {
  every first in links {
    every second in links { first.label != second.label or first == second }
  }
}

// A label that's only punctuation stands for itself, or any two of those would count as the same.
fn label_words(label: Str) -> List<Text> {
  words = words_and_symbols(label)
  if words.is_empty() { [label] } else { words }
}

// All that a label says, in order, without its case and punctuation. It goes by the characters that
// a person sees, so that an emoji such as ‼️ isn't taken for punctuation.
fn words_and_symbols(label: Str) -> List<Text> {
  folded = unicode.fold_full(label)
  var spaced = ""
  for seen in unicode.graphemes(folded) {
    spaced.add(if seen.chars.all(c => is_punctuation(c)) { " " } else { seen })
  }

  unicode.words(spaced).map(word => Text(word))
}

fn is_punctuation(c: Char) -> Bool { unicode.category(c).label.starts_with("P") }

// The choices that are the only way from their passage to their target.
fn sole_links(links: [Link]) -> List<Link> {
  claim every link in result { links.has(link) }

  links
    .group_by(link => link.target)
    .filter_map((_, group) => if group is [only] { only } else { none })
}

// Among the choices that are still unpaired, pairs those that alone have their key on each side.
fn pair_by<K: Key + Copy>(
  edit labels: Map<Text, Text>,
  choices: Both<List<Link>>,
  key: fn(Link) -> K,
) {
  proved require is_one_to_one(labels) and is_named_by_labels(choices.new)
  claim is_one_to_one(labels)
  claim every from: Text {
    if (old labels).has(from) { labels.get(from) == (old labels).get(from) }
  }

  claim every from, to in labels {
    (old labels).get(from) == to or any old_link in choices.old {
      any new_link in choices.new {
        old_link.label == from and new_link.label == to and key(old_link) == key(new_link)
      }
    }
  }

  taken = Set.of(labels.values())
  old_groups = choices.old.filter(link => not labels.has(link.label)).group_by(key)
  new_groups = choices.new.filter(link => not taken.has(link.label)).group_by(key)
  prove every _, to in labels { taken.has(to) }
  prove every shared_key, group in old_groups {
    every link in group {
      choices.old.has(link) and not labels.has(link.label) and key(link) == shared_key
    }
  }

  prove every shared_key, group in new_groups {
    every link in group {
      choices.new.has(link) and not taken.has(link.label) and key(link) == shared_key
    }
  }

  for shared_key, group in old_groups {
    invariant is_one_to_one(labels)
    invariant every from, to in old labels { labels.get(from) == to }
    invariant every from, to in labels {
      (old labels).get(from) == to or any old_link in choices.old {
        any new_link in choices.new {
          old_link.label == from
            and new_link.label == to
            and key(old_link) == key(new_link)
            and not _rest.has(key(new_link))
        }
      }
    }

    if group is [from] and new_groups.get(shared_key) is some([to]) {
      labels[from.label] = to.label
    }
  }
}
