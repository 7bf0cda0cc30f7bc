// Works out which choice of a passage is which choice of its partner in the new draft.
import ./pairs { Both, Pairs }
import ./story { Choice, Passage, Place }
import ./wording

// Maps the old passage's labels to the new one's. A choice that's gone is left out.
//
// Labels come first, wherever they now lead: a reader who spared the king mustn't be recorded as
// killing him because that choice now leads where they went.
pub fn pair_choices(passages: Both<read Passage>, pairs: Pairs) -> Map<Text, Text> {
  // With their targets in the new draft's terms, the two lists can be compared directly.
  choices = Both {
    old: passages.old.choices.map(choice => Link(choice, pairs.partner(:old, choice.target))),
    new: passages.new.choices.map(choice => Link(choice, choice.target)),
  }

  var labels = Map<Text, Text>()
  pair_by(edit labels, choices, link => link.label)
  pair_by(edit labels, choices, link => label_words(link.label))
  pair_by(edit labels, choices, link => (link.target, link.sets))
  pair_by(
    edit labels,
    Both { old: sole_links(choices.old), new: sole_links(choices.new) },
    link => link.target,
  )
  labels
}

// A choice, whose target is none if that passage has no partner in the new draft.
data Link { label: Text, target: Place?, sets: List<Text> }

fn Link.new(choice: Choice, target: Place?) -> Link {
  Link { label: choice.label, target, sets: Set.of(choice.sets).keys().sorted() }
}

// A label that's only symbols stands for itself, or any two of those would count as the same.
fn label_words(label: Str) -> List<Text> {
  words = wording.distinct_words(label).keys()
  if words.is_empty() { [label] } else { words }
}

// The choices that are the only way from their passage to their target.
fn sole_links(links: [Link]) -> List<Link> {
  links
    .group_by(link => link.target)
    .filter_map((_, group) => if group is [only] { only } else { none })
}

// Among the choices that are still unpaired, pairs those that alone have their key on each side.
fn pair_by<K: Key + Copy>(
  edit labels: Map<Text, Text>,
  choices: Both<List<Link>>,
  key: fn(Link) -> K,
) {
  taken = Set.of(labels.values())
  old_groups = choices.old.filter(link => not labels.has(link.label)).group_by(key)
  new_groups = choices.new.filter(link => not taken.has(link.label)).group_by(key)
  for shared_key, group in old_groups {
    if group is [from] and new_groups.get(shared_key) is some([to]) {
      labels[from.label] = to.label
    }
  }
}
