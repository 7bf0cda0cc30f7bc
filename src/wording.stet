// How alike two passages are in their wording. A rare word counts for more than a common one.
import unicode
import ./pairs { Both, Pairs, Side }
import ./story { Place, Story }

pub type Percent = Int where 0 <= it <= 100

// A word's position in the list of words that the two drafts use.
type Word = Size

pub type Wording { weights: List<Int>, indexes: Both<Index> }

type Index {
  words: List<List<Word>>,     // each passage's distinct words
  totals: List<Int>,           // the weight of each passage's words
  holders: List<List<Place>>,  // the passages that use each word
}

// Passages that are paired already are left out of the search, which spares most of the work.
pub fn Wording.new(drafts: Both<Story>, settled: Pairs) -> Wording {
  spacings = spacings_by_key(drafts)
  var vocabulary = Map<Text, Word>()
  old_words = number_words(drafts.old, spacings, edit vocabulary)
  new_words = number_words(drafts.new, spacings, edit vocabulary)

  passage_count = max(old_words.size, new_words.size)
  old_uses = count_uses(old_words, vocabulary.size)
  new_uses = count_uses(new_words, vocabulary.size)
  weights = List.filled_by(
    vocabulary.size,
    word => rarity(max(old_uses[word], new_uses[word]), passage_count),
  )

  indexes = Both {
    old: Index(old_words, weights, settled, :old),
    new: Index(new_words, weights, settled, :new),
  }

  Wording { weights, indexes }
}

// For each passage of the other draft, how much of their wording it and this one have in common.
// It's 0 for a passage that was settled.
pub fn Wording.likenesses(self, side: Side, place: Place) -> List<Percent> {
  ours = @indexes.on(side)
  theirs = @indexes.on(side.other())
  var common = List.filled(theirs.totals.size, 0)
  for word in ours.words[place] {
    weight = @weights[word]
    for holder in theirs.holders[word] { common[holder] += weight }
  }

  List.filled_by(
    common.size,
    other => likeness(common[other], ours.totals[place], theirs.totals[other]),
  )
}

// Dice's coefficient. Two passages without words have nothing in common.
fn likeness(common: Int, first_total: Int, second_total: Int) -> Percent {
  if common == 0 { 0 } else { 200 * common / (first_total + second_total) }
}

// A word that most passages use weighs 1, and each halving of its use adds 1.
fn rarity(uses: Int, passage_count: Int) -> Int { (passage_count / uses).bit_width() }

fn Index.new(take words: List<List<Word>>, weights: [Int], settled: Pairs, side: Side) -> Index {
  var holders = List.filled(weights.size, List<Place>())
  for place, used in words {
    if settled.partner(side, place) is not none { continue }
    for word in used { holders[word].push(place) }
  }

  Index { totals: words.map(used => used.sum(word => weights[word])), words, holders }
}

// Identical texts must have the same words, so one spacing stands for them all. It's from the old
// draft if that has the text, so that rewrapping changes nothing, and order has no say in it.
fn spacings_by_key(drafts: Both<Story>) -> Map<Text, Text> {
  var spacings = Map<Text, Text>()
  for side in [Side.new, Side.old] {
    for passage in drafts.on(side).passages.sorted_by(passage => passage.prose.spaced[..]) {
      spacings[passage.prose.key] = passage.prose.spaced
    }
  }

  spacings
}

fn number_words(
  story: Story,
  spacings: Map<Text, Text>,
  edit vocabulary: Map<Text, Word>,
) -> List<List<Word>> {
  story.passages.map(passage => {
    spaced = spacings.get(passage.prose.key) else panic("every text is listed")
    distinct_words(spaced).map(word => {
      next = vocabulary.size
      vocabulary.get_or_insert(word, next)
    })
  })
}

fn count_uses(words: [List<Word>], vocabulary_size: Size) -> List<Int> {
  var uses = List.filled(vocabulary_size, 0)
  for used in words {
    for word in used { uses[word] += 1 }
  }

  uses
}

// Case and punctuation are ignored. In a script without spaces, each two adjacent characters stand
// for a word.
pub fn distinct_words(text: Str) -> Set<Text> {
  folded = unicode.fold_full(text)
  var words = Set<Text>()
  for part in unicode.split_where(folded, is_between_words) {
    run = unicode.trim_where(part, unicode.is_default_ignorable)  // An emoji leaves one behind.
    if run.is_empty() { continue }
    if run.is_ascii() or run.char_count() == 1 or not run.chars.any(c => is_unspaced(c)) {
      words.add(run)
    } else {
      chars = run.char_list()
      for at in 1..chars.size { words.add("{chars[at - 1]}{chars[at]}") }
    }
  }

  words
}

fn is_between_words(c: Char) -> Bool { c.is_space() or unicode.is_punctuation_or_symbol(c) }

fn is_unspaced(c: Char) -> Bool {
  unicode.script(c) is :han | :hiragana | :katakana | :khmer | :lao | :myanmar | :thai
}
