import random
import ./helpers { drafts_of }
import ./models { model_likeness }
import ./random_stories { random_story }

fn likeness_of(old_text: Str, new_text: Str) -> Percent {
  Wording(drafts_of(":: A / {old_text}", ":: A / {new_text}"), Pairs()).likenesses(:old, 0)[0]
}

expect likeness_of("The café, at last!", "At last… the CAFÉ.") == 100
expect likeness_of("one two three four", "one two three five") == 75
expect likeness_of("one two", "three four") == 0
expect likeness_of("", "") == 0

test "the invisible mark that makes a symbol an emoji isn't a word" {
  expect likeness_of("❤\u{fe0f}", "☠\u{fe0f}") == 0
}

test "a script without spaces is compared by its characters" {
  expect distinct_words("古い門。雨").keys() == ["古い", "い門", "雨"]
  expect likeness_of("古い門が開いている", "古い扉が開いている") == 75
}

test "a rare word counts for more than a common one" {
  drafts = drafts_of(
    ":: A / the walrus",
    ":: A / the door / :: B / a walrus / :: C / the moon / :: D / the sea",
  )

  expect Wording(drafts, Pairs()).likenesses(:old, 0) == [25, 60, 25, 25]
}

test "likeness is the same from either side" (first: List<u8>, second: List<u8>) {
  drafts = drafts_of(
    ":: A / {first.map(n => "w{n % 8}").join(" ")} / :: B / w1 w2",
    ":: A / {second.map(n => "w{n % 8}").join(" ")}",
  )

  wording = Wording(drafts, Pairs())
  expect wording.likenesses(:old, 0)[0] == wording.likenesses(:new, 0)[0]
}

test "likeness is what a plain model says, from either side" (seed: u64) {
  var rng = random.new(seed)
  drafts = Both { old: random_story(edit rng), new: random_story(edit rng) }
  measured = Wording(drafts, Pairs())
  for from in 0..drafts.old.passages.size {
    for to in 0..drafts.new.passages.size {
      likeness = model_likeness(drafts, from, to)
      expect measured.likenesses(:old, from)[to] == likeness
      expect measured.likenesses(:new, to)[from] == likeness
    }
  }
}
