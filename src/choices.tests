import ./helpers { drafts_of }

// Pairs two lists of choices. B and C are in both drafts, and Other is a different passage in each.
fn paired(old_choices: Str, new_choices: Str) -> Text {
  rest = ":: B / :: C / :: Other"
  drafts = drafts_of(":: A / {old_choices} / {rest}", ":: A / {new_choices} / {rest}")
  var pairs = Pairs()
  for place in 0..3 { pairs.add(Both { old: place, new: place }) }
  labels = pair_choices(Both { old: drafts.old.passages[0], new: drafts.new.passages[0] }, pairs)
  labels.map((from, to) => "{from}={to}").sorted().join(" ")
}

test "a choice keeps its label, wherever it now leads and whatever it sets" {
  expect paired("[[Spare -> B]] / [[Kill -> C]]", "[[Kill -> B]] / [[Spare -> C]] sets mercy")
    == "Kill=Kill Spare=Spare"
}

test "a label's case and punctuation may change" {
  expect paired("[[yes -> B]] / [[no -> B]]", "[[No! -> B]] / [[Yes. -> B]]") == "no=No! yes=Yes."
  expect paired("[[spare -> B]]", "[[Kill -> B]] / [[Spare -> C]]") == "spare=Spare"
}

test "the only choice between two passages may be reworded, and set other flags" {
  expect paired("[[Lamp -> B]] sets lamp", "[[Lantern -> B]] sets lantern") == "Lamp=Lantern"
  expect paired("[[Lamp -> B]]", "[[Lantern -> C]]") == ""
  expect paired("[[Lamp -> Other]]", "[[Lantern -> Other]]") == ""
}

test "reworded choices to the same passage are told apart by the flags that they set" {
  expect paired(
    "[[Sword -> B]] sets armed, bold / [[Shield -> B]] sets safe",
    "[[Buckler -> B]] sets safe / [[Blade -> B]] sets bold, armed",
  ) == "Shield=Buckler Sword=Blade"

  expect paired("[[Nod -> B]] / [[Frown -> B]]", "[[Agree -> B]] / [[Object -> B]]") == ""
}

test "a removed choice doesn't become another that leads to the same passage" {
  both = "[[Sword -> B]] sets sword / [[Shield -> B]] sets shield"
  expect paired(both, "[[Shield -> B]] sets shield") == "Shield=Shield"
  expect paired(both, "[[Shield -> B]] sets shield / [[Bow -> B]] sets bow") == "Shield=Shield"
}

test "two labels aren't the same just because neither has words" {
  expect paired("[[← -> B]]", "[[Left -> B]] / [[★ -> C]]") == "←=Left"
}
