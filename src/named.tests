import ./helpers { drafts_of }

// The places of the pairs that these arguments name.
fn named_by(arguments: List<Text>) -> List<(Place, Place)> {
  drafts = drafts_of(":: Gate / :: Old  Café / :: a=b", ":: Gate / :: x=y / :: Café / :: \u{338}z")
  read_pairs(drafts, arguments).forward.map((from, to) => (from, to))
}

test "each name is read as in a heading" {
  argument = each("Old  Café=Café", " Old  Café\t=\u{a0}Café ", "Old  Cafe\u{301}=Cafe\u{301}")
  expect named_by([argument]) == [(1, 2)]
}

test "case and inner spacing matter, and a name can't be left out" {
  (argument, side, name) = each(
    ("gate=Gate", Side.old, "gate"),
    ("Old Café=Café", Side.old, "Old Café"),
    ("Gate=Old  Café", Side.new, "Old  Café"),
    ("=Gate", Side.old, ""),
    ("Gate= ", Side.new, ""),
  )

  expect named_by([argument]) fails Error { argument, problem: :unknown_name(side, name) }
}

test "the first = divides the names" {
  expect named_by(["Gate=x=y"]) == [(0, 1)]
  expect named_by(["Gate=\u{338}z"]) == [(0, 3)]  // Composing first would make a ≠ of it.
  expect named_by(["a=b=Gate"]) fails Error { problem: :unknown_name(:old, "a"), .. }
  expect named_by(["Gate"]) fails Error { argument: "Gate", problem: :no_equals_sign }
}

test "a pair counts once however it's spelled, but no other may share a passage with it" {
  expect named_by(["Gate=Café", "Old  Café=Gate", "Gate = Cafe\u{301}"]) == [(0, 2), (1, 0)]

  argument = each("Gate=Gate", "Old  Café=Café")
  expect named_by(["Gate=Café", argument]) fails Error {
    argument,
    problem: :shares_passage(Both { old: 0, new: 2 }),
  }
}
