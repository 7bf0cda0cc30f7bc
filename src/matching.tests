import ./by_hand { BadPair }
import ./helpers { paired }

test "renamed and reordered passages are paired by their text" {
  old_draft = """
    :: A / The gate.
    :: B / The hall.
    :: C / The tower.
    """
  new_draft = """
    :: X / The gate.
    :: B / The tower.
    :: C / The / hall.
    """

  expect paired(old_draft, new_draft) == "A=X B=C C=B"
}

test "an edited passage is paired by its wording, with no help from links" {
  old_draft = """
    :: A / The gate.
    :: B / A walrus in a waistcoat is pouring the tea.
    :: C / Rain drums on the tin roof.
    """
  new_draft = """
    :: A / The gate.
    :: Y / Cold rain hammers on the tin roof.
    :: X / A walrus in a red waistcoat pours the tea.
    """

  expect paired(old_draft, new_draft) == "A=A B=X C=Y"
}

test "a faint likeness counts only with a shared neighbor" {
  old_draft = ":: A / Gate. / [[Enter -> B]] / :: B / Dust covers every portrait here."
  rewritten = ":: X / Each portrait wears thick dust."
  expect paired(old_draft, ":: A / Gate. / [[Go in -> X]] / {rewritten}") == "A=A B=X"
  expect paired(old_draft, ":: A / Gate. / {rewritten}") == "A=A"
}

test "passages that share no words are paired along the choices that lead to them" {
  old_draft = """
    :: A / One. / [[Left -> B]] / [[Right -> C]]
    :: B / Two. / [[On -> D]]
    :: C / Three.
    :: D / Four.
    """
  new_draft = """
    :: W / Un. / [[Right -> Y]] / [[Left -> X]]
    :: Z / Quatre.
    :: Y / Trois.
    :: X / Deux. / [[On -> Z]]
    """

  expect paired(old_draft, new_draft) == "A=W B=X C=Y D=Z"
}

test "a passage without words is known by a neighbor, even if its choice was reworded" {
  text = each("", "* * *")
  old_draft = ":: A / Gate. / [[B]] / :: B / {text} / :: C / Hall. / [[D]] / :: D / {text}"
  new_draft = ":: A / Gate. / [[X]] / :: X / {text} / :: C / Hall. / [[Y]] / :: Y / {text}"
  expect paired(old_draft, new_draft) == "A=A B=X C=C D=Y"
}

test "having no text isn't enough to be paired" {
  expect paired(":: A / Gate. / :: B", ":: A / Gate. / :: B") == "A=A"
  expect paired(":: A / Gate. / [[B]] / :: B", ":: A / Gate. / [[X]] / :: X / A well.") == "A=A"
}

test "a rewritten crossroads is known by its ways out" {
  roads = ":: N / Ice. / :: S / Sand. / :: E / Sea."
  old_draft = ":: A / Gate. / [[Walk -> B]] / :: B / Crossroads. / [[N]] / [[S]] / [[E]] / {roads}"
  new_draft = ":: A / Gate. / [[Ride -> X]] / :: X / A signpost. / [[N]] / [[S]] / [[E]] / {roads}"
  expect paired(old_draft, new_draft) == "A=A B=X N=N S=S E=E"
}

test "a new branch isn't paired with the one that it replaced" {
  old_draft = ":: A / Fork. / [[Swim -> B]] / :: B / Cold water. / [[On -> C]] / :: C / Camp."
  new_draft = ":: A / Fork. / [[Climb -> B]] / :: B / Sheer rock. / [[On -> C]] / :: C / Camp."
  expect paired(old_draft, new_draft) == "A=A C=C"
}

test "an inserted passage doesn't take the place of the edited one after it" {
  old_draft = ":: A / Gate. / [[On -> B]] / :: B / A walrus is pouring the tea."
  new_draft = """
    :: A / Gate. / [[On -> B]]
    :: B / Stairs creak. / [[Up -> X]]
    :: X / A walrus is spilling the tea.
    """

  expect paired(old_draft, new_draft) == "A=A B=X"
}

test "two equally good matches are both refused" {
  old_draft = ":: A / Gate. / :: B / The door is shut."
  new_draft = ":: A / Gate. / :: B / The door is red. / :: C / The door is blue."
  expect paired(old_draft, new_draft) == "A=A"
  expect paired(new_draft, old_draft) == "A=A"
}

test "a tie is settled once its other side is taken, however often that happens along a path" {
  corridor = """
    :: A / Gate. / [[Left -> B]] / [[Right -> C]]
    :: B / A long dark stone hall marked #1.
    :: C / A long dark stone hall marked #2. / [[Left -> D]] / [[Right -> E]]
    :: D / A long dark stone hall marked #3.
    :: E / A long dark stone hall marked #4. / [[Left -> F]] / [[Right -> G]]
    :: F / A long dark stone hall marked #5.
    :: G / A long dark stone hall marked #6.
    """

  revised = corridor.replace("#", "x").replace("Right", "Onward")
  expect paired(corridor, revised) == "A=A B=B C=C D=D E=E F=F G=G"
}

test "a named pair needs no likeness, and counts for its neighbors" {
  old_draft = ":: A / Gate. / [[Swim -> B]] / :: B / Cold water. / [[On -> C]] / :: C / Camp."
  new_draft = ":: A / Gate. / [[Climb -> X]] / :: X / Sheer rock. / [[On -> Y]] / :: Y / Hut."
  expect paired(old_draft, new_draft) == "A=A"
  expect paired(old_draft, new_draft, [(1, 1)]) == "A=A B=X C=Y"
}

test "a named pair comes before a better match" {
  old_draft = ":: A / Gate. / :: B / A walrus is pouring the tea."
  new_draft = ":: A / Gate. / :: X / A walrus is spilling the tea. / :: Y / Rain."
  expect paired(old_draft, new_draft) == "A=A B=X"
  expect paired(old_draft, new_draft, [(1, 2)]) == "A=A B=Y"
}

test "an unchanged passage may be named with its partner, and with no other" {
  old_draft = ":: A / Gate. / :: B / Hall."
  new_draft = ":: X / Gate. / :: Y / Roof."
  expect paired(old_draft, new_draft, [(0, 0)]) == "A=X"

  (from, to) = each((0, 1), (1, 0))
  expect paired(old_draft, new_draft, [(from, to)]) fails BadPair {
    pair: Both { old: from, new: to },
    conflict: :unchanged(Both { old: 0, new: 0 }),
  }
}

test "the only passage without text may be given another partner" {
  expect paired(":: A / Gate. / :: B", ":: A / Gate. / :: B / :: C / Hall.", [(1, 2)]) == "A=A B=C"
}

test "a named twin is refused unless its links single it out" {
  text = each("You die.", "")
  twins = ":: B / {text} / :: C / {text}"
  old_draft = ":: A / Gate. / [[Jump -> B]] / [[Drink -> C]] / {twins}"
  expect paired(old_draft, old_draft, [(1, 1)]) == "A=A B=B C=C"
  expect paired(old_draft, old_draft, [(1, 2)]) fails BadPair { conflict: :not_told_apart, .. }

  reworded = ":: A / Gate. / [[Leap -> B]] / [[Sip -> C]] / {twins}"
  expect paired(old_draft, reworded, [(1, 1)]) fails BadPair {
    pair: Both { old: 1, new: 1 },
    conflict: :not_told_apart,
  }
}

test "a named twin may be singled out by pairs that are found later" {
  rest = ":: C / Fog. / :: End / The ship sails at"
  old_draft = ":: A / Gate. / :: B / Fog. / [[Out -> End]] / {rest} dawn."
  expect paired(old_draft, old_draft.replace("dawn", "noon"), [(1, 1)]) == "A=A B=B End=End"
}

test "a named twin isn't refused for a pair that's then withdrawn" {
  // The way in pairs B with B, whose ways out are against D=D. Then E and F pair B with C.
  old_draft = """
    :: A / Gate. / [[In -> B]] / [[Jump -> D]]
    :: D / You die.
    :: B / Fog. / [[Out -> E]] / [[Rail -> F]] / [[Dig -> D]]
    :: E / The ship sails at dawn.
    :: F / The old train leaves at dawn.
    """
  new_draft = """
    :: A / Gate. / [[In -> B]] / [[Jump -> D]]
    :: D / You die.
    :: B / Fog. / [[Dig -> G]]
    :: G / You die.
    :: C / Fog. / [[Out -> E]] / [[Rail -> F]]
    :: E / The ship sails at noon.
    :: F / The old train leaves at noon.
    """

  expect paired(old_draft, new_draft, [(1, 1)]) == "A=A D=D B=C E=E F=F"
}

test "a named twin may be singled out by another named pair that stands by itself" {
  old_draft = """
    :: A / Gate. / [[In -> B]]
    :: B / Fog. / [[On -> C]]
    :: C / Fog. / [[Out -> D]]
    :: D / Fog.
    """
  new_draft = """
    :: A / Gate. / [[Enter -> B]]
    :: B / Mist. / [[Walk -> C]]
    :: C / Mist. / [[Leave -> D]]
    :: D / Mist.
    """

  expect paired(old_draft, new_draft, [(3, 3), (2, 2), (1, 1)]) == "A=A B=B C=C D=D"
  expect paired(old_draft, new_draft, [(3, 3), (2, 2)]) fails BadPair {
    conflict: :not_told_apart,
    ..,
  }
}

test "what follows from a named twin doesn't outweigh the links against it" {
  // The gate's half link is for B=C. Once D is paired, its whole link is for B=B.
  rooms = """
    :: B / Hall. / [[On -> F]]
    :: C / Hall. / [[On -> G]]
    :: D / Fog. / [[Left -> B]]
    :: E / Fog.
    :: F / You die.
    :: G / You die.
    """

  old_draft = ":: A / Gate. / [[Up -> B]] / [[In -> D]] / {rooms}"
  new_draft = ":: A / Gate. / [[Climb -> C]] / [[Enter -> D]] / {rooms}"
    .replace("Hall", "Cave")
    .replace("Fog", "Mist")
  expect paired(old_draft, new_draft, [(1, 2)]) == "A=A B=C F=G"
  expect paired(old_draft, new_draft, [(1, 2), (3, 3)]) fails BadPair {
    pair: Both { old: 1, new: 2 },
    conflict: :not_told_apart,
  }
}

test "a named twin counts for its neighbors before wording pairs them" {
  old_draft = """
    :: A / The gate. / [[In -> B]]
    :: B / Fog. / [[On -> D]]
    :: C / Fog.
    :: D / A walrus is pouring the tea.
    """
  new_draft = """
    :: A / The old gate. / [[Enter -> B]]
    :: B / Mist. / [[On -> X]]
    :: X / A walrus is spilling the tea.
    :: Y / A walrus is pouring the tea again.
    """

  expect paired(old_draft, new_draft) == "A=A D=Y"
  expect paired(old_draft, new_draft, [(1, 1)]) == "A=A B=B D=X"
}

test "a named twin waits its turn if making it first would turn links against it" {
  old_draft = """
    :: Gate / A door. / [[In -> A]]
    :: A / Hall. / [[Left -> B]] / [[Right -> C]]
    :: B / Hall. / [[On -> D]]
    :: C / Hall.
    :: D / Hall.
    :: E / Rain.
    """

  new_draft = old_draft.replace("C]]", "C]] / [[On -> D]]").replace("Rain", "Snow")
  expect paired(old_draft, new_draft, [(4, 4), (5, 5)]) == "Gate=Gate A=A B=B C=C D=D E=E"
}

test "a named twin may settle a tie between the links on each side of a moved landmark" {
  corridor = """
    :: A / Gate. / [[On -> B]]
    :: B / Hall. / [[On -> C]] / [[Back -> A]]
    :: C / Hall. / [[On -> D]] / [[Back -> B]]
    :: D / 1 / [[On -> E]] / [[Back -> C]]
    :: E / 2 / [[Back -> D]]
    """

  old_draft = corridor.replace("1", "Treasure!").replace("2", "Hall.")
  new_draft = corridor.replace("1", "Hall.").replace("2", "Treasure!")
  expect paired(old_draft, new_draft) == "A=A D=E"
  expect paired(old_draft, new_draft, [(1, 1)]) == "A=A B=B D=E"
}

test "a named twin can't push out the pair that speaks against it" {
  // The gate's half link is for B=C. Wording pairs D with X, whose whole link is for B=B.
  halls = ":: B / Hall. / :: C / Hall."
  old_draft = ":: A / Gate. / [[Up -> B]] / {halls} / :: D / A walrus is pouring tea. / [[In -> B]]"
  new_draft = """
    :: A / Gate. / [[Climb -> C]] / {halls.replace("Hall", "Cave")}
    :: X / A walrus is pouring tea again. / [[In -> B]]
    :: Y / A walrus is spilling tea. / [[In -> C]]
    """

  expect paired(old_draft, new_draft).contains("D=X")
  expect paired(old_draft, new_draft, [(1, 2)]) fails BadPair { conflict: :not_told_apart, .. }
}
