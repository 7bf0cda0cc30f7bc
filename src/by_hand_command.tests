// `--pair`, through the whole command.
import server/scenarios { read_file }
import ./main { refused, reported, run_on, with_tool }
import ./saves { Save }

const loud_yard = """
  :: Gate / The gate stands open. / [[Go in -> Yard]]
  :: Yard / Geese wander between carts. One hisses very loudly. / [[Climb -> Stair]]
  :: Stair / Worn steps wind up into darkness. / [[Go on -> Roof]]
  :: Roof / You can see every valley from here.
  """

// The halves of this split match the whole equally well.
const even_split: Text = loud_yard.replace(" One", " / [[Continue -> Yard 2]] / :: Yard 2 / One")

const split_readers: List<Save> = [
  Save { reader: "Ann", path: ["Go in", "Climb", "Go on"] },
  Save { reader: "Bo", path: ["Go in"] },
]

test "--pair mends a split that left both halves unpaired" with scenarios {
  unmended_text = """
    Passages: 4 in the old draft, 5 in the new, 3 paired
      "Yard" in the old draft is unpaired
      "Yard" in the new draft is unpaired
      "Yard 2" in the new draft is unpaired

    Paths: 0 whole, 2 broken
      "Ann" stops at "Gate", after 0 of 3 choices (was at "Roof")
        the choice "Go in" led to "Yard", which is unpaired
      "Bo" stops at "Gate", after 0 of 1 choice (was at "Yard")
        the choice "Go in" led to "Yard", which is unpaired
    """

  report_text = """
    Passages: 4 in the old draft, 5 in the new, 4 paired
      "Yard" is paired with "Yard" by hand
      "Yard 2" in the new draft is unpaired

    Paths: 2 whole, 0 broken
      "Ann" is at "Roof"
        unread: "Yard 2"
      "Bo" is at "Yard"
    """

  with_tool(() => {
    expect run_on(loud_yard, even_split, split_readers, "--bridge") == reported(1, unmended_text)
    expect run_on(loud_yard, even_split, split_readers, "--bridge --pair Yard=Yard")
      == reported(0, report_text)

    expect run_on(
      loud_yard,
      even_split,
      split_readers,
      "--pair Yard=Yard --out out --bridge",
    ).exit_code == 0
    expect saves.decode(read_file("out") else "").saves.map(save => save.path)
      == [["Go in", "Continue", "Climb", "Go on"], ["Go in"]]
  })
}

const yard_draft = """
  :: Gate / The gate stands open. / [[Go in -> Yard]]
  :: Yard / Geese wander between carts. / [[Climb -> Stair]]
  :: Stair / Worn steps wind up into darkness.
  """

const court_draft = """
  :: Gate / The gate stands open. / [[Enter -> Court]]
  :: Court / Soldiers drill under banners. / [[Climb -> Tower]]
  :: Tower / A ladder leans against bare stone.
  """

const yard_readers: List<Save> = [Save { reader: "Ann", path: ["Go in", "Climb"] }]

test "a named pair always has its line, once, and counts for its neighbors" with scenarios {
  report_text = """
    Passages: 3 in the old draft, 3 in the new, 3 paired
      "Gate" is paired with "Gate" by hand
      in "Gate", the choice "Go in" is now "Enter"
      "Yard" is paired with "Court" by hand
      "Stair" is now "Tower" and was rewritten (0% alike)

    Paths: 1 whole, 0 broken
      "Ann" is at "Tower"
    """

  with_tool(() => {
    expect run_on(
      yard_draft,
      court_draft,
      yard_readers,
      "--pair 'Yard = Court' --pair Gate=Gate --pair Yard=Court",
    ) == reported(0, report_text)
  })
}

test "a named pair doesn't open a closed choice" with scenarios {
  later = court_draft.replace("Tower]]", "Tower]] needs rope")
  report_text = """
    Passages: 3 in the old draft, 3 in the new, 3 paired
      in "Gate", the choice "Go in" is now "Enter"
      "Yard" is paired with "Court" by hand
      "Stair" is paired with "Tower" by hand

    Paths: 0 whole, 1 broken
      "Ann" stops at "Court", after 1 of 2 choices (was at "Stair")
        the choice "Climb" now needs the flag "rope"
    """

  with_tool(() => {
    expect run_on(yard_draft, later, yard_readers, "--pair Stair=Tower --pair Yard=Court")
      == reported(1, report_text)
  })
}

test "a named pair outranks wording" with scenarios {
  gate = ":: Gate\nThe gate stands open.\n[[Go left -> Cave]] sets left\n[[Go right -> Ford]]\n"
  earlier = gate
    + ":: Cave\nA grey wolf waits here, thin and hungry.\n"
    + ":: Ford\nAn old bear sleeps beside her two cubs.\n"
  later = gate
    + ":: Cave\nAn old bear sleeps beside her three cubs.\n"
    + ":: Ford\nA grey wolf waits here, thin and angry.\n"
  recorded = [Save { reader: "Ann", path: ["Go left"] }, Save { reader: "Bo", path: ["Go right"] }]
  report_text = """
    Passages: 3 in the old draft, 3 in the new, 3 paired
      "Cave" is paired with "Cave" by hand
      "Ford" was rewritten (0% alike)

    Paths: 2 whole, 0 broken
      "Ann" is at "Cave"
      "Bo" is at "Ford"
    """

  with_tool(() => {
    expect run_on(earlier, later, recorded, "--pair Cave=Cave") == reported(0, report_text)
  })
}

test "a named passage may begin with a dash" with scenarios {
  with_tool(() => {
    expect run_on(":: -a-\nOne.", ":: -b-\nTwo.", [], "--pair -a-=-b-").stdout
      .lines()
      .has(`  "-a-" is paired with "-b-" by hand`)
  })
}

test "a pair that can't be made is explained, and nothing is written" with scenarios {
  with_tool(() => {
    expect run_on(yard_draft, court_draft, yard_readers, "--pair Yard --out out")
      == refused(`--pair "Yard": expected two names with = between them, as in OLD=NEW`)
    expect run_on(yard_draft, court_draft, yard_readers, "--pair Yard=Garden --out out")
      == refused(`--pair "Yard=Garden": the new draft has no passage named "Garden"`)
    expect run_on(yard_draft, court_draft, yard_readers, "--pair Court=Yard --out out")
      == refused(`--pair "Court=Yard": the old draft has no passage named "Court"`)
    expect run_on(
      loud_yard,
      even_split,
      split_readers,
      "--bridge --pair Yard=Yard --pair 'Yard=Yard 2' --out out",
    ) == refused(`--pair "Yard=Yard 2": it shares a passage with --pair "Yard=Yard"`)
    expect run_on(loud_yard, even_split, split_readers, "--pair 'Stair=Yard 2' --out out")
      == refused(
        `--pair "Stair=Yard 2": the old "Stair" is always paired with the new "Stair", since their `
          + "text appears exactly once in each draft"
      )

    twinned = court_draft + " / :: Turret / A ladder leans against bare stone."
    expect run_on(yard_draft, twinned, yard_readers, "--pair Stair=Turret --out out") == refused(
      `--pair "Stair=Turret": the text of one of the two recurs, and its links don't single it out`
    )

    endings = ":: A\nGate.\n[[B]]\n[[C]]\n:: B\nDead.\n:: C\nFin.\n:: D\nDead.\n:: E\nFin."
    expect run_on(endings, endings, [], "--pair B=C --out out") == refused(
      `--pair "B=C": passages were only renamed or reordered, and this pair would break a path`
    )
    expect read_file("out") is none
  })
}

test "a twin may be named with the partner that it gets anyway" with scenarios {
  earlier = """
    :: Gate / A door. / [[In -> A]]
    :: A / A dark hall. / [[Left -> B]] / [[Right -> C]]
    :: B / A dark hall. / [[On -> D]]
    :: C / A dark hall.
    :: D / A dark hall.
    """

  later = earlier.replace("C]]", "C]] / [[On -> D]]")
  recorded = [Save { reader: "Ann", path: ["In", "Left", "On"] }]
  report_text = """
    Passages: 5 in the old draft, 5 in the new, 5 paired
      "D" is paired with "D" by hand

    Paths: 1 whole, 0 broken
      "Ann" is at "D"
    """

  with_tool(() => {
    expect run_on(earlier, later, recorded, "--pair D=D") == reported(0, report_text)
  })
}

test "a named pair isn't blamed for a path that breaks without it" with scenarios {
  earlier = """
    :: Cliff / The path ends at a cliff. / [[Jump -> Dead]]
    :: Dead / You die.
    :: Cave / An unfinished scene. / [[Dig -> Dead]]
    :: Buried / You die.
    """

  later = earlier.replace("Dig -> Dead", "Dig -> Buried")
  recorded = [Save { reader: "Ann", path: ["Jump"] }]
  report_text = """
    Passages: 4 in the old draft, 4 in the new, 2 paired
      "Cave" is paired with "Cave" by hand
      "Dead" in the old draft is unpaired: its text recurs, and its links don't single it out
      "Buried" in the old draft is unpaired: its text recurs, and its links don't single it out
      "Dead" in the new draft is unpaired: its text recurs, and its links don't single it out
      "Buried" in the new draft is unpaired: its text recurs, and its links don't single it out

    Paths: 0 whole, 1 broken
      "Ann" stops at "Cliff", after 0 of 1 choice (was at "Dead")
        the choice "Jump" led to "Dead", which is unpaired
    """

  with_tool(() => {
    expect run_on(earlier, later, recorded, "--pair Cave=Cave") == reported(1, report_text)

    // Nor is one that's only made by hand.
    blank = " / :: Blank"
    expect run_on(earlier + blank, later + blank, recorded, "--pair Blank=Blank").exit_code == 1
  })
}

test "named twins can't rest on pairs that follow from them, or on each other" with scenarios {
  earlier = """
    :: Gate / Two doors. / [[Left -> A]] / [[Right -> B]]
    :: A / A dark hall. / [[On -> A2]]
    :: B / A dark hall. / [[On -> B2]]
    :: A2 / You die.
    :: B2 / You die.
    """

  reworded = earlier.replace("Two", "Two old")
  relabeled = reworded.replace("Left", "West").replace("Right", "East")
  (later, pair, more) = each(
    (reworded, "A=B", ""),
    (reworded, "A=B", "--pair A2=B2"),
    (relabeled, "A=A", ""),
    (relabeled, "A=B", ""),
    (relabeled, "A=B", "--pair A2=B2"),
    (relabeled, "A=A", "--pair A2=A2 --pair B=B --pair B2=B2"),
  )

  recorded = [Save { reader: "Ann", path: ["Left", "On"] }]
  with_tool(() => {
    expect run_on(earlier, later, recorded, "--pair {pair} {more}") == refused(
      "--pair \"{pair}\": the text of one of the two recurs, and its links don't single it out"
    )
  })
}

test "named twins may single each other out in turn, in whatever order they're given"
    with scenarios {
  earlier =
    ":: Gate / The gate stands open. / [[In -> A]] / :: A / Fog. / [[On -> B]] / :: B / Fog."
  later = earlier.replace("Fog", "Mist").replace("In", "Enter").replace("On", "Walk")
  recorded = [Save { reader: "Ann", path: ["In", "On"] }]
  report_text = """
    Passages: 3 in the old draft, 3 in the new, 3 paired
      in "Gate", the choice "In" is now "Enter"
      "A" is paired with "A" by hand
      in "A", the choice "On" is now "Walk"
      "B" is paired with "B" by hand

    Paths: 1 whole, 0 broken
      "Ann" is at "B"
    """

  with_tool(() => {
    expect run_on(earlier, later, recorded, "--pair B=B --pair A=A") == reported(0, report_text)
  })
}

test "a pair of different endings is refused if a passage was only renamed" with scenarios {
  earlier = """
    :: Gate / Three ways lie open. / [[Jump -> A]] / [[Wait -> B]] / [[On -> Hall]]
    :: A / You die.
    :: B / The end.
    :: Hall / Portraits line the walls. / [[Jump -> C]] / [[Wait -> D]]
    :: C / You die.
    :: D / The end.
    """

  recorded = [Save { reader: "Ann", path: ["Jump"] }]
  with_tool(() => {
    expect run_on(earlier, earlier.replace("Hall", "Foyer"), recorded, "--pair A=B") == refused(
      `--pair "A=B": passages were only renamed or reordered, and this pair would break a path`
    )
  })
}

test "--pair mends a continued ending whose copy shares a link with it" with scenarios {
  earlier = """
    :: Gate / Two doors. / [[Left -> A]] / [[Right -> B]]
    :: A / To be continued. / [[Start over -> Gate]]
    :: B / To be continued. / [[Start over -> Gate]]
    """

  later = earlier.replace(":: A", ":: A / A forest. / [[On -> A2]] / :: A2")
  recorded = [
    Save { reader: "Ann", path: ["Left"] },
    Save { reader: "Bo", path: ["Left", "Start over", "Right"] },
  ]

  report_text = """
    Passages: 3 in the old draft, 4 in the new, 3 paired
      "A" is paired with "A" by hand
      "A2" in the new draft is unpaired: its text recurs, and its links don't single it out

    Paths: 2 whole, 0 broken
      "Ann" is at "A"
      "Bo" is at "B"
        unread: "A2"
    """

  with_tool(() => {
    expect run_on(earlier, later, recorded, "--bridge").stdout.contains("0 whole, 2 broken")
    expect run_on(earlier, later, recorded, "--bridge --pair A=A") == reported(0, report_text)
  })
}
