// `--pair`, through the whole command.
import server/scenarios
import ./main { refused, reported, run_on, with_tool }
import ./saves { Save }

test "named twins may single each other out in turn, in whatever order they're given"
    with scenarios {
  earlier =
    ":: Gate / The gate stands open. / [[In -> A]] / :: A / Fog. / [[On -> B]] / :: B / Fog."
  later = earlier.replace("Fog", "Mist").replace("In", "Enter").replace("On", "Walk")
  recorded = [Save { reader: "Ann", path: ["In", "On"] }]
  report_text = """
    Passages: 3 in the old draft, 3 in the new, 3 paired
      in "Gate", the choice "In" is now "Enter"
      "A" is paired with "A" by hand
      in "A", the choice "On" is now "Walk"
      "B" is paired with "B" by hand

    Paths: 1 whole, 0 broken
      "Ann" is at "B"
    """

  with_tool(() => {
    expect run_on(earlier, later, recorded, "--pair B=B --pair A=A") == reported(0, report_text)
  })
}

test "a pair of different endings is refused if a passage was only renamed" with scenarios {
  earlier = """
    :: Gate / Three ways lie open. / [[Jump -> A]] / [[Wait -> B]] / [[On -> Hall]]
    :: A / You die.
    :: B / The end.
    :: Hall / Portraits line the walls. / [[Jump -> C]] / [[Wait -> D]]
    :: C / You die.
    :: D / The end.
    """

  recorded = [Save { reader: "Ann", path: ["Jump"] }]
  with_tool(() => {
    expect run_on(earlier, earlier.replace("Hall", "Foyer"), recorded, "--pair A=B") == refused(
      `--pair "A=B": passages were only renamed or reordered, and this pair would break a path`
    )
  })
}

test "--pair mends a continued ending whose copy shares a link with it" with scenarios {
  earlier = """
    :: Gate / Two doors. / [[Left -> A]] / [[Right -> B]]
    :: A / To be continued. / [[Start over -> Gate]]
    :: B / To be continued. / [[Start over -> Gate]]
    """

  later = earlier.replace(":: A", ":: A / A forest. / [[On -> A2]] / :: A2")
  recorded = [
    Save { reader: "Ann", path: ["Left"] },
    Save { reader: "Bo", path: ["Left", "Start over", "Right"] },
  ]

  report_text = """
    Passages: 3 in the old draft, 4 in the new, 3 paired
      "A" is paired with "A" by hand
      "A2" in the new draft is unpaired: its text recurs, and its links don't single it out

    Paths: 2 whole, 0 broken
      "Ann" is at "A"
      "Bo" is at "B"
        unread: "A2"
    """

  with_tool(() => {
    expect run_on(earlier, later, recorded, "--bridge").stdout.contains("0 whole, 2 broken")
    expect run_on(earlier, later, recorded, "--bridge --pair A=A") == reported(0, report_text)
  })
}
