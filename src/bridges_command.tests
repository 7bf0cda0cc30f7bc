// `--bridge`, through the whole command.
import server/scenarios { read_file, run_command, write_file }
import ./helpers { ann_climbed, farm_draft }
import ./main { reported, run_on, with_tool }
import ./saves { Save, SaveFile }

test "a bridge crosses a split passage each time, and the report names it once" with scenarios {
  earlier = """
    :: Gate / The gate stands open. / [[Go in -> Yard]]
    :: Yard / Geese wander between carts. / [[Climb -> Stair]] sets tired / [[Look down -> Well]]
    :: Stair / Worn steps wind up into darkness.
    :: Well / Something glints far below. / [[Step back -> Yard]]
    """

  later = """
    :: Gate / The gate stands open. / [[Go in -> Yard]]
    :: Yard / Geese wander between carts. / [[Continue -> Yard 2]]
    :: Yard 2 / One hisses at strangers. / [[Climb -> Stair]] sets tired / [[Look down -> Well]]
    :: Stair / Worn steps wind up into darkness.
    :: Well / Something glints far below. / [[Step back -> Yard]]
    """

  recorded = [
    Save { reader: "Ann", path: ["Go in", "Look down", "Step back", "Climb"] },
    Save { reader: "Bo", path: ["Go in"] },
  ]

  report_text = """
    Passages: 4 in the old draft, 5 in the new, 4 paired
      "Yard 2" in the new draft is unpaired

    Paths: 2 whole, 0 broken
      "Ann" is at "Stair"
        unread: "Yard 2"
      "Bo" is at "Yard"
    """

  with_tool(() => {
    expect run_on(earlier, later, recorded, "--bridge") == reported(0, report_text)
  })
}

test "no bridge goes through a fork, a closed choice or a circle" with scenarios {
  earlier = """
    :: Gate / The gate stands open. / [[Go in -> Yard]] / [[Climb -> Stair]]
      [[Look down -> Well]]
    :: Yard / Geese wander between carts.
    :: Stair / Worn steps wind up into darkness.
    :: Well / Something glints far below.
    """

  later = """
    :: Gate / The gate stands open. / [[Go in -> Fork]] / [[Climb -> Door]]
      [[Look down -> Mist]]
    :: Fork / Paths part beside an oak. / [[Walk -> Yard]] / [[Fly -> Yard]] needs wings
    :: Door / Iron bars block any entry. / [[Unlock it -> Stair]] needs key
    :: Mist / Nothing but grey all around. / [[Wander -> Bog]]
    :: Bog / Mud swallows both boots. / [[Wade -> Mist]]
    :: Yard / Geese wander between carts.
    :: Stair / Worn steps wind up into darkness.
    :: Well / Something glints far below.
    """

  recorded = [
    Save { reader: "Ann", path: ["Go in"] },
    Save { reader: "Bo", path: ["Climb"] },
    Save { reader: "Cy", path: ["Look down"] },
  ]

  report_text = """
    Passages: 4 in the old draft, 8 in the new, 4 paired
      "Fork" in the new draft is unpaired
      "Door" in the new draft is unpaired
      "Mist" in the new draft is unpaired
      "Bog" in the new draft is unpaired

    Paths: 0 whole, 3 broken
      "Ann" stops at "Gate", after 0 of 1 choice (was at "Yard")
        the choice "Go in" led to "Yard", and now leads to another passage, "Fork"
      "Bo" stops at "Gate", after 0 of 1 choice (was at "Stair")
        the choice "Climb" led to "Stair", and now leads to another passage, "Door"
      "Cy" stops at "Gate", after 0 of 1 choice (was at "Well")
        the choice "Look down" led to "Well", and now leads to another passage, "Mist"
    """

  with_tool(() => {
    expect run_on(earlier, later, recorded, "--bridge") == reported(1, report_text)
  })
}

test "readers are carried past a prologue and a storm, but only with --bridge" with scenarios {
  earlier = """
    :: Gate / The gate stands open. / [[Go in -> Yard]]
    :: Yard / Geese wander between carts. / [[Climb -> Stair]] / [[Look down -> Well]]
    :: Stair / Worn steps wind up into darkness. / [[Go on -> Roof]]
    :: Roof / You can see every valley from here.
    :: Well / Something glints far below.
    """

  later = """
    :: Prologue / Long ago, a queen built this keep. / [[Begin -> Gate]]
    :: Gate / The gate stands open. / [[Go in -> Yard]]
    :: Yard / Geese wander between carts. / [[Climb -> Storm]] / [[Look down -> Well]]
    :: Storm / Rain soaks your coat. / [[Hurry -> Stair]] sets wet
    :: Stair / Worn steps wind up into darkness. / [[Go on -> Roof]]
    :: Roof / You can see every valley from here.
    :: Well / Something glints far below.
    """

  recorded = [
    Save { reader: "Ann", path: ["Go in", "Climb", "Go on"] },
    Save { reader: "Bo", path: ["Go in", "Climb"] },
    Save { reader: "Cy", path: [] },
  ]

  report_text = """
    Passages: 5 in the old draft, 7 in the new, 5 paired
      "Prologue" in the new draft is unpaired
      "Storm" in the new draft is unpaired

    Paths: 3 whole, 0 broken
      "Ann" is at "Roof"
        unread: "Prologue", "Storm"
        flags gained: "wet"
      "Bo" is at "Storm"
        unread: "Prologue"
      "Cy" is at "Prologue"
    """

  unbridged_text = """
    Passages: 5 in the old draft, 7 in the new, 5 paired
      "Prologue" in the new draft is unpaired
      "Storm" in the new draft is unpaired

    Paths: 0 whole, 3 broken
      "Ann" stops at "Prologue", after 0 of 3 choices (was at "Roof")
        the story no longer opens with the old draft's "Gate"
      "Bo" stops at "Prologue", after 0 of 2 choices (was at "Stair")
        the story no longer opens with the old draft's "Gate"
      "Cy" stops at "Prologue", after 0 of 0 choices (was at "Gate")
        the story no longer opens with the old draft's "Gate"
    """

  with_tool(() => {
    expect run_on(earlier, later, recorded, "--bridge") == reported(0, report_text)
    expect run_command("old new saves") == reported(1, unbridged_text)
  })
}

test "readers are carried past cut and joined passages, unless they were saved in one"
    with scenarios {
  earlier = """
    :: Prologue / Long ago, a queen built this keep. / [[Begin -> Gate]]
    :: Gate / The gate stands open. / [[Cross -> Ferry]] / [[Look down -> Well]]
    :: Ferry / An old boatman rows without speaking. / [[Land -> Toll]]
    :: Toll / Two pennies, says his daughter. / [[Pay -> Yard]] sets paid
    :: Yard / Geese wander between carts. / [[Continue -> Yard 2]]
    :: Yard 2 / One hisses at strangers. / [[Climb -> Stair]] / [[Look down -> Well]]
    :: Stair / Worn steps wind up into darkness.
    :: Well / Something glints far below.
    """

  later = """
    :: Gate / The gate stands open. / [[Cross -> Yard]] / [[Look down -> Well]]
    :: Yard / Geese wander between carts. / [[Climb -> Stair]] / [[Look down -> Well]]
    :: Stair / Worn steps wind up into darkness.
    :: Well / Something glints far below.
    """

  recorded = [
    Save { reader: "Ann", path: ["Begin", "Cross", "Land", "Pay", "Continue", "Climb"] },
    Save { reader: "Bo", path: ["Begin", "Cross", "Land"] },
  ]

  report_text = """
    Passages: 8 in the old draft, 4 in the new, 4 paired
      "Prologue" in the old draft is unpaired
      "Ferry" in the old draft is unpaired
      "Toll" in the old draft is unpaired
      "Yard 2" in the old draft is unpaired

    Paths: 1 whole, 1 broken
      "Ann" is at "Stair"
        cut: "Prologue", "Ferry", "Toll", "Yard 2"
        flags lost: "paid"
      "Bo" stops at "Gate", after 1 of 3 choices (was at "Toll")
        the choice "Cross" led to "Ferry", which is unpaired
        cut: "Prologue"
    """

  with_tool(() => {
    expect run_on(earlier, later, recorded, "--bridge") == reported(1, report_text)
  })
}

test "no bridge kills the king, or drops a decision" with scenarios {
  earlier = """
    :: Gate / The gate stands open. / [[Go in -> Hall]] / [[Go round -> Fork]]
    :: Hall / A king kneels. / [[Spare the king -> Dawn]]
    :: Fork / Paths part beside an oak. / [[Left -> Yard]] / [[Right -> Yard]]
    :: Dawn / Sunlight floods over rooftops.
    :: Yard / Geese wander between carts.
    """

  later = """
    :: Gate / The gate stands open. / [[Go in -> Hall]] / [[Go round -> Yard]]
    :: Hall / A king kneels. / [[Kill the king -> Axe]]
    :: Axe / Steel falls once. / [[Continue -> Dawn]]
    :: Dawn / Sunlight floods over rooftops.
    :: Yard / Geese wander between carts.
    """

  recorded = [
    Save { reader: "Ann", path: ["Go in", "Spare the king"] },
    Save { reader: "Bo", path: ["Go round", "Left"] },
  ]

  report_text = """
    Passages: 5 in the old draft, 5 in the new, 4 paired
      "Fork" in the old draft is unpaired
      "Axe" in the new draft is unpaired

    Paths: 0 whole, 2 broken
      "Ann" stops at "Hall", after 1 of 2 choices (was at "Dawn")
        the choice "Spare the king", which led to "Dawn", has no match in the new draft
      "Bo" stops at "Gate", after 0 of 2 choices (was at "Yard")
        the choice "Go round" led to "Fork", which is unpaired
    """

  with_tool(() => {
    expect run_on(earlier, later, recorded, "--bridge") == reported(1, report_text)
  })
}

test "the flags that bridges add and drop can close later choices" with scenarios {
  earlier = """
    :: Gate / The gate stands open. / [[Go in -> Yard]] / [[Cross -> Ferry]]
    :: Yard / Geese wander between carts. / [[Climb -> Roof]] unless wet
    :: Ferry / An old boatman rows without speaking. / [[Pay -> Door]] sets paid
    :: Door / Iron bars block any entry. / [[Show the ticket -> Hall]] needs paid
    :: Roof / You can see every valley from here.
    :: Hall / A king kneels.
    """

  later = """
    :: Gate / The gate stands open. / [[Go in -> Storm]] / [[Cross -> Door]]
    :: Storm / Rain soaks your coat. / [[Hurry -> Yard]] sets wet
    :: Yard / Geese wander between carts. / [[Climb -> Roof]] unless wet
    :: Door / Iron bars block any entry. / [[Show the ticket -> Hall]] needs paid
    :: Roof / You can see every valley from here.
    :: Hall / A king kneels.
    """

  recorded = [
    Save { reader: "Ann", path: ["Go in", "Climb"] },
    Save { reader: "Bo", path: ["Cross", "Pay", "Show the ticket"] },
  ]

  report_text = """
    Passages: 6 in the old draft, 6 in the new, 5 paired
      "Ferry" in the old draft is unpaired
      "Storm" in the new draft is unpaired

    Paths: 0 whole, 2 broken
      "Ann" stops at "Yard", after 1 of 2 choices (was at "Roof")
        the choice "Climb" is closed by the flag "wet", which this path now sets
        unread: "Storm"
        flags gained: "wet"
      "Bo" stops at "Door", after 2 of 3 choices (was at "Hall")
        the choice "Show the ticket" still needs the flag "paid", which this path no longer sets
        cut: "Ferry"
        flags lost: "paid"
    """

  with_tool(() => {
    expect run_on(earlier, later, recorded, "--bridge") == reported(1, report_text)
  })
}

test "a reader at \"To be continued\" gets to read the new chapter" with scenarios {
  earlier = """
    :: Gate / The gate stands open. / [[Ferry]]
    :: Ferry / An old boatman rows without speaking. / [[Yard]]
    :: Yard / Geese wander between carts. / [[Later]]
    :: Later / To be continued.
    """

  later = """
    :: Gate / The gate stands open. / [[Yard]]
    :: Yard / Geese wander between carts. / [[Cellar]]
    :: Cellar / Barrels line damp walls. / [[Vault]]
    :: Vault / Gold, heaps of it. / [[Later]]
    :: Later / To be continued.
    """

  recorded = [
    Save { reader: "Ann", path: ["Ferry", "Yard", "Later"] },
    Save { reader: "Bo", path: ["Ferry", "Yard"] },
  ]

  report_text = """
    Passages: 4 in the old draft, 5 in the new, 3 paired
      "Ferry" in the old draft is unpaired
      "Cellar" in the new draft is unpaired
      "Vault" in the new draft is unpaired

    Paths: 2 whole, 0 broken
      "Ann" is at "Cellar"
        cut: "Ferry"
      "Bo" is at "Yard"
        cut: "Ferry"
    """

  with_tool(() => {
    expect run_on(earlier, later, recorded, "--bridge") == reported(0, report_text)
  })
}

test "bridged saves are written in the usual form, and go on to the next revision" with scenarios {
  stormy = ":: Prologue\nLong ago.\n[[Gate]]\n"
    + farm_draft.replace("Walk on -> Stair", "Walk on -> Storm")
    + ":: Storm\nRain.\n[[Run -> Stair]] sets wet\n"
  with_tool(() => {
    write_file("plain", farm_draft)
    write_file("stormy", stormy)
    write_file("saves", saves.encode(SaveFile { saves: [ann_climbed()] }))

    expect run_command("plain stormy saves --bridge --out added").exit_code == 0
    expect saves.decode(read_file("added") else "").saves == [
      Save {
        reader: "Ann",
        path: ["Gate", "Take the lamp", "Walk on", "Run", "Climb"],
        passage: "Roof",
        flags: ["lamp", "tired", "warm", "wet"],
      },
    ]

    expect run_command("stormy plain added --bridge --out back").exit_code == 0
    expect saves.decode(read_file("back") else "").saves
      == [Save { ..ann_climbed(), passage: "Roof", flags: ["lamp", "tired", "warm"] }]
  })
}

const whole_yard = """
  :: Yard / Geese wander between carts, over cobbles slick with rain. / One hisses.
    [[Climb -> Stair]] / [[Look down -> Well]]
  :: Stair / Worn steps wind up into darkness.
  :: Well / Something glints far below.
  """

fn split_yard() -> Text {
  whole_yard.replace("One", "[[Continue -> Yard 2]] / :: Yard 2 / One")
}

test "the README's split and join are bridged" with scenarios {
  with_tool(() => {
    split = run_on(whole_yard, split_yard(), [Save { reader: "Ann", path: ["Climb"] }], "--bridge")
    expect split.stdout.contains("\"Ann\" is at \"Stair\"\n    unread: \"Yard 2\"\n\n")

    joined = run_on(
      split_yard(),
      whole_yard,
      [Save { reader: "Ann", path: ["Continue", "Climb"] }],
      "--bridge",
    )
    expect joined.stdout.contains("\"Ann\" is at \"Stair\"\n    cut: \"Yard 2\"\n\n")
  })
}

test "a split isn't bridged if its halves match the whole equally well, until one is named"
    with scenarios {
  (earlier, later) = (
    whole_yard.replace(", over cobbles slick with rain", ""),
    split_yard().replace(", over cobbles slick with rain", ""),
  )

  with_tool(() => {
    ran = run_on(earlier, later, [Save { reader: "Ann", path: ["Climb"] }], "--bridge")
    expect ran.exit_code == 1 and ran.stdout.count("is unpaired") == 3

    // This is the README's example.
    mended = run_command("old new saves --bridge --pair Yard=Yard")
    expect mended.exit_code == 0
    expect mended.stdout.lines()[1..4]
      == [`  "Yard" is paired with "Yard" by hand`, `  "Yard 2" in the new draft is unpaired`, ""]
  })
}
