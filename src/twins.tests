// How passages with identical text are paired.
import server/scenarios
import ./main { reported, run_on, with_tool }
import ./saves { Save }

test "readers keep their place at endings that recur, when those are continued" with scenarios {
  gate = ":: Gate / Three doors. / [[Left -> A]] / [[Right -> B]] / [[Up -> C]]"
  earlier = "{gate} / :: A / To be continued. / :: B / To be continued. / :: C / More soon."
  later = """
    {gate}
    :: A / A forest. / [[On -> A2]]
    :: A2 / To be continued.
    :: B / To be continued.
    :: C / A tower. / [[Climb -> C1]] / [[Knock -> C2]]
    :: C1 / More soon.
    :: C2 / More soon.
    """

  recorded = [
    Save { reader: "Ann", path: ["Left"] },
    Save { reader: "Bo", path: ["Right"] },
    Save { reader: "Cy", path: ["Up"] },
  ]

  report_text = """
    Passages: 4 in the old draft, 7 in the new, 4 paired
      "A" was rewritten (0% alike)
      "C" was rewritten (0% alike)
      "A2" in the new draft is unpaired: its text recurs, and its links don't single it out
      "C1" in the new draft is unpaired: its text recurs, and its links don't single it out
      "C2" in the new draft is unpaired: its text recurs, and its links don't single it out

    Paths: 3 whole, 0 broken
      "Ann" is at "A"
      "Bo" is at "B"
      "Cy" is at "C"
    """

  options = each("", "--bridge")
  with_tool(() => {
    expect run_on(earlier, later, recorded, options) == reported(0, report_text)
  })
}

// README.md gives this as a limit.
test "a passage inserted before a twin passes for its rewrite, and the pairs slip by one"
    with scenarios {
  earlier = """
    :: Gate / Two doors. / [[Left -> A]] / [[Right -> B]]
    :: A / A dark hall. / [[On -> A2]]
    :: B / A dark hall. / [[On -> B2]]
    :: A2 / You die.
    :: B2 / You die.
    """

  later =
    earlier.replace("Left -> A", "Left -> Storm") + " / :: Storm / Wind roars past. / [[On -> A]]"
  recorded = [Save { reader: "Ann", path: ["Left", "On"] }]
  report_text = """
    Passages: 5 in the old draft, 6 in the new, 5 paired
      "A" is now "Storm" and was rewritten (0% alike)
      "A2" is now "A" and was rewritten (0% alike)
      "A2" in the new draft is unpaired: its text recurs, and its links don't single it out

    Paths: 1 whole, 0 broken
      "Ann" is at "A"
    """

  with_tool(() => {
    expect run_on(earlier, later, recorded) == reported(0, report_text)
  })
}
