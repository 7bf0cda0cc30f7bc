// Spacing has no say in which texts are identical.
import server/scenarios
import ./main { reported, run_on, with_tool }
import ./saves { Save }

test "rewrapping is no change, even where a line breaks without a space" with scenarios {
  gate = ":: Gate / Four doors. / [[Left -> A]] / [[Right -> B]] / [[Up -> C]] / [[Down -> D]]"
  earlier = """
    {gate}
    :: A / 暗い廊下だ。 / 何も見えない。
    :: B / 暗い廊下だ。何も見えない。
    :: C / You fall— / and die.
    :: D / You fall—and die.
    """

  later = """
    {gate}
    :: A / 暗い廊下だ。何も見えない。
    :: B / 暗い廊下だ。 / 何も見えない。
    :: C / You fall—and die.
    :: D / You fall— / and die.
    """

  recorded = [Save { reader: "Ann", path: ["Left"] }, Save { reader: "Bo", path: ["Down"] }]
  report_text = """
    Passages: 5 in the old draft, 5 in the new, 5 paired

    Paths: 2 whole, 0 broken
      "Ann" is at "A"
      "Bo" is at "D"
    """

  with_tool(() => {
    expect run_on(earlier, later, recorded) == reported(0, report_text)
  })
}
