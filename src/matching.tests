import ./helpers { drafts_of }

// Lists the pairs by name, in the old draft's order.
fn paired(old_source: Str, new_source: Str) -> Text {
  drafts = drafts_of(old_source, new_source)
  pairs = pair_passages(drafts)
  var names = List<Text>()
  for place, passage in drafts.old.passages {
    partner = pairs.partner(:old, place) else continue
    names.push("{passage.name}={drafts.new.passages[partner].name}")
  }

  names.join(" ")
}

test "renamed and reordered passages are paired by their text" {
  old_draft = """
    :: A / The gate.
    :: B / The hall.
    :: C / The tower.
    """
  new_draft = """
    :: X / The gate.
    :: B / The tower.
    :: C / The / hall.
    """

  expect paired(old_draft, new_draft) == "A=X B=C C=B"
}

test "twins with no links are left unpaired, even if their names are unchanged" {
  one = ":: A / The gate. / :: B / You die."
  two = "{one} / :: C / You die."
  expect paired(two, two) == "A=A"
  expect paired(one, two) == "A=A"
  expect paired(two, one) == "A=A"
}
