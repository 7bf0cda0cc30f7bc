import ./helpers { drafts_of }

fn renaming() -> Revision {
  Revision(
    drafts_of(
      ":: A / Gate. / [[Go -> B]] / :: B / Hall.",
      ":: X / Gate. / [[Go -> Y]] / :: Y / Hall.",
    )
  )
}

test "every save is updated in order, even if a reader has several" {
  recorded = [Save { reader: "ann", path: ["Go"] }, Save { reader: "ann", path: [] }]
  expect update_all(renaming(), recorded).map(outcome => outcome.update.save) == [
    Save { reader: "ann", path: ["Go"], passage: "Y", flags: [] },
    Save { reader: "ann", path: [], passage: "X", flags: [] },
  ]
}

test "every save that doesn't fit is listed" {
  recorded = [
    Save { reader: "ann", path: ["Fly"] },
    Save { reader: "bo", path: ["Go"] },
    Save { reader: "cy", path: ["Go"], passage: "Y" },
  ]

  revision = renaming()
  _ = update_all(revision, recorded) catch bad {
    expect bad.list == [
      BadSave { index: 0, misfit: :illegal_choice(0, 0, :no_such_choice) },
      BadSave { index: 2, misfit: :ends_elsewhere(1) },
    ]

    return
  }

  panic("the saves were accepted")
}
