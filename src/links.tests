import ./catalog { Draft }

test "merged duplicates make one link, and a draft that lists itself makes none" {
  var catalog = Catalog()
  references =
    ["FAC", "F.A.C.", "Ann, Sheaves"].map(citation => catalog.find_or_add(citation, "ann"))
  draft = Draft {
    posted_by: "ann",
    posted_at: Moment.epoch(),
    references: [references[0], references[1], references[2]],
  }

  id = catalog.post("Sheaves", ["ann"], draft)
  expect all(catalog).size == 3
  catalog.merge(1, 2)
  catalog.merge(3, id)
  expect all(catalog) == [Link { citing: id, cited: 2, listed_as: 1 }]
}
