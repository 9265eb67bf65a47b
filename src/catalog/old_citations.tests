test "a citation that an earlier release stored with a no-break space is still found" {
  var catalog = Catalog()
  for title in ["J.-P. Serre", "J.-P.\u{a0}Serre"] {
    _ = catalog.add(Paper { title, origin: :cited, added_by: "ann" })
  }

  expect catalog.find_or_add("J.-P.\u{a0}Serre", "bo") == 2
}

test "a citation that an earlier release stored with a no-break space is found by any spacing" {
  var catalog = Catalog()
  id = catalog.add(Paper { title: "J.-P.\u{a0}Serre", origin: :cited, added_by: "ann" })
  expect catalog.find_or_add(each("J.-P. Serre", "j.-p.\u{2009} serre"), "bo") == id
}
