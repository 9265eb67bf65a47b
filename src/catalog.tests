test "citations that differ only in case or spacing are one paper" {
  var catalog = Catalog()
  expect catalog.find_or_add("Erdős, On C*-algebras", "ann") == 1
  expect catalog.find_or_add(" ERDŐS,  on\nC*-algebras ", "bo") == 1
  expect catalog.find_or_add("Erdős, On C-algebras", "bo") == 2
  expect catalog.papers.get(1)?.title == "Erdős, On C*-algebras"
}
