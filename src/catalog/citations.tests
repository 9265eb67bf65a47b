test "citations that differ only in case or spacing are one paper" {
  var catalog = Catalog()
  expect catalog.find_or_add("Erdős, On C*-algebras", "ann") == 1
  expect catalog.find_or_add(" ERDŐS,  on\nC*-algebras ", "bo") == 1
  expect catalog.find_or_add("Erdős, On C-algebras", "bo") == 2
  expect catalog.papers.get(1)?.title == "Erdős, On C*-algebras"
}

test "a no-break space, as in a citation that's pasted from a PDF, is a space" {
  space = each("\u{a0}", "\u{2009}", "\u{202f}", "\u{3000}", "\u{b}")
  (first, second) = each((space, " "), (" ", space))
  var catalog = Catalog()
  expect catalog.find_or_add("J.-P.{first}Serre, FAC", "ann") == 1
  expect catalog.find_or_add("J.-P.{second}Serre, FAC{second}", "bo") == 1
  expect catalog.paper(1).title == "J.-P. Serre, FAC"
}

test "the spelling that's kept for a paper is its title's" (text: Title, is_long: Bool) {
  title = if is_long { Title.of(text + "\0\u{1d160}".repeat(400)) else text } else { text }
  var catalog = with_papers(1)
  for id in [
    catalog.find_or_add("ß", "ann"),
    catalog.add(Paper { title, origin: :posted, added_by: "ann" }),
    1,
  ] {
    expect catalog.spelling(id, catalog.paper(id)) == spelling_of(catalog.paper(id).title)
  }
}

test "a text has plain spaces just if replacing them changes nothing" (before: Text, after: Text) {
  text = before + each("", " ", "é", "\0", "\n", "\u{b}", "\u{85}", "\u{a0}", "\u{3000}") + after
  expect has_plain_spaces(text) == (replace_spaces(text) == text)
}
