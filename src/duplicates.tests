import ./catalog { Draft, Title, WebAddress }

fn with_citations(citations: [Str]) -> Catalog {
  var catalog = Catalog()
  for citation in citations { _ = catalog.find_or_add(citation, "ann") }
  catalog
}

fn post(edit catalog: Catalog, title: Title, url: WebAddress? = none) -> PaperId {
  draft = Draft { url, posted_by: "ann", posted_at: Moment.epoch(), references: [] }
  catalog.post(title, ["ann"], draft)
}

fn listed(catalog: Catalog) -> Text {
  suggestions(catalog).map(it => "{it.duplicate}>{it.into} {it.reason}").join(", ")
}

test "a paper is listed once, with the best reason and then the highest rank" {
  catalog = with_citations([
    "arXiv:1111.4914",
    "10.1000/a",
    "10.1000/b",
    "arXiv:1111.4914 10.1000/b 10.1000/a",
    "arXiv:1111.4914v2",
  ])

  expect listed(catalog) == "5>1 arxiv, 4>2 doi"
}

test "live drafts rank first and are never listed, and give numbers only in their address" {
  var catalog = with_citations(["10.1000/a"])
  for _ in 0..2 { _ = post(edit catalog, "Draft", "https://doi.org/10.1000/a") }
  _ = post(edit catalog, "10.1000/a")
  expect listed(catalog) == "1>2 doi"
  catalog.withdraw(2)
  catalog.withdraw(4)
  expect listed(catalog) == "1>3 doi"
}

test "merged papers count as the one that they ended in, and have its rank" {
  var catalog = with_citations(["10.1000/a", "See 10.1000/a", "FAC"])
  catalog.merge(1, 3)
  expect listed(catalog) == "3>2 doi"
  catalog.merge(2, 3)
  expect listed(catalog) == ""
}

test "a paper goes to the next one if it's kept apart from the best, or from its duplicate" {
  var catalog = with_citations(["A 10.1000/a", "B 10.1000/a", "C 10.1000/a", "FAC"])
  catalog.merge(4, 1)
  catalog.keep_apart(3, each(1, 4))
  expect listed(catalog) == "3>2 doi, 2>1 doi"
  catalog.keep_apart(2, 3)
  expect listed(catalog) == "2>1 doi"
}

test "citations are alike if they share a surname, a year and a longest phrase of either" {
  (other, is_alike) = each(
    ("Serre (1955): Faisceaux coherents", true),
    ("Serre, Faisceaux coherents, Annals of Mathematics of Princeton, 1954, 1955", true),
    ("Serre, FAC, 1955", true),  // Its longest phrase is the surname.
    ("Serre, Ann Math, 1955", true),
    ("Serre, Ann Math, 1955, Theoreme de dualite", false),
    ("Serre, Faisceaux coherents, 1956", false),
    ("Serre, Faisceaux coherents", false),
    ("Cartan, Faisceaux coherents, 1955", false),
    ("Serre, Faisceaux, coherents, 1955", false),
  )

  first = "J.-P. Serre, Faisceaux cohérents, Ann Math, 1955"
  catalog = with_citations(each([first, other], [other, first]))
  expect listed(catalog) == if is_alike { "2>1 wording" } else { "" }
}

test "citations that compare equal need no surname or year, but do need a letter or a digit" {
  expect listed(with_citations(["E.G.A. 4", `\emph{EGA} 4`, `\EGA`, `\SGA`])) == "2>1 wording"
}

test "merged papers don't pool their surnames, years and phrases" {
  var catalog = with_citations([
    "Serre, Faisceaux coherents, 1956",
    "Serre, Theoreme de dualite, 1955",
    "Serre, Faisceaux coherents, 1955",
  ])

  catalog.merge(2, 1)
  expect listed(catalog) == ""
}

test "a posted title of twelve letters and digits is found as a phrase or a run of phrases" {
  (title, citation, is_alike) = each(
    ("Tame stacks: II", "Ann, Tame stacks II, 2026", true),
    ("Tame stacks II", "Ann (Tame. Stacks: II)", true),
    ("Tame stacks II", "Ann, Tame stacks III", false),
    ("Tame stacks II", "Ann, On tame stacks II", false),
    ("Tame stacks: I", "Ann, Tame stacks: I", false),
    ("Ручные стеки 1", "Ann, Ручные стеки 1", true),
    ("Ручные стеки", "Ann, Ручные стеки", false),
  )

  var catalog = with_citations([citation])
  id = post(edit catalog, title)
  expect listed(catalog) == if is_alike { "1>2 title" } else { "" }
  catalog.withdraw(id)
  expect listed(catalog) == if is_alike { "2>1 title" } else { "" }
}

test "a withdrawn draft is alike to one that's posted again under a longer or a shorter title" {
  var catalog = Catalog()
  titles = ["Sheaves on stacks", "Sheaves on stacks (revised)"]
  for title in titles { _ = post(edit catalog, title) }
  expect listed(catalog) == ""
  id: PaperId = each(1, 2)
  catalog.withdraw(id)
  expect listed(catalog) == "{id}>{3 - id} title"
}
