import random
import ./catalog { Draft, Title, WebAddress }
import ./spellings { respellable, spellings_of }

fn with_citations(citations: [Str]) -> Catalog {
  var catalog = Catalog()
  for citation in citations { _ = catalog.find_or_add(citation, "ann") }
  catalog
}

fn post(edit catalog: Catalog, title: Title, url: WebAddress? = none) -> PaperId {
  draft = Draft { url, posted_by: "ann", posted_at: Moment.epoch(), references: [] }
  catalog.post(title, ["ann"], draft)
}

fn listed(catalog: Catalog) -> Text {
  suggestions(catalog).map(it => "{it.duplicate}>{it.into} {it.reason}").join(", ")
}

test "a paper is listed once, with the best reason and then the highest rank" {
  catalog = with_citations([
    "arXiv:1111.4914",
    "10.1000/a",
    "10.1000/b",
    "arXiv:1111.4914 10.1000/b 10.1000/a",
    "arXiv:1111.4914v2",
  ])

  expect listed(catalog) == "5>1 arxiv, 4>2 doi"
}

test "live drafts rank first and are never listed, and give numbers only in their address" {
  var catalog = with_citations(["10.1000/a"])
  for _ in 0..2 { _ = post(edit catalog, "Draft", "https://doi.org/10.1000/a") }
  _ = post(edit catalog, "10.1000/a")
  expect listed(catalog) == "1>2 doi"
  catalog.withdraw(2)
  catalog.withdraw(4)
  expect listed(catalog) == "1>3 doi"
}

test "merged papers count as the one that they ended in, and have its rank" {
  var catalog = with_citations(["10.1000/a", "See 10.1000/a", "FAC"])
  catalog.merge(1, 3)
  expect listed(catalog) == "3>2 doi"
  catalog.merge(2, 3)
  expect listed(catalog) == ""
}

test "a paper goes to the next one if it's kept apart from the best, or from its duplicate" {
  var catalog = with_citations(["A 10.1000/a", "B 10.1000/a", "C 10.1000/a", "FAC"])
  catalog.merge(4, 1)
  catalog.keep_apart(3, each(1, 4))
  expect listed(catalog) == "3>2 doi, 2>1 doi"
  catalog.keep_apart(2, 3)
  expect listed(catalog) == "2>1 doi"
}

test "citations are alike if they share a surname, a year and a longest phrase of either" {
  (other, is_alike) = each(
    ("Serre (1955): Faisceaux coherents", true),
    ("Serre, Faisceaux coherents, Annals of Mathematics of Princeton, 1954, 1955", true),
    ("Serre, FAC, 1955", true),  // Its longest phrase is the surname.
    ("Serre, Ann Math, 1955", true),
    ("Serre, Ann Math, 1955, Theoreme de dualite", false),
    ("Serre, Faisceaux coherents, 1956", false),
    ("Serre, Faisceaux coherents", false),
    ("Cartan, Faisceaux coherents, 1955", false),
    ("Serre, Faisceaux, coherents, 1955", false),
  )

  first = "J.-P. Serre, Faisceaux cohérents, Ann Math, 1955"
  catalog = with_citations(each([first, other], [other, first]))
  expect listed(catalog) == if is_alike { "2>1 wording" } else { "" }
}

test "citations that compare equal need no surname or year, but do need a letter or a digit" {
  expect listed(with_citations(["E.G.A. 4", `\emph{EGA} 4`, `\EGA`, `\SGA`])) == "2>1 wording"
}

test "a citation from 1800 shares no year with one that has none" {
  expect listed(with_citations(["Gauss, Disquisitiones, 1800", "Gauss, Disquisitiones"])) == ""
}

test "merged papers don't pool their surnames, years and phrases" {
  var catalog = with_citations([
    "Serre, Faisceaux coherents, 1956",
    "Serre, Theoreme de dualite, 1955",
    "Serre, Faisceaux coherents, 1955",
  ])

  catalog.merge(2, 1)
  expect listed(catalog) == ""
}

test "a posted title of twelve letters and digits is found as a phrase or a run of phrases" {
  (title, citation, is_alike) = each(
    ("Tame stacks: II", "Ann, Tame stacks II, 2026", true),
    ("Tame stacks II", "Ann (Tame. Stacks: II)", true),
    ("Tame stacks II", "Ann, Tame stacks III", false),
    ("Tame stacks II", "Ann, On tame stacks II", false),
    ("Tame stacks: I", "Ann, Tame stacks: I", false),
    ("Ручные стеки 1", "Ann, Ручные стеки 1", true),
    ("Ручные стеки", "Ann, Ручные стеки", false),
  )

  var catalog = with_citations([citation])
  id = post(edit catalog, title)
  expect listed(catalog) == if is_alike { "1>2 title" } else { "" }
  catalog.withdraw(id)
  expect listed(catalog) == if is_alike { "2>1 title" } else { "" }
}

test "a withdrawn draft is alike to one that's posted again under a longer or a shorter title" {
  var catalog = Catalog()
  titles = ["Sheaves on stacks", "Sheaves on stacks (revised)"]
  for title in titles { _ = post(edit catalog, title) }
  expect listed(catalog) == ""
  id: PaperId = each(1, 2)
  catalog.withdraw(id)
  expect listed(catalog) == "{id}>{3 - id} title"
}

test "two drafts with the same title are alike only if that has at most 50 phrases" {
  (phrases, expected) = each((50, "2>1 title"), (51, ""))
  var catalog = Catalog()
  for _ in 0..2 { _ = post(edit catalog, "x,".repeat(phrases)) }
  catalog.withdraw(2)
  expect listed(catalog) == expected
}

test "only a title has to lie within the first 50 phrases, and empty ones don't count" {
  (before, citation, expected) = each(
    ("x,".repeat(48), "Tame, stacks II", "2>1 title"),
    ("x,".repeat(49), "Tame, stacks II", ""),
    (`x, -;\emph,`.repeat(49), "Tame stacks II", "2>1 title"),
    ("x,".repeat(400), "10.1000/a", "2>1 doi"),
    ("x,".repeat(400), "arXiv:1111.4914", "2>1 arxiv"),
  )

  var catalog = Catalog()
  _ = post(edit catalog, "Tame stacks II", "https://arxiv.org/abs/1111.4914 10.1000/a")
  _ = catalog.find_or_add(before + citation, "ann")
  expect listed(catalog) == expected
  late = "x,".repeat(400) + "Serre, Faisceaux, 1955"
  expect listed(with_citations(["Serre (1955): Faisceaux", late])) == "2>1 wording"
}

// Pairs that are alike by a phrase, a surname, a DOI, the letters after a TeX command, or a title.
fn texts_with(char: Str) -> List<(Text, Text)> {
  [
    ("Serre (1955): On {char}-modules", "Serre, On {char}-modules, Ann., 1955"),
    ("S{char}rre (1955): On modules", "S{char}rre, On modules, Ann., 1955"),
    ("FAC 10.1000/a{char}", "GAGA 10.1000/a{char}"),
    ("EGA \\a{char}b 4", "E.G.A. \\a{char}b 4"),
    ("Tame {char} stacks II", "Ann, Tame {char} stacks II"),
  ]
}

fn listed_for(first: Str, is_posted: Bool, second: Str) -> Text {
  var catalog = Catalog()
  _ = if is_posted { post(edit catalog, first) } else { catalog.find_or_add(first, "ann") }
  _ = catalog.find_or_add(second, "ann")
  listed(catalog)
}

test "any spellings that the catalog takes as one citation get the same suggestions" {
  set_time_limit(120s)
  var matched = 0
  for chars in respellable().chunks(4) {
    for (first, second) in texts_with(chars.join("")) {
      is_posted = first.starts_with("Tame")
      expected = listed_for(first, is_posted, second)
      for spelling in spellings_of(second)[1..] {
        if with_citations([second, spelling]).papers.size() > 1 { continue }
        expect listed_for(first, is_posted, spelling) == expected
        matched += 1
      }
    }
  }

  expect matched >= 10_000
}

test "a citation's spacing and form don't change its surname, its year or its number" {
  (first, second, expected) = each(
    ("Weil, Courbes algebriques, 1948", "Andre\\  Weil, Courbes algebriques, 1948", ""),
    (
      "Weil, Courbes algebriques, 1948",
      "Weil: Courbes algebriques, 19\\ \n48, p. 1",
      "2>1 wording",
    ),
    (
      "Weil, Courbes algebriques, 1948",
      "Weil\u{37e} Courbes algebriques, 1948, p. 1",
      "2>1 wording",
    ),
    ("arXiv:1111.4914", "arxiv.org/ab\u{17f}/1111.4914", "2>1 arxiv"),
  )

  expect listed(with_citations([first, second])) == expected
}

// A slow model of the rules in NOTES.md, which compares every two papers and calls none of the
// matcher's code. It only reads what `any_text` writes, so the spellings are tested by examples.
data PlainPaper {
  id: PaperId,
  is_posted: Bool,
  phrases: List<Text>,
  surname: Text?,
  numbers: List<Text>,
}

fn plain_paper(catalog: Catalog, id: PaperId) -> PlainPaper {
  paper = catalog.paper(id)
  is_posted = paper.origin is :posted
  source: Text = if is_posted { catalog.drafts.get(id)?.url else "" } else { paper.title }
  title = paper.title.replace(".", ",").replace(":", ",").replace(" ", "").replace("/", "")
  names = title.replace(`\&`, ",").split(',').map(name => copy name)
  PlainPaper {
    id,
    is_posted,
    phrases: title.split(',').map(it => it.replace(`\&`, "")).filter(it => it != ""),
    surname: names.first_where(name => name.bytes.count(byte => byte.is_letter()) >= 2),
    numbers: source.replace("https://", "").replace(",", " ").words().map(word => copy word),
  }
}

fn PlainPaper.has_longest_phrase_in(self, other: PlainPaper) -> Bool {
  @phrases.any(phrase => @phrases.all(it => it.size <= phrase.size) and other.phrases.has(phrase))
}

fn PlainPaper.has_title_in(self, other: PlainPaper) -> Bool {
  title = @phrases.join("")
  phrases = other.phrases.first_items(50)
  for start in 0..phrases.size {
    for end in start..=phrases.size {
      if @is_posted and title.size >= 12 and phrases[start..end].join("") == title { return true }
    }
  }

  false
}

const plain_reasons: List<Text> = ["doi", "arxiv", "wording", "title"]

// A position in `plain_reasons`.
fn plain_reason(a: PlainPaper, b: PlainPaper) -> Size? {
  shared = a.numbers.filter(number => b.numbers.has(number))
  if shared.any(number => number.starts_with("10.")) { return 0 }
  if shared.any(number => number.starts_with("arxiv:")) { return 1 }
  has_same_reference = a.surname is not none
    and a.surname == b.surname
    and ["1955", "1968"].any(year => a.phrases.has(year) and b.phrases.has(year))
    and (a.has_longest_phrase_in(b) or b.has_longest_phrase_in(a))
  are_citations = not a.is_posted and not b.is_posted
  if are_citations and (a.phrases.join("") == b.phrases.join("") or has_same_reference) { return 2 }
  if a.has_title_in(b) or b.has_title_in(a) { 3 } else { none }
}

fn plain_listed(catalog: Catalog) -> Text {
  papers = catalog.papers.all().keys().map(id => plain_paper(catalog, id))
  var lines = List<Text>()
  for paper in reverse papers {
    if catalog.merges.has(paper.id) or catalog.drafts.has(paper.id) { continue }
    var choices = List<(Size, Bool, PaperId)>()
    for a in papers.filter(it => catalog.canonical(it.id) == paper.id) {
      for b in papers {
        into = catalog.canonical(b.id)
        is_apart = catalog.apart.all().keys().any(((x, y)) => {
          Set.of([catalog.canonical(x), catalog.canonical(y)]) == Set.of([paper.id, into])
        })

        if is_apart or not (catalog.drafts.has(into) or into < paper.id) { continue }
        choices.push((plain_reason(a, b) else continue, not catalog.drafts.has(into), into))
      }
    }

    (reason, _, into) = choices.min() else continue
    lines.push("{paper.id}>{into} {plain_reasons[reason]}")
  }

  lines.join(", ")
}

fn any_of(edit rng: random.Rng, choices: [Str]) -> Text { choices[rng.below(choices.size)] }

fn any_number(edit rng: random.Rng) -> Text {
  any_of(edit rng, ["10.1000/a", "10.1000/b", "arxiv:1111.4914", "arxiv:1111.4915"])
}

fn any_text(edit rng: random.Rng) -> Text {
  var phrases = List<Text>()
  if rng.below(4) > 0 {
    phrases.push(any_of(edit rng, ["serre", `serre \& weil`, "j.serre", "weil"]))
  }

  for _ in 0..=rng.below(2) {
    phrases.push(any_of(edit rng, ["sheaves", "schemes", "stacks", "tamestacks", "tame, stacks"]))
  }

  for _ in 0..rng.below(3) {
    phrases.push(any_of(edit rng, ["1955", "1968", "1955", "7"]))
  }

  if rng.below(3) == 0 { phrases.push(any_number(edit rng)) }
  phrases.join(", ")
}

fn change_at_random(edit catalog: Catalog, edit rng: random.Rng) {
  (a, b) = (1 + rng.below(catalog.papers.size() + 1), 1 + rng.below(catalog.papers.size() + 1))
  offered = rng.choice(suggestions(catalog)).map(it => (it.duplicate, it.into)) else (a, b)
  match rng.below(16) {
    0..=6 => _ = catalog.find_or_add(any_text(edit rng), "ann")
    7 => _ = post(edit catalog, any_text(edit rng), "https://" + any_number(edit rng))
    8 => {
      known: Text = catalog.papers.get(a)?.title else "stacks"
      titles: List<Str> = ["sheaves, stacks", "serre, schemes", "stacks", known]
      _ = post(edit catalog, any_of(edit rng, titles))
    }
    9 => catalog.withdraw(rng.choice(catalog.drafts.all().keys()) else a)
    10 => catalog.merge(a, b) catch _ {}
    11 => catalog.merge(offered.0, offered.1) catch _ {}
    12 => _ = catalog.unmerge(a)
    else => catalog.keep_apart(offered.0, offered.1) catch _ {}
  }
}

test "the suggestions are those of a slow model, and each would be accepted on its own" (
  seed: u64,
) {
  set_time_limit(120s)
  var catalog = Catalog(), rng = random.new(seed)
  for _ in 0..3 {
    for _ in 0..15 { change_at_random(edit catalog, edit rng) }
    expect listed(catalog) == plain_listed(catalog)
    for suggestion in suggestions(catalog) {
      var trial = copy catalog
      trial.merge(suggestion.duplicate, suggestion.into)
      expect trial.merges.size() == catalog.merges.size() + 1
    }
  }
}

// Titles and citations that begin with one another, and reach past the 50th phrase or nearly do.
fn any_long_text(edit rng: random.Rng) -> Text {
  count = [3, 10, 47][rng.below(3)] + rng.below(7)
  phrases = List.filled_by(count, _ => if rng.below(25) > 0 {
    "a"
  } else {
    any_of(edit rng, ["b", "aa", ""])
  })

  phrases.join(",") + any_of(edit rng, ["", ",tamestacks", ",tame,stacks"])
}

test "the suggestions are the slow model's among texts of many phrases" (seed: u64) {
  set_time_limit(120s)
  var catalog = Catalog(), rng = random.new(seed)
  for _ in 0..9 {
    text = if rng.below(5) == 0 { "a, a, tame stacks" } else { any_long_text(edit rng) }
    id = if rng.below(3) == 0 { catalog.find_or_add(text, "ann") } else { post(edit catalog, text) }
    if rng.below(3) > 0 { catalog.withdraw(id) }
    if rng.below(3) == 0 {
      catalog.keep_apart(id, 1 + rng.below(id)) catch _ {}
    }

    if rng.below(8) == 0 {
      catalog.merge(1 + rng.below(id), id) catch _ {}
    }
  }

  expect listed(catalog) == plain_listed(catalog)
}

test "the random catalogs have suggestions for every reason" {
  var reasons = List<Reason>()
  for seed in 0..20 {
    var catalog = Catalog(), rng = random.new(u64(seed))
    for _ in 0..45 { change_at_random(edit catalog, edit rng) }
    reasons.extend(suggestions(catalog).map(it => it.reason))
  }

  expect Reason.all.all(reason => reasons.count(it => it == reason) >= 10)
}
