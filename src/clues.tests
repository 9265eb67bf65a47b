test "a DOI runs to a space, a comma or a brace, less its final punctuation" {
  expect dois_in(
    each(
      "10.2307/ab(1)c;d",
      "doi:10.2307/AB(1)C;D.",
      "(DOI 10.2307/ab(1)c;d);",
      `\url{https://doi.org/10.2307/ab(1)c;d}x`,
      `10.2307/ab(1)c;d{x`,
      "10.2307/ab(1)c;d, 1955",
      "p. 10. 10.10.2307/ab(1)c;d\u{a0}x",
    )
  ) == ["10.2307/ab(1)c;d"]

  expect dois_in("10.1000/É and 10.123456/b") == ["10.1000/é", "10.123456/b"]
  expect dois_in(each("10.230/a", "10.2307", "10.2307:a", "10.2307/ a", "10.2307/).")).is_empty()
}

test "an arXiv number is the same in any version, case or address" {
  (number, written) = each(
    ("1111.4914", "1111.4914"),
    ("2601.01234", "2601.01234"),
    ("math/0211159", "MATH/0211159"),
    ("math/0211159", "math.DG/0211159"),
    ("hep-th/9711200", "hep-th/9711200"),
  )

  before = each("arXiv:", "ARXIV: ", "https://arxiv.org/abs/", "arXiv, arXiv.org/PDF/")
  expect arxiv_numbers_in(before + written + each("", "v12", ".pdf", " [math.AG]")) == [number]
}

test "other numbers aren't arXiv's" {
  expect arxiv_numbers_in(
    each(
      "1111.4914",
      "arXiv 1111.4914",
      "arXiv:",
      "arXiv:111.4914",
      "arXiv:1111.491",
      "arXiv:1111.491456",
      "arXiv:/0211159",
      "arXiv:math/021115",
      "arXiv:math/02111590",
    )
  ).is_empty()
}

test "any text can be searched for numbers" (before: Text, after: Text) {
  text = before + each("10.1234/", "arXiv:", "arXiv:a.") + after
  expect (dois_in(text) + arxiv_numbers_in(text)).all(found => not found.contains(" "))
}
