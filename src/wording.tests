test "phrases are compared by their letters and digits, without case, accents or TeX" {
  written = each(
    "Erdős, Théorème n° 2 (1955)",
    `ERD\H{O}S: \emph{Th{\'e}or\` + "`" + `eme} n\,2;; 1955.\`,
    "Erdo\u{30b}s. Theo-reme\u{a0}N2) - (19\\é55",
  )

  expect Wording(written).phrases() == ["erdos", "theoremen2", "1955"]
}

test "the longest phrases are measured in letters and digits, and may tie" {
  expect Wording("a - b - c, жжж, ab 12, wxyz").longest_phrases() == ["ab12", "wxyz"]
  expect Wording(each("?", `\EGA`)).longest_phrases().is_empty()
}

test "the surname is the first word of two letters that ends a phrase or comes before and" {
  written = each(
    "M. F. Müller and I. Singer, Index",
    "Michael Müller AND Singer",
    "Michael Müller&Singer",
    `Michael Müller \& I. Singer`,
    `Michael Müller\&Singer`,
    `Michael Müller\\&Singer`,
    "Müller, M., & Singer, I.",
    `Michael~F. M{\"u}ller: Index`,
    "12. M. and S., « Müller » (1968)",
    "Sandy Müller",
  )

  expect Wording(written).surname == "muller"
  expect Wording("P. Swinnerton-Dyer, Curves").surname == "swinnertondyer"
  expect Wording("J.-P. S., Ж, 1955").surname is none
}

test "a TeX ampersand is still dropped from phrases and years" {
  wording = Wording(`Atiyah \& Bott, 19\&84`)
  expect wording.phrases() == ["atiyahbott", "1984"] and wording.years.has(1984 - 1800)
}

test "a year is a whole number from 1800 to 2099" {
  years = Wording("1799 1800 (1955a) 2099–2100 19561 11957 01958 19 59").years
  expect years.list().map(it => it + 1800) == [1800, 1955, 2099]
}
