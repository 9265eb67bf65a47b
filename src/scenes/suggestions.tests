// The merges that a librarian is offered. duplicates.tests has which papers are alike.
import server/scenarios { anonymous, kill, start }
import ./helpers {
  add_paper, apart_listed, keep_apart, log_in, mark, merge, merge_all, merges_listed, pages_of,
  post, recommended, sign_up, suggested, suggestion_text, tray_of, with_server,
}

with scenarios

const serre_citations: List<Text> = [
  "J.-P. Serre, Faisceaux algébriques cohérents, Ann. of Math. (2) 61 (1955), 197–278.",
  "Jean-Pierre Serre. Faisceaux algebriques coherents. Annals of Mathematics, 61:197-278, 1955. doi:10.2307/1969915.",
  `Serre, J.-P.: \emph{Faisceaux alg{\'e}briques coh{\'e}rents} (1955)`,
  `FAC, \url{https://doi.org/10.2307/1969915}`,
  "J.-P. Serre, Un théorème de dualité, Comment. Math. Helv. 29 (1955), 9–26.",
]

const atiyah_citations: List<Text> = [
  "M. F. Atiyah and I. M. Singer, The index of elliptic operators: I, Ann. of Math. 87 (1968), 484–530.",
  "Atiyah, M., & Singer, I. (1968). The index of elliptic operators. I.",
  "M. F. Atiyah and I. M. Singer, The index of elliptic operators: III, Ann. of Math. 87 (1968), 546–604.",
]

fn expect_conflict(reply: scenarios.Reply, code: Str, index: Int? = none) {
  expect reply.status() == 409 and reply.text_at("error") == code
  if index is some(at) { expect reply.int_at("index") == at }
}

test "a librarian is shown a duplicate, and nothing is merged until they ask" {
  with_server(() => {
    (ann, librarian) = (sign_up("ann"), log_in("lib"))
    expect librarian.get("/duplicates").body == `{"items":[]}`
    _ = post(ann, "Sheaves", ["A 10.1000/a", "B 10.1000/A"])
    expect librarian.get("/duplicates").body
      == `{"items":[{"duplicate":{"id":2,"title":"B 10.1000/A"},"into":{"id":1,"title":"A 10.1000/a"},"reason":"doi"}]}`
    expect ann.get("/duplicates").status() == 403 and anonymous().get("/duplicates").status() == 401
    expect merges_listed(librarian).is_empty()
    expect merge(librarian, 2, 1) == 204 and suggested(librarian).is_empty()
  })
}

test "a librarian works through the suggestions for four styles, a preprint and a series" {
  with_server(() => {
    (ann, bo, librarian) = (sign_up("ann"), sign_up("bo"), log_in("lib"))
    for citation in serre_citations { _ = add_paper(ann, citation) }
    expect suggested(librarian) == ["4>2 doi", "3>1 wording", "2>1 wording"]

    // Merging the styles brings Bo's draft into Ann's feed.
    mark(ann, "saved", 3)
    expect post(bo, "Stacks", ["4"]) == 6 and recommended(ann).is_empty()
    expect_conflict(merge_all(librarian, [(4, 2), (3, 1), (2, 1), (1, 4)]), "same_paper", 3)
    expect merges_listed(librarian).is_empty()
    for _ in 0..2 {
      expect merge_all(librarian, [(4, 2), (3, 1), (2, 1)]).status() == 204
      expect suggested(librarian).is_empty() and merges_listed(librarian) == ["4>2", "3>1", "2>1"]
      expect recommended(ann) == [6]
    }

    expect add_paper(bo, "Serre's paper (DOI 10.2307/1969915)") == 7
    expect suggested(librarian) == ["7>1 doi"]
    expect librarian.delete("/merges/2").status() == 204
    expect suggested(librarian) == ["7>2 doi", "2>1 wording"]
    expect merge_all(librarian, [(7, 2), (2, 1)]).status() == 204
    expect suggested(librarian).is_empty()

    // Bo cites Ann's preprint before she posts it.
    preprints = ["Ann, Sheaves on tame stacks, II, preprint (2026)", "Preprint, ARXIV:2601.01234v2"]
    expect post(bo, "Topoi", preprints) == 10 and add_paper(bo, "Bo, Stacks, 2026") == 11
    sent = `{"title":"Sheaves on Tame Stacks: II","url":"https://arxiv.org/abs/2601.01234","references":[]}`
    expect ann.post("/drafts", sent).int_at("id") == 12
    expect suggested(librarian) == ["9>12 arxiv", "8>12 title"] and tray_of(ann).is_empty()
    expect merge_all(librarian, [(9, 12), (8, 12)]).status() == 204 and tray_of(ann) == [10]

    // Parts I and III of a series look alike, and have to be kept apart.
    for citation in atiyah_citations { _ = add_paper(ann, citation) }
    expect suggested(librarian) == ["15>13 wording", "14>13 wording"]
    expect keep_apart(librarian, 15, 13) == 204
    expect suggested(librarian) == ["15>14 wording", "14>13 wording"]
    expect_conflict(merge_all(librarian, [(15, 14), (14, 13)]), "kept_apart", 1)
    expect merge(librarian, 14, 13) == 204 and suggested(librarian).is_empty()
    kill()
    start([])
    expect_conflict(librarian.put("/merges/15", `{"into":14}`), "kept_apart")
    expect_conflict(librarian.put("/merges/13", `{"into":15}`), "kept_apart")
    expect apart_listed(librarian) == ["13/15"]
    expect librarian.delete("/apart/13/15").status() == 204
    expect suggested(librarian) == ["15>13 wording"]

    expect keep_apart(librarian, 4, 3) == 409 and keep_apart(librarian, 5, 5) == 409
    expect keep_apart(librarian, 5, 99) == 404 and librarian.delete("/apart/13/15").status() == 404
    for size in [0, 1_001] {
      expect merge_all(librarian, List.filled(size, (15, 13))).status() == 400
    }

    expect_conflict(merge_all(librarian, [(15, 13), (6, 1)]), "is_draft", 1)
    expect not ann.get("/papers/15").contains("merged_into")
    for (by, status) in [(ann, 403), (anonymous(), 401)] {
      for path in ["/duplicates", "/merges", "/apart"] { expect by.get(path).status() == status }
      expect merge_all(by, [(15, 13)]).status() == status and keep_apart(by, 13, 15) == status
      expect by.delete("/apart/13/15").status() == status
    }
  })
}

test "BibTeX's ampersand ends a surname, and citations that are all TeX aren't alike" {
  with_server(() => {
    librarian = log_in("lib")
    title = "The moment map and equivariant cohomology"
    _ = add_paper(librarian, `M. F. Atiyah \& R. Bott, ` + "{title}, Topology 23 (1984), 1–28.")
    _ = add_paper(librarian, "Atiyah, M., Bott, R.: {title} (1984)")
    expect add_paper(librarian, `\EGA`) == 3 and add_paper(librarian, `\SGA`) == 4
    expect suggested(librarian) == ["2>1 wording"]
  })
}

test "a posted title has to lie within a citation's first 50 phrases" {
  with_server(() => {
    ann = sign_up("ann")
    expect post(ann, "Moduli of sheaves", []) == 1
    for count in [49, 50] { _ = add_paper(ann, "x,".repeat(count) + "Moduli of sheaves") }
    expect suggested(log_in("lib")) == ["2>1 title"]
  })
}

test "suggestions come in pages, which have each once" {
  set_time_limit(120s)
  with_server(() => {
    (ann, librarian) = (sign_up("ann"), log_in("lib"))
    for page in 1..=1_201 {
      _ = add_paper(ann, "Hartshorne, Algebraic geometry, 1977, p. {page}")
      if page == 501 {
        expect pages_of(librarian, "/duplicates", suggestion_text).size == 1
      }
    }

    all = List.filled_by(1_200, at => "{1_201 - at}>1 wording")
    expect pages_of(librarian, "/duplicates", suggestion_text)
      == [all[..500], all[500..1_000], all[1_000..]]
    for citation in ["Serre, FAC", "Serre, FAC.", "Serre, GAGA"] { _ = add_paper(ann, citation) }
    expect suggested(librarian) == ["1203>1202 wording"] + all
  })
}
