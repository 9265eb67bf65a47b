// Adding papers to the catalog, and searching it.
import unicode
import server/scenarios { kill, start }
import ../spellings { respellable, spellings_of }
import ./helpers {
  add_paper, draft_json, found, ids_in, log_in, post, sign_up, suggested, with_server,
}

with scenarios

test "a paper keeps its number through a crash" {
  with_server(() => {
    ann = sign_up("ann")
    expect add_paper(ann, "Serre, FAC") == 1 and add_paper(ann, "Serre, GAGA") == 2
    expect ann.post("/papers", `{"citation":" "}`).status() == 400

    kill()
    start([])
    expect add_paper(ann, "serre, gaga") == 2
  })
}

test "a search finds every spelling of a citation, a page at a time" {
  with_server(() => {
    ann = sign_up("ann")
    for citation in ["Erdős and Rényi, Random graphs", "Erdős, Primes", "RENYI, ERDOS (1959)"] {
      _ = add_paper(ann, citation)
    }

    first = ann.get("/papers?q=erdos+renyi&limit=1")
    second = ann.get("/papers?q=erdos+renyi&limit=1&from={first.text_at("next")}")
    expect first.int_at("items.0.id") == 3 and second.int_at("items.0.id") == 1
    expect not second.contains("next")
    expect ann.get("/papers").int_at("items.size") == 3
  })
}

test "a search finds a paper by the citation that added it, if that has a thin space" {
  with_server(() => {
    ann = sign_up("ann")
    id = add_paper(ann, "Serre,\u{2009}FAC")
    expect ids_in(ann.get("/papers?q=Serre,%E2%80%89FAC"), "items") == [id]
  })
}

test "a search finds the same papers whichever spaces its words or their titles have" {
  spaces = List.filled_by(0x3001, code => Char.of(u32(code)) else ' ').filter(it => it.is_space())
  expect spaces.size == 25  // all that Unicode has
  with_server(() => {
    ann = sign_up("ann")
    cited = add_paper(ann, "Serre FAC")
    drafts = spaces.map(space => post(ann, "On{space}Serre{space}FAC", []))
    _ = add_paper(ann, "Serre GAGA")
    for space in spaces {
      words = "fac{space}serre{space}".percent_encode()
      expect ids_in(ann.get("/papers?q={words}"), "items") == drafts.reversed() + [cited]
    }
  })
}

test "either shape of a Greek letter, and decomposed text, is found and suggested" {
  with_server(() => {
    ann = sign_up("ann")
    citations: List<Text> = [
      "Fontaine, Représentations p-adiques et (\u{3d5},Γ)-modules",
      unicode.nfd("上野健爾, 代数幾何とモジュライ, 2005"),
      unicode.nfd("김민형, 대수기하학, 2010"),
      unicode.nfd("A. Author, A proof that P ≠ NP, 2010"),
      "A. Author, Deformations of étale \u{3d5}-modules over rings, J. Alg. (2008)",
      "Author, A.: Deformations of étale \u{3c6}-modules over rings (2008)",
      unicode.nfd("이인석, 선형대수와 군, 서울대, 2005"),
      "이인석: 선형대수와 군 (2005)",
    ]

    for at, citation in citations {
      expect add_paper(ann, citation) == at + 1
      expect ann.get("/papers/{at + 1}").text_at("title") == citation
    }

    for phi in ["\u{3c6}", "Φ", "\u{3d5}"] { expect found(ann, "({phi},Γ)-modules") == [1] }
    expect found(ann, "モジュライ") == [2] and found(ann, "대수기하학") == [3]
    expect found(ann, "P ≠ NP") == [4] and found(ann, "P = NP").is_empty()
    expect found(ann, "etale \u{3c6}-modules") == [6, 5]
    expect found(ann, "선형대수와") == [8, 7] and found(ann, unicode.nfd("선형대수와")) == [8, 7]
    expect suggested(log_in("lib")) == ["8>7 wording", "6>5 wording"]
  })
}

test "if the catalog takes a spelling as a paper's citation, a search for it finds that paper" {
  set_time_limit(120s)
  stored_form: Size = each(0, 1)
  with_server(() => {
    ann = sign_up("ann")
    var matched = 0
    for at, chars in respellable().chunks(24) {
      spellings = spellings_of("No.{at}. {chars.join("")}")
      id = add_paper(ann, spellings[stored_form])
      for spelling in spellings.filter(it => add_paper(ann, it) == id) {
        expect found(ann, spelling).has(id)
        matched += 1
      }
    }

    expect matched >= 800
  })
}

test "a search may have 200 bytes, in its own spelling or the catalog's" {
  with_server(() => {
    ann = sign_up("ann")
    id = add_paper(ann, "김".repeat(70))
    expect found(ann, unicode.nfd("김".repeat(66))) == [id]
    for words in ["a".repeat(201), "김".repeat(67), unicode.nfd("김".repeat(67))] {
      expect ann.get("/papers?q={words.percent_encode()}").status() == 400
    }
  })
}

test "a draft is found by its latest title, however long that is in the catalog's spelling" {
  with_server(() => {
    ann = sign_up("ann")
    id = post(ann, "Gauß " + "\u{1d160}".repeat(990) + " Maß", [])
    expect found(ann, "gauss mass \u{1d160}") == [id]
    expect ann.put("/drafts/{id}", draft_json("Sheaves", [])).status() == 204
    expect found(ann, "gauss").is_empty() and found(ann, "sheaves") == [id]
  })
}
