// This part serves only old data. The first release stored a citation with whichever spaces it was
// typed with, where later ones store plain spaces. So an old paper may have the same spelling as
// another, and the unique index `citation` has it under a key that keeps its own spaces.
part of catalog

fn PaperIndexes.add_old_citation(edit self, title: Str, spelling: Str) {
  @citation.add_unique(citation_key(title))
  @old_citation.add(spelling)
}

fn Catalog.old_paper_spelled(self, spelling: Str) -> PaperId? {
  @papers.all_with_key(it => it.old_citation, spelling).keys().first()
}
