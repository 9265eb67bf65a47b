// What a member has said about papers, and which papers that comes to once duplicates are merged.
import json { Json }
import ./catalog { Catalog, PaperId }

pub type Mark = wrote | saved | dismissed
pub Mark is Json

// A mark stays on the paper that it was put on, so that undoing a merge puts it back there.
pub data Shelf {
  wrote: Set<PaperId> = Set(),
  saved: Set<PaperId> = Set(),
  dismissed: Set<PaperId> = Set(),
  seen: Set<PaperId> = Set(),  // drafts in the tray
}

pub fn Shelf.with_mark(self, mark: Mark) -> edit Set<PaperId> {
  match mark {
    :wrote => @wrote
    :saved => @saved
    :dismissed => @dismissed
  }
}

// Takes the mark off the paper and all of its duplicates.
pub fn Shelf.unmark(edit self, catalog: Catalog, mark: Mark, id: PaperId) {
  @with_mark(mark).retain(marked => catalog.canonical(marked) != catalog.canonical(id))
}

pub data Reader { member: Text, shelf: Shelf }

// Whether `id` is the canonical paper for one of `papers`.
pub spec fn is_among(catalog: Catalog, papers: Set<PaperId>, id: PaperId) -> Bool {
  any paper in papers { catalog.canonical(paper) == id }
}

// A paper is the reader's own if they've claimed it or are named as an author, on it or a
// duplicate.
pub spec fn Reader.has_written(self, catalog: Catalog, id: PaperId) -> Bool {
  is_among(catalog, @shelf.wrote, id) or any named: PaperId {
    catalog.names_author(named, @member) and catalog.canonical(named) == id
  }
}

pub fn canonical_papers(catalog: Catalog, papers: Set<PaperId>) -> Set<PaperId> {
  claim every id: PaperId { result.has(id) == is_among(catalog, papers, id) }

  var found = Set<PaperId>()
  for paper in papers { _ = found.add(catalog.canonical(paper)) }
  found
}

pub fn Reader.own_papers(self, catalog: Catalog) -> Set<PaperId> {
  claim every id: PaperId { result.has(id) == @has_written(catalog, id) }

  var own = canonical_papers(catalog, @shelf.wrote)
  own.add_all(canonical_papers(catalog, catalog.papers_by(@member)))
  own
}

pub fn Reader.papers_marked(self, catalog: Catalog, mark: Mark) -> Set<PaperId> {
  match mark {
    :wrote => @own_papers(catalog)
    :saved | :dismissed => canonical_papers(catalog, @shelf.with_mark(mark))
  }
}
