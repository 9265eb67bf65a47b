// The parts that several replies share.
import json { Json }
import server/members { Members }
import ./catalog { Catalog, Paper, PaperId }

pub data Added is Json { id: PaperId }

// A paper, and the one that it now counts as if it's a duplicate.
pub data TitleAndMerge is Json { id: PaperId, title: Text, merged_into: PaperId? }

pub fn title_and_merge(catalog: Catalog, id: PaperId) -> TitleAndMerge {
  TitleAndMerge {
    id,
    title: catalog.paper(id).title,
    merged_into: catalog.merges.get(id)?.canonical,
  }
}

// A paper alone, without what it's merged into.
pub data BareTitle is Json { id: PaperId, title: Text }

pub fn bare_title(catalog: Catalog, id: PaperId) -> BareTitle {
  BareTitle { id, title: catalog.paper(id).title }
}

// Those who have left are no longer named.
pub fn author_names(members: Members, paper: Paper) -> List<Text> {
  paper.authors.filter_map(id => members.get(id)?.name)
}
