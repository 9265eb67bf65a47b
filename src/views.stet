// The parts that several replies share.
import json { Json }
import server/members { Members }
import ./catalog { Catalog, Paper, PaperId }

pub data Added is Json { id: PaperId }

pub data Titled is Json { id: PaperId, title: Text, merged_into: PaperId? }

pub fn titled(catalog: Catalog, id: PaperId) -> Titled {
  Titled { id, title: catalog.paper(id).title, merged_into: catalog.merges.get(id)?.canonical }
}

// A paper as it was named, and not what it's merged into.
pub data Named is Json { id: PaperId, title: Text }

pub fn named(catalog: Catalog, id: PaperId) -> Named {
  Named { id, title: catalog.paper(id).title }
}

// Those who have left are no longer named.
pub fn author_names(members: Members, paper: Paper) -> List<Text> {
  paper.authors.filter_map(id => members.get(id)?.name)
}
