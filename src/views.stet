// The parts that several replies share.
import json { Json }
import server/members { Members }
import ./catalog { Catalog, Draft, PaperId }

pub data Added is Json { id: PaperId }

pub data Titled is Json { id: PaperId, title: Text, merged_into: PaperId? }

pub fn titled(catalog: Catalog, id: PaperId) -> Titled {
  Titled { id, title: catalog.title(id), merged_into: catalog.merges.get(id)?.canonical }
}

// The poster comes first. Those who have left are no longer named.
pub fn author_names(members: Members, draft: Draft) -> List<Text> {
  ([draft.posted_by] + draft.coauthors).filter_map(id => members.get(id)?.name)
}
