// How a read is answered, and the parts that several replies share.
import error
import json { Json }
import server/http { Request, Response }
import server/members { Members }
import ./catalog { Catalog, Paper, PaperId }
import ./state { State, database }

// A read may run past a request's CPU limit, and the rest of a handler may not. So the reply's JSON
// is written inside the read, or one that ended just short of the limit would leave no time for it.
pub fn read_json<T: Json>(
  request: Request,
  view: pure fn(State) -> T fails error.Error,
) -> Response {
  database.read(request, state => http.json_of(200, view(state)))
}

pub data Added is Json { id: PaperId }

// A paper, and the one that it now counts as if it's a duplicate.
pub data TitleAndMerge is Json { id: PaperId, title: Text, merged_into: PaperId? }

pub fn title_and_merge(catalog: Catalog, id: PaperId) -> TitleAndMerge {
  TitleAndMerge {
    id,
    title: catalog.paper(id).title,
    merged_into: catalog.merges.get(id)?.canonical,
  }
}

// A paper alone, without what it's merged into.
pub data BareTitle is Json { id: PaperId, title: Text }

pub fn bare_title(catalog: Catalog, id: PaperId) -> BareTitle {
  BareTitle { id, title: catalog.paper(id).title }
}

// Those who have left are no longer named.
pub fn author_names(members: Members, paper: Paper) -> List<Text> {
  paper.authors.filter_map(id => members.get(id)?.name)
}
