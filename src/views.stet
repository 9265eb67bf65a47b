// The parts that several replies share.
import json { Json }
import server/http
import server/members { Members }
import ./catalog { Catalog, Paper, PaperId }

pub data Added is Json { id: PaperId }

pub data Titled is Json { id: PaperId, title: Text, merged_into: PaperId? }

pub fn titled(catalog: Catalog, id: PaperId) -> Titled {
  Titled { id, title: catalog.paper(id).title, merged_into: catalog.merges.get(id)?.canonical }
}

// A paper as it was named, and not what it's merged into.
pub data Named is Json { id: PaperId, title: Text }

pub fn named(catalog: Catalog, id: PaperId) -> Named {
  Named { id, title: catalog.paper(id).title }
}

// Those who have left are no longer named.
pub fn author_names(members: Members, paper: Paper) -> List<Text> {
  paper.authors.filter_map(id => members.get(id)?.name)
}

pub type PageSize = Int where 1 <= it <= 200

// To get the following page, send `next` as `from`.
pub data Page<T> { items: List<T>, next: Text? }
pub Page<T: Json> is Json

pub data ListStart is http.Query { from: Text = "" }

// Other members can make a reader's tray, and their list of papers, too long for one reply. So
// those come in pages of this size, whose `next` is the id that the following page starts at.
pub const listed_per_page = 500

pub data PageStart is http.Query { from: PaperId? = none }
