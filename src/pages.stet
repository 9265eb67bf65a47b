// The lists that come a page at a time. To get the following page, send `next` as `from`.
import json { Json }
import server/http
import ./catalog { PaperId }

// Members can make a list too long for one reply. This is the size of a page of the tray (in the
// feed too), a mark's papers, the suggestions, the merges, the pairs kept apart and the members.
pub const listed_per_page = 500

// A search and the feed's recommendations let the caller choose how many they get.
pub type Limit = Int where 1 <= it <= 200

// `next` is where the following page starts, if there is one.
pub data Page<T, Start> { items: List<T>, next: Start? }
pub Page<T: Json, Start: Json> is Json

// Where to start a list that's in the order of papers' ids. What isn't an id gets 400.
pub data FromId is http.Query { from: PaperId? = none }

// Where to start a list that the store pages. What isn't one of its cursors gets the first page.
pub data FromCursor is http.Query { from: Text = "" }

// `rest` is a list from where the page starts, and `id_of` gives the id that it's ordered by.
pub fn first_page<T: Copy + Owned>(rest: [T], id_of: pure fn(T) -> PaperId) -> Page<T, PaperId> {
  Page { items: copy rest.first_items(listed_per_page), next: rest.get(listed_per_page).map(id_of) }
}

pub fn Page.map<T, Start: Copy + Owned, U: Owned>(self, view: pure fn(T) -> U) -> Page<U, Start> {
  Page { items: @items.map(view), next: @next }
}
