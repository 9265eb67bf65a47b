// Who may do what. Every member may read the whole catalog, but only their own shelf.
import server/http
import server/private_rows
import server/saved_state { Tx }
import ./catalog { Draft }
import ./reader { Reader }
import ./state { State }

// A route that's only for librarians takes `http.Staff`, and needs no other check. The library
// checks the caller's role again inside the change.
pub const librarian_role = 1

fn is_librarian(tx: Tx) -> Bool { tx.role >= librarian_role }

pub fn may_revise(tx: Tx, draft: Draft) -> Bool { draft.posted_by == tx.user_id }

// Without the librarian, nobody could take down spam, or the draft of a member who has left.
pub fn may_withdraw(tx: Tx, draft: Draft) -> Bool { may_revise(tx, draft) or is_librarian(tx) }

pub fn reader_for(state: State, caller: http.SignedIn<Text>) -> Reader {
  claim before private_rows.read_as(owner) { owner == caller.id }

  reader_with(state, private_rows.read_as(caller.id))
}

// The member whom a change is for, which a handler can't set.
pub fn writer_for(state: State, tx: Tx) -> Reader {
  claim before private_rows.read_as(owner) { owner == tx.user_id }

  reader_with(state, private_rows.read_as(tx.user_id))
}

fn reader_with(state: State, key: private_rows.Reader) -> Reader {
  Reader { member: key.owner, shelf: state.shelf_of(key) }
}
