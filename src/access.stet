// Who may do what. Every member may read the whole catalog.
import server/saved_state { Tx }
import ./catalog { Draft }

pub const librarian_role = 1

pub fn is_librarian(tx: Tx) -> Bool { tx.role >= librarian_role }

pub fn may_revise(tx: Tx, draft: Draft) -> Bool { draft.posted_by == tx.user_id }

// Without the librarian, nobody could take down spam, or the draft of a member who has left.
pub fn may_withdraw(tx: Tx, draft: Draft) -> Bool { may_revise(tx, draft) or is_librarian(tx) }
