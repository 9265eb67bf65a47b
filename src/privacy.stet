// Proves that a route can't learn anything from another member's shelf. Nothing calls this code.
//
// The table of shelves is private to state.stet. So all that a route has of the State is the
// catalog, the Reader that access.stet gives it, and whether its own shelf could be saved.
import error
import server/http { SignedIn }
import server/saved_state { Tx }
import ./access
import ./reader { Reader, Shelf }
import ./state { State }

// All that the routes can tell of the shelves.
data Observed { in_a_read: Reader, in_a_change: Reader, refusal: error.Error? }

fn look(take state: State, caller: SignedIn<Text>, tx: Tx, shelf: Shelf) -> Observed {
  var observed = Observed {
    in_a_read: access.reader_for(state, caller),
    in_a_change: access.writer_for(state, tx),
    refusal: none,
  }

  // allow(lost-edit): only the refusal matters.
  state.save_shelf(tx, shelf) catch refusal { observed.refusal = refusal }
  observed
}

// Nothing that one member's routes see changes when another saves any shelf, or loses theirs.
pub fn other_shelves_are_hidden(
  edit state: State,
  caller: SignedIn<Text>,
  tx: Tx,
  own_shelf: Shelf,
  edit other: Tx,
  other_shelf: Shelf?,
) -> ProofOnly<Bool> fails nothing {
  claim result

  if other.user_id == caller.id or other.user_id == tx.user_id { return proof_only(true) }
  before = look(copy state, caller, tx, own_shelf)
  match other_shelf {
    some(shelf) => state.save_shelf(other, shelf) catch _ {}
    none => state.remove_member(edit other, "")
  }

  after = look(copy state, caller, tx, own_shelf)
  proof_only(identical(before, after) and identical(state.catalog, old state.catalog))
}

// A Reader that was always empty would hide everything too, and would forget what was dismissed.
pub fn own_shelf_is_read_back(
  edit state: State,
  caller: SignedIn<Text>,
  tx: Tx,
  shelf: Shelf,
) -> ProofOnly<Bool> fails nothing {
  claim result

  if caller.id != tx.user_id { return proof_only(true) }
  state.save_shelf(tx, shelf) catch _ { return proof_only(true) }
  (in_a_read, in_a_change) = (access.reader_for(state, caller), access.writer_for(state, tx))
  proof_only(identical(in_a_read.shelf, shelf) and identical(in_a_change.shelf, shelf))
}
