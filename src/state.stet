// The stored data, and the rules that every change to it has to pass.
part state/rules

import error
import server/private_rows { Private }
import server/saved_state { Tx }
import server/store
import ./catalog { Catalog, Draft, Paper, PaperId }
import ./invitations { Invitations }
import ./reader { Mark, Shelf }

const max_papers_per_mark = 50_000

pub type State {
  pub catalog: Catalog = Catalog(),
  pub invitations: Invitations = Invitations(),

  // By member, counting from 1 in the order that they were added. A row outlasts its librarian.
  pub librarian_places: store.Table<Text, Int> = store.Table(),

  // By member. It's private, since even a count of its rows would tell who has marked something.
  shelves: store.Table<Text, Private<Shelf>> = store.Table(),
}

pub State is store.Tables

pub const database = saved_state.Database<State>.new()

pub fn State.shelf_of(self, key: private_rows.Reader) -> Shelf {
  stored = @shelves.get(key.owner) else return Shelf {}
  stored.read(key) else panic("a shelf is its member's")
}

// Saves the shelf of the member whom the change is for.
pub fn State.save_shelf(edit self, tx: Tx, take shelf: Shelf) {
  if Mark.all.any(mark => shelf.with_mark(mark).size > max_papers_per_mark) {
    fail error.conflict("you have marked too many papers", code: "shelf_full")
  }

  @shelves.put(tx.user_id, Private(tx.user_id, shelf))
}

// The library calls this as a member who has left or been removed. What they added to the catalog
// stays, since other members' work cites it.
pub fn State.remove_member(edit self, edit tx: Tx, _member_id: Str) {
  // A new table won't compile until it's listed here.
  State { catalog: _, invitations: _, librarian_places: _, shelves: _ } = self
  @shelves.remove(tx.user_id)
}

pub State is saved_state.Stored {
  keeps_members = true

  // This runs after every change, whichever route made it. If a rule is broken, nothing is saved.
  fn rules(before: State, after: State, edit tx: Tx) {
    // A new table won't compile until it's listed here, so that it isn't left without a rule.
    State { catalog, invitations: _, librarian_places: _, shelves: _ } = after
    Catalog { papers: _, drafts: _, merges: _, apart: _, denials: _ } = catalog

    paper_rules(before.catalog, catalog, edit tx)
    draft_rules(before.catalog, catalog, edit tx)
    denial_rules(before.catalog, catalog, edit tx)
    merge_rules(before.catalog, catalog, edit tx)
    member_rules(before, after, edit tx)
    quota_rules(before.catalog, catalog, edit tx)

    // A new catalog is valid, and no route can make it otherwise.
    if not tx.skips_proof {
      proved require if before.catalog.is_valid() { catalog.is_valid() }
    }
  }
}
