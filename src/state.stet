// The stored data, and the rules that every change to it has to pass.
import server/saved_state { Tx }
import server/store
import ./catalog { Catalog }

const max_papers_per_member = 100_000

pub type State { pub catalog: Catalog = Catalog() }
pub State is store.Tables

pub const database = saved_state.Database<State>.new()

// The library calls this as a member who has left. What they added to the catalog stays, since
// other members' work cites it.
pub fn State.remove_member(edit self, edit _tx: Tx, _member_id: Str) {
  State { catalog: _ } = self  // A new table won't compile until it's listed here.
}

pub State is saved_state.Stored {
  keeps_members = true

  // This runs after every change, whichever route made it. If a rule is broken, nothing is saved.
  fn rules(before: State, after: State, edit tx: Tx) {
    State { catalog } = after  // A new table won't compile until it's listed here.

    papers_stay = catalog.papers.all_changes(
      before.catalog.papers,
      (_, was, now) => was is none or now is not none,
    )
    kept_papers_stay = tx.keeps_rule("a paper is never removed", papers_stay)
    proved require kept_papers_stay

    few_papers = catalog.papers.all_new_values(
      before.catalog.papers,
      paper => paper.added_by,
      member => catalog.papers.count_by(it => it.added_by, member) <= max_papers_per_member,
    )
    tx.guard_rule(
      "a member's papers are limited",
      few_papers,
      message: "You have added too many papers.",
    )
  }
}
