// The stored data, and the rules that every change to it has to pass.
import error
import json { Json }
import server/http { Request, Response }
import server/private_rows { Private }
import server/saved_state { Tx }
import server/store
import ./catalog { Catalog, Draft, Paper, PaperId }
import ./invitations { Invitations }
import ./reader { Mark, Shelf }

const max_papers_per_member = 100_000
const max_drafts_per_member = 1_000
const max_papers_per_mark = 50_000

pub type State {
  pub catalog: Catalog = Catalog(),
  pub invitations: Invitations = Invitations(),

  // By member, counting from 1 in the order that they were added. A row outlasts its librarian.
  pub librarian_places: store.Table<Text, Int> = store.Table(),

  // By member. It's private, since even a count of its rows would tell who has marked something.
  shelves: store.Table<Text, Private<Shelf>> = store.Table(),
}

pub State is store.Tables

pub const database = saved_state.Database<State>.new()

// A read may run past a request's CPU limit, and the rest of a handler may not. So the reply's JSON
// is written inside the read, or one that ended just short of the limit would leave no time for it.
pub fn read_json<T: Json>(
  request: Request,
  view: pure fn(State) -> T fails error.Error,
) -> Response {
  database.read(request, state => http.json_of(200, view(state)))
}

pub fn State.shelf_of(self, key: private_rows.Reader) -> Shelf {
  stored = @shelves.get(key.owner) else return Shelf {}
  stored.read(key) else panic("a shelf is its member's")
}

// Saves the shelf of the member whom the change is for.
pub fn State.save_shelf(edit self, tx: Tx, take shelf: Shelf) {
  if Mark.all.any(mark => shelf.with_mark(mark).size > max_papers_per_mark) {
    fail error.conflict("you have marked too many papers", code: "shelf_full")
  }

  @shelves.put(tx.user_id, Private(tx.user_id, shelf))
}

// The library calls this as a member who has left or been removed. What they added to the catalog
// stays, since other members' work cites it.
pub fn State.remove_member(edit self, edit tx: Tx, _member_id: Str) {
  // A new table won't compile until it's listed here.
  State { catalog: _, invitations: _, librarian_places: _, shelves: _ } = self
  @shelves.remove(tx.user_id)
}

pub State is saved_state.Stored {
  keeps_members = true

  // This runs after every change, whichever route made it. If a rule is broken, nothing is saved.
  // It takes nothing from access.stet, or a slip there would change the rules along with the
  // routes.
  fn rules(before: State, after: State, edit tx: Tx) {
    // A new table won't compile until it's listed here.
    State { catalog, invitations, librarian_places, shelves } = after
    Catalog { papers, drafts, merges, apart, denials } = catalog

    papers_stay =
      papers.all_changes(before.catalog.papers, (_, was, now) => was is none or now is not none)
    kept_papers_stay = tx.keeps_rule("a paper is never removed", papers_stay)
    proved require kept_papers_stay

    own_papers = papers.all_changes(before.catalog.papers, (id, was, now) => {
      (was is none and now?.added_by == tx.user_id)
        or (before.catalog.drafts.get(id) is some(draft) and draft.posted_by == tx.user_id)
        or (was is some(paper) and now == paper.without_author(tx.user_id))
    })

    kept_own_papers = tx.keeps_rule("a paper is changed only by those who may", own_papers)
    proved require kept_own_papers

    own_drafts =
      drafts.all_changes(before.catalog.drafts, (_, was, now) => may_change_draft(tx, was, now))
    kept_own_drafts = tx.keeps_rule("a draft is changed only by those who may", own_drafts)
    proved require kept_own_drafts

    // Or a member could become the poster of someone else's paper, and then rewrite it.
    drafts_are_new = drafts.all_changes(
      before.catalog.drafts,
      (id, was, _) => was is not none or not before.catalog.papers.has(id),
    )
    kept_drafts_are_new = tx.keeps_rule("a draft is posted as a new paper", drafts_are_new)
    proved require kept_drafts_are_new

    // These three keep a name off a paper from when its member takes it off until they consent.
    denials_are_stored = papers.all_changes(before.catalog.papers, (id, was, now) => {
      not is_named(was, tx.user_id) or is_named(now, tx.user_id) or denials.has((id, tx.user_id))
    })

    kept_denials_are_stored =
      tx.keeps_rule("taking one's name off a paper denies it", denials_are_stored)
    proved require kept_denials_are_stored

    own_denials = denials.all_changes(before.catalog.denials, (key, _, _) => key.1 == tx.user_id)
    kept_own_denials =
      tx.keeps_rule("a member denies and consents only for themselves", own_denials)
    proved require kept_own_denials

    denials_hold = papers.all_changes(before.catalog.papers, (id, was, now) => {
      revised = now else return true
      was is none or revised.authors.all(author => {
        is_named(was, author)
          or author == tx.user_id
          or not before.catalog.denials.has((id, author))
      })
    })

    kept_denials_hold =
      tx.keeps_rule("nobody else names a member who has denied a paper", denials_hold)
    proved require kept_denials_hold

    known_references = drafts.all_new_values(
      before.catalog.drafts,
      draft => draft.references,
      references => references.all(id => papers.has(id)),
    )
    kept_known_references =
      tx.keeps_rule("a reference list names papers in the catalog", known_references)
    proved require kept_known_references

    librarian_merges = merges.all_changes(before.catalog.merges, (_, _, _) => is_staff(tx))
    kept_librarian_merges = tx.keeps_rule("only a librarian merges references", librarian_merges)
    proved require kept_librarian_merges

    librarian_parts = apart.all_changes(before.catalog.apart, (_, _, _) => is_staff(tx))
    kept_librarian_parts = tx.keeps_rule("only a librarian keeps papers apart", librarian_parts)
    proved require kept_librarian_parts

    // Only a change to the merges has to look at every pair, so posting doesn't slow down.
    has_same_merges = merges.all_changes(before.catalog.merges, (_, _, _) => false)
    pairs_are_two = if has_same_merges {
      apart.all_changes(
        before.catalog.apart,
        (pair, _, now) => now is none or are_two(catalog, pair),
      )
    } else {
      apart.all().keys().all(pair => are_two(catalog, pair))
    }

    tx.guard_rule("papers that are kept apart are never one", pairs_are_two)

    // The feed would list a paper twice, or miss a draft whose links had gone to another paper.
    drafts_are_unmerged = merges.all_changes(
      before.catalog.merges,
      (id, _, now) => now is none or not drafts.has(id),
    )
      and drafts.all_changes(
        before.catalog.drafts,
        (id, _, now) => now is none or not merges.has(id),
      )
    tx.guard_rule("a draft is never a duplicate", drafts_are_unmerged)

    own_shelves = shelves.all_changes(before.shelves, (member, _, now) => {
      member == tx.user_id and (now is none or now?.owner == member)
    })

    kept_own_shelves = tx.keeps_rule("a member changes only their own shelf", own_shelves)
    proved require kept_own_shelves

    librarian_invites = invitations.by_code.all_changes(
      before.invitations.by_code,
      (_, _, now) => now is none or (is_staff(tx) and now?.expires_at == tx.now + 168h),
    )
    kept_librarian_invites =
      tx.keeps_rule("only a librarian invites, and for seven days", librarian_invites)
    proved require kept_librarian_invites

    places_in_turn = librarian_places.all_changes(
      before.librarian_places,
      (_, was, now) => was is none and now == before.librarian_places.size() + 1,
    )
    kept_places_in_turn =
      tx.keeps_rule("a librarian takes the next place, and keeps it", places_in_turn)
    proved require kept_places_in_turn

    // An honest request may break these two, so they have messages, which get 409 and not 500.
    few_papers = papers.all_new_values(
      before.catalog.papers,
      paper => paper.added_by,
      member => papers.count_by(it => it.added_by, member) <= max_papers_per_member,
    )
    tx.guard_rule(
      "a member's papers are limited",
      few_papers,
      message: "You have added too many papers.",
    )

    few_drafts = drafts.all_new_values(
      before.catalog.drafts,
      draft => draft.posted_by,
      member => drafts.count_by(it => it.posted_by, member) <= max_drafts_per_member,
    )
    tx.guard_rule(
      "a member's drafts are limited",
      few_drafts,
      message: "You have posted too many drafts.",
    )

    // A new catalog is valid, and no route can make it otherwise.
    if not tx.skips_proof {
      proved require if before.catalog.is_valid() { catalog.is_valid() }
    }
  }
}

// Everyone who signs up has the role 0. Only main gives a higher one, to a librarian.
fn is_staff(tx: Tx) -> Bool { tx.role > 0 }

fn is_named(paper: Paper?, member: Text) -> Bool { paper is some(it) and it.authors.has(member) }

fn are_two(catalog: Catalog, pair: (PaperId, PaperId)) -> Bool {
  catalog.canonical(pair.0) != catalog.canonical(pair.1)
}

fn may_change_draft(tx: Tx, was: Draft?, now: Draft?) -> Bool {
  match (was, now) {
    (none, some(posted)) => posted.posted_by == tx.user_id and posted.posted_at == tx.now
    (some(draft), some(revised)) => draft.posted_by == tx.user_id
      and revised.posted_by == draft.posted_by
      and revised.posted_at == draft.posted_at
    (some(draft), none) => draft.posted_by == tx.user_id or is_staff(tx)
    (none, none) => true
  }
}
