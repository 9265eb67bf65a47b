// The rules that `State.rules` applies to every change, by what they're about. They take nothing
// from access.stet, or a slip there would change the rules along with the routes.
part of state

const max_papers_per_member = 100_000
const max_drafts_per_member = 1_000

// Everyone who joins has the role 0. Only `membership.add_librarian` gives a higher one.
fn is_staff(tx: Tx) -> Bool { tx.role > 0 }

fn paper_rules(before: Catalog, after: Catalog, edit tx: Tx) {
  papers_stay =
    after.papers.all_changes(before.papers, (_, was, now) => was is none or now is not none)
  kept_papers_stay = tx.keeps_rule("a paper is never removed", papers_stay)
  proved require kept_papers_stay

  own_papers = after.papers.all_changes(before.papers, (id, was, now) => {
    (was is none and now?.added_by == tx.user_id)
      or (before.drafts.get(id) is some(draft) and draft.posted_by == tx.user_id)
      or (was is some(paper) and now == paper.without_author(tx.user_id))
  })

  kept_own_papers = tx.keeps_rule("a paper is changed only by those who may", own_papers)
  proved require kept_own_papers
}

fn draft_rules(before: Catalog, after: Catalog, edit tx: Tx) {
  own_drafts =
    after.drafts.all_changes(before.drafts, (_, was, now) => may_change_draft(tx, was, now))
  kept_own_drafts = tx.keeps_rule("a draft is changed only by those who may", own_drafts)
  proved require kept_own_drafts

  // Or a member could become the poster of someone else's paper, and then rewrite it.
  drafts_are_new = after.drafts.all_changes(
    before.drafts,
    (id, was, _) => was is not none or not before.papers.has(id),
  )
  kept_drafts_are_new = tx.keeps_rule("a draft is posted as a new paper", drafts_are_new)
  proved require kept_drafts_are_new

  known_references = after.drafts.all_new_values(
    before.drafts,
    draft => draft.references,
    references => references.all(id => after.papers.has(id)),
  )
  kept_known_references =
    tx.keeps_rule("a reference list names papers in the catalog", known_references)
  proved require kept_known_references
}

fn may_change_draft(tx: Tx, was: Draft?, now: Draft?) -> Bool {
  match (was, now) {
    (none, some(posted)) => posted.posted_by == tx.user_id and posted.posted_at == tx.now
    (some(draft), some(revised)) => draft.posted_by == tx.user_id
      and revised.posted_by == draft.posted_by
      and revised.posted_at == draft.posted_at
    (some(draft), none) => draft.posted_by == tx.user_id or is_staff(tx)
    (none, none) => true
  }
}

// These keep a name off a paper from when its member takes it off until they consent.
fn denial_rules(before: Catalog, after: Catalog, edit tx: Tx) {
  denials_are_stored = after.papers.all_changes(before.papers, (id, was, now) => {
    not is_named(was, tx.user_id)
      or is_named(now, tx.user_id)
      or after.denials.has((id, tx.user_id))
  })

  kept_denials_are_stored =
    tx.keeps_rule("taking one's name off a paper denies it", denials_are_stored)
  proved require kept_denials_are_stored

  own_denials = after.denials.all_changes(before.denials, (key, _, _) => key.1 == tx.user_id)
  kept_own_denials = tx.keeps_rule("a member denies and consents only for themselves", own_denials)
  proved require kept_own_denials

  denials_hold = after.papers.all_changes(before.papers, (id, was, now) => {
    revised = now else return true
    was is none or revised.authors.all(author => {
      is_named(was, author) or author == tx.user_id or not before.denials.has((id, author))
    })
  })

  kept_denials_hold =
    tx.keeps_rule("nobody else names a member who has denied a paper", denials_hold)
  proved require kept_denials_hold
}

fn is_named(paper: Paper?, member: Text) -> Bool { paper is some(it) and it.authors.has(member) }

fn merge_rules(before: Catalog, after: Catalog, edit tx: Tx) {
  librarian_merges = after.merges.all_changes(before.merges, (_, _, _) => is_staff(tx))
  kept_librarian_merges = tx.keeps_rule("only a librarian merges references", librarian_merges)
  proved require kept_librarian_merges

  librarian_parts = after.apart.all_changes(before.apart, (_, _, _) => is_staff(tx))
  kept_librarian_parts = tx.keeps_rule("only a librarian keeps papers apart", librarian_parts)
  proved require kept_librarian_parts

  // Only a change to the merges has to look at every pair, so posting doesn't slow down.
  has_same_merges = after.merges.all_changes(before.merges, (_, _, _) => false)
  pairs_are_two = if has_same_merges {
    after.apart.all_changes(before.apart, (pair, _, now) => now is none or are_two(after, pair))
  } else {
    after.apart.all().keys().all(pair => are_two(after, pair))
  }

  tx.guard_rule("papers that are kept apart are never one", pairs_are_two)

  // The feed would list a paper twice, or miss a draft whose links had gone to another paper.
  drafts_are_unmerged = after.merges.all_changes(
    before.merges,
    (id, _, now) => now is none or not after.drafts.has(id),
  )
    and after.drafts.all_changes(
      before.drafts,
      (id, _, now) => now is none or not after.merges.has(id),
    )
  tx.guard_rule("a draft is never a duplicate", drafts_are_unmerged)
}

fn are_two(catalog: Catalog, pair: (PaperId, PaperId)) -> Bool {
  catalog.canonical(pair.0) != catalog.canonical(pair.1)
}

fn member_rules(before: State, after: State, edit tx: Tx) {
  own_shelves = after.shelves.all_changes(before.shelves, (member, _, now) => {
    member == tx.user_id and (now is none or now?.owner == member)
  })

  kept_own_shelves = tx.keeps_rule("a member changes only their own shelf", own_shelves)
  proved require kept_own_shelves

  librarian_invites = after.invitations.by_code.all_changes(
    before.invitations.by_code,
    (_, _, now) => now is none or (is_staff(tx) and now?.expires_at == tx.now + 168h),
  )
  kept_librarian_invites =
    tx.keeps_rule("only a librarian invites, and for seven days", librarian_invites)
  proved require kept_librarian_invites

  places_in_turn = after.librarian_places.all_changes(
    before.librarian_places,
    (_, was, now) => was is none and now == before.librarian_places.size() + 1,
  )
  kept_places_in_turn =
    tx.keeps_rule("a librarian takes the next place, and keeps it", places_in_turn)
  proved require kept_places_in_turn
}

// An honest request may break these, so they have messages, which get 409 and not 500.
fn quota_rules(before: Catalog, after: Catalog, edit tx: Tx) {
  few_papers = after.papers.all_new_values(
    before.papers,
    paper => paper.added_by,
    member => after.papers.count_by(it => it.added_by, member) <= max_papers_per_member,
  )
  tx.guard_rule(
    "a member's papers are limited",
    few_papers,
    message: "You have added too many papers.",
  )

  few_drafts = after.drafts.all_new_values(
    before.drafts,
    draft => draft.posted_by,
    member => after.drafts.count_by(it => it.posted_by, member) <= max_drafts_per_member,
  )
  tx.guard_rule(
    "a member's drafts are limited",
    few_drafts,
    message: "You have posted too many drafts.",
  )
}
