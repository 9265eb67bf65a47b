# Notes

## Open questions
None.

## Rules that must always hold
1. Every recommendation comes with a path from a paper that I wrote or saved, and each of its links is in a reference list.
2. A draft that cites me always reaches my tray, exactly once.
3. I'm never recommended a paper that I wrote or dismissed, even under a duplicate reference.
4. My feed has the week's closest drafts, closest first, and equal scores fall in date order.
5. Nobody else can rewrite my draft or its reference list. Only a librarian can take it down, merge references or keep them apart.
6. Nobody else can see or change what I've claimed, saved, dismissed or seen. The log may show that I marked something, but not which paper.
7. Nobody joins without a librarian's invitation for their name, and one invitation makes at most one account.
8. Neither inviting nor removing gives a librarian a way into an existing member's account or marks.
9. Removing a member withdraws no draft that someone else posted, and changes nobody else's marks.
10. Two papers that are kept apart never become one, by any chain of merges.
11. A batch of merges is done whole or not at all, even in a crash.
12. Every suggestion is a merge that would be accepted on its own, and nothing is merged until a librarian asks.
13. Everyone who's listed as a paper's colleague wrote it or a live draft that cites it, and is listed once. A paper and its duplicates have the same list.
14. Nobody else can change my password, and once I have, the old one and its sessions are useless.
15. Once I've taken my name off someone's draft, no revision puts it back until I consent.
16. If the catalog takes my spelling as a paper's citation, a search for its words finds that paper.

## Other rules

### The feed and the tray
- A week runs from Monday to Sunday in UTC. A draft is new in the week that it was first posted, even if it's revised. A past week's feed uses today's citations and marks.
- A reader wrote a paper if they're named as its author or have marked it `wrote`. Anyone may put that mark on any paper, and it changes only their own feed and tray.
- Interest crosses a citation in both directions, and goes back to the reader's papers 15 times in 100. Written and saved papers count equally. Dismissed papers still carry interest, and may be on a path.
- Drafts with the same score and time go in the order of their ids. Of a draft's shortest paths, the one shown is the one whose last link carries the most interest. A link through a duplicate gives that entry as `listed_as`.
- The tray keeps a citing draft that the reader wrote or dismissed, flagged `is_own` or `is_dismissed`. A draft leaves it if it's withdrawn or stops citing them.
- The feed has the tray's 500 newest unseen drafts, whatever the week or the `limit`, and a `tray_next` for `GET /tray` if there are more. One that's seen never returns there.

### Drafts and authors
- A title or citation has at most 1,000 characters, an abstract 10,000, and a draft 100 coauthors. A draft that would take over a second to save is refused. A member may put each mark on 50,000 papers.
- A withdrawn draft loses its abstract, address and reference list. Its title and authors stay, so citations of it still reach their trays.
- A draft that's withdrawn and posted again is a new one, which is neither seen nor denied. Merging the two carries over `wrote`, `saved` and `dismissed`, but not seen.
- Clearing `wrote` takes the member's name off the paper and its duplicates, and denies just those that named them. A revision that names them is accepted and leaves them out. Only consent lifts that, and it names nobody itself. A poster who denies their own draft is named again when they revise it, and until then it may be recommended to them. A name that was taken off before `consent` existed isn't a denial.
- A paper's colleagues go by the named authors of it and of its duplicates, and never by a `wrote` mark or who posted it. Those who `wrote` it come first, then those with more `drafts`, then those who joined earlier. `drafts` counts their live drafts that cite it, other than the paper itself, and `latest` is the one with the highest id.

### Citations and merges
- Citations that differ only in case, spacing or Unicode's composed and decomposed forms are one paper, and a no-break or thin space is stored as a plain one. Case goes by Unicode's folding, so `ϕ` is `φ` and `ß` is `ss`. An invisible character makes a different paper.
- A search and the suggestions read titles and addresses in that spelling, and then drop accents, though `≠` isn't `=`. A search may have 200 bytes, as it's sent or in that spelling.
- A merge never rewrites a reference list. A reference can be merged into a live draft. Undoing a merge takes along what had been merged into that duplicate.
- A batch's pairs are done in order, and are undone singly. A pair that's already merged as named changes nothing. A refused batch gets its pair's refusal, with its `index` from 0, but an id below 1 gets a plain 400.
- Keeping two papers apart also keeps apart whatever is merged with either. The record stays on the two that were named, and only those two undo it. A merge gets 409 `kept_apart` only if it has no other refusal.

### Suggestions
- Two papers are alike for these reasons, best first:

  | `reason` | When |
  |-|-|
  | `doi` | They give the same DOI, in any case. It needs something after its `/`, and runs to a space, a comma or a brace |
  | `arxiv` | They give the same number, of any version, after `arXiv:`, `arxiv.org/abs/` or `arxiv.org/pdf/`. Spaces may follow the colon, and `math.AG/0211159` is `math/0211159` |
  | `wording` | Both are citations, and either they have the same letters and digits, or they share a surname and a year, and a longest phrase of one is a phrase of the other |
  | `title` | One was posted, and its title, of twelve or more letters and digits, is a phrase or a run of phrases within the other's first 50. So a title of over 50 phrases isn't alike to its own copy |

- A posted paper gives a DOI or an arXiv number only in its `url`, which it loses when it's withdrawn.
- `wording` and `title` compare only letters and digits, without case, accents or TeX commands. Phrases lie between any of `,.:;()`. A phrase or a citation with no letters or digits, such as `\EGA`, doesn't count.
- The surname is the first word of two or more letters that ends a phrase or comes before `and`, `&` or `\&`. Words lie between spaces, `~` and `&`. A year is a run of exactly four digits, from 1800 to 2099.
- Merged papers count as the one that they ended in, which is alike to whatever any of them is. Live drafts rank first, then other papers, each by lowest id. A paper that's neither merged nor a live draft is suggested once, if it's alike to a higher-ranked one that it isn't kept apart from. Among those, `into` has the best reason, and then the highest rank.
- A page of suggestions may be refused as one batch, since two of them can join papers that are kept apart.

### Lists
- A page has 500 entries, except that a search has its `limit`. A mark's papers come by lowest id, and the members in the order that they joined. The suggestions and the merges come by highest `duplicate`. The pairs kept apart have the lower id as `a`, and come by highest `b` and then `a`.
- The `from` of the tray, a mark, the suggestions and the merges is an id, and anything else gets 400. That of a search, the members and the pairs kept apart is a text, and one that wasn't a `next` gets the first page.

### Members
- An invitation's code is shown once, so a repeat under one idempotency key gets 409, and it's never logged. Inviting the name again ends the earlier code. Every bad code gets the same 403, and a refused join doesn't use up the code.
- Names compare as they do at login, and are spelled as they were typed on joining. Someone who has only been invited isn't a member, so they can't be a coauthor or be removed.
- A new password may be the same as the old one, which just ends the sessions. After ten wrong old passwords, a member gets one try every 30 s.
- A member who leaves or is removed loses their marks and is no longer named, but their drafts and invitations stay. `DELETE /me` ignores its query, and a removal gets 400 for any query but `drafts=withdraw`.
- The drafts that a removal withdraws, and that `GET /members` counts, are the live ones that the member posted, even those that they've denied.
- A librarian can't remove themselves or one who was added later, and no restart brings a removed one back.
