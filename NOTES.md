# Notes

## Open questions
None.

## Rules that must always hold
1. Every recommendation comes with a path from a paper that I wrote or saved, and each of its links is in a reference list.
2. A draft that cites me always reaches my tray, exactly once.
3. I'm never recommended a paper that I wrote or dismissed, even under a duplicate reference.
4. My feed has the week's closest drafts, closest first, and equal scores fall in date order.
5. Nobody else can rewrite my draft or its reference list. Only a librarian can take it down, merge references or keep them apart.
6. Nobody else can see or change what I've claimed, saved, dismissed or seen, and the log doesn't name those papers.
7. Nobody joins without a librarian's invitation for their name, and one invitation makes at most one account.
8. Neither inviting nor removing gives a librarian a way into an existing member's account or marks.
9. Removing a member withdraws no draft that someone else posted, and changes nobody else's marks.
10. Two papers that are kept apart never become one, by any chain of merges.
11. A batch of merges is done whole or not at all, even in a crash.
12. Every suggestion is a merge that would be accepted on its own, and nothing is merged until a librarian asks.
13. Everyone who's listed as a paper's colleague wrote it or a live draft that cites it, and is listed once.
14. A paper and its duplicates have the same list of colleagues.
15. Nobody else can change my password, and once I have, the old one and its sessions are useless.
16. Once I've taken my name off someone's draft, no revision puts it back until I consent.
17. If the catalog takes my spelling as a paper's citation, a search for its words finds that paper.

## Other rules
- A week runs from Monday to Sunday in UTC. A draft is new in the week that it was first posted, and a revision keeps that date.
- Interest crosses a citation in both directions, and goes back to the reader's papers 15 times in 100. Written and saved papers count equally. Dismissed papers still carry interest, and may be on a path.
- A draft that's more than six links from the reader's papers isn't recommended. Of its shortest paths, the one shown is the one whose last link carries the most interest.
- Date order is earliest first. Drafts with the same score and the same time go in the order of their ids.
- A past week's feed is ranked with today's citations and marks.
- The tray keeps a citing draft that the reader wrote or dismissed, flagged `is_own` or `is_dismissed`.
- A draft stays in the feed's tray, whatever the week, until the reader marks it as seen, and then never returns there. If over 500 are unseen, the older ones wait their turn. It leaves the tray if it's withdrawn or stops citing them.
- Citations that differ only in case, spacing or Unicode's composed and decomposed forms are one paper, and a no-break or thin space is stored as a plain one. All others wait for a librarian, including a citation of a draft by its title, and one that differs only by an invisible character.
- Case goes by Unicode's folding, so `ϕ` is `φ`, `ß` is `ss` and `ᾳ` is `αι`. A search and the suggestions read titles and addresses in that spelling too, and then drop accents, though `≠` isn't `=`. A search may have 200 bytes, as it's sent or in that spelling.
- A merge never rewrites a reference list. A reference can be merged into a draft, but a draft can't be merged into anything until it's withdrawn. Undoing a merge takes along what had been merged into that duplicate.
- Merged papers count as the one that they ended in, which is alike to whatever any of them is. Live drafts rank first, then other papers, each by lowest id. A paper that's neither merged nor a live draft is suggested once, if it's alike to a higher-ranked one that it isn't kept apart from. Among those, `into` has the best reason, and then the highest rank.
- Two citations with no letters or digits, such as `\EGA` and `\SGA`, aren't alike, and a DOI needs something after its `/`.
- In finding a surname, `\&` counts as `&`, and words lie between spaces, `~` and `&`, so a hyphen, an apostrophe or a brace doesn't end one. A year is a run of exactly four digits. An arXiv number may have spaces before it, and `math.AG/0211159` is `math/0211159`.
- Two posted papers with the same title of over 50 phrases aren't alike by `title`, since neither lies within the other's first 50.
- A withdrawn draft has no `url`, so it's alike to others only by its title.
- A batch's pairs are done in order, as single merges are, and are undone singly. A pair that's already merged as named changes nothing. An id below 1 makes the whole batch a 400, with no `index`.
- Keeping two papers apart also keeps apart whatever is merged with either, for as long as it's merged. The record stays on the two that were named, and only those two undo it. A merge gets `kept_apart` only if it has no other refusal.
- The `next` of `GET /apart` is a text, and any other `from` gets the first page.
- Anyone may mark any paper as `wrote`. That's private, and changes only their own feed and tray. Clearing the mark also takes their name off the paper's authors, and off its duplicates'.
- That denies each of those that named them, and no other. A revision that names them is then accepted and leaves them out, until they consent. Marking `wrote` doesn't lift a denial, and consent names nobody itself. A denial doesn't carry over to a draft that's posted again, and one from before `consent` existed isn't known.
- A poster may deny their own draft in that way. It's then not theirs for the feed, and may be recommended to them, until they revise it.
- In a list of colleagues, a member wrote a paper if they're named as an author of it or of a paper that's merged with it. That goes for the citing drafts too. A `wrote` mark doesn't count, even the caller's own, since marks are private, and nor does having posted a draft that they've taken their name off.
- A draft that cites one of its own duplicates cites itself, so it doesn't count toward its own colleagues' `drafts`.
- The log may show that a member marked something, and when, but not which paper.
- A withdrawn draft loses its abstract, address and reference list. Its title and authors stay, so citations of it still reach their trays.
- A draft that's withdrawn and posted again is a new one, so it comes to the tray unseen. Merging the two carries over `wrote`, `saved` and `dismissed`, but not seen.
- An invitation's code works once, for that name alone, for seven days, even if its librarian leaves or is removed. It's shown once, and is never logged. Inviting the name again ends the earlier code. Someone who's invited isn't a member until they join.
- Names compare as they do at login. A member's name is spelled as they typed it when they joined. Any member can be named as a coauthor, even if their name has an @.
- Every bad code gets the same 403, whatever name and password come with it. A refused join doesn't use up the code.
- Members are listed in the order that they joined. Their `drafts` counts the live ones that they posted, even those that they've taken their name off. The list's `next` is a text, and any other `from` gets the first page, as in a search.
- A new password may be the same as the old one, which just ends the sessions. After ten wrong old passwords, a member gets one try every 30 s.
- There's no password reset, since a librarian could use it to read someone's marks. A member who's locked out is removed and invited again, as a new member.
- A member who leaves loses their marks and is no longer named, but their drafts stay. `DELETE /me` ignores its query, even `drafts=withdraw`.
- Removing a member does what leaving does. With `drafts=withdraw`, it also withdraws each draft that they posted, even one that they've denied, and none that they only coauthored. Only a librarian who was added later can remove a librarian, and someone who has only been invited can't be removed.
- A title or citation has at most 1,000 characters, an abstract 10,000, and a draft 1,000 references and 100 coauthors. A draft that would take over a second to save is refused, as one with a million characters of musical notation is. A member may have 1,000 drafts, add 100,000 papers, and put each mark on 50,000.
