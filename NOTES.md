# Notes

## Open questions
- **Should an invitation end when the librarian who sent it leaves?** It doesn't, since the ticket gives each one seven days. So a librarian who is about to leave could keep a code, and come back as a plain member under that name. Another librarian can end the code by inviting the name again, or remove the account.
- **Should a member whose name has an @ be allowed as a coauthor?** A draft that names one is refused, as it was when anyone could sign up under another's address. They can be invited, listed and removed like anyone else. Now that a librarian vouches for each new name, joining could confirm it.

## Rules that must always hold
1. Every recommendation comes with a path from a paper that I wrote or saved, and each of its links is in a reference list.
2. A draft that cites me always reaches my tray, exactly once.
3. I'm never recommended a paper that I wrote or dismissed, even under a duplicate reference.
4. My feed has the week's closest drafts, closest first, and equal scores fall in date order.
5. Nobody else can rewrite my draft or its reference list. Only a librarian can take it down, or merge references.
6. Nobody else can see or change what I've claimed, saved, dismissed or seen, and the log doesn't name those papers.
7. Nobody joins without a librarian's invitation for their name, and one invitation makes at most one account.
8. Neither inviting nor removing gives a librarian a way into an existing member's account or marks.
9. Removing a member withdraws no draft that someone else posted, and changes nobody else's marks.

## Other rules
- A week runs from Monday to Sunday in UTC. A draft is new in the week that it was first posted, and a revision keeps that date.
- Interest crosses a citation in both directions, and goes back to the reader's papers 15 times in 100. Written and saved papers count equally. Dismissed papers still carry interest, and may be on a path.
- A draft that's more than six links from the reader's papers isn't recommended. Of its shortest paths, the one shown is the one whose last link carries the most interest.
- Date order is earliest first. Drafts with the same score and the same time go in the order of their ids.
- A past week's feed is ranked with today's citations and marks.
- The tray keeps a citing draft that the reader wrote or dismissed, flagged `is_own` or `is_dismissed`.
- A draft stays in the feed's tray, whatever the week, until the reader marks it as seen, and then never returns there. If over 500 are unseen, the older ones wait their turn. It leaves the tray if it's withdrawn or stops citing them.
- Citations that differ only in case or spacing are one paper, and a no-break or thin space is stored as a plain one. All others wait for a librarian, including a citation of a draft by its title, and one that differs only by an invisible character.
- A merge never rewrites a reference list. A reference can be merged into a draft, but a draft can't be merged into anything until it's withdrawn. Undoing a merge takes along what had been merged into that duplicate.
- Anyone may mark any paper as `wrote`. That's private, and changes only their own feed and tray. Clearing the mark also takes their name off the paper's authors, until its poster names them again.
- A poster may deny their own draft in that way. It's then not theirs for the feed, and may be recommended to them, until they revise it.
- The log may show that a member marked something, and when, but not which paper.
- A withdrawn draft loses its abstract, address and reference list. Its title and authors stay, so citations of it still reach their trays.
- A draft that's withdrawn and posted again is a new one, so it comes to the tray unseen. Merging the two carries over `wrote`, `saved` and `dismissed`, but not seen.
- An invitation's code works once, for that name alone, for seven days. It's shown once, and is never logged. Inviting the name again ends the earlier code. Someone who's invited isn't a member until they join.
- Names compare as they do at login. A member's name is spelled as they typed it when they joined.
- Every bad code gets the same 403, whatever name and password come with it. A refused join doesn't use up the code.
- Members are listed in the order that they joined. Their `drafts` counts the live ones that they posted, even those that they've taken their name off. The list's `next` is a text, and any other `from` gets the first page, as in a search.
- There's no password reset, since a librarian could use it to read someone's marks. A member who's locked out is removed and invited again, as a new member.
- A member who leaves loses their marks and is no longer named, but their drafts stay.
- Removing a member does what leaving does. With `drafts=withdraw`, it also withdraws each draft that they posted, even one that they've denied, and none that they only coauthored. A librarian can't be removed, and nor can someone who has only been invited.
- A title or citation has at most 1,000 characters, an abstract 10,000, and a draft 1,000 references and 100 coauthors. A draft that would take over a second to save is refused, as one with a million characters of musical notation is. A member may have 1,000 drafts, add 100,000 papers, and put each mark on 50,000.
