# Reviews

## 2027-01-07, at 44dbd04

One small bug, in search. I found none in the feed, the tray, the colleagues, merging or membership.

### What I tried, on the built server
- 8,800 random posts, revisions, withdrawals, batches, undos, kept-apart pairs, marks, removals and restarts, against a model that I wrote apart from the project's. The feed's drafts, scores and links, the tray, the colleagues and the suggestions always agreed.
- Odd names, citations and queries, bad codes, a stranger, repeated idempotency keys, and README's example.
- A kill under eight writers, which lost no acknowledged write. A second server on the same data refused to start, and so did one whose cleanly closed data was then cut short.
- 20,000 drafts of 40 references, 300,000 citations of nearly 1,000 characters, eight million references, and 44,000 marks by one member. Each route that I asked answered, the slowest in 5.5 s.

### Bug
**1. A search misses a citation that the catalog has, if its Greek letter has the other shape.** Mathematicians use both `ϕ` (U+03D5) and `φ` (U+03C6), as TeX has `\phi` and `\varphi`.

- Input: `ann` sends `POST /papers` with `Fontaine, Représentations p-adiques et (ϕ,Γ)-modules`, and gets id 1. `bo` sends it with `φ`, and also gets id 1. `bo` then asks `GET /papers?q=` for the text that he sent, or for `(φ,Γ)-modules` or `(Φ,Γ)-modules`.
- Right answer: paper 1. The catalog has just matched the two as differing only in case, and a search ignores case.
- What it did: `{"items":[]}` each time. Only `ϕ` finds it. The same goes for `ϵ`, `ϑ`, `ϱ`, `ϖ` and `ϰ`.
- `GET /duplicates` misses them too. It should suggest these two for `wording`, since they share a surname, a year and, but for case, their longest phrase. It doesn't list them.

      A. Author, Deformations of étale ϕ-modules over rings, J. Alg. (2008)
      Author, A.: Deformations of étale φ-modules over rings (2008)

### For the owner to decide
README.md or NOTES.md names most of these. I saw each, and each could hurt a user. The worst is first.

1. **One member can stop `GET /duplicates` for good.** README says only that they can slow it. A member posted 478 drafts titled with 12 to 489 `a`s, and four more that each had 1,000 citations of `a,` 490 times and then a number. That's well within the quotas. The page then got 504 after 30 s, and still did after `DELETE /members/ann?drafts=withdraw` and a restart. No route removes a paper.
2. **A member can be shown as the author of something that they've denied.** `bo` posts "A proof of RH" with `cy` as coauthor. `cy` clears `wrote`, `bo` sends the same coauthors in a revision, and the paper's colleagues again say that `cy` wrote it. After `bo` is removed with his drafts, a search still shows that title, with `cy` as its only author, until `cy` denies it again. A librarian can't take down a title or a name.
3. **A merge can make someone the author of another's draft, and denying that can't be undone.** `cy` withdraws a draft, and `ann` posts one with the same title. The librarian accepts the suggested merge, and the colleagues say that `cy` wrote `ann`'s draft. `cy` clears `wrote` on it. After the merge is undone, `cy`'s own withdrawn draft has no author, and nothing can name one again.
4. **Different works with the same citation are one paper, and can't be split.** Two unrelated drafts cited only `Ibid.` and `ibid.`, and one was recommended to the other's author.
5. **The author of a published paper isn't among its colleagues,** even with a `wrote` mark. This is NOTES.md's open question.
6. **Some feeds are refused when many are asked for at once.** With 20,000 drafts, 3 of 40 got 429.
7. **The only librarian can leave by `DELETE /me`,** and a restart with the same `LIBRARIAN_NAME` doesn't bring them back. It takes a new name.
