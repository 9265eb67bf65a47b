# Reviews

## 2027-01-07, at 44dbd04

One small bug, in search. I found none in the feed, the tray, the colleagues, merging or membership.

### What I tried, on the built server
- 8,800 random posts, revisions, withdrawals, batches, undos, kept-apart pairs, marks, removals and restarts, against a model that I wrote apart from the project's. The feed's drafts, scores and links, the tray, the colleagues and the suggestions always agreed.
- Odd names, citations and queries, bad codes, a stranger, repeated idempotency keys, and README's example.
- A kill under eight writers, which lost no acknowledged write. A second server on the same data refused to start, and so did one whose cleanly closed data was then cut short.
- 20,000 drafts of 40 references, 300,000 citations of nearly 1,000 characters, eight million references, and 44,000 marks by one member. Each route that I asked answered, the slowest in 5.5 s.

### Bug
**1. A search misses a citation that the catalog has, if its Greek letter has the other shape.** Mathematicians use both `ϕ` (U+03D5) and `φ` (U+03C6), as TeX has `\phi` and `\varphi`.

- Input: `ann` sends `POST /papers` with `Fontaine, Représentations p-adiques et (ϕ,Γ)-modules`, and gets id 1. `bo` sends it with `φ`, and also gets id 1. `bo` then asks `GET /papers?q=` for the text that he sent, or for `(φ,Γ)-modules` or `(Φ,Γ)-modules`.
- Right answer: paper 1. The catalog has just matched the two as differing only in case, and a search ignores case.
- What it did: `{"items":[]}` each time. Only `ϕ` finds it. The same goes for `ϵ`, `ϑ`, `ϱ`, `ϖ` and `ϰ`.
- `GET /duplicates` misses them too. It should suggest these two for `wording`, since they share a surname, a year and, but for case, their longest phrase. It doesn't list them.

      A. Author, Deformations of étale ϕ-modules over rings, J. Alg. (2008)
      Author, A.: Deformations of étale φ-modules over rings (2008)

### For the owner to decide
README.md or NOTES.md names most of these. I saw each, and each could hurt a user. The worst is first.

1. **One member can stop `GET /duplicates` for good.** README says only that they can slow it. A member posted 478 drafts titled with 12 to 489 `a`s, and four more that each had 1,000 citations of `a,` 490 times and then a number. That's well within the quotas. The page then got 504 after 30 s, and still did after `DELETE /members/ann?drafts=withdraw` and a restart. No route removes a paper.
2. **A member can be shown as the author of something that they've denied.** `bo` posts "A proof of RH" with `cy` as coauthor. `cy` clears `wrote`, `bo` sends the same coauthors in a revision, and the paper's colleagues again say that `cy` wrote it. After `bo` is removed with his drafts, a search still shows that title, with `cy` as its only author, until `cy` denies it again. A librarian can't take down a title or a name.
3. **A merge can make someone the author of another's draft, and denying that can't be undone.** `cy` withdraws a draft, and `ann` posts one with the same title. The librarian accepts the suggested merge, and the colleagues say that `cy` wrote `ann`'s draft. `cy` clears `wrote` on it. After the merge is undone, `cy`'s own withdrawn draft has no author, and nothing can name one again.
4. **Different works with the same citation are one paper, and can't be split.** Two unrelated drafts cited only `Ibid.` and `ibid.`, and one was recommended to the other's author.
5. **The author of a published paper isn't among its colleagues,** even with a `wrote` mark. This is NOTES.md's open question.
6. **Some feeds are refused when many are asked for at once.** With 20,000 drafts, 3 of 40 got 429.
7. **The only librarian can leave by `DELETE /me`,** and a restart with the same `LIBRARIAN_NAME` doesn't bring them back. It takes a new name.

## 2027-01-07, second review, at dad46ad

One small bug, in search, which is like the one above but isn't about case. I found no lost data, and no wrong feed or tray.

### What I tried, on the built server
- Each character below U+20000 against its lower case and its decomposed form, in adding and in searching, but only a sample of the Hangul syllables and compatibility ideographs. Also 27 pairs of citations in real styles, 40 odd member names, odd JSON, and the ends of ids and dates.
- Writes refused by a file size limit, full memory, data reached through a link, and data replaced while in use. Writes that couldn't be saved were refused, and none was acknowledged wrongly.
- Sixteen kinds of request about a mark, many of them refused. The log never named the paper.
- The quotas on papers and drafts, the second under 16 writers, and one idempotency key sent 64 times by 16 writers.
- 300 tied drafts, whose first 200 came in date order. A paper with 100,000 duplicates and a chain of 30,000 merges, each merged and undone in under a second.
- Feeds, searches, trays and marks together among 20,000 drafts, on four cores and on one. All answered.

I didn't move the clock, so a week's end and a code's expiry rest on the project's own checks.

### Bug
**1. A search misses a Japanese or Korean citation, or one with `≠`, if its characters were sent in their decomposed form.** The two forms look the same. Text that's copied from a PDF or a Mac's file name can be decomposed, and a keyboard gives the composed form.

- Input: `ann` sends `POST /papers` with `上野健爾, 代数幾何とモジュライ, 2005`, with `ジ` as U+30B7 U+3099, and gets id 1. `bo` sends it with `ジ` as U+30B8, and also gets id 1. `bo` then asks `GET /papers?q=` for the text that he sent, or for `モジュライ`.
- Right answer: paper 1. The catalog has just matched the two as one citation, and the same steps with `algébriques` find the paper.
- What it did: `{"items":[]}` each time. Only the decomposed spelling finds it. The same goes for `김민형, 대수기하학, 2010` in Unicode's NFD, and for `A. Author, A proof that P ≠ NP, 2010` with `≠` as `=` and U+0338.
- `GET /duplicates` suggests these two for `wording` if both are composed, and doesn't if the first is in NFD.

      이인석, 선형대수와 군, 서울대, 2005
      이인석: 선형대수와 군 (2005)

- With the Greek letters of the first review, 1,117 of the characters that I tried have a spelling that the catalog matches and a search doesn't. Most are rare.

### For the owner to decide
I saw each of these, and none is in the list above. The worst is first.

1. **A leaked password can't be changed, and a librarian can't be removed.** After a restart with a new `LIBRARIAN_PASSWORD`, the old one still logged in, the new one got 401, and the log gave no warning. A second librarian got 403 for removing the first. So a librarian who has left the institute keeps the role until someone with their login sends `DELETE /me`.
2. **One member can fill a small server's memory, and removing them frees almost none of it.** With `STET_MEMORY=1G`, a member posted 81 drafts in 12 s, each with 999 new citations of 1,000 characters, mostly `𝔸`. That's within the quotas. `GET /duplicates` then got 503, and a search that matched nothing got 500. Both still did after `DELETE /members/ann?drafts=withdraw` and a restart. With `200M` and plain citations, everyone's feeds, posts and marks stayed refused too. Only more memory helped, and README doesn't say how much a server needs.
3. **A member who forgets their password loses their drafts.** Removed and invited again, as NOTES.md says, `ann` had an empty tray, though `bo` cited her draft. She got 403 for revising or withdrawing it, and wasn't among its colleagues. A `wrote` mark is all that's left to her.
4. **A wrong merge can keep a real citation out of the feed's tray.** A librarian merges one of the references of `bo`'s draft into `ann`'s paper. She marks his draft as seen, and the merge is undone. When `bo` revises it to really cite her, her feed has it neither in the tray nor as a recommendation. `GET /tray` lists it as already seen, and no route clears that.
5. **A paper that two coauthors each post reaches the tray twice, and the librarian isn't told.** The two drafts had the same title and arXiv address. `GET /duplicates` was empty, and a merge got 409 `is_draft`.
6. **The suggestions have two limits that README doesn't give.** Both follow the ticket's rules. A DOI with BibTeX's `\_`, as in `10.1007/978-3-540-1\_12`, doesn't match the same one with `_`. And an arXiv number from 2018 to 2020 counts as a year, so these two are suggested for `wording`:

       B. Bhatt, Prisms. arXiv preprint arXiv:1905.08229, 2019
       B. Bhatt, Other. arXiv preprint arXiv:1905.01111, 2021

7. **Nine members can stop every feed, where README says eleven and ten million references.** Each had 1,000 drafts of 1,000 references, and had added nearly 100,000 papers. The feed got 507, and came back when one was removed with their drafts.
