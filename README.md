# Preprints Near Your Work

An HTTP service that ranks a mathematics institute's new drafts for each researcher. Members post drafts with their reference lists, and a librarian decides who is a member and merges duplicate references, which the service suggests. Each reader's weekly feed lists the drafts that are closest to the papers they wrote or saved, by personalized PageRank, with a short citation path for each. Drafts that cite the reader go in a separate tray.

## Running it

    stet build
    LIBRARIAN_NAME=librarian LIBRARIAN_PASSWORD='choose your own' tmp/main

It listens on `HOST` and `PORT` (127.0.0.1:8080), and keeps its data in the folder `DATA` (data/). Here the librarian invites two people, who join and post drafts that share a reference, and Ann reads her feed:

    field() { sed "s/.*\"$1\":\"\([^\"]*\)\".*/\1/"; }
    LIB=$(curl -s 127.0.0.1:8080/login --json '{"name":"librarian","password":"choose your own"}' | field token)
    invite() { curl -s 127.0.0.1:8080/invitations --oauth2-bearer $LIB --json "{\"name\":\"$1\"}" | field code; }
    ANN_CODE=$(invite ann); BO_CODE=$(invite bo)
    join() { curl -s 127.0.0.1:8080/join --json "{\"name\":\"$1\",\"password\":\"a long password\",\"code\":\"$2\"}" | field token; }
    ANN=$(join ann $ANN_CODE); BO=$(join bo $BO_CODE)
    curl 127.0.0.1:8080/drafts --oauth2-bearer $ANN --json '{"title":"Sheaves","references":[{"citation":"Serre, FAC"}]}'
    curl 127.0.0.1:8080/drafts --oauth2-bearer $BO --json '{"title":"Stacks","references":[{"citation":"Serre, FAC"}]}'
    curl 127.0.0.1:8080/feed --oauth2-bearer $ANN

```json
{"week": "2027-01-04",
 "recommendations": [{"id": 3, "title": "Stacks", "authors": ["bo"], "posted_at": "…", "score": 195254533,
   "from": {"id": 2, "title": "Sheaves"},
   "path": [{"citing": {"id": 2, "title": "Sheaves"}, "cited": {"id": 1, "title": "Serre, FAC"}},
            {"citing": {"id": 3, "title": "Stacks"}, "cited": {"id": 1, "title": "Serre, FAC"}}]}],
 "tray": []}
```

`score` is the draft's share of the reader's interest, in billionths. `path` runs from the reader's paper, `from`, to the draft. If a reference list names a duplicate of `cited`, the link has that entry as `listed_as`.

## Librarians

`LIBRARIAN_PASSWORD` sets only a librarian's first password, when the server first sees their `LIBRARIAN_NAME`. A restart with another value changes nothing, so use `POST /password`. To add a librarian, restart with a name that no member has and that `LIBRARIAN_NAME` has never had.

To replace a librarian who has left, or whose password is lost or stolen:

1. Restart with a new `LIBRARIAN_NAME` and `LIBRARIAN_PASSWORD`, and log in with them.
2. Send `DELETE /members/:name` with the old name. A librarian can remove those who were added before them, but not themselves or a later one. No restart brings the old one back.
3. If it was stolen, look for strangers in `GET /members`, now and in seven days, since the old librarian's invitations last that long.

## Routes

All but `/join`, `/login` and `/healthz` need a bearer token. A write that repeats an `Idempotency-Key` header is done once. A code is shown only once, so a repeated invitation gets 409.

| Route | What it does |
|-|-|
| `POST /invitations` | For a librarian: invites `{name}`, and returns `{name, code, expires_at}`. The code works once, for that name, for seven days |
| `GET /members` | For a librarian: lists each member's `{name, is_librarian, drafts}` |
| `DELETE /members/:name` | For a librarian: ends the account of a member or an earlier librarian. With `?drafts=withdraw`, it also withdraws every draft that they posted. Any other query parameter gets 400 |
| `POST /join` | Takes `{name, password, code}`, and returns a `token` |
| `POST /login` | Takes `{name, password}`, and returns a `token` |
| `POST /password` | Takes `{old_password, new_password}`, ends all of the caller's sessions, and returns a new `token` |
| `POST /logout`, `DELETE /me` | Ends the session, or the account |
| `POST /drafts` | Posts `{title, references, abstract?, url?, coauthors?}`. A reference is `{"citation": text}` or `{"paper": id}`, and a coauthor is a member's name |
| `GET`, `PUT`, `DELETE /drafts/:id` | Shows, revises or withdraws a draft |
| `PUT /drafts/:id/consent` | Lets later revisions name the caller again. A coauthor who has cleared `wrote` on a draft is left out of them until then |
| `POST /papers` | Finds or adds a published paper by `{citation}` |
| `GET /papers?q=words`, `GET /papers/:id` | Searches titles, or shows a paper and its duplicates. For the following page, send `next` as `from` |
| `GET /papers/:id/colleagues` | Lists the members who wrote the paper or a live draft that cites it, as `{name, wrote, drafts, latest?}` |
| `PUT`, `DELETE /me/:mark/:paper`, `GET /me/:mark` | Sets, clears or lists a mark: `wrote`, `saved` or `dismissed` |
| `GET /feed?week=2027-01-07&limit=20` | The closest drafts of that day's week (by default this one), and the tray's unseen drafts |
| `GET /tray`, `PUT /tray/:draft/seen` | Lists the drafts that cite the reader, newest first, or marks one as seen |
| `PUT`, `DELETE /merges/:id` | For a librarian: merges a duplicate by `{"into": id}`, or undoes that |
| `GET /duplicates` | For a librarian: suggests merges, as `{duplicate, into, reason}` with each paper as `{id, title}` |
| `POST /merges` | For a librarian: merges `{merges: [{duplicate, into}]}`, 1 to 1,000 pairs of ids, in order. If one is refused, none is done, and the reply is its refusal with its `index` from 0 |
| `GET /merges` | For a librarian: lists each `{duplicate, into}` as it was named |
| `PUT`, `DELETE /apart/:a/:b` | For a librarian: records that two papers differ, or undoes that. A merge that would join them gets 409 `kept_apart` |
| `GET /apart` | For a librarian: lists each `{a, b}` that's kept apart, with the lower id as `a` |

`GET /tray`, `/members`, `/me/:mark`, `/duplicates`, `/merges` and `/apart` list 500 entries at a time, the last three with the highest `duplicate` (or `b`, then `a`) first. If there are more, send the reply's `next` as `from`. The feed has the 500 newest unseen drafts of the tray, and if there are more, a `tray_next` to send to `GET /tray`.

Among a paper's colleagues, `drafts` counts a member's live drafts that cite it, other than the paper itself, and `latest` is the `{id, title}` of the one with the highest id. Those who wrote it come first, then those with more `drafts`, then those who joined earlier, and only the first 50 are given. Merged papers count as one. Only named authors are listed, since a `wrote` mark is private.

## Finding duplicates

Two papers are alike for these reasons, best first:

| `reason` | When |
|-|-|
| `doi` | They give the same DOI, in any case. A posted paper gives one only in its `url` |
| `arxiv` | They give the same number, of any version, after `arXiv:`, `arxiv.org/abs/` or `arxiv.org/pdf/`. Again, a posted paper gives one only in its `url` |
| `wording` | Both are citations, and either they compare equal, or they share a surname and a number from 1800 to 2099, and a longest phrase of one is a phrase of the other |
| `title` | One was posted, and its title, of twelve or more letters and digits, is a phrase or a run of phrases within the other's first 50 phrases |

The last two compare only letters and digits, without case, accents or TeX commands. Phrases lie between any of `,.:;()`, and one with no letters or digits doesn't count. The surname is the first word of two or more letters that ends a phrase or comes before `and`, `&` or `\&`. NOTES.md says which of two alike papers goes into the other.

**This is a guess, so read a suggestion before you merge it.** It suggests papers that differ:

- Parts of a series from one year, such as "…: I" and "…: III", a paper and its erratum, or a book's chapters under the book's DOI. Keep those apart.
- An author's papers from one year, if a citation's longest phrase is the journal, the publisher or the authors' names. A page or volume number from 1800 to 2099 counts as a year.
- Any paper that has a posted title as a phrase, such as "Algebraic geometry", whoever wrote it.

And it misses duplicates:

- Those with different years or none, a typo, a translation, or an abbreviation such as "FAC".
- Those whose surname it gets wrong, as in "Serre J.-P.", "Atiyah et al." or a citation that begins with its title.
- Letters that TeX writes as commands, such as `\o`, `\ss` and `\alpha`, and a space after an accent, as in `Erd\H os`.
- A DOI that's percent-encoded, broken by a space, or followed by a quote or a bracket, and an arXiv number with none of the three prefixes.
- Citations of a draft whose title is shorter than twelve letters and digits, has been revised, or ends after the citation's 50th phrase.

Each suggestion can be merged on its own, but a page of them may not be as one batch, since two can join papers that are kept apart.

## What's proved

These limits apply to all of the rules below:

- The proofs take the store and the server library on trust, and don't rule out a panic or a time limit.
- It's only tested that a route reads its request, passes it on to the proved code and writes its JSON correctly.
- A "duplicate" is one that a librarian has merged. Until then, a citation in other words is another paper. So a draft that cites yours by its title doesn't reach your tray until that citation is merged.

**The feed and the tray.** Here a reader wrote a paper if they're named as its author or have marked it `wrote`.

- Each recommendation is a draft of the chosen week, from Monday to Sunday in UTC. It has an unbroken path of at most six links from a paper that the reader wrote or saved, every link is in a reference list, and no such path is shorter.
- A paper that the reader wrote, saved or dismissed is never recommended, even if the mark is on a duplicate. Nor is a draft that cites a paper that the reader wrote, since that goes in the tray.
- Every other draft of the week that has such a path is ranked exactly once, and the reply has the first `limit` of them.
- Higher scores come first, and equal scores go earliest first. The scores themselves are only tested.
- Each draft that cites the reader is in their tray exactly once, with a real citation and the right flags. No other draft is.
- Each page of the tray but the last has 500, and none has more. The feed shows the first page of those that aren't marked as seen, whatever `limit` is.

**A paper's colleagues.** Here a member wrote a paper if they're named as an author of it, or of a withdrawn draft that's merged with it. A `wrote` mark doesn't count.

- Everyone who's listed is a member who wrote the paper, or another live draft that cites it. Nobody is listed twice, so long as the server library lists each member once.
- The list has at most 50, and if it has fewer, no such member is left out. Which 50 are kept is only tested.
- `wrote` and the id in `latest` are right, and `drafts` is 0 just when there's no `latest`. The count itself is only tested.
- Those who wrote the paper come first, and then those with more `drafts`. Ties go to whoever joined earlier, but that's only tested.
- A paper and its duplicates give the same list, and a paper is refused only if it's unknown.

**Posting and merging.**

- A draft that's posted or revised is stored with every reference and coauthor that was sent, and no other, except that a revision leaves out each coauthor who has denied it. A citation that matches a paper in the catalog is stored as that paper. Which spellings match, and which characters count as spaces, is only tested.
- A well-formed submission that names only known papers and members is accepted, as is its poster's revision, unless it's over a quota.
- Making or undoing a merge changes just the one that the librarian named.
- A batch that's accepted merges each pair as it was named, and no others. One that's refused changes nothing. Which batches are refused, and at which `index`, is only tested.
- A paper that isn't merged yet can be merged into any other, unless it's a live draft, or they're already one or kept apart.
- Each suggestion is a merge that would be accepted on its own, and only `PUT` and `POST /merges` call the functions that merge. That other requests by a librarian merge nothing is only tested, as is which papers are suggested, and why.
- Any two known papers that aren't one can be kept apart, and an undo removes no other pair's record.

**Joining and removing.**

- A join is saved only if its code is stored, hasn't expired and was sent to the new member's name. That change removes the code, so it makes at most one account. No other route calls the library's sign-up. Which spellings are one name, and that a new invitation ends the earlier one, is only tested.
- A removal with `drafts=withdraw` withdraws every draft that the named member posted. No removal withdraws anyone else's, or changes a paper or a merge.
- No route calls the library to set a member's name or role, and only `POST /password` calls it to change a password. A session begins only with that, or by joining or logging in. That a change needs the old password, and ends it and its sessions, is only tested.
- It's only tested that nobody but a librarian can remove a member, that only a later librarian can remove a librarian, that a removal ends the account, and that a new member with the same name gets nothing of it.

**The stored data.** These hold for every route, including any that's added later.

- Only its poster revises a draft, and only its poster or a librarian withdraws it. All that a coauthor can do is take their own name off.
- A member who takes their name off a paper has denied it, and only they can lift that. Until then, nobody else can name them on it. That clearing `wrote` takes the name off, and that `PUT /drafts/:id/consent` and nothing else lifts the denial, is only tested.
- Only a librarian merges references or keeps them apart.
- A draft is always posted as a new paper, so nobody can take over a withdrawn one. A paper is added in the name of the member who sent it.
- Nobody but a librarian adds an invitation, and it expires seven days later.
- A librarian's place in the order that they were added never changes, once it's stored. Those from before places were stored come first, in the order of the clock when they were added.
- A paper is never removed, and a reference list names only papers in the catalog.
- Merges never go round in a circle, and each duplicate counts as the paper that its merges end in. A live draft is never a duplicate, and two papers that are kept apart never become one. A new catalog obeys these rules and each change keeps them, but data that's read from disk isn't checked against them.
- A member's marks are read and changed only in their name, and read back as they were saved. That no reply or log line gives them away indirectly is only tested. A function that's added to src/state.stet isn't covered until src/privacy.stet calls it.

## What's checked at every change

The rules above on who may change what, on denials, on adding invitations, on librarians' places, on removed papers and on reference lists are checked as the server runs too, as is that a draft isn't a duplicate and that papers which are kept apart aren't one. The quotas are only checked. A change that breaks one saves nothing.

## What's only tested

- Against slow models: that the scores are PageRank's (to within 0.00006 of the whole), which papers are suggested, which merges and batches are refused, and each paper's colleagues, with their counts and order. Through the whole server, that each route passes on what it was sent, sets or clears the right mark, and refuses with the right status, as people are invited, join, change their passwords, deny drafts, consent, leave and are removed.
- By drawn or listed cases: which librarian may remove which, which queries a removal accepts, and that a search and the suggestions treat alike the spellings that the catalog does. That tries each character that has another case or form, but only a sample of the Korean syllables.
- By examples: which citations match, how a DOI, an arXiv number, a surname and a phrase are read, search, the pages of marked papers, of members and of the librarian's lists, which 50 colleagues are kept, the titles, names and dates in replies, their JSON, what happens when a member leaves or is removed, that every bad code gets the same reply, that neither a code nor a password is logged or stored, that the default week is this one, who gets the librarian's role, and that the log doesn't name a marked paper. It does show that a member marked something, and when.
- In two worlds: that no reply gives away what another member has claimed, saved, dismissed or seen. Unlike the proof, that would catch a route which copied a mark into the catalog. Neither covers how long a reply takes.
- On the built server: that the largest draft is accepted, that a tray of 12,000 long titles can be read, that the feed answers at each size of a growing catalog, that a member with full quotas can be removed, that the duplicates among 300,000 papers can be found and merged, that the suggestions answer after one member's flood, that a paper's colleagues among 20,000 drafts take under a second, that data from before invitations gives the same replies, that data from before suggestions gives them, and that data from before denials can be searched and denied, and its librarians removed.
- By simulation: that an acknowledged draft survives crashes and disk faults, that a join, a change of password, a removal or a batch of merges is saved whole or not at all, and that requests at the same time don't clash.

## Limits

Each feed walks the whole graph. With 20,000 drafts of 40 references each, one took 0.7 s on a four-core machine. When more than about 30 are asked for at once at that size, some get 429 or 503 and have to be tried again. Past about ten million references in all, a feed needs more than a request's 256 MiB, and gets 507.

- The quotas are for each member, so enough invited members can still make the graph too large. Eleven who fill theirs will do it. Removing them with `?drafts=withdraw` brings the feed back.
- The drafts of a member who has already left, or who was removed without `?drafts=withdraw`, are withdrawn one by one.
- Each page of `GET /duplicates` reads the whole catalog, so posting pays nothing for it. With 300,000 papers, of which 10,000 were alike, a page took 2 s and 200 MB. With 300,000 citations of up to 1,000 characters it took 4 to 5 s, and it may use 3 GiB.
- A member can slow that page on purpose, and removing them doesn't help, since papers are never removed. With 99,000 citations of 490 one-letter phrases, and 478 titles that match their runs, it took 3 s. The slowest that we found for one member's quotas took 20 s, with 99,000 withdrawn drafts whose long titles had 50 phrases, and the largest took nearly 2 GiB. A page gets 30 s and 3 GiB, so two such members together could still stop it.
- A search that matches nothing reads every title. That took 0.2 s with 300,000 papers, and up to 3 s with 100,000 of 1,000 characters.
- Each list of colleagues reads every reference list and every member's papers, so posting and feeds pay nothing for it. With 20,000 drafts of 40 references each, it took 0.04 s, or up to 0.55 s with 100 coauthors on each and 10,000 merges. With eight million references it took up to 1.6 s.
- Each merge or batch looks at every pair that's kept apart, which took 10 to 40 ms with 10,000 of them. A batch of 1,000 that moved 10,000 duplicates took 0.1 s.
- Each invitation is compared with all that are still open, which took 14 ms with 5,000 of them.

slow/floods.stet tries eight floods of the suggestions in three minutes, so `stet test --scripts` leaves it out. After `stet build`, run it from an empty folder, with the project's path in `TOP`:

    PROGRAM=$TOP/tmp/main PORT=8090 URL=http://127.0.0.1:8090 stet run $TOP/slow/floods.stet
