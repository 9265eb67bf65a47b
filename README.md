# Preprints Near Your Work

An HTTP service that ranks a mathematics institute's new drafts for each researcher. Members post drafts with their reference lists, and a librarian merges duplicate references. Each reader's weekly feed lists the drafts that are closest to the papers they wrote or saved, by personalized PageRank, with a short citation path for each. Drafts that cite the reader go in a separate tray.

## Running it

    stet build
    LIBRARIAN_NAME=librarian LIBRARIAN_PASSWORD='choose your own' tmp/main

It listens on `HOST` and `PORT` (127.0.0.1:8080), and keeps its data in the folder `DATA` (data/). To add another librarian, start it with another name. Here two members post drafts that share a reference, and Ann reads her feed:

    join() { curl -s 127.0.0.1:8080/join --json "{\"name\":\"$1\",\"password\":\"a long password\"}" | sed 's/.*"token":"\([^"]*\)".*/\1/'; }
    ANN=$(join ann); BO=$(join bo)
    curl 127.0.0.1:8080/drafts --oauth2-bearer $ANN --json '{"title":"Sheaves","references":[{"citation":"Serre, FAC"}]}'
    curl 127.0.0.1:8080/drafts --oauth2-bearer $BO --json '{"title":"Stacks","references":[{"citation":"Serre, FAC"}]}'
    curl 127.0.0.1:8080/feed --oauth2-bearer $ANN

```json
{"week": "2027-01-04",
 "recommendations": [{"id": 3, "title": "Stacks", "authors": ["bo"], "posted_at": "…", "score": 195254533,
   "from": {"id": 2, "title": "Sheaves"},
   "path": [{"citing": {"id": 2, "title": "Sheaves"}, "cited": {"id": 1, "title": "Serre, FAC"}},
            {"citing": {"id": 3, "title": "Stacks"}, "cited": {"id": 1, "title": "Serre, FAC"}}]}],
 "tray": []}
```

`score` is the draft's share of the reader's interest, in billionths. `path` runs from the reader's paper, `from`, to the draft. If a reference list names a duplicate of `cited`, the link has that entry as `listed_as`.

## Routes

All but `/join`, `/login` and `/healthz` need a bearer token. A write that repeats an `Idempotency-Key` header is done once.

| Route | What it does |
|-|-|
| `POST /join`, `POST /login` | Takes `{name, password}`, and returns a `token` |
| `POST /logout`, `DELETE /me` | Ends the session, or the account |
| `POST /drafts` | Posts `{title, references, abstract?, url?, coauthors?}`. A reference is `{"citation": text}` or `{"paper": id}`, and a coauthor is a member's name |
| `GET`, `PUT`, `DELETE /drafts/:id` | Shows, revises or withdraws a draft |
| `POST /papers` | Finds or adds a published paper by `{citation}` |
| `GET /papers?q=words`, `GET /papers/:id` | Searches titles, or shows a paper and its duplicates. For the following page, send `next` as `from` |
| `PUT`, `DELETE /me/:mark/:paper`, `GET /me/:mark` | Sets, clears or lists a mark: `wrote`, `saved` or `dismissed` |
| `GET /feed?week=2027-01-07&limit=20` | The closest drafts of that day's week (by default this one), and the tray's unseen drafts |
| `GET /tray`, `PUT /tray/:draft/seen` | Lists every draft that cites the reader, or marks one as seen |
| `PUT`, `DELETE /merges/:id` | For a librarian: merges a duplicate by `{"into": id}`, or undoes that |

## What's proved

These hold for any catalog, taking the store's own code on trust:

- Each recommendation is a draft of the chosen week. It has an unbroken path of at most six links from a paper that the reader wrote or saved, and every link is in a reference list.
- A paper that the reader wrote, saved or dismissed is never recommended, even if the mark is on a duplicate. Nor is a draft that cites them.
- Higher scores come first, and equal scores go earliest first.
- The tray has each draft that cites the reader exactly once, and no other. The feed's tray is the same, less those marked as seen.
- No route lets anyone but its poster revise a draft, anyone but its poster or a librarian withdraw it, or anyone but a librarian merge references. An author can only take their own name off someone else's draft.
- A member's stored marks are opened and changed only for that member.

## What's only tested

- Against slow models: that the scores are PageRank's (to within 0.00006 of the whole), that paths are shortest, that no nearby draft is left out, and which paper a chain of merges ends at.
- By examples: matching citations, search, where a week begins and ends, who counts as a poster or a librarian, and turning the feed and the tray into replies.
- By simulation: that an acknowledged draft survives crashes and disk faults, that requests at the same time don't clash, and that no reply gives away another member's marks.
- Checked at every change: that a reference list names papers in the catalog, and the quotas.

Each feed walks the whole graph. With 20,000 drafts of 40 references each, one took 0.7 s on a four-core machine. When many are asked for at once at that size, some get 429 and have to be tried again.
