# Preprints Near Your Work

This HTTP service tells each mathematician at an institute which new drafts are close to their own work, even if those use another field's words.

Members post drafts with their reference lists. A reader's weekly **feed** ranks the new drafts by following citations outward from the papers that they wrote or saved (personalized PageRank), and explains each with a short path. Drafts that cite the reader go in a separate **tray**. A **librarian** invites the members, and merges references that are the same paper.

## Try it

Build the server and start it:

```sh
stet build
LIBRARIAN_NAME=librarian LIBRARIAN_PASSWORD='choose your own' tmp/main
```

It listens on 127.0.0.1:8080 and keeps its data in data/. Set `HOST`, `PORT` or `DATA` to change those.

Run this in a second terminal. The librarian invites Ann and Bo, they post drafts that share a reference, and Ann reads her feed.

```sh
API=127.0.0.1:8080
field() { sed "s/.*\"$1\":\"\([^\"]*\)\".*/\1/"; }
LIB=$(curl -s $API/login --json '{"name":"librarian","password":"choose your own"}' | field token)
new_member() {
  code=$(curl -s $API/invitations --oauth2-bearer "$LIB" --json "{\"name\":\"$1\"}" | field code)
  curl -s $API/join --json "{\"name\":\"$1\",\"password\":\"a long password\",\"code\":\"$code\"}" | field token
}
ANN=$(new_member ann)
BO=$(new_member bo)
curl -s $API/drafts --oauth2-bearer "$ANN" --json '{"title":"Sheaves","references":[{"citation":"Serre, FAC"}]}'
curl -s $API/drafts --oauth2-bearer "$BO" --json '{"title":"Stacks","references":[{"citation":"Serre, FAC"}]}'
curl -s $API/feed --oauth2-bearer "$ANN"
```

The two posts get `{"id":2}` and `{"id":3}`, since Serre's paper became number 1. The feed looks like this, with today's dates:

```json
{"week": "2027-01-04",
 "recommendations": [{"id": 3, "title": "Stacks", "authors": ["bo"], "posted_at": "…", "score": 195254533,
   "from": {"id": 2, "title": "Sheaves"},
   "path": [{"citing": {"id": 2, "title": "Sheaves"}, "cited": {"id": 1, "title": "Serre, FAC"}},
            {"citing": {"id": 3, "title": "Stacks"}, "cited": {"id": 1, "title": "Serre, FAC"}}]}],
 "tray": []}
```

The `score` is the draft's share of Ann's interest, in billionths. The `path` leads from her own paper to the draft.

## Routes

Every route but `/join`, `/login` and `/healthz` needs a bearer token. A write that repeats an `Idempotency-Key` header is done only once. A long list comes in pages, so if a reply has `next`, send that as `?from=` to get more. NOTES.md has the finer rules.

| For any member | What it does |
|-|-|
| `POST /join` | Takes `{name, password, code}`, and returns a `token`. |
| `POST /login` | Takes `{name, password}`, and returns a `token`. |
| `POST /password` | Takes `{old_password, new_password}`, ends all your sessions, and returns a new `token`. |
| `POST /logout`, `DELETE /me` | Ends your session, or your account. |
| `POST /drafts` | Posts `{title, references, abstract?, url?, coauthors?}`. A reference is `{"citation": text}` or `{"paper": id}`, and a coauthor is a member's name. |
| `GET`, `PUT`, `DELETE /drafts/:id` | Shows, revises or withdraws a draft. |
| `POST /papers` | Finds or adds a published paper by `{citation}`. |
| `GET /papers?q=words`, `GET /papers/:id` | Searches the titles, or shows a paper and its duplicates. |
| `GET /papers/:id/colleagues` | Lists up to 50 members who wrote the paper, or a live draft that cites it. |
| `PUT`, `DELETE /me/:mark/:paper`, `GET /me/:mark` | Sets, clears or lists a private mark, which is `wrote`, `saved` or `dismissed`. Clearing `wrote` also *denies* the paper, which takes your name off it. |
| `PUT /drafts/:id/consent` | Lets revisions name you again on a draft that you've denied. |
| `GET /feed?week=2027-01-07&limit=20` | Gives the closest drafts of that day's week (by default this one), and the tray's unseen drafts. |
| `GET /tray`, `PUT /tray/:draft/seen` | Lists the drafts that cite you, newest first, or marks one as seen. |

| For a librarian | What it does |
|-|-|
| `POST /invitations` | Invites `{name}`, and returns a `code` that works once, for that name, for seven days. |
| `GET /members` | Lists the members. |
| `DELETE /members/:name` | Removes a member. With `?drafts=withdraw`, it also withdraws the drafts that they posted. |
| `GET /duplicates` | Suggests merges, each as `{duplicate, into, reason}`. |
| `PUT`, `DELETE /merges/:id` | Merges a duplicate by `{"into": id}`, or undoes that. |
| `POST /merges` | Merges 1 to 1,000 pairs of ids, sent as `{merges: [{duplicate, into}]}`. If one is refused, none is merged. |
| `PUT`, `DELETE /apart/:a/:b` | Records that two papers differ and must never be merged, or undoes that. |
| `GET /merges`, `GET /apart` | Lists the merges, or the pairs that are kept apart. |

## Being the librarian

**Merge duplicates often.** Until you do, a citation in other words is another paper, so a draft that cites a member's draft by its title doesn't reach their tray.

**Read each suggestion first, because it's a guess.** Two papers are suggested if they share a `doi` or an `arxiv` number, if their `wording` is alike, or if one has the other's `title`. Parts of a series, errata, chapters of one book and an author's papers from one year can look alike, so keep those apart. The guess misses typos, translations, abbreviations and citations with different years.

**To add or replace a librarian,** restart with a `LIBRARIAN_NAME` that no member has and that you haven't used before. `LIBRARIAN_PASSWORD` sets only their first password. The new librarian can then remove an earlier one. If the old password was stolen, look for strangers in `GET /members` now and in seven days, since the old librarian's invitations still work.

## What is proved

`stet prove` shows that these hold for every input. The proofs trust the store and the server library, and don't rule out a panic or a time limit. It's only tested that each route reads its request and writes its JSON correctly.

**The feed and the tray**

- Each recommendation is a draft of the chosen week. It has a shortest path of at most six links from a paper that you wrote or saved, and every link is in a reference list.
- You're never recommended a paper that you wrote, saved or dismissed, even under a merged duplicate, or a draft that's in your tray. Every other draft of the week with such a path is ranked once.
- Higher scores come first, and equal scores go earliest first. The scores themselves are only tested.
- Each draft that cites a paper that you wrote is in your tray exactly once, and no other draft is.

**Drafts and authors**

- A well-formed draft that names only known papers and members is accepted, unless it's over a quota. It's stored with just the references and coauthors that were sent, but for those who have denied it.
- Only its poster can revise a draft, and only its poster or a librarian can withdraw it. A paper is never removed.
- Once you've taken your name off a paper, nobody else can name you on it or lift your denial. Which requests deny and consent is only tested.
- Everyone in a paper's list of colleagues is a named author of it or of a live draft that cites it, and no such member is left out of a list that has room. Their counts, and which 50 are kept, are only tested.

**Merges**

- Only a librarian can merge papers or keep them apart. A batch is merged just as it was named, or not at all.
- Merges never go round in a circle, make a live draft a duplicate, or join two papers that are kept apart. Every change keeps this true, but data that's read from disk isn't checked for it.
- Each suggestion is a merge that would be accepted on its own. Which papers are suggested is only tested.

**Members**

- Joining needs a librarian's unexpired invitation for that name, and uses it up.
- Removing a member with `?drafts=withdraw` withdraws all the drafts that they posted. No removal withdraws anyone else's.
- Your marks are read and changed only in your name. It's only tested that no reply or log line gives them away indirectly.

The rules on who may change what are also checked at every change, and a change that breaks one saves nothing. The quotas are checked in that way, and aren't proved.

## What is only tested

`stet test --scripts` runs these tests.

- **Slow, plain models** check the scores, the suggestions, the colleagues and which merges are refused. Another model checks the whole server's answers to random requests.
- **Examples** check which citations are one paper, what a search finds, and how the lists are paged. They also cover passwords, sessions, and who may remove whom.
- **Simulations** crash the server and make its disk fail, to check that acknowledged drafts survive and that changes are saved whole. They also send requests at the same time.
- **Pairs of runs** that differ only in one member's marks check that nobody else gets a different reply. They don't compare how long replies take.
- **Scripts** run the built server on the largest drafts, on large catalogs, and on data from earlier releases.

One more script floods the suggestions in eight ways. It takes four minutes, so run it by hand after `stet build`:

```sh
TOP=$PWD
(cd "$(mktemp -d)" && PROGRAM=$TOP/tmp/main PORT=8090 URL=http://127.0.0.1:8090 stet run "$TOP/slow/floods.stet")
```

## Limits

**Size and speed**

- A member may have 1,000 drafts of 1,000 references each, and add 100,000 papers. Nine members with full quotas can make a feed get 507. Removing them with `?drafts=withdraw` brings it back.
- Each feed walks the whole graph. With 20,000 drafts of 40 references, that takes under a second on four cores. If more than about 30 are asked for at once, some get 429 or 503.
- A page of suggestions takes 2 to 5 s with 300,000 papers. One member can slow it to 20 s on purpose, and two together could push it past its limit of 30 s.
- **Give the server 4 GB of memory,** which `STET_MEMORY=4G` sets. An ordinary catalog of 20,000 drafts runs in 1 GB, but one member's quota of the longest citations takes nearly that much to store. With `STET_MEMORY=1G`, 81 drafts of 999 citations of about 1,000 `𝔸`s make `GET /duplicates` get 507 or 503, and a search that matches nothing get 500. Removing their poster doesn't help, since papers are never removed.

**What may surprise you**

- There's no password reset, so a member who's locked out is removed and invited again. They then can't revise their old drafts. To get round that, the librarian withdraws the old draft, the member posts it again, and the librarian merges the old one into the new.
- A paper that two coauthors each post reaches the tray twice, and isn't suggested as a duplicate until one is withdrawn.
- Undoing a wrong merge doesn't undo everything. A draft that was seen because of it stays seen. A denial on a wrongly merged draft also takes the name off the member's own withdrawn one.
- Different works with the same citation, such as `Ibid.`, are one paper.
- In the suggestions, a DOI with `\_` doesn't match one with `_`, and an arXiv number such as 1905.08229 counts as a year.
