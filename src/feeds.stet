// The routes for what a reader is shown.
import error
import json { Json }
import time { Date }
import server/http { Request, Response, SignedIn }
import server/members { Members }
import server/verbs { Verbs }
import ./access
import ./catalog { Catalog, PaperId }
import ./links { Link }
import ./reader { Reader }
import ./recommend { Recommendation }
import ./state { database }
import ./tray
import ./views { PageSize, Titled }
import ./week { Week }

pub fn add_routes(edit router: http.Router<Text>) {
  // A feed walks the whole graph, so a large catalog's needs more than the usual CPU limit.
  router.with(http.Options { slow: :finish }, group => group.read("GET /feed", show_feed))
  router.read("GET /tray", show_tray)
  router.write("PUT /tray/:draft/seen", mark_seen)  // The log would show an :id.
}

data LinkView is Json { citing: Titled, cited: Titled, listed_as: Titled? }

fn link_view(catalog: Catalog, link: Link) -> LinkView {
  LinkView {
    citing: views.titled(catalog, link.citing),
    cited: views.titled(catalog, link.cited),
    listed_as: if link.listed_as != link.cited {
      views.titled(catalog, link.listed_as)
    } else {
      none
    },
  }
}

data TrayEntry is Json {
  id: PaperId,
  title: Text,
  authors: List<Text>,
  posted_at: Moment,
  link: LinkView,
  is_seen: Bool,
  is_own: Bool,
  is_dismissed: Bool,
}

fn tray_entries(
  catalog: Catalog,
  members: Members,
  reader: Reader,
  citations: [Link],
) -> List<TrayEntry> {
  own = reader.papers_marked(catalog, :wrote)
  dismissed = reader.papers_marked(catalog, :dismissed)
  citations.map(link => {
    id = link.citing
    paper = catalog.paper(id)
    TrayEntry {
      id,
      title: paper.title,
      authors: views.author_names(members, paper),
      posted_at: catalog.drafts.get(id)?.posted_at else panic("only a draft cites"),
      link: link_view(catalog, link),
      is_seen: reader.shelf.seen.has(id),
      is_own: own.has(id),
      is_dismissed: dismissed.has(id),
    }
  })
}

data TrayView is Json { items: List<TrayEntry> }

fn show_tray(caller: SignedIn<Text>, request: Request) -> TrayView {
  members = database.members()
  database.read(request, state => {
    reader = access.reader_for(state, caller)
    citations = tray.citations(state.catalog, reader)
    TrayView { items: tray_entries(state.catalog, members, reader, citations) }
  })
}

// Reading the tray marks nothing, since the reply may never arrive.
fn mark_seen(caller: SignedIn<Text>, request: Request, draft: PaperId) -> Response {
  database.write(request, caller, (state, tx) => {
    var reader = access.writer_for(state, tx)

    // A mark that came early would hide the draft on the day that it does cite the reader.
    _ = error.found(tray.first_citation(state.catalog, draft, reader.own_papers(state.catalog)))
    _ = reader.shelf.seen.add(draft)
    state.save_shelf(tx, reader.shelf)
    http.empty(204)
  })
}

data RecommendationView is Json {
  id: PaperId,
  title: Text,
  authors: List<Text>,
  posted_at: Moment,
  score: Int,
  from: Titled,
  path: List<LinkView>,
}

fn recommendation_view(
  catalog: Catalog,
  members: Members,
  chosen: Recommendation,
) -> RecommendationView {
  paper = catalog.paper(chosen.id)
  RecommendationView {
    id: chosen.id,
    title: paper.title,
    authors: views.author_names(members, paper),
    posted_at: chosen.posted_at,
    score: chosen.score,
    from: views.titled(catalog, chosen.path.start),
    path: chosen.path.links.map(link => link_view(catalog, link)),
  }
}

// `week` is any day of the week that's wanted.
data WantedFeed is http.Query { week: Date? = none, limit: PageSize = 20 }

data FeedView is Json {
  week: Date,
  recommendations: List<RecommendationView>,
  tray: List<TrayEntry>,
}

// The tray has all that the reader hasn't seen, from any week, so a week away loses nothing.
fn show_feed(caller: SignedIn<Text>, request: Request, wanted: WantedFeed) -> FeedView {
  day = wanted.week else time.date(Clock.now())
  week = error.check_field("week", Week.around(day), "is too early")
  members = database.members()
  database.read(request, state => {
    reader = access.reader_for(state, caller)
    ranked = recommend.for_week(state.catalog, reader, week)
    closest = ranked.first_items(wanted.limit)
    FeedView {
      week: week.monday,
      recommendations: closest.map(it => recommendation_view(state.catalog, members, it)),
      tray: tray_entries(state.catalog, members, reader, tray.unseen(state.catalog, reader)),
    }
  })
}
